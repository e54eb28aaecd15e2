// Pairs each group with the steps that arrived when it was due, and has it judged.
part blends, fairness, stages

import ./curve { between }
import ./groups { Forecast, Group, are_apart }
import ./periods { Period, Span, following, up_to }
import ./river { River }
import ./steps { Step, are_in_order, are_picked_from, half_passed, joins_picks, slice_is_picked }
import ./travel { Timing, mean_passed }
import ./units { Seconds }
import ./verdict { Obstacle, Percent, Sighting, Verdict, allowance, are_hidden, judge, tolerates }

pub data Finding {
  group: Group,
  verdict: Verdict,  // This is on the group's total, with any release changes.
  measured: Int? = none,
  steps: List<Step> = [],
  // Whether the total was checked, but tells only of its releases, as it does if there's no entry.
  is_hidden: Bool = false,
  // Whether the river ran it together with another group, or ran its own stages together. See
  // blends.stet.
  is_blended: Bool = false,
}

// The verdict on each of the group's gate entries.
pub fn Finding.entry_verdict(self) -> Verdict {
  if @is_hidden { :uncheckable(:hidden) } else { @verdict }
}

// How far apart two changes have to be to show as two steps, if each takes `rise` to pass.
fn resolution(river: River, rise: Seconds) -> Seconds {
  // Changes in one direction merge if their windows overlap, and opposite ones are smoothed away
  // unless the flow between them lasts longer than a window.
  rise + max(2 * river.window() - river.interval, river.window() + river.interval)
}

// How long a change takes to pass the gauge isn't known until the timing is, so a rough grouping is
// used to find that.
pub fn rough_spacing(river: River) -> Seconds { max(resolution(river, river.window()), 1) }

// Movements closer than this could merge in the river, or both be on time for the same step.
pub fn spacing(river: River, timing: Timing) -> Seconds {
  max(resolution(river, timing.rise), 2 * timing.time_tolerance + 1)
}

// What every group is judged against.
pub type Evidence {
  pub readonly river: read River,
  pub readonly steps: [Step],
  pub readonly timing: Timing,
  pub readonly spacing: Seconds,
  pub readonly flow_tolerance: Percent,
}
  claim are_in_order(@steps) and @spacing > 2 * @timing.time_tolerance

pub fn Evidence.new(
  river: River,
  steps: [Step],
  timing: Timing,
  flow_tolerance: Percent,
) -> Evidence {
  proved require are_in_order(steps)

  Evidence { river, steps, timing, spacing: spacing(river, timing), flow_tolerance }
}

// When the group's movements should have reached the gauge.
pub fn Evidence.due(self, group: Group) -> Period { group.delayed(@timing.travel) }

// Whether the step before the span wasn't late, and the one after it wasn't early.
spec fn is_placed(own: Span, steps: [Step], due: Period) -> Bool {
  (if 0 < own.first <= steps.size { steps[own.first - 1].time < due.end })
    and if 0 <= own.end < steps.size { steps[own.end].time >= due.start }
}

// Noise can break a slow change into pieces, so a step that's on time brings its close neighbors.
// So does a group that's spread over time, whose movements may cancel except at its two edges.
// That reaches less than halfway to the next group, so no step is paired twice.
fn Evidence.steps_near(self, due: Period) -> Span {
  claim if due.start <= due.end { is_placed(result, @steps, due) }

  on_time = due.widened(@timing.time_tolerance).span_of(@steps, step => step.time)
  if on_time.first == on_time.end and due.start == due.end { return on_time }
  due.widened((@spacing - 1) / 2).span_of(@steps, step => step.time)
}

// A group that takes a step across an outage can't be checked, so an unlogged movement in that step
// would go unseen. It's left out if it comes first or last, and the group can't account for it.
fn without_strays(own: Span, steps: [Step], due: Period, is_stray: fn(Step) -> Bool) -> Span {
  claim own.first <= result.first and result.end <= own.end
  claim if due.start <= due.end and is_placed(own, steps, due) { is_placed(result, steps, due) }

  if own.first >= own.end { return own }
  (first, last) = (steps[own.first], steps[own.end - 1])
  Span {
    first: own.first + Int(first.time < due.start and first.spans_outage() and is_stray(first)),
    end: own.end - Int(last.time >= due.start and last.spans_outage() and is_stray(last)),
  }
}

// Whether the step could be the group's doing, if those near the group come to `total`.
fn Evidence.accounts_for(self, group: Group, step: Step, total: Int) -> Bool {
  if group.goes_one_way() and group.forecast() is some(forecast) {
    way = forecast.change.sign()
    threshold = @river.threshold(step.extent)

    // The river may have drifted a little in the outage, too.
    excess = (total - group.level_effect - forecast.change) * way - threshold
    return step.size.sign() == way and excess <= allowance(forecast, threshold, @flow_tolerance)
  }

  on_time = @due(group).widened(@timing.time_tolerance)
  on_time.start <= step.time <= on_time.end
}

// The steps that arrived when the group was due, and that it can account for.
fn Evidence.paired_steps(self, group: Group) -> Span {
  due = @due(group)
  near = @steps_near(due)
  total = @steps[near.first..near.end].sum(step => step.size)
  without_strays(near, @steps, due, step => not @accounts_for(group, step, total))
}

// No trend lasts for ever, and a busy log can make a group that goes on for months.
const max_drift_windows = 48

// How far the river would have moved over the period, if it was going one way on both sides of it.
// Returns none if there's an outage in the period or on either side.
fn drift_over(river: River, period: Period) -> Int? {
  if not river.flow.covers(period) { return none }
  before = try river.change(up_to(period.start, river.window()))
  after = try river.change(following(period.end, river.window()))
  if before.sign() * after.sign() <= 0 { return 0 }

  // Anything faster than half the noise is a step, and not a drift.
  rate = min(min(before.abs(), after.abs()), river.noise(period) / 2) * before.sign()
  length = min(period.length(), max_drift_windows * river.window())
  some(rate.mul_div(length, river.window(), :down) else panic("a drift fits"))
}

// A river that stores water gives up the last of a change too slowly for that to be part of the
// step. Leaving it out would make every gate seem weak.
fn end_of_tail(river: River, step: Step, timing: Timing) -> Seconds {
  faint = river.noise(step.extent) / 16
  var end = step.extent.end
  while end + river.window() <= step.extent.end + timing.rise {
    change = river.change(Period { start: end, end: end + river.window() }) else break
    if change * step.size.sign() <= faint { break }
    end += river.window()
  }

  end
}

// The time over which the river is compared for a group. It's when the group's change could have
// been passing the gauge on time, widened to take in the whole of its own steps.
pub fn viewing_period(river: River, own: [Step], due: Period, timing: Timing) -> Period {
  spec earliest = due.start - timing.time_tolerance - timing.rise / 2
  spec latest = due.end + timing.time_tolerance + timing.rise / 2
  claim result.start <= earliest and result.end >= latest
  claim if own.size > 0 {
    result.start <= own[0].extent.start and result.end >= own[own.size - 1].extent.end
  }

  claim result.start == earliest or any step in own { result.start == step.extent.start }
  claim result.end == latest or any step in own { result.end <= step.extent.end + timing.rise }

  var start = due.start - timing.margin(), end = due.end + timing.margin()
  if own.first() is some(first) { start = min(start, first.extent.start) }
  if own.last() is some(last) { end = max(end, end_of_tail(river, last, timing)) }
  Period { start, end }
}

// The flow is compared across the whole time, and not just across the steps, so that changes too
// small to be steps still add up. Steps that aren't this group's are left out.
fn without_neighbors(whole: Period, steps: [Step], own: Span) -> Period {
  var start = whole.start, end = whole.end
  if steps.get(own.first - 1) is some(earlier) { start = max(start, earlier.extent.end) }
  if steps.get(own.end) is some(later) { end = min(end, later.extent.start) }
  Period { start, end }
}

// How much of the change over the period may be the end of the step before it, or the start of the
// one after.
fn Evidence.spill_into(self, period: Period, own: Span) -> Int {
  window = @river.window()
  from_earlier = @steps.get(own.first - 1).map(step => {
    @spill(step, period, edge: up_to(step.extent.end, window), beside: up_to(period.start, window))
  })

  from_later = @steps.get(own.end).map(step => {
    edge = following(step.extent.start, window)
    @spill(step, period, edge, beside: following(period.end, window))
  })

  (from_earlier else 0) + (from_later else 0)
}

// A step that makes over a fifth of its change in the window at its edge is abrupt there. It has no
// tail beyond its own readings, so it mustn't excuse a fault nearby.
const abrupt_share = 5

// A step's rise leaves out a tenth of it at each end, so the spacing doesn't allow for that much,
// and smoothing can hide a little more. So at most an eighth of it spills.
const largest_spill_share = 8

// How far a neighboring step would take the river in the period, if it kept the pace that it has in
// the window just `beside` that. `edge` is the step's own window that's nearest to the period.
fn Evidence.spill(self, step: Step, period: Period, edge: Period, beside: Period) -> Int {
  if step.extent.end <= beside.start or step.extent.start >= beside.end { return 0 }
  at_edge = @river.change(edge) else return 0
  is_abrupt = step.rise <= @river.window() or abrupt_share * at_edge.abs() > step.size.abs()
  if is_abrupt { return 0 }

  way = step.size.sign()
  pace = (@river.change(beside) else panic("the drift was measured there")) * way
  windows = period.length().ceil_div(@river.window())
  Int((i128(pace) * windows).clamp(0, step.size.abs() / largest_spill_share)) * way
}

fn Evidence.observe(self, own: Span, due: Period, expected: Int, level_effect: Int) -> Sighting? {
  require 0 <= own.first <= own.end <= @steps.size
  proved require is_placed(own, @steps, due)
  claim if result is not none { watched(@river, due, @timing) }

  spec paired = @steps[own.first..own.end]
  spec period = viewing_period(@river, paired, due, @timing)
  claim if result is some(seen) {
    seen.threshold == @river.threshold(period) and seen.notch == @river.notch(period)
  }

  claim if result is some(seen) {
    is_own_change(seen.change, @river, period, paired, @steps, due, level_effect)
  }

  claim if due.start <= due.end and is_calm(@river, period, paired, @steps) {
    result is some(seen)
      and seen.change == change_by_gates(@river, period, due, level_effect)
      and (if is_clear(@river, period, paired, @steps) { seen.background == 0 })
      and if are_brisk(paired, @timing) { not seen.is_disturbed }
  }

  whole = viewing_period(@river, @steps[own.first..own.end], due, @timing)
  drift = try drift_over(@river, whole)
  part = without_neighbors(whole, @steps, own)

  // The steps are in order, so leaving out the two neighbors leaves out all the others.
  prove has_only(part, paired, @steps)
  prove every i in 0..@steps.size {
    if paired.has(@steps[i]) { own.first <= i < own.end }
  }

  // The reservoir's part is known only for the whole of the group's time.
  by_level = if part.start <= due.start and due.end <= part.end { level_effect } else { 0 }
  Sighting {
    change: if part.start < part.end { (try @river.change(part)) - by_level } else { 0 },
    threshold: @river.threshold(whole),
    notch: @river.notch(whole),
    background: drift + @spill_into(whole, own),
    is_disturbed: @is_disturbed(own, due, expected),
  }
}

// Whether the group's change could be hidden in some other one, such as a flood.
fn Evidence.is_disturbed(self, own: Span, due: Period, expected: Int) -> Bool {
  longest = due.length() + @timing.rise + @spacing / 2
  if @steps[own.first..own.end].any(step => step.least_rise(@river) > longest) { return true }

  // A neighbor that looks like this group's change is more likely that change, wrongly timed. But
  // the time of one that reaches across an outage is only a guess.
  on_time = due.widened(@timing.time_tolerance)
  [own.first - 1, own.end].any(position => {
    step = @steps.get(position) else return false
    was_passing = step.extent.start < on_time.end and step.extent.end > on_time.start
    was_passing
      and (step.spans_outage()
        or step.least_rise(@river) > longest
        or 2 * (step.size - expected).abs() > expected.abs())
  })
}

// Whether the river was being measured for all the time that a change could have been on time.
pub spec fn watched(river: River, due: Period, timing: Timing) -> Bool {
  river.flow.was_working(due.start - timing.time_tolerance, due.end + timing.time_tolerance)
}

// Whether its steps arrived less than half the spacing from when it was due.
pub spec fn Finding.keeps_near(self, travel: Int, apart: Int) -> Bool {
  every step in @steps {
    2 * (@group.start() + travel - step.time) < apart
      and 2 * (step.time - @group.end() - travel) < apart
  }
}

// No step is near two groups.
pub proof fn pairs_once(findings: [Finding], steps: [Step], travel: Int, apart: Int) {
  require are_apart(findings.map(finding => finding.group), apart)
  require every finding in findings {
    finding.keeps_near(travel, apart) and are_picked_from(finding.steps, steps)
  }

  claim are_picked_from(findings.flat_map(finding => finding.steps), steps)

  joins_picks(findings, finding => finding.steps, steps)
}

pub fn Evidence.check_group(self, group: Group) -> Finding {
  proved require group.start() <= group.end(), group.level_effect == group.reservoir_part()
  claim result.group == group and not result.is_blended
  claim result.verdict is :uncheckable(_) or watched(@river, group.delayed(@timing.travel), @timing)
  claim are_picked_from(result.steps, @steps) and result.keeps_near(@timing.travel, @spacing)
  claim result.is_punctual(@river, @timing)
  claim result.is_fair(@river, @steps, @timing, @flow_tolerance)

  own = @paired_steps(group)
  finding = @weigh(group, own, :when_due)
  if not @is_mistimed(finding, own) { return finding }

  // It gives up its steps, which may then show a clock mistake.
  due = @due(group)
  next = @steps.partition_point(step => step.time < due.start + due.length() / 2)
  @weigh(group, Span { first: next, end: next }, :off_time)
}

// This is for a group that's too near a time when an outlet's flow is unknown. It still takes its
// steps, but isn't judged.
pub fn Evidence.withhold_group(self, group: Group) -> Finding {
  proved require group.start() <= group.end(), group.level_effect == group.reservoir_part()
  claim result.group == group and result.is_withheld()
  claim are_picked_from(result.steps, @steps) and result.keeps_near(@timing.travel, @spacing)

  finding = @weigh(group, @paired_steps(group), :when_due)
  obstacle: Obstacle = if finding.measured is none { :outage } else { :unknown_outlet }
  Finding { group, verdict: unchecked(group, obstacle), steps: finding.steps }
}

// Whether a group's change is looked for when it was due, or has been found at another time.
type Arrival = when_due | off_time

// Judges the group, with these steps as its own.
fn Evidence.weigh(self, group: Group, own: Span, arrival: Arrival) -> Finding {
  proved require group.start() <= group.end(), group.level_effect == group.reservoir_part()
  proved require is_placed(own, @steps, group.delayed(@timing.travel))
  claim result.group == group and result.steps == @steps[own.first..own.end]
  claim not result.is_blended
  claim result.verdict is :uncheckable(_) or watched(@river, group.delayed(@timing.travel), @timing)
  claim are_picked_from(result.steps, @steps)
  claim result.is_fair(@river, @steps, @timing, @flow_tolerance)

  forecast = group.forecast()
  sighting = @observe(own, @due(group), forecast?.change else 0, group.level_effect)
  verdict = if forecast is some(expected) and sighting is some(seen) {
    match arrival {
      :when_due => judge(expected, seen, @flow_tolerance)
      :off_time => judge_mistimed(expected, seen, @flow_tolerance)
    }
  } else {
    unchecked(group, :outage)
  }

  is_hidden = group.has_release()
    and verdict is not :uncheckable(_)
    and forecast is some(expected)
    and sighting is some(seen)
    and are_hidden(expected, group.released(), seen, @flow_tolerance)
  proof if own.first <= own.end { slice_is_picked(@steps, own.first, own.end) }

  steps = @steps[own.first..own.end]
  finding = Finding { group, verdict, measured: sighting?.change, steps, is_hidden }
  prove finding.is_truly_measured(@river, @steps, @timing)
  prove finding.confirms_fairly(@river, @timing, @flow_tolerance)
  prove finding.contradicts_fairly(@river, @steps, @timing, @flow_tolerance)
  prove finding.ignores_two_notches(@river, @timing)
  prove finding.hides_fairly(@river, @timing, @flow_tolerance)
  prove finding.rests_on_no_release(@river, @timing, @flow_tolerance)

  finding
}

// A gap in the dam's own records is named ahead of any other obstacle.
pub fn unchecked(group: Group, obstacle: Obstacle) -> Verdict {
  :uncheckable(if group.unknown() is some(why) { :no_forecast(why) } else { obstacle })
}
