// The river can run changes together, so that it can only be asked about their total. That's a
// blend, and it comes in two kinds. Groups that are the spacing apart can still show as one step,
// with no lull to cut it at. And the stages of one group can overlap so much that they seem off
// time.
part of pairing

// One group or more whose changes the river ran together, and whose total it agrees with.
pub data Blend { logged: Period, steps: List<Step> }

// Whether the gauge was read too seldom to show the flow between two changes that were due at its
// ends. Smoothing removes a flow that has one reading, and lowers one that has two.
fn Evidence.is_barely_read(self, pause: Period) -> Bool {
  (start, end) = (pause.start + @timing.rise / 2, pause.end - @timing.rise / 2)
  [start, end].any(time => @river.long_wait_at(time) is not none)
    and between(@river.flow.readings.points, start, end).size < 3
}

fn passing_at(time: Seconds, steps: [Step]) -> read Step? {
  step = try steps.get(steps.partition_point(it => it.extent.end < time))
  if step.extent.start <= time { step } else { none }
}

// Whether the group's step was slower than the spacing allows for, and needs a longer pause.
fn Evidence.outlasts(self, step: Step, group: Group, pause: Period) -> Bool {
  net_rise = step.rise - group.length()
  net_rise > @timing.rise + max(@timing.time_tolerance, @river.interval)
    and pause.length() < resolution(@river, net_rise)
}

// Whether the river may not show where one's change ends and the other's begins.
fn Evidence.run_together(self, earlier: Group, later: Group) -> Bool {
  pause = Period { start: @due(earlier).end, end: @due(later).start }
  if @is_barely_read(pause) { return true }
  (first, second) = (passing_at(pause.start, @steps), passing_at(pause.end, @steps))
  if first is some(step) and pause.end <= step.extent.end { return true }

  // If the river was still when one was due, that one is more likely mistimed.
  if @timing.is_rise_known and (first is none or second is none) { return false }
  (first is some(one) and @outlasts(one, earlier, pause))
    or (second is some(other) and @outlasts(other, later, pause))
}

// Whether half of a group's change passed off time just because its stages overlap. The mean time
// of the whole change is then still right.
fn Evidence.has_overlapping_stages(self, group: Group) -> Bool {
  if group.length() <= 0 { return false }
  forecast = group.forecast() else return false
  own = @steps_near(@due(group))
  shown = @steps[own.first..own.end]
  @are_off_time(shown, group)
    and (mean_passed(@river, shown) - @timing.travel - forecast.time).abs()
      <= @timing.time_tolerance
}

fn Evidence.blend_of(self, groups: [Group]) -> Blend? {
  whole = Group { movements: groups.flat_map(group => group.movements) }
  if whole.length() <= 0 { panic("groups are in order, and apart") }
  due = @due(whole)
  finding = @weigh(whole, @steps_near(due), :when_due)

  // An unlogged movement could hide in a step across an outage.
  if finding.steps.any(step => step.spans_outage()) { return none }
  if whole.forecast() is some(forecast) {
    measured = finding.measured else finding.steps.sum(step => step.size)
    error = measured - groups.sum(group => group.level_effect) - forecast.change
    if error.abs() > allowance(forecast, @river.threshold(due), @flow_tolerance) { return none }
  }

  // A step that took far longer is a flood, unless every change on this river may be as slow.
  if groups.size > 1
      and @timing.is_rise_known
      and finding.steps.any(step => step.least_rise(@river) > 2 * whole.length()) {
    return none
  }

  Blend { logged: whole.delayed(0), steps: finding.steps }
}

// These are in order of time.
pub fn Evidence.find_blends(self, groups: [Group]) -> List<Blend> {
  var blends = List<Blend>(), first = 0
  for end in 1..=groups.size {
    if end < groups.size and @run_together(groups[end - 1], groups[end]) { continue }
    run = groups[first..end]
    is_candidate = match run {
      [only] => @has_overlapping_stages(only)
      else => true
    }

    if is_candidate and @blend_of(run) is some(blend) { blends.push(blend) }
    first = end
  }

  blends
}

pub fn is_in_blend(group: Group, blends: [Blend]) -> Bool {
  next = blends.get(blends.partition_point(blend => blend.logged.end < group.start()))
  next is some(blend) and blend.logged.start <= group.start()
}

// The river agrees with a blend's total, so no group in one is contradicted. A group that its own
// change confirms stays confirmed.
pub fn Finding.blended(take self) -> Finding {
  if @verdict is :contradicted(_) {
    Finding { ..self, verdict: :uncheckable(:unsteady), is_hidden: false, is_blended: true }
  } else {
    Finding { ..self, is_blended: true }
  }
}

// Opposite movements cancel in the middle, and can leave a step at either edge that's too early or
// too late to be paired. It's the group's if it makes up what the measured change lacks.
pub fn Evidence.remnants(self, finding: Finding) -> List<Step> {
  // If much is lacking, a step of that size may well be something else.
  agrees = finding.verdict is :confirmed | :uncheckable(:too_small)
  if finding.group.goes_one_way() or not agrees { return [] }
  (some(forecast), some(measured)) = (finding.group.forecast(), finding.measured) else return []
  period = viewing_period(@river, finding.steps, @due(finding.group), @timing)
  first = @steps.partition_point(step => step.extent.end < period.start)
  end = @steps.partition_point(step => step.extent.start <= period.end)
  @steps[first..end].filter(step => {
    not step.spans_outage()
      and 2 * (measured + step.size - forecast.change).abs() <= step.size.abs()
  })
}
