// The whole comparison of a log with the river.
part soundness

import ./clocks { Mistake, Search, corrected, explain_once }
import ./gates { GateRecord, assess_gates }
import ./groups { Group, Timeline, are_by_time, are_cut_at_pauses }
import ./inputs { Entry }
import ./leftovers { Leftovers, is_excused, sort_leftovers, without }
import ./movements { Dam, Logbook, Movement, repeats_in }
import ./pairing {
  Blend, Evidence, Finding, is_in_blend, pairs_once, rough_spacing, spacing, unchecked, watched,
}
import ./pardons { Pardons }
import ./periods { Period }
import ./placing { place_steps }
import ./releases { Releases, has_any_gap, is_any_unknown }
import ./retiming { History, Retiming }
import ./river { River }
import ./steps {
  Step, are_in_order, are_picked_from, bridge, cut_at_lulls, find_pieces, find_steps,
  slice_is_picked,
}
import ./travel { Hints, NoEstimate, Timing, estimate_timing }
import ./units { Seconds, hour }
import ./verdict { Percent }

pub data Criteria {
  hints: Hints = Hints {},
  flow_tolerance: Percent = 20,
  gate_tolerance: Percent = 10,
  max_shift: Seconds = 3 * hour,
}

pub type Travel = known(Timing) | unknown(NoEstimate)

pub data Audit {
  travel: Travel,
  spacing: Seconds,   // Movements closer together than this were grouped.
  found: List<Step>,  // Every step in the river, once those that ran together are cut apart.
  findings: List<Finding>,
  repeats: List<Entry>,
  in_outages: List<Step>,     // These belong to movements that were due in an outage.
  in_blends: List<Step>,      // These belong to movements that the river ran together.
  retimings: List<Retiming>,  // Each clock mistake, with what was measured at the river's time.
  unmatched: List<Step>,
  gates: List<GateRecord>,
  follows_rows: Bool = false,  // Whether the order of the rows was believed over their times.
}

pub fn Audit.mistakes(self) -> List<Mistake> { @retimings.map(it => it.mistake) }

// This goes by the pieces that the gauge saw, since a step across an outage has only a guessed
// time.
fn find_travel(groups: [Group], pieces: [Step], river: River, hints: Hints) -> Travel {
  claim if hints.travel is some(given) { result is :known(it) and it.travel == given }

  timing = estimate_timing(groups, pieces, river, hints) catch why { return :unknown(why) }
  :known(timing)
}

// The steps as they're paired, which takes the timing to work out.
fn told_apart(
  steps: [Step],
  movements: [Movement],
  groups: [Group],
  apart: Seconds,
  river: River,
  travel: Travel,
  flow_tolerance: Percent,
) -> List<Step> {
  proved require are_in_order(steps), beat_two_notches(steps, river), are_by_time(movements)
  claim are_in_order(result) and beat_two_notches(result, river)
  claim result.sum(step => step.size) == steps.sum(step => step.size)

  :known(timing) = travel else return steps
  var borders = List<Seconds>()
  for i in 1..groups.size {
    borders.push((groups[i - 1].end() + groups[i].start()) / 2 + timing.travel)
  }

  place_steps(cut_at_lulls(river, steps, apart, borders), movements, river, timing, flow_tolerance)
}

fn check_groups(
  groups: [Group],
  blends: [Blend],
  releases: Releases?,
  apart: Seconds,
  river: River,
  steps: [Step],
  travel: Travel,
  flow_tolerance: Percent,
) -> List<Finding> {
  proved require are_in_order(steps), every group in groups { group.start() <= group.end() }
  proved require every group in groups { group.level_effect == group.reservoir_part() }
  claim result.map(finding => finding.group) == groups
  claim every finding in result {
    if is_near_gap(finding.group, releases, apart) { finding.is_withheld() }
  }

  claim are_fair(result, releases, apart, river, steps, travel, flow_tolerance)
  claim are_punctual(result, river, travel)
  claim every finding in result {
    if travel is :known(timing) {
      finding.verdict is :uncheckable(_)
        or watched(river, finding.group.delayed(timing.travel), timing)
    } else {
      finding.verdict is :uncheckable(_) and finding.steps.size == 0
    }
  }

  claim every finding in result { are_picked_from(finding.steps, steps) }
  claim if travel is :known(timing) and spacing(river, timing) returns least {
    every finding in result { finding.keeps_near(timing.travel, least) }
  }

  :known(timing) = travel
    else return groups.map(group => Finding { group, verdict: unchecked(group, :no_travel_time) })

  evidence = Evidence(river, steps, timing, flow_tolerance)
  var findings = List<Finding>()
  for group in groups {
    invariant every finding in findings {
      is_near_gap(finding.group, releases, apart)
        or finding.is_fair(river, steps, timing, flow_tolerance)
    }

    finding = if is_any_unknown(releases, group.delayed(0), apart - 1) {
      evidence.withhold_group(group)
    } else {
      evidence.check_group(group)
    }

    findings.push(if is_in_blend(group, blends) { finding.blended() } else { finding })
  }

  prove are_fair(findings, releases, apart, river, steps, travel, flow_tolerance) by {
    unfold are_fair(findings, releases, apart, river, steps, travel, flow_tolerance) 1
  }

  findings
}

// Taking the release changes out again leaves just the log's movements.
proof fn leaves_logged(all: [Movement], logged: [Movement], changes: [Movement]) {
  require is_permutation(all, logged + changes)
  require every movement in logged { not movement.is_release }
  require every change in changes { change.is_release }
  claim is_permutation(all.filter(movement => not movement.is_release), logged)
}

fn audit_logbook(
  logbook: Logbook,
  dam: Dam,
  river: River,
  pieces: [Step],
  uncut: [Step],
  criteria: Criteria,
) -> Audit {
  proved require are_in_order(uncut), beat_two_notches(uncut, river)
  proved require every movement in logbook.movements { not movement.is_release }
  claim is_permutation(result.steps(), result.found) and are_in_order(result.found)
  claim result.found.sum(step => step.size) == uncut.sum(step => step.size)
  claim beat_two_notches(result.found, river)
  claim is_permutation(result.grouped(), logbook.movements + dam.release_changes())
  claim is_permutation(result.classed(), logbook.movements) and result.repeats == logbook.repeats
  claim not result.follows_rows
  claim result.is_grouped()
  claim result.respects_outages(river)
  claim result.respects_outlets(dam.releases)
  claim result.excuses_fairly()
  claim result.judges_fairly(dam.releases, river, criteria.flow_tolerance)
  claim are_punctual(result.findings, river, result.travel)
  claim result.blames_fairly(river, criteria.gate_tolerance)
  claim result.marks_mistakes(dam.releases)
  claim if criteria.hints.travel is some(given) {
    result.travel is :known(it) and it.travel == given
  }

  // The sort is stable, so a release change follows any gate entries of the same time.
  var movements = logbook.movements + dam.release_changes()
  movements.sort_by(movement => movement.entry.time)
  timeline = Timeline(movements, dam)
  rough = rough_spacing(river)
  travel = find_travel(timeline.groups(rough), pieces, river, criteria.hints)
  apart = if travel is :known(timing) { spacing(river, timing) } else { rough }
  groups = timeline.groups(apart)
  steps =
    told_apart(uncut, timeline.movements, groups, apart, river, travel, criteria.flow_tolerance)
  blends = if travel is :known(timing) {
    Evidence(river, steps, timing, criteria.flow_tolerance).find_blends(groups)
  } else {
    []
  }

  findings =
    check_groups(groups, blends, dam.releases, apart, river, steps, travel, criteria.flow_tolerance)
  proof flat_map_same(
    findings,
    finding => finding.group.movements,
    groups,
    group => group.movements,
  )

  proof leaves_logged(
    findings.flat_map(finding => finding.group.movements),
    logbook.movements,
    dam.release_changes(),
  )
  proof pairs_once(findings, steps, if travel is :known(timing) { timing.travel } else { 0 }, apart)

  Leftovers { in_outages, in_blends, free } = if travel is :known(timing) {
    evidence = Evidence(river, steps, timing, criteria.flow_tolerance)
    sort_leftovers(evidence, findings, blends, timeline.movements)
  } else {
    Leftovers { in_outages: [], in_blends: [], free: steps }
  }

  var mistakes = List<Mistake>(), retimings = List<Retiming>(), gates = List<GateRecord>()
  if travel is :known(timing) {
    search = Search {
      river,
      releases: dam.releases,
      timing,
      flow_tolerance: criteria.flow_tolerance,
      max_shift: criteria.max_shift,
    }

    mistakes = search.find_mistakes(findings, free)
    if not mistakes.is_empty() {
      evidence = Evidence(river, steps, timing, criteria.flow_tolerance)
      made = corrected(timeline.movements, mistakes)
      history = History(made, dam, evidence, pieces, criteria.hints.time_tolerance)
      retimings = mistakes.map(mistake => history.retime(mistake))
    }

    gates = assess_gates(findings, retimings, river, timing.travel, criteria.gate_tolerance)
  }

  unmatched = without(free, mistakes.flat_map(mistake => mistake.steps))

  Audit {
    travel,
    spacing: apart,
    found: steps,
    findings,
    repeats: logbook.repeats,
    in_outages,
    in_blends,
    retimings,
    unmatched,
    gates,
  }
}

fn Audit.explained(self) -> Int {
  @findings.count(finding => finding.verdict is :confirmed) + @retimings.size
}

fn Audit.unexplained(self) -> Int {
  @findings.count(finding => finding.verdict is :contradicted(_))
    - @retimings.size
    + @unmatched.size
}

// Some logs have the newest row at the top.
fn oldest_first(entries: [Entry]) -> List<Entry> {
  claim is_permutation(result, entries)

  if entries.size < 2 or entries[0].time <= entries[entries.size - 1].time { return entries }
  ways = List.filled_by(entries.size - 1, i => (entries[i + 1].time - entries[i].time).sign())
  if ways.sum() < 0 { entries.reversed() } else { entries }
}

fn in_order_of_time(entries: [Entry]) -> List<Entry> { entries.sorted_by(entry => entry.time) }

// A wrong time can put an entry ahead of the one that it followed, which changes the opening that
// each starts from. But a row may also just have been written up late. So if the rows and the
// times disagree, both orders are tried, and the river decides.
pub fn audit(entries: [Entry], dam: Dam, river: River, criteria: Criteria) -> Audit {
  // No entry is lost, and none is classed twice.
  claim is_permutation(result.classed().map(movement => movement.entry) + result.repeats, entries)

  // Only a true repeat goes unclassed, in the order that the report says it followed.
  spec written = oldest_first(entries)
  claim if result.follows_rows { result.repeats == repeats_in(written) }
  claim if not result.follows_rows { result.repeats == repeats_in(in_order_of_time(written)) }

  // Each release change is in exactly one group, too.
  claim is_permutation(result.grouped(), result.classed() + dam.release_changes())

  claim every movement in result.classed() {
    if movement.expected is :change(_) { dam.rates(movement) }
  }

  claim result.is_grouped()
  claim result.respects_outages(river)
  claim result.respects_outlets(dam.releases)
  claim result.excuses_fairly()
  claim result.judges_fairly(dam.releases, river, criteria.flow_tolerance)
  claim are_punctual(result.findings, river, result.travel)
  claim result.blames_fairly(river, criteria.gate_tolerance)
  claim result.marks_mistakes(dam.releases)

  // A travel time that's given is used, so nothing goes unchecked for want of one.
  claim if criteria.hints.travel is some(given) {
    result.travel is :known(it) and it.travel == given
  }

  // Each of the river's steps accounts for exactly one thing.
  claim is_permutation(result.steps(), result.found) and are_in_order(result.found)
  claim result.found.sum(step => step.size) == find_steps(river).sum(step => step.size)
  claim every step in result.steps() { result.steps().count_of(step) == 1 }

  // A notch or two is never reported as a step.
  claim beat_two_notches(result.found, river)

  pieces = find_pieces(river)
  steps = bridge(river, pieces)
  prove if find_steps(river) returns found { identical(found, steps) }
  proof slice_is_picked(steps, 0, steps.size)

  rows = oldest_first(entries)
  in_order = in_order_of_time(rows)
  by_time = audit_logbook(dam.follow(in_order), dam, river, pieces, steps, criteria)
  if in_order == rows { return by_time }

  by_row = audit_logbook(dam.follow(rows), dam, river, pieces, steps, criteria)

  // It isn't enough to have fewer faults, which an order can do by making entries uncheckable.
  if by_row.explained() > by_time.explained() and by_row.unexplained() < by_time.unexplained() {
    return Audit { ..by_row, follows_rows: true }
  }

  by_time
}

// Whether the river disagrees with the log or the releases. What can't be checked doesn't count,
// and nor does what's forgiven.
pub fn Audit.has_discrepancies(self, pardons: Pardons = Map()) -> Bool {
  // Forgiving hides no unmatched step, no suspect gate and no other group's contradiction.
  spec has_step = @travel is :known(_) and @unmatched.size > 0
  spec has_suspect = any record in @gates { record.discrepancy is not none }
  spec is_unforgiven = any position, finding in @findings {
    finding.verdict is :contradicted(_) and not pardons.has(position)
  }

  claim result == (has_step or has_suspect or is_unforgiven)

  for position, finding in @findings {
    if finding.verdict is :contradicted(_) and not pardons.has(position) { return true }
  }

  @gates.any(record => record.discrepancy is not none)
    or (@travel is :known(_) and not @unmatched.is_empty())
}
