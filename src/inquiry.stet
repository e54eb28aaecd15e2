// The stages of one comparison, for a log that's read in one order.
part of audit

// All that the log is compared with.
type Inquiry {
  dam: read Dam,
  river: read River,
  pieces: [Step],  // The river's steps as far as the gauge saw them.
  steps: [Step],   // Its whole steps, which may reach across an outage.
  criteria: Criteria,
}
  claim are_in_order(@steps) and beat_two_notches(@steps, @river)

// Whether the audit keeps the rules that `audit` claims of its steps, verdicts and gates.
spec fn Inquiry.is_answered_by(self, audit: Audit) -> Bool {
  is_permutation(audit.steps(), audit.found)
    and are_in_order(audit.found)
    and are_cut_from(audit.found, @steps)
    and audit.found.sum(step => step.size) == @steps.sum(step => step.size)
    and beat_two_notches(audit.found, @river)
    and audit.is_grouped()
    and audit.respects_outages(@river)
    and audit.respects_outlets(@dam.releases)
    and audit.excuses_fairly()
    and audit.judges_fairly(@dam.releases, @river, @criteria.flow_tolerance)
    and are_punctual(audit.findings, @river, audit.travel)
    and audit.measures_mistakes(@dam, @river)
    and audit.blames_fairly(@river, @criteria.gate_tolerance)
    and audit.marks_mistakes(@dam.releases)
    and not audit.follows_rows
}

fn Inquiry.audit_logbook(self, logbook: Logbook) -> Audit {
  proved require every movement in logbook.movements { not movement.is_release }
  claim @is_answered_by(result)
  claim is_permutation(result.grouped(), logbook.movements + @dam.release_changes())
  claim is_permutation(result.classed(), logbook.movements) and result.repeats == logbook.repeats
  claim if @criteria.hints.travel is some(given) {
    result.travel is :known(it) and it.travel == given
  }

  // The sort is stable, so a release change follows any gate entries of the same time.
  var movements = logbook.movements + @dam.release_changes()
  movements.sort_by(movement => movement.entry.time)
  timeline = Timeline(movements, @dam)
  proof leaves_logged(timeline.movements, logbook.movements, @dam.release_changes())

  match @find_travel(timeline) {
    :known(timing) => @audit_timed(timeline, logbook.repeats, timing)
    :unknown(why) => @audit_untimed(timeline, logbook.repeats, why)
  }
}

// Taking the release changes out again leaves just the log's movements.
proof fn leaves_logged(all: [Movement], logged: [Movement], changes: [Movement]) {
  require is_permutation(all, logged + changes)
  require every movement in logged { not movement.is_release }
  require every change in changes { change.is_release }
  claim is_permutation(all.filter(movement => not movement.is_release), logged)
}

// This goes by the pieces that the gauge saw, since a step across an outage has only a guessed
// time.
fn Inquiry.find_travel(self, timeline: Timeline) -> Travel {
  claim if @criteria.hints.travel is some(given) { result is :known(it) and it.travel == given }

  groups = timeline.groups(rough_spacing(@river))
  timing = estimate_timing(groups, @pieces, @river, @criteria.hints) catch why {
    return :unknown(why)
  }

  :known(timing)
}

// With no travel time nothing can be paired, so no group is checked and every step is unmatched.
fn Inquiry.audit_untimed(self, timeline: Timeline, repeats: [Entry], why: NoEstimate) -> Audit {
  claim @is_answered_by(result)
  claim result.grouped() == timeline.movements and result.repeats == repeats

  apart = rough_spacing(@river)
  groups = timeline.groups(apart)
  findings = groups.map(group => Finding { group, verdict: unchecked(group, :no_travel_time) })
  proof flat_map_same(
    findings,
    finding => finding.group.movements,
    groups,
    group => group.movements,
  )

  Audit {
    travel: :unknown(why),
    spacing: apart,
    found: @steps,
    findings,
    repeats,
    in_outages: [],
    in_blends: [],
    retimings: [],
    unmatched: @steps,
    gates: [],
  }
}

fn Inquiry.audit_timed(self, timeline: Timeline, repeats: [Entry], timing: Timing) -> Audit {
  claim @is_answered_by(result) and result.travel == :known(timing)
  claim result.grouped() == timeline.movements and result.repeats == repeats

  // Group the movements, and tell their steps apart.
  groups = timeline.groups(spacing(@river, timing))
  steps = @told_apart(timeline, groups, timing)

  // Judge each group by the steps that arrived when it was due.
  evidence = Evidence(@river, steps, timing, @criteria.flow_tolerance)
  blends = evidence.find_blends(groups)
  findings = @check_groups(groups, blends, evidence)
  proof flat_map_same(
    findings,
    finding => finding.group.movements,
    groups,
    group => group.movements,
  )
  proof pairs_once(findings, steps, timing.travel, evidence.spacing)

  // Look for the contradicted entries among the steps that are left over.
  leftovers = sort_leftovers(evidence, findings, blends, timeline.movements)
  mistakes = @search(timing).find_mistakes(findings, leftovers.free)
  retimings = @measure_mistakes(mistakes, timeline, evidence)
  unmatched = without(leftovers.free, mistakes.flat_map(mistake => mistake.steps))
  proof flat_map_same(retimings, it => it.mistake.steps, mistakes, mistake => mistake.steps)

  // Assess each gate by all that was measured.
  gates = assess_gates(findings, retimings, @river, timing.travel, @criteria.gate_tolerance)
  Audit {
    travel: :known(timing),
    spacing: evidence.spacing,
    found: steps,
    findings,
    repeats,
    in_outages: leftovers.in_outages,
    in_blends: leftovers.in_blends,
    retimings,
    unmatched,
    gates,
  }
}

// The steps as they're paired: cut where two changes ran together, and placed in time where the
// readings are far apart.
fn Inquiry.told_apart(self, timeline: Timeline, groups: [Group], timing: Timing) -> List<Step> {
  claim are_in_order(result) and beat_two_notches(result, @river)
  claim are_cut_from(result, @steps)
  claim result.sum(step => step.size) == @steps.sum(step => step.size)

  var borders = List<Seconds>()
  for i in 1..groups.size {
    borders.push((groups[i - 1].end() + groups[i].start()) / 2 + timing.travel)
  }

  parts = cut_at_lulls(@river, @steps, spacing(@river, timing), borders)
  place_steps(parts, timeline.movements, @river, timing, @criteria.flow_tolerance)
}

fn Inquiry.check_groups(
  self,
  groups: [Group],
  blends: [Blend],
  evidence: Evidence,
) -> List<Finding> {
  proved require every group in groups {
    group.start() <= group.end() and group.level_effect == group.reservoir_part()
  }

  claim result.map(finding => finding.group) == groups
  claim every finding in result {
    if is_near_gap(finding.group, @dam.releases, evidence.spacing) {
      finding.is_withheld()
    } else {
      finding.is_fair(evidence.river, evidence.steps, evidence.timing, evidence.flow_tolerance)
    }
  }

  claim every finding in result { finding.is_punctual(evidence.river, evidence.timing) }
  claim every finding in result {
    finding.verdict is :uncheckable(_)
      or watched(evidence.river, finding.group.delayed(evidence.timing.travel), evidence.timing)
  }

  claim every finding in result {
    are_picked_from(finding.steps, evidence.steps)
      and finding.keeps_near(evidence.timing.travel, evidence.spacing)
  }

  var findings = List<Finding>()
  for group in groups {
    // Times are in whole seconds, so this is anything less than the spacing.
    finding = if is_any_unknown(@dam.releases, group.delayed(0), evidence.spacing - 1) {
      evidence.withhold_group(group)
    } else {
      evidence.check_group(group)
    }

    findings.push(if is_in_blend(group, blends) { finding.blended() } else { finding })
  }

  findings
}

fn Inquiry.search(self, timing: Timing) -> Search {
  Search {
    river: @river,
    releases: @dam.releases,
    timing,
    flow_tolerance: @criteria.flow_tolerance,
    max_shift: @criteria.max_shift,
  }
}

fn Inquiry.measure_mistakes(
  self,
  mistakes: [Mistake],
  timeline: Timeline,
  evidence: Evidence,
) -> List<Retiming> {
  claim result.map(it => it.mistake) == mistakes
  claim every it in result {
    it.rests_on_river(@dam, evidence.river, evidence.steps, evidence.timing.travel)
  }

  if mistakes.is_empty() { return [] }
  movements = corrected(timeline.movements, mistakes, (it, shift) => @dam.made_earlier(it, shift))
  history = History(movements, @dam, evidence, @pieces, @criteria.hints.time_tolerance)
  history.retime_all(mistakes, @dam, evidence)
}
