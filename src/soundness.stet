// What a whole audit owes to the log and the river. These are the terms of the claims on `audit`.
part of audit

spec fn beat_two_notches(steps: [Step], river: River) -> Bool {
  every step in steps {
    if river.notch(step.extent) returns notch { step.size.abs() > 2 * notch }
  }
}

// Every movement and release change, as many times as it's in a group.
spec fn Audit.grouped(self) -> [Movement] { @findings.flat_map(finding => finding.group.movements) }

// Every logged movement that has a verdict, as many times as it has one.
spec fn Audit.classed(self) -> [Movement] { @grouped().filter(movement => not movement.is_release) }

spec fn Audit.is_grouped(self) -> Bool {
  are_cut_at_pauses(@findings.map(finding => finding.group), @spacing)
    and every i in 1..@grouped().size { @grouped()[i - 1].entry.time <= @grouped()[i].entry.time }
}

// Whether the river was being measured whenever a confirmed or a contradicted group was due.
pub spec fn Audit.respects_outages(self, river: River) -> Bool {
  every finding in @findings {
    finding.verdict is :uncheckable(_)
      or (@travel is :known(timing)
        and watched(river, finding.group.delayed(timing.travel), timing))
  }
}

// Every step that's paired, set aside, put down to a wrong time or unmatched, as often as it is.
spec fn Audit.steps(self) -> [Step] {
  @findings.flat_map(finding => finding.steps)
    + @in_outages
    + @in_blends
    + @retimings.flat_map(it => it.mistake.steps)
    + @unmatched
}

// Whether an unpaired step is set aside just if a movement was due in its outage.
spec fn Audit.excuses_fairly(self) -> Bool {
  :known(timing) = @travel else return @in_outages.size == 0
  (every step in @in_outages { is_excused(step, @grouped(), timing) })
    and every step in @unmatched { not is_excused(step, @grouped(), timing) }
}

// Whether the group is less than `apart` from a time when an outlet's flow was unknown. Times
// are in whole seconds, so that's at most `apart - 1`.
spec fn is_near_gap(group: Group, releases: Releases?, apart: Int) -> Bool {
  has_any_gap(releases, group.start(), group.end(), apart - 1)
}

// Whether no such group is confirmed or contradicted, or even measured.
pub spec fn Audit.respects_outlets(self, releases: Releases?) -> Bool {
  every finding in @findings {
    if is_near_gap(finding.group, releases, @spacing) { finding.is_withheld() }
  }
}

// Whether each other verdict follows from what the river did. See fairness.stet.
spec fn are_fair(
  findings: [Finding],
  releases: Releases?,
  apart: Int,
  river: River,
  steps: [Step],
  travel: Travel,
  flow_tolerance: Percent,
) -> Bool {
  opaque

  :known(timing) = travel else return findings.all(finding => finding.is_withheld())
  every finding in findings {
    is_near_gap(finding.group, releases, apart)
      or finding.is_fair(river, steps, timing, flow_tolerance)
  }
}

spec fn Audit.judges_fairly(
  self,
  releases: Releases?,
  river: River,
  flow_tolerance: Percent,
) -> Bool {
  are_fair(@findings, releases, @spacing, river, @found, @travel, flow_tolerance)
}

spec fn are_punctual(findings: [Finding], river: River, travel: Travel) -> Bool {
  :known(timing) = travel else return true
  every finding in findings { finding.is_punctual(river, timing) }
}

// Whether each clock mistake's measured change, which forgiving and blame go by, is the river's.
spec fn Audit.measures_mistakes(self, dam: Dam, river: River) -> Bool {
  every retiming in @retimings {
    @travel is :known(timing) and retiming.rests_on_river(dam, river, @found, timing.travel)
  }
}

// Whether a gate is blamed only for three or more changes, with no group counted twice.
spec fn Audit.blames_fairly(self, river: River, gate_tolerance: Percent) -> Bool {
  :known(timing) = @travel else return @gates.size == 0 and @retimings.size == 0
  explain_once(@retimings.map(it => it.mistake), @findings) and every record in @gates {
    record.has_grounds(@findings, @retimings, river, timing.travel, gate_tolerance)
  }
}

// Whether the mistakes that are no grounds for blame are just those whose steps may be an outlet's.
spec fn Audit.marks_mistakes(self, releases: Releases?) -> Bool {
  every retiming in @retimings {
    @travel is :known(timing) and retiming.mistake.is_truly_marked(releases, timing)
  }
}
