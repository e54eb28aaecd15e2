// Sorts out the steps that no group was paired with.
import ./groups { are_by_time }
import ./movements { Movement }
import ./pairing { Blend, Evidence, Finding }
import ./periods { Period }
import ./steps { Step, are_in_order, are_picked_from }
import ./travel { Timing }

pub data Leftovers {
  in_outages: List<Step>,  // These belong to movements that were due in an outage.
  in_blends: List<Step>,   // These belong to movements that the river ran together.
  free: List<Step>,        // These may explain a clock mistake, and are otherwise unmatched.
}

fn those_among(steps: [Step], wanted: [Step]) -> List<Step> {
  proved require are_in_order(steps)
  claim are_picked_from(result, steps)

  known = Set.of(wanted)
  steps.filter(step => known.has(step))
}

pub fn without(steps: [Step], used: [Step]) -> List<Step> {
  proved require are_in_order(steps), are_picked_from(used, steps)
  claim is_permutation(used + result, steps)
  claim are_in_order(result)
  claim every step in result { steps.has(step) and not used.has(step) }

  extents = Set.of(used.map(step => step.extent))
  steps.filter(step => not extents.has(step.extent))
}

spec fn is_due_in(outage: Period, movement: Movement, timing: Timing) -> Bool {
  due = movement.entry.time + timing.travel
  outage.start - timing.time_tolerance <= due <= outage.end + timing.time_tolerance
}

// Whether a movement was due in an outage that the step crossed, or was under way at the edge of.
pub spec fn is_excused(step: Step, movements: [Movement], timing: Timing) -> Bool {
  any outage in step.outages {
    any movement in movements { is_due_in(outage, movement, timing) }
  }
}

fn due_in_outages(steps: [Step], movements: [Movement], timing: Timing) -> List<Step> {
  proved require are_in_order(steps), are_by_time(movements)
  claim are_picked_from(result, steps)
  claim every step in steps { result.has(step) == is_excused(step, movements, timing) }

  steps.filter(step => step.outages.any(outage => not timing.due_in(outage, movements).is_empty()))
}

pub fn sort_leftovers(
  evidence: Evidence,
  findings: [Finding],
  blends: [Blend],
  movements: [Movement],
) -> Leftovers {
  spec paired = findings.flat_map(finding => finding.steps)

  proved require are_picked_from(paired, evidence.steps), are_by_time(movements)
  claim is_permutation(paired + result.in_outages + result.in_blends + result.free, evidence.steps)
  claim are_in_order(result.free)
  claim every step in result.in_outages { is_excused(step, movements, evidence.timing) }
  claim every step in result.free { not is_excused(step, movements, evidence.timing) }

  unpaired = without(evidence.steps, findings.flat_map(finding => finding.steps))
  in_outages = due_in_outages(unpaired, movements, evidence.timing)
  unexcused = without(unpaired, in_outages)
  remnants = findings.flat_map(finding => evidence.remnants(finding))
  in_blends = those_among(unexcused, blends.flat_map(blend => blend.steps) + remnants)
  Leftovers { in_outages, in_blends, free: without(unexcused, in_blends) }
}
