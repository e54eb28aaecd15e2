// The whole comparison of a log with the river.
part inquiry, soundness

import ./clocks { Mistake, Search, corrected, explain_once }
import ./gates { GateRecord, assess_gates }
import ./groups { Group, Timeline, are_cut_at_pauses }
import ./inputs { Entry }
import ./leftovers { is_excused, sort_leftovers, without }
import ./movements { Dam, Logbook, Movement, repeats_in }
import ./pairing {
  Blend, Evidence, Finding, is_in_blend, pairs_once, rough_spacing, spacing, unchecked, watched,
}
import ./pardons { Pardons }
import ./periods { Period }
import ./placing { place_steps }
import ./releases { Releases, has_any_gap, is_any_unknown }
import ./retiming { History, Retiming }
import ./river { River }
import ./steps {
  Step, are_cut_from, are_in_order, are_picked_from, bridge, cut_at_lulls, find_pieces, find_steps,
  uses_each_once,
}
import ./travel { Hints, NoEstimate, Timing, estimate_timing }
import ./units { Seconds, hour }
import ./verdict { Percent }

pub data Criteria {
  hints: Hints = Hints {},
  flow_tolerance: Percent = 20,
  gate_tolerance: Percent = 10,
  max_shift: Seconds = 3 * hour,
}

pub type Travel = known(Timing) | unknown(NoEstimate)

pub data Audit {
  travel: Travel,
  spacing: Seconds,   // Movements closer together than this were grouped.
  found: List<Step>,  // Every step in the river, once those that ran together are cut apart.
  findings: List<Finding>,
  repeats: List<Entry>,
  in_outages: List<Step>,     // These belong to movements that were due in an outage.
  in_blends: List<Step>,      // These belong to movements that the river ran together.
  retimings: List<Retiming>,  // Each clock mistake, with what was measured at the river's time.
  unmatched: List<Step>,
  gates: List<GateRecord>,
  follows_rows: Bool = false,  // Whether the order of the rows was believed over their times.
}

pub fn Audit.mistakes(self) -> List<Mistake> { @retimings.map(it => it.mistake) }

fn Audit.explained(self) -> Int {
  @findings.count(finding => finding.verdict is :confirmed) + @retimings.size
}

fn Audit.unexplained(self) -> Int {
  @findings.count(finding => finding.verdict is :contradicted(_))
    - @retimings.size
    + @unmatched.size
}

// Some logs have the newest row at the top.
fn oldest_first(entries: [Entry]) -> List<Entry> {
  claim is_permutation(result, entries)

  if entries.size < 2 or entries[0].time <= entries[entries.size - 1].time { return entries }
  ways = List.filled_by(entries.size - 1, i => (entries[i + 1].time - entries[i].time).sign())
  if ways.sum() < 0 { entries.reversed() } else { entries }
}

fn in_order_of_time(entries: [Entry]) -> List<Entry> { entries.sorted_by(entry => entry.time) }

// A wrong time can put an entry ahead of the one that it followed, which changes the opening that
// each starts from. But a row may also just have been written up late. So if the rows and the
// times disagree, both orders are tried, and the river decides.
pub fn audit(entries: [Entry], dam: Dam, river: River, criteria: Criteria) -> Audit {
  // No entry is lost, and none is classed twice.
  claim is_permutation(result.classed().map(movement => movement.entry) + result.repeats, entries)

  // Only a true repeat goes unclassed, in the order that the report says it followed.
  spec written = oldest_first(entries)
  claim if result.follows_rows { result.repeats == repeats_in(written) }
  claim if not result.follows_rows { result.repeats == repeats_in(in_order_of_time(written)) }

  // Each release change is in exactly one group, too.
  claim is_permutation(result.grouped(), result.classed() + dam.release_changes())

  claim every movement in result.classed() {
    if movement.expected is :change(_) { dam.rates(movement) }
  }

  claim result.is_grouped()
  claim result.respects_outages(river)
  claim result.respects_outlets(dam.releases)
  claim result.excuses_fairly()
  claim result.judges_fairly(dam.releases, river, criteria.flow_tolerance)
  claim are_punctual(result.findings, river, result.travel)
  claim result.measures_mistakes(dam, river)
  claim result.blames_fairly(river, criteria.gate_tolerance)
  claim result.marks_mistakes(dam.releases)

  // A travel time that's given is used, so nothing goes unchecked for want of one.
  claim if criteria.hints.travel is some(given) {
    result.travel is :known(it) and it.travel == given
  }

  // Each of the river's steps accounts for exactly one thing, or else each of its parts does.
  claim is_permutation(result.steps(), result.found) and are_in_order(result.found)
  claim are_cut_from(result.found, find_steps(river))
  claim result.found.sum(step => step.size) == find_steps(river).sum(step => step.size)
  claim every step in result.steps() { result.steps().count_of(step) == 1 }

  // A notch or two is never reported as a step.
  claim beat_two_notches(result.found, river)

  pieces = find_pieces(river)
  steps = bridge(river, pieces)
  prove if find_steps(river) returns found { identical(found, steps) }

  rows = oldest_first(entries)
  in_order = in_order_of_time(rows)
  inquiry = Inquiry { dam, river, pieces, steps, criteria }
  by_time = inquiry.audit_logbook(dam.follow(in_order))
  proof uses_each_once(by_time.steps(), by_time.found)
  if in_order == rows { return by_time }

  by_row = inquiry.audit_logbook(dam.follow(rows))
  proof uses_each_once(by_row.steps(), by_row.found)

  // It isn't enough to have fewer faults, which an order can do by making entries uncheckable.
  if by_row.explained() > by_time.explained() and by_row.unexplained() < by_time.unexplained() {
    return Audit { ..by_row, follows_rows: true }
  }

  by_time
}

// Whether the river disagrees with the log or the releases. What can't be checked doesn't count,
// and nor does what's forgiven.
pub fn Audit.has_discrepancies(self, pardons: Pardons = Map()) -> Bool {
  // Forgiving hides no unmatched step, no suspect gate and no other group's contradiction.
  spec has_step = @travel is :known(_) and @unmatched.size > 0
  spec has_suspect = any record in @gates { record.discrepancy is not none }
  spec is_unforgiven = any position, finding in @findings {
    finding.verdict is :contradicted(_) and not pardons.has(position)
  }

  claim result == (has_step or has_suspect or is_unforgiven)

  for position, finding in @findings {
    if finding.verdict is :contradicted(_) and not pardons.has(position) { return true }
  }

  @gates.any(record => record.discrepancy is not none)
    or (@travel is :known(_) and not @unmatched.is_empty())
}
