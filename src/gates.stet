// Finds the gates whose movements keep changing the river by less, or more, than their tables say.
import ./groups { Group }
import ./notches { two_notches }
import ./pairing { Finding }
import ./retiming { Retiming }
import ./river { River }
import ./statistics { median }
import ./units { Seconds }
import ./verdict { Percent }

// Both sizes are counted in the direction of the movement, so a closing is like an opening.
pub data Comparison { time: Seconds, expected: Int, measured: Int, threshold: Int, notch: Size }
  where expected > 0

pub type Way = less | more

pub const least_comparisons = 3

// A long record has more chances of a run by luck, so a run has to be longer than a whole record.
const least_run = 4

spec fn Comparison.is_out(self, way: Way, gate_tolerance: Percent) -> Bool {
  is_odd(@expected, @measured, way, gate_tolerance) and (@measured - @expected).abs() > 2 * @notch
}

// Whether a change was out this way by more than the tolerance.
spec fn is_odd(expected: Int, measured: Int, way: Way, gate_tolerance: Percent) -> Bool {
  (rated, passed) = if expected < 0 { (-expected, -measured) } else { (expected, measured) }
  match way {
    :less => 100 * passed < 100 * rated - gate_tolerance * rated
    :more => 100 * passed > 100 * rated + gate_tolerance * rated
  }
}

fn Comparison.is_off(self, way: Way, gate_tolerance: Percent) -> Bool {
  claim if result { @is_out(way, gate_tolerance) }

  excess = if way is :more { @measured - @expected } else { @expected - @measured }

  // Unlike noise, rounding to a notch can err the same way every time.
  100 * excess > gate_tolerance * @expected and excess > two_notches(@notch)
}

fn Comparison.is_within(self, gate_tolerance: Percent) -> Bool {
  error = (@measured - @expected).abs()
  100 * error <= gate_tolerance * @expected or error <= 2 * @notch
}

fn is_persistent(comparisons: [Comparison], way: Way, gate_tolerance: Percent) -> Bool {
  // One or two odd movements never get a gate blamed.
  claim if result { comparisons.count(it => it.is_out(way, gate_tolerance)) >= 3 }

  off = comparisons.filter(it => it.is_off(way, gate_tolerance))
  if off.size < least_comparisons or 4 * off.size < 3 * comparisons.size { return false }

  // Noise adds up as the root of the sum of squares, while a real discrepancy adds up in full.
  noise = off.sum(it => F64(it.threshold).powi(2)).sqrt()
  off.sum(it => F64((it.measured - it.expected).abs())) > noise
}

pub data Discrepancy { way: Way, evidence: List<Comparison> }

proof fn runs_are_counted(
  comparisons: [Comparison],
  breaks: fn(Comparison) -> Bool,
  counts: fn(Comparison) -> Bool,
) {
  decreases comparisons.size
  claim every run in comparisons.split_where(breaks) {
    run.count(counts) <= comparisons.count(counts)
  }

  if comparisons.find_where(breaks) is some(end) {
    runs_are_counted(comparisons[end + 1..], breaks, counts)
  }
}

// A discrepancy may run through the whole record, or through a part of it, as a blockage would.
fn find_discrepancy(comparisons: [Comparison], gate_tolerance: Percent) -> Discrepancy? {
  claim if result is some(found) {
    found.evidence.count(it => it.is_out(found.way, gate_tolerance)) >= 3
      and comparisons.count(it => it.is_out(found.way, gate_tolerance)) >= 3
  }

  for way in Way.all {
    if is_persistent(comparisons, way, gate_tolerance) {
      return Discrepancy { way, evidence: comparisons }
    }
  }

  for way in Way.all {
    runs = comparisons.split_where(it => not it.is_off(way, gate_tolerance))
    proof runs_are_counted(
      comparisons,
      it => not it.is_off(way, gate_tolerance),
      it => it.is_out(way, gate_tolerance),
    )

    for run in runs.sorted_by(it => -it.size) {
      if run.size >= least_run and is_persistent(run, way, gate_tolerance) {
        return Discrepancy { way, evidence: run }
      }
    }
  }

  none
}

// The usual measured change, as a percentage of the expected one.
pub fn usual_percent(comparisons: [Comparison]) -> Int? {
  median(comparisons.map(it => (100 * it.measured + it.expected / 2).floor_div(it.expected)))
}

// The river can't tell apart gates that were moved together, so they share a record of their own.
pub data GateRecord { gates: List<Text>, comparisons: List<Comparison>, discrepancy: Discrepancy? }

// That a gate, or some that move together, pass less or more than their tables say.
data Charge { gates: List<Text>, way: Way, gate_tolerance: Percent, river: River, travel: Seconds }

spec fn moves_just(group: Group, gates: [Text]) -> Bool {
  (every movement in group.movements { gates.has(movement.entry.gate) })
    and every gate in gates { group.movements.any(movement => movement.entry.gate == gate) }
}

spec fn Charge.rests_on(self, group: Group, measured: Int) -> Bool {
  moves_just(group, @gates)
    and is_odd(group.total(), measured, @way, @gate_tolerance)
    and @river.is_over_two_notches(
      measured - group.total(),
      group.start() + @travel,
      group.end() + @travel,
    )
}

// Whether it was checked, it has no release change, and none of its entries is put down to a clock
// mistake.
spec fn counts_as_logged(finding: Finding, retimings: [Retiming]) -> Bool {
  finding.verdict is not :uncheckable(_)
    and not finding.group.movements.any(it => it.is_release)
    and every retiming in retimings {
      every movement in finding.group.movements {
        movement.entry != retiming.mistake.group.movements[0].entry
      }
    }
}

// How many changes by just those gates were out that way.
spec fn Charge.grounds(self, findings: [Finding], retimings: [Retiming]) -> Int {
  retimings.count(it => {
    not it.mistake.may_be_release and it.is_whole and @rests_on(it.group, it.measured)
  })
    + findings.count(it => {
      counts_as_logged(it, retimings) and it.measured is some(size) and @rests_on(it.group, size)
    })
}

// Whether any blame rests on three or more changes.
pub spec fn GateRecord.has_grounds(
  self,
  findings: [Finding],
  retimings: [Retiming],
  river: River,
  travel: Seconds,
  gate_tolerance: Percent,
) -> Bool {
  found = @discrepancy else return true
  Charge { gates: @gates, way: found.way, gate_tolerance, river, travel }.grounds(
    findings, retimings,
  ) >= 3
}

fn gates_of(group: Group) -> List<Text> {
  claim moves_just(group, result)

  Set.of(group.movements.map(movement => movement.entry.gate)).keys().sorted()
}

// A change says little of a gate if it's near the noise, or is what's left of opposite movements.
fn compare(
  group: Group,
  measured: Int,
  time: Seconds,
  river: River,
  travel: Seconds,
) -> Comparison? {
  claim if result is some(it) {
    it.expected == group.total().abs()
      and it.measured == (if group.total() < 0 { -measured } else { measured })
  }

  claim if result is some(it) and (it.measured - it.expected).abs() > 2 * it.notch {
    river.is_over_two_notches(
      measured - group.total(),
      group.start() + travel,
      group.end() + travel,
    )
  }

  due = group.delayed(travel)
  threshold = river.threshold(due)
  expected = (try group.forecast()).change
  has_opposite =
    group.movements.any(it => it.expected is :change(size) and size.sign() == -expected.sign())
  if has_opposite or expected.abs() <= 2 * threshold { return none }
  Comparison {
    time,
    expected: expected.abs(),
    measured: measured * expected.sign(),
    threshold,
    notch: river.notch(due),
  }
}

// A change isn't whole if it may have been cut short, or have a part of another in it.
data Change { logged_at: Seconds, group: Group, measured: Int, is_whole: Bool }

spec fn Charge.counts(self, change: Change) -> Bool {
  change.is_whole and @rests_on(change.group, change.measured)
}

// Each checked group with its measured change. A mistimed one is measured where it really arrived.
// One with a release change is left out, since its meter could be what's wrong. So is a mistimed
// one whose steps may be an outlet's.
fn measured_groups(findings: [Finding], retimings: [Retiming]) -> List<Change> {
  claim every charge: Charge {
    result.count(it => charge.counts(it)) <= charge.grounds(findings, retimings)
  }

  mistimed = Set.of(retimings.map(it => it.mistake.group.movements[0].entry))
  neighbors = retimings.flat_map(it => it.neighbors).filter(it => not it.is_release)
  crowded_lines = Set.of(neighbors.map(movement => movement.entry.line))
  var changes = retimings.filter(it => not it.mistake.may_be_release).map(it => Change {
    logged_at: it.mistake.group.start(),
    group: it.group,
    measured: it.measured,
    is_whole: it.is_whole,
  })

  for at, finding in findings {
    invariant every charge: Charge {
      changes.count(it => charge.counts(it)) <= charge.grounds(findings[..at], retimings)
    }

    group = finding.group
    if finding.verdict is :uncheckable(_)
        or group.has_release()
        or group.movements.any(it => mistimed.has(it.entry)) {
      continue
    }

    measured = finding.measured else panic("what's checked was measured")

    // If it has no step, there was no change for a mistimed neighbor to cut short.
    is_crowded =
      not finding.steps.is_empty() and group.movements.any(it => crowded_lines.has(it.entry.line))
    changes.push(Change { logged_at: group.start(), group, measured, is_whole: not is_crowded })
  }

  changes.sorted_by(it => it.logged_at)
}

// Every gate in the log gets a record, even if none of its movements could be measured.
pub fn assess_gates(
  findings: [Finding],
  retimings: [Retiming],
  river: River,
  travel: Seconds,
  gate_tolerance: Percent,
) -> List<GateRecord> {
  claim every record in result {
    record.has_grounds(findings, retimings, river, travel, gate_tolerance)
  }

  var by_gates = Map<List<Text>, List<Comparison>>()
  for finding in findings {
    for movement in finding.group.logged() { by_gates.put([movement.entry.gate], []) }
  }

  prove every _, comparisons in by_gates { comparisons.size == 0 }

  changes = measured_groups(findings, retimings)
  for at, change in changes {
    invariant every charge: Charge {
      if identical(charge.river, river)
          and charge.travel == travel
          and charge.gate_tolerance == gate_tolerance
          and by_gates.get(charge.gates) is some(comparisons) {
        comparisons.count(it => it.is_out(charge.way, charge.gate_tolerance))
          <= changes[..at].count(it => charge.counts(it))
      }
    }

    comparison =
      compare(change.group, change.measured, change.logged_at, river, travel) else continue
    if not (change.is_whole or comparison.is_within(gate_tolerance)) { continue }
    by_gates.get_or_insert(gates_of(change.group), []).push(comparison)
  }

  by_gates.map((gates, comparisons) => {
    GateRecord { gates, comparisons, discrepancy: find_discrepancy(comparisons, gate_tolerance) }
  })
}
