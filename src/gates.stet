// Finds the gates whose movements keep changing the river by less, or more, than their tables say.
import ./clocks { Mistake }
import ./groups { Group }
import ./notches { two_notches }
import ./pairing { Finding }
import ./river { River }
import ./statistics { median }
import ./units { Seconds }
import ./verdict { Percent }

// Both sizes are counted in the direction of the movement, so a closing is like an opening.
pub data Comparison { time: Seconds, expected: Int, measured: Int, threshold: Int, notch: Int = 0 }
  where expected > 0

pub type Way = less | more

pub const least_comparisons = 3

// A long record has more chances of a run by luck, so a run has to be longer than a whole record.
const least_run = 4

fn Comparison.is_off(self, way: Way, tolerance: Percent) -> Bool {
  excess = if way is :more { @measured - @expected } else { @expected - @measured }

  // Unlike noise, rounding to a notch can err the same way every time.
  100 * excess > tolerance * @expected and excess > two_notches(@notch)
}

fn is_persistent(comparisons: [Comparison], way: Way, tolerance: Percent) -> Bool {
  // One or two odd movements never get a gate blamed.
  claim if result { comparisons.count(it => it.is_off(way, tolerance)) >= 3 }

  off = comparisons.filter(it => it.is_off(way, tolerance))
  if off.size < least_comparisons or 4 * off.size < 3 * comparisons.size { return false }

  // Noise adds up as the root of the sum of squares, while a real discrepancy adds up in full.
  noise = off.sum(it => F64(it.threshold).powi(2)).sqrt()
  off.sum(it => F64((it.measured - it.expected).abs())) > noise
}

pub data Discrepancy { way: Way, evidence: List<Comparison> }

// A discrepancy may run through the whole record, or through a part of it, as a blockage would.
fn find_discrepancy(comparisons: [Comparison], tolerance: Percent) -> Discrepancy? {
  claim if result is some(found) {
    found.evidence.count(it => it.is_off(found.way, tolerance)) >= 3
  }

  for way in Way.all {
    if is_persistent(comparisons, way, tolerance) {
      return Discrepancy { way, evidence: comparisons }
    }
  }

  for way in Way.all {
    runs = comparisons.split_where(it => not it.is_off(way, tolerance))
    if runs.max_by(it => it.size) is some(run)
        and run.size >= least_run
        and is_persistent(run, way, tolerance) {
      return Discrepancy { way, evidence: run }
    }
  }

  none
}

// The usual measured change, as a percentage of the expected one.
pub fn usual_percent(comparisons: [Comparison]) -> Int? {
  median(comparisons.map(it => (100 * it.measured + it.expected / 2).floor_div(it.expected)))
}

// The river can't tell apart gates that were moved together, so they share a record of their own.
pub data GateRecord { gates: List<Text>, comparisons: List<Comparison>, discrepancy: Discrepancy? }

// A change says little of a gate if it's near the noise, or is what's left of opposite movements.
fn compare(group: Group, measured: Int, river: River, travel: Seconds) -> Comparison? {
  due = group.delayed(travel)
  threshold = river.threshold(due)
  expected = (try group.forecast()).change
  has_opposite =
    group.movements.any(it => it.expected is :change(size) and size.sign() == -expected.sign())
  if has_opposite or expected.abs() <= 2 * threshold { return none }
  Comparison {
    time: group.start(),
    expected: expected.abs(),
    measured: measured * expected.sign(),
    threshold,
    notch: river.notch(due),
  }
}

// Each checked group with its measured change. A mistimed one is measured where it really arrived.
fn measured_groups(findings: [Finding], mistakes: [Mistake]) -> List<(Group, Int)> {
  mistimed = Set.of(mistakes.map(mistake => mistake.group.movements[0].entry))
  var groups = mistakes.map(mistake => (mistake.group, mistake.steps.sum(step => step.size)))
  for finding in findings {
    if finding.verdict is :uncheckable(_)
        or finding.group.movements.any(it => mistimed.has(it.entry)) {
      continue
    }

    groups.push((finding.group, finding.measured else panic("what's checked was measured")))
  }

  groups.sorted_by(it => it.0.start())
}

// Every gate in the log gets a record, even if none of its movements could be measured.
pub fn assess_gates(
  findings: [Finding],
  mistakes: [Mistake],
  river: River,
  travel: Seconds,
  tolerance: Percent,
) -> List<GateRecord> {
  var by_gates = Map<List<Text>, List<Comparison>>()
  for finding in findings {
    for movement in finding.group.movements { by_gates.put([movement.entry.gate], []) }
  }

  for (group, measured) in measured_groups(findings, mistakes) {
    comparison = compare(group, measured, river, travel) else continue
    gates = Set.of(group.movements.map(movement => movement.entry.gate)).keys().sorted()
    by_gates.get_or_insert(gates, []).push(comparison)
  }

  by_gates.map((gates, comparisons) => {
    GateRecord { gates, comparisons, discrepancy: find_discrepancy(comparisons, tolerance) }
  })
}
