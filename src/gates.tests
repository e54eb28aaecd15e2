import ./movements { Movement }
import ./samples { group_of, movement, release, river_of }
import ./units { unit }

// The way and the length of the discrepancy, if changes of 100 were measured like this.
fn discrepancy(measurements: [Int], threshold: Int = 5) -> (Way, Int)? {
  comparisons = measurements.map(measured => Comparison {
    time: 0,
    expected: 100,
    measured,
    threshold,
    notch: 0,
  })

  found = try find_discrepancy(comparisons, 10)
  (found.way, found.evidence.size)
}

test "a discrepancy needs three movements, and three in every four" {
  expect discrepancy([80, 89, 70]) == (:less, 3)
  expect discrepancy([120, 100, 111, 130]) == (:more, 4)
  expect discrepancy([0, 0]) is none
  expect discrepancy([90, 90, 90]) is none
  expect discrepancy([50, 100, 50, 100, 50]) is none
  expect discrepancy([50, 150, 50, 150, 50, 150]) is none
}

test "a gate that was blocked for a while is found" {
  expect discrepancy([100, 100, 100, 60, 60, 60, 60, 100]) == (:less, 4)
  expect discrepancy([100, 100, 100, 60, 60, 60, 100, 100]) is none
}

fn alike(count: Int, measured: Int, threshold: Int = 5) -> List<Comparison> {
  List.filled(count, Comparison { time: 0, expected: 100, measured, threshold, notch: 0 })
}

test "a blockage isn't hidden by a longer run that noise explains" {
  record = alike(5, 88, threshold: 40) + alike(9, 100) + alike(4, 50)
  expect find_discrepancy(record, 10)?.evidence == alike(4, 50)
}

data Spell {
  count: Int where 0 <= it <= 9,
  measured: Int where 70 <= it <= 130,
  threshold: Int where 0 <= it <= 49,
}

test "four plainly wrong changes in a row are found, whatever else a gate did" (
  spells: [Spell; 4],
) {
  (place, wrong) = (each(0..4), each(50, 150))
  var record = List<Comparison>()
  for i, spell in spells {
    record += if i == place {
      alike(4, wrong)
    } else {
      alike(spell.count, spell.measured, spell.threshold)
    }

    record += alike(3, 100)
  }

  expect find_discrepancy(record, 10) is not none
}

test "noise isn't a discrepancy" { expect discrepancy([85, 85, 85], threshold: 40) is none }

test "of two gates that always move together, neither is blamed alone" {
  findings = [0, 300, 600].map(minutes => {
    group = Group { movements: [movement(minutes, 10, "B"), movement(minutes, 10, "A")] }
    Finding { group, verdict: :contradicted(:too_little), measured: 12 * unit }
  })

  records = assess_gates(findings, [], river_of([(10, 50)]), 0, 10)
  expect records.map(it => (it.gates.join("+"), it.discrepancy is not none))
    == [("B", false), ("A", false), ("A+B", true)]
}

// Rounding errs the same way each time: between 25.45 and 30.55, whole units always differ by 6.
test "two notches never get a gate blamed, however often they're repeated, but three do" {
  (expected, way) = each((5_100_000, none), (8 * unit, none), (9 * unit, some(Way.less)))
  findings = List.filled_by(40, i => {
    sign = [1, -1][i % 2]
    moved = Movement { ..movement(300 * i, 0), expected: :change(sign * expected) }
    Finding { group: Group { movements: [moved] }, verdict: :confirmed, measured: sign * 6 * unit }
  })

  river = river_of([(25, 8), (26, 8), (25, 8), (26, 8), (25, 8)])
  expect assess_gates(findings, [], river, 0, 10).map(it => it.discrepancy?.way) == [way]
}

// How many changes a gate is assessed by, after one group on a river whose noise is 2.
fn changes_counted(moves: [(Int, Int)]) -> Int {
  finding = Finding { group: group_of(moves), verdict: :contradicted(:no_change), measured: 0 }
  assess_gates([finding], [], river_of([(100, 50)]), 0, 10)[0].comparisons.size
}

test "a change near the noise says nothing of a gate, nor does what's left of opposite movements" {
  expect changes_counted([(0, 5)]) == 1 and changes_counted([(0, 4)]) == 0
  expect changes_counted([(0, 50), (5, 10)]) == 1 and changes_counted([(0, 50), (5, -10)]) == 0
}

test "an outlet has no record, and a group with a release change says nothing of a gate" {
  findings = [0, 300, 600].map(minutes => {
    group = Group { movements: [movement(minutes, 20), release(minutes, 30)] }
    Finding { group, verdict: :contradicted(:too_little), measured: 30 * unit }
  })

  expect assess_gates(findings, [], river_of([(10, 50)]), 0, 10)
    == [GateRecord { gates: ["A"], comparisons: [], discrepancy: none }]
}
