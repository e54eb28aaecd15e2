import ./samples { group_of, river_of }
import ./steps { find_steps }
import ./units { hour, minute, unit }

// A movement at minute 120 is due at minute 180, which is the river's thirteenth reading.
fn check(moves: [(Int, Int)], spells: [(Int, Int)]) -> Finding {
  river = river_of(spells)
  timing = Timing { travel: hour, tolerance: 20 * minute, rise: 15 * minute }
  check_group(group_of(moves), river, find_steps(river), timing, 20)
}

test "a step that's on time is paired, and confirms its movement" {
  finding = check([(120, 20)], [(10, 12), (30, 12)])
  expect finding.verdict == :confirmed and finding.measured == 20 * unit and finding.steps.size == 1
}

test "a step that's an hour out is left unpaired" {
  finding = check([(120, 20)], [(10, each(8, 16)), (30, 16)])
  expect finding.verdict == :contradicted(:no_change) and finding.steps.is_empty()
}

test "a group is judged by its total" {
  expect check([(120, 5), (130, 15)], [(10, 12), (30, 12)]).verdict == :confirmed
  expect check([(120, 20), (130, 20)], [(10, 12), (30, 12)]).verdict == :contradicted(:too_little)
  expect check([(120, 20), (130, -20)], [(10, 24)]).verdict == :uncheckable(:too_small)
}

test "one missed reading near the due time is enough to spare the log" {
  expect check([(120, 20)], [(10, each(9..=15)), (-1, 1), (10, 16)]).verdict
    == :uncheckable(:outage)
}

test "so is a record that stops early" {
  expect check([(120, 20)], [(10, each(0..=15))]).verdict == :uncheckable(:outage)
}

test "an outage at another time doesn't matter" {
  expect check([(120, 20)], [(10, 3), (-1, 2), (10, 20)]).verdict == :contradicted(:no_change)
}

test "a change's slow tail is measured too, for up to one rise after its step" {
  spells: List<(Int, Int)> = [
    (1000, 12),
    (1040, 1),
    (1060, 1),
    (1072, 1),
    (1080, 2),
    (1086, 2),
    (1091, 2),
    (1095, 2),
    (1098, 2),
    (1100, 40),
  ]
  river = river_of(spells)
  timing = Timing { travel: hour, tolerance: 20 * minute, rise: 2 * hour }
  finding = check_group(group_of([(120, 100)]), river, find_steps(river), timing, 20)
  expect finding.measured == 98 * unit
}

test "a movement in a flood can't be checked" {
  var spells: List<(Int, Int)> = [(10, each(2, 4, 8))]
  for i in 1..=16 { spells.push((10 + 10 * i, 1)) }
  spells.push((170, 12))
  expect check([(120, 5)], spells).verdict == :uncheckable(:unsteady)
}
