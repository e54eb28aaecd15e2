import ./river { Sensitivity }
import ./samples { group_of, movement, quarter_hourly, release, river_of }
import ./steps { find_steps }
import ./units { hour, minute, unit }

// A movement at minute 120 is due at minute 180, which is the river's thirteenth reading.
fn check(moves: [(Int, Int)], spells: [(Int, Int)]) -> Finding { check_on(river_of(spells), moves) }

fn check_timed(group: Group, river: River, timing: Timing) -> Finding {
  steps = find_steps(river)
  Evidence(river, steps, timing, 20).check_group(group)
}

fn check_on(river: River, moves: [(Int, Int)], rise: Seconds = 15 * minute) -> Finding {
  timing = Timing { travel: hour, time_tolerance: 20 * minute, rise }
  check_timed(group_of(moves), river, timing)
}

test "a step that's on time is paired, and confirms its movement" {
  finding = check([(120, 20)], [(10, 12), (30, 12)])
  expect finding.verdict == :confirmed and finding.measured == 20 * unit and finding.steps.size == 1
}

test "a step that's an hour out is left unpaired" {
  finding = check([(120, 20)], [(10, each(8, 16)), (30, 16)])
  expect finding.verdict == :contradicted(:no_change) and finding.steps.is_empty()
}

test "a group is judged by its total" {
  expect check([(120, 5), (130, 15)], [(10, 12), (30, 12)]).verdict == :confirmed
  expect check([(120, 20), (130, 20)], [(10, 12), (30, 12)]).verdict == :contradicted(:too_little)
  expect check([(120, 20), (130, -20)], [(10, 24)]).verdict == :uncheckable(:too_small)
}

test "one missed reading near the due time is enough to spare the log" {
  expect check([(120, 20)], [(10, each(9..=15)), (-1, 1), (10, 16)]).verdict
    == :uncheckable(:outage)
}

test "a record that stops early spares the log" {
  expect check([(120, 20)], [(10, each(0..=15))]).verdict == :uncheckable(:outage)
}

test "an outage at another time doesn't spare a false entry" {
  expect check([(120, 20)], [(10, 3), (-1, 2), (10, 20)]).verdict == :contradicted(:no_change)
}

test "a change's slow tail is measured too, for up to one rise after its step" {
  spells: List<(Int, Int)> = [
    (1000, 12),
    (1040, 1),
    (1060, 1),
    (1072, 1),
    (1080, 2),
    (1086, 2),
    (1091, 2),
    (1095, 2),
    (1098, 2),
    (1100, 40),
  ]
  river = river_of(spells)
  timing = Timing { travel: hour, time_tolerance: 20 * minute, rise: 2 * hour }
  finding = check_timed(group_of([(120, 100)]), river, timing)
  expect finding.measured == 98 * unit
}

test "a movement in a flood can't be checked" {
  var spells: List<(Int, Int)> = [(10, each(2, 4, 8))]
  for i in 1..=16 { spells.push((10 + 10 * i, 1)) }
  spells.push((170, 12))
  expect check([(120, 5)], spells).verdict == :uncheckable(:unsteady)
}

test "the reservoir's part doesn't confirm a group that a flood left unmeasured" {
  var spells: List<(Int, Int)> = [(10, 4)]
  for i in 1..=40 { spells.push((10 + 10 * i, 1)) }
  river = river_of(spells + [(410, 400)])
  group = Group { ..group_of([(120, 10), (130, 10)]), level_effect: -20 * unit }
  timing = Timing { travel: hour, time_tolerance: 20 * minute, rise: 15 * minute }
  expect check_timed(group, river, timing).verdict == :uncheckable(:unsteady)
}

test "a drifting river excuses a difference only in its own direction, and up to its own size" {
  way = each(1, -1)
  gauge = quarter_hourly(List.filled_by(24, i => 200 + 4 * way * i))
  river = River(gauge, none, Sensitivity { min_step: 20 * unit })
  expect check_on(river, [(120, -10 * way)]).verdict == :uncheckable(:unsteady)
  expect check_on(river, [(120, each(-30, 40) * way)]).verdict == :contradicted(:no_change)
}

test "a step that was just arriving excuses a movement, unless it looks like that movement" {
  expect check([(120, 20)], [(10, 15), (60, 12)]).verdict == :uncheckable(:unsteady)
  expect check([(120, 20)], [(10, 15), (30, 12)]).verdict == :contradicted(:no_change)
}

test "a slow change that comes in two pieces is paired with both" {
  finding = check_on(river_of([(10, 12), (20, 4), (30, 20)]), [(120, 20)], rise: 2 * hour)
  expect finding.verdict == :confirmed and finding.steps.size == 2
}

test "a group that's spread over time takes a step within half the spacing, and a lone one doesn't" {
  river = river_of([(10, 16), (30, 20)])
  expect check_on(river, [(110, 25), (120, -5)], rise: 2 * hour).steps.size == 1
  expect check_on(river, [(70, 25), (80, -5)], rise: 2 * hour).steps.size == 0
  expect check_on(river, [(120, 20)], rise: 2 * hour).steps.size == 0
}

test "a change that runs on into an outage doesn't contradict its entry, wherever it's timed" {
  spells: List<(Int, Int)> = [(10, 10)] + List.filled_by(9, i => (11 + i, 1)) + [(-1, 1), (30, 40)]
  finding = check_on(river_of(spells), [(120, 20)], rise: 80 * minute)
  expect finding.steps == [] and finding.verdict is :uncheckable(_)
}

test "stages that are off time give up their steps, unless they go both ways" {
  river = river_of([(10, 17), (30, 20)])
  finding = check_on(river, [(110, 10), (140, 10)], rise: 2 * hour)
  expect finding.verdict == :contradicted(:no_change) and finding.steps == []
  expect check_on(river, [(110, 25), (140, -5)], rise: 2 * hour).verdict == :confirmed
}

test "stages aren't timed by a step that shows only the last of them" {
  spells: List<(Int, Int)> =
    [(1000, 12)] + List.filled_by(10, i => (1005 + 5 * i, 2)) + [(1074, 200)]
  moves = List.filled_by(10, i => (120 + 30 * i, 5)) + [(420, 24)]
  finding = check(moves, spells)
  expect finding.verdict == :confirmed
}

// The verdict on an entry that's logged with a release change, on a river whose noise is about 2.
fn beside_release(logged: Int, released: Int, measured: Int) -> Verdict {
  river = river_of([(100, 12), (100 + measured, 12)])
  group = Group { movements: [movement(120, logged), release(120, released)] }
  timing = Timing { travel: hour, time_tolerance: 20 * minute, rise: 15 * minute }
  check_timed(group, river, timing).entry_verdict()
}

test "a release hides an entry that's within the group's allowance, whatever the river did" {
  expect beside_release(10, 40, each(0, 40, 50, 60, 90)) == :uncheckable(:hidden)
  expect beside_release(11, 40, 51) == :confirmed
  expect beside_release(11, 40, 40) == :contradicted(:too_little)
  expect beside_release(2, 4, 6) == :uncheckable(:hidden)
}

test "a release hides an entry if the river agrees both with the total and with the release alone" {
  expect beside_release(20, 30, 39) == :contradicted(:too_little)
  expect beside_release(20, 30, 40) == :uncheckable(:hidden)
  expect beside_release(20, 30, 41) == :confirmed
}

test "a total that can't be checked keeps its own reason" {
  expect beside_release(1, -1, 0) == :uncheckable(:too_small)
}

type Change = Int where -90 <= it <= 90

test "a river that shows just the release never confirms an entry" (
  logged: Change,
  released: Change,
) {
  expect beside_release(logged, released, released) != :confirmed
}
