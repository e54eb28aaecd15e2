import ./samples { group_of, movement, release, river_of, sharp_step }
import ./units { minute, unit }
import ./verdict { Verdict }

fn unseen(moves: [(Int, Int)]) -> Finding {
  Finding { group: group_of(moves), verdict: :contradicted(:no_change), measured: 0 }
}

// Each mistake's logged minute and its shift in minutes, on a river with no travel time.
fn shifts(findings: [Finding], steps: [(Int, Int)], max_shift: Int = 180) -> List<(Int, Int)> {
  river = river_of([(10, 300)])
  timing = Timing { travel: 0, time_tolerance: 20 * minute, rise: 15 * minute }
  Search {
    river,
    releases: none,
    timing,
    flow_tolerance: 20,
    max_shift: max_shift * minute,
  }.find_mistakes(findings, steps.map(((minutes, size)) => sharp_step(minutes, size)))
    .map(mistake => (mistake.group.start() / minute, mistake.shift / minute))
}

test "a near shift or a usual slip is believed, and no other" {
  way = each(1, -1)
  for shift in [45, 180, 715, 1450] {
    expect shifts([unseen([(2000, 20)])], [(2000 - shift * way, 20)]) == [(2000, shift * way)]
  }

  expect shifts([unseen([(2000, 20)])], [(2000 - each(181, 600, 1500) * way, 20)]) == []
}

test "a step of another size or direction isn't the missing movement" {
  expect shifts([unseen([(100, 20)])], [(160, each(-20, 15, 25))]) == []
}

test "a step goes to the nearer of two entries, and an entry to the nearer of two steps" {
  expect shifts([unseen([(100, 20)]), unseen([(300, 20)])], [(240, 20)]) == [(300, 60)]
  expect shifts([unseen([(300, 20)])], [(180, 20), (360, 20)]) == [(300, -60)]
}

test "a whole group may be mistimed, or just one of its entries" {
  expect shifts([unseen([(200, 20), (240, 20)])], [(80, 20), (120, 20)]) == [(200, 120)]
  group = group_of([(200, 30), (210, 20)])
  partly = Finding { group, verdict: :contradicted(:too_little), measured: 30 * unit }
  expect shifts([partly], [(930, 20)]) == [(210, -720)]
}

test "a lone entry that the river showed on time, at another size, isn't called mistimed" {
  (verdict, measured) = each((Verdict.contradicted(:too_little), 3), (:contradicted(:too_much), 40))
  finding = Finding { group: group_of([(100, 20)]), verdict, measured: measured * unit }
  expect shifts([finding], [(220, 20)]) == []
}

test "an entry in an outage isn't called mistimed" {
  finding = Finding { group: group_of([(100, 20)]), verdict: :uncheckable(:outage) }
  expect shifts([finding], [(220, 20)]) == []
}

test "a mistimed group's shift is right if its movements are of different sizes" {
  group = unseen([(1000, 60), (1055, 10), (1110, 10)])
  expect shifts([group], [(280, 60), (335, 10), (390, 10)]) == [(1000, 720)]
}

type Change = Int where 1 <= it <= 60
data Mistimed { changes: [Change; 3], pause: Int where 40 <= it <= 59 }

test "any group that the river shows at another time is given just that shift" (log: Mistimed) {
  shift = each(-1440, -175, 175, 720)
  moves = List.filled_by(3, i => (2000 + i * log.pause, Int(log.changes[i])))
  steps = moves.map(((minutes, size)) => (minutes - shift, size))
  expect shifts([unseen(moves)], steps) == [(2000, shift)]
}

test "an hour's slip is believed only within the largest shift" {
  expect shifts([unseen([(200, 20)])], [(135, 20)], max_shift: 60) == [(200, 65)]
  expect shifts([unseen([(200, 20)])], [(140, 20)], max_shift: each(0, 59)) == []
}

test "a release change is never a clock mistake, alone or with an entry" {
  movements: List<Movement> = each([release(200, 30)], [movement(200, 20), release(200, 30)])
  finding = Finding { group: Group { movements }, verdict: :contradicted(:no_change), measured: 0 }
  expect shifts([finding], [(80, each(20, 30, 50))]) == []
}

test "of an entry and a release change, only the entry may be what's missing" {
  (measured, found) = each((30, 1), (20, 0))
  group = Group { movements: [movement(200, 20), release(200, 30)] }
  finding = Finding { group, verdict: :contradicted(:too_little), measured: measured * unit }
  expect shifts([finding], [(80, 50 - measured)]).size == found
}

test "several entries may be mistimed together, if the river shows just the release" {
  group = Group { movements: [release(190, 30), movement(200, 20), movement(240, 20)] }
  finding = Finding { group, verdict: :contradicted(:too_little), measured: 30 * unit }
  expect shifts([finding], [(80, 20), (120, 20)]) == [(200, 120)]
}

test "an entry that a release hides isn't called mistimed" {
  group = Group { movements: [movement(200, 5), release(200, 40)] }
  finding = Finding { group, verdict: :contradicted(:too_little), measured: 33 * unit }
  expect shifts([finding], [(80, 5)]) == [(200, 120)]
  expect shifts([Finding { ..finding, is_hidden: true }], [(80, 5)]) == []
}

test "an entry leaves a step that's on time only if another takes its place" {
  stages = unseen([(200, 20), (260, 20)])
  expect shifts([stages], [(140, 20), (200, 20)]) == [(200, 60)]
  unlike = unseen([(200, 20), (240, 40)])
  steps = [(80, 20), (120, 40), (200, 20)]
  expect shifts([unlike], steps) == []
  expect shifts([unlike, unseen([(320, 20)])], steps) == [(200, 120), (320, 120)]
}

test "an entry may leave a step that's on time to a like release change" {
  group = Group { movements: [movement(200, 20), release(200, 20)] }
  steps: List<Step> = [sharp_step(200, 20)]
  finding = Finding { group, verdict: :contradicted(:too_little), measured: 20 * unit, steps }
  expect shifts([finding], [(80, 20)]) == [(200, 120)]
}

// Like openings, which are all logged by a clock that's out by the same time.
data WrongClock {
  pauses: [Pause; 5],
  count: Int where 2 <= it <= 5,
  error: Int where 45 <= it <= 170,
}

type Pause = Int where 60 <= it <= 300

test "entries that are all out by the same time are each given their own step" (clock: WrongClock) {
  shift = clock.error * each(1, -1)
  logged = List.filled_by(clock.count, i => 200 + clock.pauses[..i].sum(it => Int(it)))
  arrivals = logged.map(minutes => minutes - shift)

  // An entry with a step on time wouldn't have been contradicted.
  if logged.any(minutes => arrivals.any(it => (it - minutes).abs() <= 20)) { return }
  findings = logged.map(minutes => unseen([(minutes, 20)]))
  expect shifts(findings, arrivals.map(it => (it, 20))) == logged.map(minutes => (minutes, shift))
}

type Nearness = Int where 21 <= it <= 170

test "false entries don't take the steps of a wrong clock's entries, however near they are" (
  clock: WrongClock,
  nearness: [Nearness?; 5],
) {
  way = each(1, -1)
  arrivals = List.filled_by(clock.count, i => 300 + 530 * i)
  rivals = List.filled_by(clock.count, i => nearness[i].map(near => arrivals[i] - near * way))

  // If every step had a false entry, those might agree just as well.
  if rivals.all(it => it is not none) { return }
  logged = arrivals.map(minutes => minutes + clock.error * way)
  findings = (logged + rivals.filter_map(it => it)).sorted().map(minutes => unseen([(minutes, 20)]))
  expect shifts(findings, arrivals.map(it => (it, 20))) == logged.map(it => (it, clock.error * way))
}

test "if no more mistakes agree either way, the smaller shift is chosen" {
  findings = [300, 500, 700, 830, 1130].map(minutes => unseen([(minutes, 20)]))
  steps = [370, 570, 770, 1070].map(minutes => (minutes, 20))
  expect shifts(findings, steps, max_shift: 90) == [(300, -70), (500, -70), (830, 60), (1130, 60)]
}
