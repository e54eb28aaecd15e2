import random
import ./coarse { Coarse, Event, episode }
import ./periods { Period }
import ./units { hour, minute, unit }
import ./valley { Move, Valley, an_hour_away, random_moves, random_turbine }
import ./verdict { Verdict }

fn Audit.verdict_on(self, line: Int) -> Verdict? {
  @findings.first_where(
    finding => finding.group.movements.any(it => it.entry.line == line)
  )?.verdict
}

fn Audit.contradicted(self) -> List<Finding> {
  @findings.filter(finding => finding.verdict is :contradicted(_))
}

test "a true log is confirmed, on quick rivers and slow ones" {
  seed: u64 = each(1, 2, 3)
  valley = Valley {
    moves: random_moves(seed, 12, 6 * hour),
    travel: each(10, 100, 400) * minute,
    ramp: each(1, 45, 120) * minute,
    interval: each(5, 15, 60) * minute,
    seed,
  }

  result = valley.audit_log(valley.true_log())
  :known(timing) = result.travel else panic("there's no travel time")
  expect (timing.travel - valley.travel).abs() <= max(valley.interval / 2, 5 * minute)
  for line in 2..14 { expect result.verdict_on(line) == :confirmed }
  expect result.unmatched == []
}

test "a true log is never contradicted, however crowded it is and wherever the gauge fails" (
  seed: u64,
  gaps: [(u8, u8); 3],
) {
  outages = gaps.map(((at, length)) => {
    Period { start: Int(at) * 30 * minute, end: (Int(at) * 30 + Int(length) * 2) * minute }
  })

  valley = Valley { moves: random_moves(seed, 15, 0), outages, seed }
  log = valley.true_log()
  result = valley.audit_log(log)
  expect result.contradicted() == []
  expect result.findings.flat_map(finding => finding.group.movements.map(it => it.entry)) == log
}

test "a movement that wasn't logged is an unmatched step" {
  valley = Valley { moves: random_moves(1, 8, 3 * hour) }
  forgotten = valley.moves[7]
  [step] = valley.audit_log(valley.true_log()[..9]).unmatched else panic("expected one step")
  expect (step.time - valley.travel - forgotten.time).abs() < 5 * minute
  expect (step.size - 20 * (forgotten.to - forgotten.from) * unit).abs() < 2 * unit
}

test "a movement that never happened is contradicted" {
  moves = random_moves(1, 8, 3 * hour)
  result = Valley { moves: moves[..7] }.audit_log(Valley { moves }.true_log())
  expect result.verdict_on(9) == :contradicted(:no_change) and result.contradicted().size == 1
}

test "with no travel time, nothing can be checked until one is given" {
  valley = Valley { moves: [Move { time: 9 * hour, gate: "A", from: 2, to: 4 }] }
  expect valley.audit_log(valley.true_log()).verdict_on(2) == :uncheckable(:no_travel_time)
  criteria = Criteria { hints: Hints { travel: valley.travel } }
  expect valley.audit_log(valley.true_log(), criteria).verdict_on(2) == :confirmed
}

test "entries made by a clock that was an hour fast are found, and don't skew the travel time" {
  valley = Valley { moves: random_moves(2, 12, 4 * hour) }
  log = valley.true_log().map(entry => {
    Entry { ..entry, time: if entry.line >= 10 { entry.time + hour } else { entry.time } }
  })

  result = valley.audit_log(log)
  expect result.mistakes().map(mistake => mistake.group.movements[0].entry.line) == [10, 11, 12, 13]
  expect result.mistakes().all(it => it.slip == :one_hour and (it.shift - hour).abs() < 5 * minute)
  expect result.contradicted().size == 4 and result.unmatched == []
}

test "however wrong the log is, each entry and each step is accounted for once" (
  seed: u64,
  shifts: [i8; 6],
) {
  valley = Valley { moves: random_moves(seed, 12, 0), seed }
  log = valley.mistimed_log(shifts, one_in: 2)
  result = valley.audit_log(log, Criteria { hints: Hints { travel: valley.travel } })
  classed = result.findings.flat_map(finding => finding.group.movements.map(it => it.entry))
  expect (classed + result.repeats).sorted_by(entry => entry.line) == log
  paired = result.findings.flat_map(it => it.steps) + result.mistakes().flat_map(it => it.steps)
  expect (paired + result.in_blends + result.unmatched).sorted_by(step => step.time) == result.found
  expect result.found.sum(step => step.size) == find_steps(valley.river()).sum(step => step.size)
}

test "a gate that passes less than its table says is named, and a sound one isn't" {
  valley = Valley { moves: random_moves(3, 20, 3 * hour), share_of_b: each(0.0, 0.6, 0.85, 1.0) }
  result = valley.audit_log(valley.true_log())
  [a, b] = result.gates else panic("there are two gates")
  expect a.discrepancy is none
  expect b.discrepancy?.way == if valley.share_of_b < 1.0 { :less } else { none }
  expect result.has_discrepancies() == (valley.share_of_b < 1.0)
}

test "an entry whose wrong time puts it ahead of the one before is still found" {
  var moves = random_moves(4, 8, 3 * hour)
  last = copy moves[7]
  moves.push(Move { time: last.time + 7 * hour, gate: last.gate, from: last.to, to: last.from })
  valley = Valley { moves }
  var log = valley.true_log()
  log[10].time -= 12 * hour
  result = valley.audit_log(log)
  expect result.follows_rows and result.unmatched == [] and result.verdict_on(9) == :confirmed
  expect result.mistakes().map(mistake => mistake.slip) == [some(:half_day)]
}

test "a log whose rows are just shuffled is read by its times" (seed: u64) {
  valley = Valley { moves: random_moves(5, 12, 3 * hour) }
  var rows = copy valley.true_log()[2..], rng = random.new(seed)
  rng.shuffle(edit rows)
  expect valley.audit_log(valley.true_log()[..2] + rows) == valley.audit_log(valley.true_log())
}

test "writing the newest row first doesn't hide a false entry" {
  log = Valley { moves: [Move { time: 9 * hour, gate: "A", from: 2, to: 4 }] }.true_log()
  criteria = Criteria { hints: Hints { travel: 0 } }
  result = Valley { moves: [] }.audit_log(log.reversed(), criteria)
  expect result.verdict_on(2) == :contradicted(:no_change)
}

test "the newest row first hides no false entry, though the oldest entry was a real movement" {
  moves = List.filled_by(4, i => {
    Move { time: (9 + 7 * i) * hour, gate: "A", from: [2, 4][i % 2], to: [4, 2][i % 2] }
  })

  log = Valley { moves }.true_log()[2..].reversed()
  result = Valley { moves: moves[..3] }.audit_log(log)
  expect result.verdict_on(5) == :contradicted(:no_change)
}

test "entries of one minute are read from the bottom up, if the newest row comes first" {
  valley = Valley {
    moves: [
      Move { time: 9 * hour, gate: "A", from: 2, to: 3 },
      Move { time: 9 * hour, gate: "A", from: 3, to: 4 },
      Move { time: 16 * hour, gate: "A", from: 4, to: 1 },
    ],
  }

  expect valley.audit_log(valley.true_log().reversed()).verdict_on(each(2, 3, 4)) == :confirmed
}

test "a log gives the same audit if the newest row comes first, whatever is wrong with it" (
  seed: u64,
  shifts: [i8; 3],
) {
  moves = random_moves(seed, 12, 0)
  log = Valley { moves }.mistimed_log(shifts, one_in: 3)
  valley = Valley { moves: moves[..11], seed }
  expect valley.audit_log(log.reversed()) == valley.audit_log(log)
}

test "the rows' order isn't followed just for confirming more, if it has no fewer faults" {
  valley = Valley { moves: [Move { time: 20 * hour, gate: "A", from: 2, to: 4 }] }
  beyond_table = Entry { line: 3, time: 9 * hour, gate: "A", opening: 9 * unit }
  criteria = Criteria { hints: Hints { travel: valley.travel } }
  result = valley.audit_log(valley.true_log() + [beyond_table], criteria)
  expect not result.follows_rows
  expect result.verdict_on(each(2, 3)) == :uncheckable(:no_forecast(:beyond_table))
}

// Gate A is opened by stages while the reservoir rises, and gate B stands at `other`.
fn opened_by_stages(stages: Int, other: Int, lift: F64) -> Finding {
  var moves: List<Move> = [
    Move { time: 9 * hour, gate: "A", from: 2, to: 4 },
    Move { time: 17 * hour, gate: "A", from: 4, to: 0 },
    Move { time: 28 * hour, gate: "B", from: 2, to: other },
  ]
  for i in 0..stages {
    moves.push(Move { time: 48 * hour + i * 55 * minute, gate: "A", from: i, to: i + 1 })
  }

  filling = Period { start: 48 * hour, end: moves[moves.size - 1].time }
  valley = Valley { moves, lift, filling, noise: 0.0 }
  valley.audit_log(valley.true_log()).findings.last() else panic("there are movements")
}

test "a reservoir that rises during a group doesn't contradict it" {
  expect opened_by_stages(4, 4, 2.0).verdict == :confirmed
}

data Flood {
  stages: Int where 2 <= it <= 4,
  other: Int where 0 <= it <= 4,
  lift_tenths: Int where -40 <= it <= 40,
}

test "whatever the reservoir does, a true group is measured as it's expected" (flood: Flood) {
  finding = opened_by_stages(flood.stages, flood.other, F64(flood.lift_tenths) / 10.0)
  forecast = finding.group.forecast() else panic("it's within the tables")
  measured = finding.measured else panic("the gauge was working")
  expect (measured - forecast.change).abs() < unit / 1000
  expect finding.verdict == :confirmed
}

// There may be no estimate, but one that's given has to be right.
fn check_travel(moves: [Move]) {
  valley = Valley { moves, ramp: 15 * minute }
  result = valley.audit_log(valley.true_log())
  if result.travel is :known(timing) {
    expect (timing.travel - valley.travel).abs() <= timing.time_tolerance
  }

  expect result.contradicted().size == 0
}

test "a busy day's log doesn't give a wrong travel time" {
  moves = random_moves(20, 16, 6 * hour)
  check_travel(moves.map(move => Move { ..move, time: 10 * hour + move.time / 12 }))
}

// A gate is moved from 2 to each of these openings, so many minutes apart.
data Routine { openings: [Opening; 3], pause: Int where 1 <= it <= 90 }
type Opening = Int where 0 <= it <= 4

test "however a gate is worked each day, the travel time is right or unknown" (routine: Routine) {
  var moves = List<Move>()
  for day, gate in ["A", "B"] {
    var from = 2
    for i, to in routine.openings {
      moves.push(Move { time: (24 * day + 9) * hour + i * routine.pause * minute, gate, from, to })
      from = to
    }
  }

  check_travel(moves)
}

fn check_coarse(coarse: Coarse) {
  result = coarse.audit_log()
  for i, event in coarse.events {
    verdict = result.verdict_on(i + 1)
    steps = result.unmatched.count(step => step.time / episode == i)
    expect steps == if event is :unlogged(_) { 1 } else { 0 }
    match event {
      :waver(_, _, _, 0) | :unlogged(_) => expect verdict is none
      :waver(_, _, _, _) => expect verdict == :uncheckable(:too_small)
      :true_entry(_, 0) => expect verdict == :confirmed
      :true_entry(_, _) => expect verdict == :confirmed or verdict == :uncheckable(:too_small)
      :false_entry(_) => expect verdict == :contradicted(:no_change)
    }
  }
}

test "on any coarse gauge, two notches are noise and five are seen" (coarse: Coarse) {
  check_coarse(coarse)
}

test "with two gauges in whole units, both may waver by two the opposite way" {
  events = [
    Event.waver(2, -2, 8, -2),
    :waver(-2, 2, 20, 2),
    :waver(2, -2, 20, 0),
    :unlogged(5),
    :false_entry(5),
  ]
  check_coarse(Coarse { scale: :whole_units, start: 30, has_side: true, events })
}

// The gauge is out for so many minutes before and after the middle of a change.
data Blackout {
  before: Int where 0 <= it <= 300,
  after: Int where 0 <= it <= 300,
  ramp: Int where 1 <= it <= 120,
  pace: Int where 1 <= it <= 3,  // Readings are so many times five minutes apart.
}

const middle = 30 * hour

// Gate A is moved from 2 to this opening, after any earlier moves.
fn Blackout.valley(self, to: Int, seed: u64, earlier: [Move] = []) -> Valley {
  Valley {
    moves: earlier + [Move { time: middle - hour, gate: "A", from: 2, to }],
    travel: hour,
    ramp: @ramp * minute,
    interval: @pace * 5 * minute,
    noise: 0.002,
    outages: [Period { start: middle - @before * minute, end: middle + @after * minute }],
    seed,
  }
}

test "a true entry that's due in any outage is impossible to check, and leaves nothing to list" (
  blackout: Blackout,
  seed: u64,
) {
  valley = blackout.valley(each(0, 3), seed)
  result = valley.audit_log(valley.true_log(), an_hour_away)
  expect result.verdict_on(2) == :uncheckable(:outage)
  expect result.unmatched == []
}

// With the readings on each side, that's at most three hours.
fn Blackout.shortened(self) -> Blackout {
  Blackout { ..self, before: @before / 4, after: @after / 4 }
}

test "an unlogged movement in any short outage is listed once, at its whole size" (
  blackout: Blackout,
  seed: u64,
) {
  to = each(0, 3)
  valley = blackout.shortened().valley(to, seed)
  result = valley.audit_log(valley.true_log()[..2], an_hour_away)
  expect result.unmatched.size == 1 and result.has_discrepancies()
  expect (result.unmatched[0].size - 20 * (to - 2) * unit).abs() < 2 * unit
}

type Lead = Int where 30 <= it <= 180

test "a movement in a short outage isn't lost in an earlier logged one, and doesn't contradict it" (
  blackout: Blackout,
  lead: Lead,
  seed: u64,
) {
  short = Blackout { ..blackout.shortened(), ramp: 1 }
  time = middle - hour - (short.before + 15 + lead) * minute
  logged = Move { time, gate: "B", from: 2, to: each(0, 1, 3, 4) }
  valley = Valley { ..short.valley(3, seed, [logged]), noise: each(0.0, 0.002) }
  result = valley.audit_log(valley.true_log()[..3], an_hour_away)
  expect result.has_discrepancies()
  expect result.contradicted() == []
}

// Gate A goes from 0 to 4 or back, and pauses at one of the openings between, or at more of them.
data Stages { stop: Int where 1 <= it <= 3, other_stops: [Bool; 3], pause: Int where 1 <= it <= 55 }

fn Stages.openings(self) -> List<Int> {
  [1, 2, 3, 4].filter(it => it == 4 or it == @stop or @other_stops[it - 1])
}

fn Stages.moves(self, start: Seconds, is_closing: Bool = false) -> List<Move> {
  stops = ([0] + @openings()).map(it => if is_closing { 4 - it } else { it })
  List.filled_by(stops.size - 1, i => {
    Move { time: start + i * @pause * minute, gate: "A", from: stops[i], to: stops[i + 1] }
  })
}

// How many minutes after its first entry the gate reaches this opening.
fn Stages.reaches(self, opening: Int) -> Int { @pause * @openings().count(it => it < opening) }

const shutting = Move { time: 9 * hour, gate: "A", from: 2, to: 0 }

test "stages are confirmed if half of their change is on time, and else put down to the clock" (
  stages: Stages,
  seed: u64,
) {
  late = each(-60, -45, -10, 0, 10, 45, 60)
  moves = [shutting] + stages.moves(middle)
  valley = Valley {
    moves,
    travel: hour,
    ramp: 10 * minute,
    interval: 5 * minute,
    noise: 0.002,
    seed,
  }

  log = valley.true_log()
    .map(it => Entry { ..it, time: it.time + Int(it.line >= 3) * late * minute })
  result = valley.audit_log(log, an_hour_away)

  // An opening of 2 is a third or more, and 3 is past two thirds. Half passes between those too.
  leeway = stages.reaches(3) - stages.reaches(2)
  if late.abs() <= 10 {
    expect result.verdict_on(3) == :confirmed and not result.has_discrepancies()
  } else if late.abs() - leeway > 30 {
    expect result.verdict_on(3) == :contradicted(:no_change) and result.unmatched == []
    [mistake] = result.mistakes() else panic("expected one mistake")
    expect mistake.group.movements.size == stages.openings().size
    expect (mistake.shift - late * minute).abs() <= 20 * minute
  }
}

test "however long a gate's stages take, they don't widen the time tolerance" (stages: Stages) {
  travel = each(1, 6) * hour
  moves = [shutting] + [1, 2, 3].flat_map(day => stages.moves(day * 24 * hour, day == 2))
  valley = Valley { moves, travel, ramp: minute, interval: 3 * minute, noise: 0.0 }
  result = valley.audit_log(valley.true_log(), Criteria { hints: Hints { travel } })
  :known(timing) = result.travel else panic("it was given")
  expect timing.time_tolerance == 20 * minute and not result.has_discrepancies()
}

type Pause = Int where 1 <= it <= 24

fn with_turbine(seed: u64, longest_pause: Pause) -> Valley {
  moves = random_moves(seed, 10, 0)
  Valley { moves, turbine: random_turbine(seed, moves, longest_pause), travel: hour, seed }
}

test "however a turbine is run, a true log leaves nothing to report" (seed: u64, pause: Pause) {
  valley = with_turbine(seed, pause)
  result = valley.audit_log(valley.true_log(), an_hour_away)
  expect not result.has_discrepancies()
  expect result.findings.flat_map(it => it.group.logged().map(one => one.entry))
    == valley.true_log()
}

test "if no gate really moved, a turbine confirms no entry" (seed: u64, pause: Pause) {
  valley = with_turbine(seed, pause)
  still = Valley { ..valley, moves: valley.moves.map(move => Move { ..move, to: move.from }) }
  result = still.audit_log(valley.true_log(), an_hour_away)
  expect result.findings.all(finding => finding.entry_verdict() != :confirmed)
}

test "what a turbine does while its meter is out contradicts nothing" (
  seed: u64,
  pause: Pause,
  gap: (u8, u8),
) {
  start = Int(gap.0) * 15 * minute
  meter_outage = Period { start, end: start + (1 + Int(gap.1)) * 5 * minute }
  valley = Valley { ..with_turbine(seed, pause), meter_outage }
  result = valley.audit_log(valley.true_log(), an_hour_away)
  expect result.contradicted() == []
  for step in result.unmatched {
    expect step.extent.start - hour <= meter_outage.end and step.extent.end - hour >= start
  }
}

test "a weak gate is still named beside a turbine, and a sound one isn't" {
  moves = random_moves(3, 20, 3 * hour)
  valley = Valley { moves, turbine: random_turbine(3, moves, 12), share_of_b: 0.6 }
  expect valley.audit_log(valley.true_log()).gates
      .map(it => (it.gates.join("+"), it.discrepancy?.way))
    == [("A", none), ("B", some(:less))]
}

test "an outlet that never changes leaves the audit as it was, whatever is wrong with the log" (
  seed: u64,
  shifts: [i8; 3],
) {
  valley = Valley { moves: random_moves(seed, 12, 0), seed }
  log = valley.mistimed_log(shifts, one_in: 3)
  expect Valley { ..valley, turbine: [(0, 0)] }.audit_log(log) == valley.audit_log(log)
}

// Gate A is moved, and then gate B. The river stores water if it has a lag.
data Pair {
  ramp: Int where 1 <= it <= 120,
  lag: Int where 0 <= it <= 50,
  pace: Int where 1 <= it <= 3,  // Readings are so many times five minutes apart.
  pause: Int where 0 <= it <= 240,
  is_alone: Bool,  // Whether no earlier movement shows how long a change takes.
}

fn Pair.valley(self, first: Int, pause: Seconds, second: Int) -> Valley {
  openings = [2, 4, 0, 2, 4 - first]
  earlier = List.filled_by(if @is_alone { 0 } else { 4 }, i => {
    Move { time: (8 + 10 * i) * hour, gate: "A", from: openings[i], to: openings[i + 1] }
  })

  Valley {
    moves: earlier + [
      Move { time: 50 * hour, gate: "A", from: earlier.last()?.to else 2, to: first },
      Move { time: 50 * hour + pause, gate: "B", from: 2, to: second },
    ],
    travel: hour,
    ramp: @ramp * minute,
    lag: @lag * minute,
    interval: @pace * 5 * minute,
    noise: 0.001,  // With none, the gates' own changes would be taken for the gauge's notch.
  }
}

fn Pair.spacing(self) -> Seconds {
  valley = @valley(3, 0, 4)
  valley.audit_log(valley.true_log(), an_hour_away).spacing
}

test "two true movements leave nothing to report, whatever the time between them" (pair: Pair) {
  (first, second) = each((4, 3), (3, 4), (1, 0), (4, 1), (0, 3))
  river = Pair { ..pair, lag: each(0, pair.lag) }
  pause = each(pair.pause * minute, river.spacing() + pair.pause / 8 * minute)
  valley = river.valley(first, pause, second)
  result = valley.audit_log(valley.true_log(), an_hour_away)
  expect not result.has_discrepancies()
  if not pair.is_alone and pause >= result.spacing {
    expect result.verdict_on(6) == :confirmed

    // The tail of a change of 80 can be more than the tolerance on one of 20.
    is_in_tail = river.lag > 0 and first is 0 | 4 and pause < result.spacing + hour
    expect result.verdict_on(7) == :confirmed or is_in_tail
  }
}

type Length = Int where 60 <= it <= 720

fn check_even_rise(pair: Pair, length: Length, seed: u64) {
  river = Pair { ..pair, is_alone: false }
  pause = river.spacing() + pair.pause * minute
  logged = river.valley(3, pause, 4)
  half = 51 * hour + pause / 2
  flood = Period { start: half - length * minute / 2, end: half + length * minute / 2 }
  valley = Valley { ..logged, moves: logged.moves[..4], flood, noise: each(0.0, 0.005), seed }
  result = valley.audit_log(logged.true_log(), an_hour_away)

  // A group is judged by its total. And a rise that barely beats the noise never was one step.
  expect result.found == find_steps(valley.river())
  if pause < result.spacing or result.found.size > 5 { return }
  expect result.verdict_on(6) != :confirmed and result.verdict_on(7) != :confirmed
}

test "one even rise is never cut, and doesn't confirm two false entries that add up to it" (
  pair: Pair,
  length: Length,
  seed: u64,
) {
  check_even_rise(pair, length, seed)
}

test "a gentle rise isn't cut any further, once noise has broken it up" {
  pair = Pair { ramp: 1, lag: 0, pace: 3, pause: 209, is_alone: false }
  check_even_rise(pair, 660, 9_403_746_324_081_225_772)
}

// The gauges are read every `interval` minutes from so long before a change to so long after it.
data Spell {
  interval: Int where 1 <= it <= 60,
  before: Int where 0 <= it <= 400,
  after: Int where 0 <= it <= 400,
  ramp: Int where 1 <= it <= 120,
  offset: Int where 0 <= it <= 59,  // The gate is moved so many minutes past the hour.
}

// Gate A is opened by 2 in the spell, after two movements before it.
fn Spell.valley(self, usual: Int, seed: u64) -> Valley {
  time = middle + @offset * minute
  when = Period { start: time + (60 - @before) * minute, end: time + (60 + @after) * minute }
  Valley {
    moves: [
      shutting,
      Move { time: 16 * hour, gate: "A", from: 0, to: 2 },
      Move { time, gate: "A", from: 2, to: 4 },
    ],
    travel: hour,
    ramp: @ramp * minute,
    interval: usual * minute,
    spell: (when, @interval * minute),
    noise: 0.002,
    seed,
  }
}

test "however often the gauge is read while a change passes, it's found at its whole size" (
  spell: Spell,
  seed: u64,
) {
  valley = spell.valley(each(5, 15, 60), seed)
  unlogged = valley.audit_log(valley.true_log()[..4], an_hour_away).unmatched
  expect unlogged.size == 1 and (unlogged[0].size - 40 * unit).abs() < 4 * unit
  logged = valley.audit_log(valley.true_log(), an_hour_away)
  expect logged.verdict_on(4) == :confirmed and not logged.has_discrepancies()
  expect logged.findings[3].measured is some(size) and (size - 40 * unit).abs() < 4 * unit
}

type Delay = Int where 0 <= it <= 300

test "however often the gauge is read, two true movements aren't contradicted or listed" (
  spell: Spell,
  pause: Delay,
  seed: u64,
) {
  var valley = spell.valley(each(5, 15, 60), seed)
  time = valley.moves[2].time + pause * minute
  valley.moves.push(Move { time, gate: "B", from: 2, to: each(0, 1, 3) })
  expect not valley.audit_log(valley.true_log(), an_hour_away).has_discrepancies()
}

// Like movements that follow each other closely, any of which may be logged at a wrong time.
data Muddle { is_opening: Bool, pause: Int where 45 <= it <= 90, error: Int where -3 <= it <= 3 }

fn is_on_time_for(step: Step, movement: Movement, shift: Seconds) -> Bool {
  (movement.entry.time - shift + hour - step.time).abs() <= 20 * minute
    and movement.expected is :change(size)
    and 5 * (step.size - size).abs() <= size.abs()
}

test "no clock mistake moves an entry from a step that was on time, and leaves that with none" (
  muddles: [Muddle; 4],
) {
  wrong = each(0..4)
  var moves = List<Move>(), openings = [2, 2], time = 10 * hour
  for i, muddle in muddles {
    gate = Int(i == wrong)
    (from, way) = (openings[gate], if muddle.is_opening { 1 } else { -1 })
    openings[gate] = if 0 <= from + way <= 4 { from + way } else { from - way }
    time += muddle.pause * minute
    moves.push(Move { time, gate: ["A", "B"][gate], from, to: openings[gate] })
  }

  valley = Valley {
    moves: moves[..each(3, 4)],
    travel: hour,
    ramp: minute,
    interval: 10 * minute,
    noise: 0.001,
  }

  log = valley.true_log().map(it => {
    Entry { ..it, time: it.time + Int(it.line == 2 + wrong) * muddles[wrong].error * hour }
  })

  result = valley.audit_log(log, an_hour_away)
  shifted = result.findings.flat_map(it => it.group.movements).map(movement => {
    (movement, result.mistakes().first_where(it => it.group.movements.has(movement))?.shift else 0)
  })

  for step in result.found {
    if shifted.any(((movement, _)) => is_on_time_for(step, movement, 0)) {
      expect shifted.any(((movement, shift)) => is_on_time_for(step, movement, shift))
    }
  }
}
