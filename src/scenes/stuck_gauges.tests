// Gauges that fail, and go on reporting one value. Flows are in hundredths, one for each quarter of
// an hour.
import random
import server/scenarios
import ./records {
  Records, evenly, file_of, held, log_by_hours, opening_at_gauge, readings, sampled, saved_report,
}

// What a working gauge reads for 42 hours.
fn flickering(moves: [(Int, Int)], inflow: Int = 500) -> List<Int> {
  List.filled_by(
    169,
    i => inflow + 2000 * opening_at_gauge(moves, i) + [0, 20, -10, 10, -20][i % 5],
  )
}

test "a gauge that froze doesn't contradict the movements that it missed" with scenarios {
  records = Records {
    log: file_of("time,gate,opening", ["00:00,A,3", "12:00,A,1"]),
    gauge: sampled(evenly(96, 15), minutes => {
      if minutes < 450 { 30.0 + F64(minutes / 5 % 7) / 100.0 } else { 30.03 }
    }),
  }

  expect records.run("--travel 1h").stdout.contains("gauge readings are missing")
}

test "a gauge that sticks as a release arrives is out" with scenarios {
  moves = [(14, 2), (20, 3), (26, 2), (36, 1)]
  gauge = readings(held(flickering(moves), 60, 60, 3850))
  records = Records { log: log_by_hours(moves), gauge }
  expect records.run("--travel 1h") == saved_report("stuck_on_release")
}

test "a gauge that sticks on a steady river is out, though it had just drifted" with scenarios {
  moves = [(20, 2), (26, 1), (36, 2)]
  drift = [2530, 2520, 2510, 2500, 2490, 2480, 2470, 2480, 2490, 2500, 2510, 2520]
  stuck = held(flickering(moves), 60, 60, 2510)
  records = Records { log: log_by_hours(moves), gauge: readings(stuck[..48] + drift + stuck[60..]) }
  expect records.run("--travel 1h") == saved_report("stuck_when_steady")
}

test "twelve equal readings are stuck, and eleven aren't" with scenarios {
  (name, length) = each(("twelve_equal", 12), ("eleven_equal", 11))
  moves = [(14, 2), (30, 1)]
  gauge = readings(held(flickering(moves), 60, length, 4530))
  expect Records { log: log_by_hours(moves), gauge }.run("--travel 1h") == saved_report(name)
}

test "twelve changes of direction are a flicker, and eleven aren't" with scenarios {
  flicker = List.filled_by(169, i => if 30 <= i <= 40 and i % 2 == 0 { 2510 } else { 2500 })
  eleven = held(flicker, 60, 109, 4500)
  (flows, report) = each(
    (held(eleven, 50, 10, 2510), saved_report("twelve_turns")),
    (eleven, saved_report("eleven_turns", 1)),
  )
  records = Records { log: log_by_hours([(14, 2), (24, 3)]), gauge: readings(flows) }
  expect records.run("--travel 1h") == report
}

test "a river that runs dry is believed" with scenarios {
  moves = [(14, 0), (26, 1)]
  gauge = readings(held(flickering(moves, 0), 60, 48, 0))
  expect Records { log: log_by_hours(moves), gauge }.run("--travel 1h") == saved_report("dry_river")
}

test "a side stream's gauge that sticks is out" with scenarios {
  moves = [(20, 2), (36, 1)]
  side = List.filled_by(169, i => [995, 1005, 990, 1000, 1010][i % 5])
  river = flickering(moves)
  records = Records {
    log: log_by_hours(moves),
    gauge: readings(List.filled_by(169, i => river[i] + side[i])),
    side: readings(held(side, 60, 60, 2250)),
  }

  expect records.run("--travel 1h") == saved_report("stuck_side")
}

type Instrument = gauge | side

// The same records, but with these flows from this instrument.
fn Instrument.reading(self, flows: [Int], records: Records) -> Records {
  match self {
    :gauge => Records { ..records, gauge: readings(flows) }
    :side => Records { ..records, side: readings(flows) }
  }
}

// A gauge reads unevenly high and low by turns, sticks for `length` readings, and may recover.
data Sticking {
  instrument: Instrument,
  after: Int where 14 <= it <= 60,
  length: Int where 12 <= it <= 200,
  value: Int where 0 <= it <= 5000,
  flicker: Int where 1 <= it <= 10,
  pace: Int where 1 <= it <= 3,  // While it works, it's read at every so many quarters of an hour.
}

// What the instrument records of the true flows, and the same with the stuck readings blank.
fn Sticking.record(self, flows: [Int], edit rng: random.Rng) -> (List<Int>, List<Int>) {
  working = List.filled_by(flows.size, i => {
    if i % @pace != 0 { return -1 }
    flows[i] + 2 * (1 + rng.below(@flicker)) * [1, -1][i / @pace % 2]
  })

  // Only the stuck value is odd, so no working reading is part of its run.
  first = @after * @pace
  (held(working, first, @length, 2 * @value + 1), held(working, first, @length, -1))
}

// Runs a true log past the gauge that stuck, and past the same readings left blank.
fn check_true_log(sticking: Sticking, seed: u64) {
  var rng = random.new(seed), moves = List<(Int, Int)>(), opening = 1

  // A move can hide two changes of direction, so none arrives until there are two to spare.
  for hours in 11..77 by 8 {
    opening = (opening + 1 + rng.below(3)) % 4
    moves.push((hours + rng.below(3), opening))
  }

  side = List.filled(320, 1000)
  gauge = List.filled_by(320, i => side[i] + 2000 * opening_at_gauge(moves, i))
  working = Records { log: log_by_hours(moves), gauge: readings(gauge), side: readings(side) }
  (stuck, blank) =
    sticking.record(if sticking.instrument is :side { side } else { gauge }, edit rng)
  result = sticking.instrument.reading(stuck, working).run("--travel 1h")
  expect result.stdout.contains(" 0 contradicted") and not result.stdout.contains("persistently")

  // Noise can pass for a step, as it can beside any gap, but it's no larger than the flicker.
  steps = result.stdout.split_text("\n\n").get(1) else panic("the steps follow the summary")
  rows = steps.lines()
  for row in rows.last_items(max(rows.size - 2, 0)) {
    size = row.words().get(4)?.to_float() else panic("a step's size follows its two times")
    expect size.abs() <= F64(4 * sticking.flicker) / 100.0
  }

  expect result.exit_code == if steps.ends_with(": none") { 0 } else { 1 }
  expect result == sticking.instrument.reading(blank, working).run("--travel 1h")
}

test "however a gauge sticks, it's as if blank, and never contradicts a true log" (
  sticking: Sticking,
  seed: u64,
) with scenarios {
  check_true_log(sticking, seed)
}

test "noise just after a stuck run is reported as it is after blanks" with scenarios {
  sticking = Sticking { instrument: :side, after: 16, length: 77, value: 0, flicker: 9, pace: 1 }
  check_true_log(sticking, 0)
}
