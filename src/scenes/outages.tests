// Readings that are missing, and changes that pass the gauge while it's out.
import server/scenarios
import ./records {
  Records, held, log_by_hours, log_of, opening_at_gauge, quarter_hourly, readings, saved_report,
  spelled,
}

// Keeps one reading in every so many, and leaves the rest blank.
fn thinned(flows: [Int], pace: Int) -> List<Int> {
  List.filled_by(flows.size, i => if i % pace == 0 { flows[i] } else { -1 })
}

test "a side stream's gauge that's blank but for one reading a day is out" with scenarios {
  moves = [(10, 2), (33, 1)]
  side = held(List.filled(289, 1000), 136, 30, 3000)
  records = Records {
    log: log_by_hours(moves),
    gauge: readings(List.filled_by(289, i => side[i] + 2000 * opening_at_gauge(moves, i))),
    side: readings(thinned(side, 96)),
  }

  result = records.run("--travel 1h")
  expect result.stdout.starts_with("3 movements: 0 confirmed, 0 contradicted")
  expect result.stdout.contains("2026-03-02 00:00  2026-03-03 00:00  24h")
  expect result.exit_code == 0
}

type Pace = Int where 1 <= it <= 400

test "however a file is thinned out, a long run of blanks is an outage and a short one isn't" (
  pace: Pace,
) with scenarios {
  moves = [(10, 2), (33, 1)]
  gauge = List.filled_by(401, i => 1000 + 2000 * opening_at_gauge(moves, i))
  (side, levels) = (List.filled(401, 1000), List.filled(401, 10_500))
  whole = Records { log: log_by_hours(moves), gauge: readings(gauge), side: readings(side) }
  (records, longest) = each(
    (Records { ..whole, gauge: readings(thinned(gauge, pace)) }, 6),
    (Records { ..whole, side: readings(thinned(side, pace)) }, 6),
    (Records { ..whole, levels: readings(thinned(levels, pace), column: "level") }, 192),
  )
  confirmed = if pace <= longest { 2 } else { 0 }
  expect records.run("--travel 1h").stdout
    .starts_with("3 movements: {confirmed} confirmed, 0 contradicted")
}

test "the tail of a movement that was due in an outage isn't listed" with scenarios {
  gauge = quarter_hourly("25x28 35x1 45x23 -1x1 55x1 60x1 63x1 65x17 -1x20 55x1 50x1 47x1 45x49")
  records = Records { log: log_by_hours([(6, 2), (12, 3), (22, 2)]), gauge }
  expect records.run("--travel 1h") == saved_report("logged_tails")
}

// How many steps are listed, if the river is out from 10:00 to 15:00 and then reads as spelled.
fn listed_after_outage(spells: Str, logged: Str) -> Int {
  records = Records { log: log_of(["{logged},A,2"]), gauge: quarter_hourly("25x41 -1x19 {spells}") }
  records.run("--travel 1h").stdout.count("uncertain")
}

test "a tail is listed if nothing was due in its outage, give or take the time tolerance"
    with scenarios {
  expect listed_after_outage("35x1 40x1 45x30", "08:40") == 0
  expect listed_after_outage("35x1 40x1 45x30", "08:39") == 1
}

test "a change that began only after an outage is listed, though a movement was due in that"
    with scenarios {
  expect listed_after_outage("45x2 65x30", "11:00") == 1
}

test "one blank reading doesn't hide an unlogged movement" with scenarios {
  gauge = quarter_hourly("25x28 35x1 45x23 -1x1 65x44")
  records = Records { log: log_by_hours([(6, 2)]), gauge }
  expect records.run("--travel 1h") == saved_report("one_blank", 1)
}

test "one blank reading doesn't cut an unlogged movement down to its tail" with scenarios {
  gauge = quarter_hourly("25x28 35x1 45x23 -1x1 55x1 60x1 63x1 65x41")
  records = Records { log: log_by_hours([(6, 2)]), gauge }
  expect records.run("--travel 1h") == saved_report("unlogged_tail", 1)
}

test "a step reaches across three hours and no more, and a drift isn't one" with scenarios {
  drift = held(List.filled_by(36, i => 4485 - 15 * i), 12, 11, -1)
  flows = spelled("25x20 35x1 45x16 -1x11 25x17 -1x12 45x32") + drift + spelled("39.6x48")
  records = Records { log: log_by_hours([(4, 2)]), gauge: readings(flows) }
  expect records.run("--travel 1h") == saved_report("three_outages", 1)
}

test "a step across an outage explains a clock mistake, unless a movement was due in it"
    with scenarios {
  late = Records { log: log_by_hours([(14, 2)]), gauge: quarter_hourly("25x52 -1x1 45x44") }
  expect late.run("--travel 1h").stdout.contains("2026-03-01 12:00  2h late")
  printed = Records { ..late, log: log_by_hours([(12, 2), (14, 3)]) }.run("--travel 1h").stdout
  expect printed.contains(" 1 contradicted") and printed.contains("clock mistakes: none")
}
