// Movements whose changes run together in the river.
import server/scenarios
import ./curves { added_by, ramp, stored }
import ./records {
  Records, evenly, log_by_minutes, log_of, readings, sampled, saved_report, spelled,
}

fn with_tail(minutes: F64) -> F64 {
  0.5 * ramp(minutes, 45.0, 60.0)
    + 0.4 * ramp(minutes, 60.0, 90.0)
    + 0.1 * ramp(minutes, 90.0, 125.0)
}

const morning: List<(Int, Int)> = [(0, 0), (180, 1), (420, 0), (660, 1)]

test "movements that are just over the spacing apart are each judged by their own change"
    with scenarios {
  (name, later, hours): (Str, List<(Int, Int)>, Int) = each(
    ("close_group", [(915, 0), (960, 2), (1065, 3)], 22),
    ("close_openings", [(900, 3), (1005, 5)], 21),
  )
  moves = morning + later
  gauge = sampled(evenly(12 * hours + 1, 5), minutes => 50.0 + added_by(moves, minutes, with_tail))
  expect Records { log: log_by_minutes(moves), gauge }.run("--travel 1h") == saved_report(name)
}

test "two entries are impossible to check if one even rise has their total" with scenarios {
  rise = List.filled_by(15, i => 5500 + 500 * i)
  records = Records {
    log: log_of(["03:05,A,2", "07:05,A,1", "12:00,A,3", "13:40,A,5"]),
    gauge: readings(spelled("50x25 70x24 50x27") + rise + spelled("130x30"), wait: 10),
  }

  expect records.run("--travel 1h") == saved_report("even_rise")
}

test "one even rise confirms neither of two entries, and is listed if it's too long to be theirs"
    with scenarios {
  (half, code) = each((105.0, 0), (240.0, 1))
  gauge = sampled(evenly(400, 5), minutes => {
    50.0 + added_by(morning, minutes, with_tail) + 80.0 * ramp(F64(minutes) - 1312.5, -half, half)
  })

  log = log_by_minutes(morning + [(1200, 3), (1305, 5)])
  result = Records { log, gauge }.run("--travel 1h")
  expect result.stdout.starts_with("6 movements: 3 confirmed, 0 contradicted")
  expect result.exit_code == code and result.stdout.contains("+80.0  natural") == (code == 1)
}

test "a large movement's tail doesn't contradict a small one, or get listed after it"
    with scenarios {
  (later, lag): (List<(Int, Int)>, F64) = each(
    ([(300, 2), (900, 0), (1500, 2), (2100, 10), (2250, 9)], 50.0),
    ([(300, 4), (346, 0)], 60.0),
    ([(300, 1), (400, 0)], 80.0),
  )
  moves = [(0, 0)] + later
  gauge = sampled(evenly(600, 5), minutes => {
    50.0 + added_by(moves, minutes, since => stored(since, lag))
  })

  expect Records { log: log_by_minutes(moves), gauge }.run("--travel 1h").exit_code == 0
}

test "a sharp change nearby excuses neither a weak movement nor a late entry" with scenarios {
  // The second change is given as its minute, its logged minute and its size.
  (made, logged, size) = each((1250, 1250, -14.0), (1230, 1290, 20.0))
  entries = morning + if size > 0.0 { [(1200, 3), (logged, 4)] } else { [(1200, 1), (logged, 0)] }
  gauge = sampled(evenly(400, 5), minutes => {
    first = added_by(morning + [(1200, 3)], minutes, since => ramp(since, 55.0, 65.0))
    50.0 + first + size * ramp(F64(minutes - made), 55.0, 65.0)
  })

  printed = Records { log: log_by_minutes(entries), gauge }.run("--travel 1h").stdout
  expect printed.lines().last() is some(row) and row.contains("contradicted")
}
