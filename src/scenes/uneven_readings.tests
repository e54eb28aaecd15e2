// A gauge that's read more often, or less often, for a while.
import server/scenarios
import ./curves { added_by, ramp }
import ./records { Records, evenly, log_by_minutes, log_of, sampled, saved_report }

test "more readings don't hide an unlogged change" with scenarios {
  moves = [(0, 1), (360, 3), (720, 1), (1080, 3)]
  gauge = sampled(evenly(1441, 5).filter(it => it % 60 == 0 or 1440 < it < 1800), minutes => {
    logged = added_by(moves, minutes, since => ramp(since, 0.0, 60.0))
    200.0 + logged + 40.0 * ramp(F64(minutes), 1560.0, 1680.0)
  })

  records = Records { log: log_by_minutes(moves), gauge }
  expect records.run("--travel 30m") == saved_report("read_more_often", 1)
}

test "fewer readings don't contradict true entries, if they're no outage" with scenarios {
  (wait, second) = each((15, 380), (60, 480))
  moves = [(0, 1), (300, 2), (second, 1), (660, 2), (900, 1), (1800, 2), (2100, 1), (2400, 2)]
  gauge = sampled(evenly(577, 5).filter(it => it % wait == 0 or it > 1440), minutes => {
    50.0 + added_by(moves, minutes, since => ramp(since, 59.0, 60.0))
  })

  result = Records { log: log_by_minutes(moves), gauge }.run("--travel 1h --allow-gap {wait}m")
  expect result.stdout.count("20.0  confirmed") == 7 and result.exit_code == 0
}

test "readings that are only frequent while the river moves aren't taken for its noise"
    with scenarios {
  gauge = sampled(evenly(2880, 1).filter(it => it % 60 == 0 or 1560 < it < 1800), minutes => {
    200.0 + 100.0 * ramp(F64(minutes), 1560.0, 1800.0)
  })

  printed = Records { log: log_of([]), gauge }.run("--travel 1h --allow-gap 1h").stdout
  expect printed.contains("  +100.0  ")
}

test "a weak gate is found where the gauge was read less often" with scenarios {
  moves = List.filled_by(5, i => (300 * i, 1 + i % 2))
  gauge = sampled(evenly(577, 5).filter(it => it % 60 == 0 or it > 1440), minutes => {
    50.0 + added_by(moves, minutes, since => 0.6 * ramp(since, 59.0, 60.0))
  })

  printed = Records { log: log_by_minutes(moves), gauge }.run("--travel 1h --allow-gap 1h").stdout
  expect printed.contains("60%  persistently") and printed.contains("nothing in the log: none")
}
