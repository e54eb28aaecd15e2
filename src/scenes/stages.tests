// A gate that's moved by stages.
import server/scenarios
import ./curves { added_by, stored }
import ./records {
  Records, evenly, log_by_minutes, log_of, quarter_hourly, sampled, saved_report, time_at,
}

test "two stages that were logged an hour late are contradicted" with scenarios {
  gauge = quarter_hourly("""
    25x27 30x1 35x1 40x1 45x21 40x1 35x1 30x1 25x21
    30x1 35x1 45x1 55x1 60x1 65x27 60x1 55x1 50x1 45x35
    """)
  log = log_of(["06:00,A,2", "12:00,A,1", "19:00,A,2", "19:30,A,3", "02 02:00,A,2"])
  expect Records { log, gauge }.run("--travel 1h") == saved_report("stages_late", 1)
}

test "a gate that's always moved by stages doesn't widen the time tolerance" with scenarios {
  openings: [Str; 8] = ["1.5", "2", "2.5", "3", "2.5", "2", "1.5", "1"]
  log = log_of(List.filled_by(16, i => {
    "{time_at(60 * [6, 14, 21, 30][i / 4] + 30 * (i % 4))},A,{openings[i % 8]}"
  }))

  release = "30x1 35x1 40x1 45x1 50x1 55x1 60x1 65x25 60x1 55x1 50x1 45x1 40x1 35x1 30x1"
  gauge = quarter_hourly("25x28 {release} 25x25 {release} 25x62")
  expect Records { log, gauge }.run("--travel 1h") == saved_report("always_by_stages", 1)
}

test "a group whose first stage is most of it is on time with that stage" with scenarios {
  gauge =
    quarter_hourly("25x28 35x1 45x23 35x1 25x23 40x1 55x2 57.5x1 60x2 62.5x1 65x25 55x1 45x36")
  log = log_of([
    "06:00,A,2", "12:00,A,1", "18:00,A,2.5", "18:45,A,2.75", "19:30,A,3", "02 02:00,A,2",
  ])
  expect Records { log, gauge }.run("--travel 1h") == saved_report("uneven_stages")
}

test "two true stages aren't contradicted because the smaller drags half of their change off time"
    with scenarios {
  moves = [(0, 0), (300, 5), (372, 7)]
  gauge = sampled(evenly(100, 15), minutes => {
    50.0 + added_by(moves, minutes, since => stored(since, 45.0))
  })

  result = Records { log: log_by_minutes(moves), gauge }.run("--travel 1h")
  expect result.stdout.contains(" 0 contradicted") and result.exit_code == 0
}
