// Gauges that record in notches, such as whole units.
import server/scenarios
import ./records {
  Records, log_by_hours, log_of, opening_at_gauge, quarter_hourly, readings, saved_report,
}

test "a gauge that wavers by a whole unit has no steps, unless --min-step is less" with scenarios {
  gauge = quarter_hourly("""
    25x8 26x1 25x7 26x6 25x5 26x1 25x6 26x7 25x19 45x20 46x1 45x7 46x7 45x7 46x1 45x21 25x18
    26x6 25x7 26x1 25x13
    """)
  records = Records { log: log_by_hours([(14, 2), (30, 1)]), gauge }
  expect records.run("--travel 1h") == saved_report("whole_units")
  expect records.run("--travel 1h --min-step 0.5") == saved_report("given_step", 1)
}

test "a river that falls a unit at a time has no steps" with scenarios {
  gauge = quarter_hourly("33x12 32x16 31x16 30x16 29x24 49x24 48x16 47x16 46x16 45x13")
  records = Records { log: log_by_hours([(20, 2)]), gauge }
  expect records.run("--travel 1h") == saved_report("falling_river")
}

test "a stage gauge's wavers aren't steps, though its notch grows with the flow" with scenarios {
  gauge = quarter_hourly("""
    25x6 25.4x1 25x5 24.6x1 25x5 25.9x7 25x6 25.4x1 25x6 24.6x1 25x21 5.04x18 5.27x1 5.04x5
    5.27x7 5.04x5 4.83x1 5.04x4 4.83x6 5.04x17 25x16 25.4x1 25x5 24.2x7 25x7 24.6x1 25x8
    """)
  records = Records { log: log_by_hours([(14, 0), (30, 1)]), gauge }
  expect records.run("--travel 1h") == saved_report("stage_gauge")
}

test "a coarse gauge still shows an unlogged movement and a false entry" with scenarios {
  gauge = quarter_hourly("""
    25x8 26x1 25x7 26x6 25x14 45x14 46x1 45x17 33x16 34x1 33x7 34x7 33x7 34x1 33x48 34x1
    33x13
    """)
  records = Records { log: log_by_hours([(8, 2), (30, 3)]), gauge }
  expect records.run("--travel 1h") == saved_report("coarse_faults", 1)
}

test "a movement of a notch or less is too small to see" with scenarios {
  gauge = quarter_hourly("""
    25x8 26x1 25x7 26x1 25x10 26x1 25x44 26x1 25x19 26x18 27x1 26x21 46x23 47x1 46x13
    """)
  records = Records { log: log_of(["12:00,A,1.03", "22:00,A,1.08", "02 08:00,A,2.08"]), gauge }
  expect records.run("--travel 1h") == saved_report("within_notch")
}

// A gauge that reads to hundredths. `inflow` is in those too, for each quarter of an hour.
fn finely_read(moves: [(Int, Int)], inflow: fn(Int) -> Int) -> Records {
  flows = List.filled_by(169, i => {
    inflow(i) + 2000 * opening_at_gauge(moves, i) + [0, 2, -1, 1, -2][i % 5]
  })

  Records { log: log_by_hours(moves), gauge: readings(flows) }
}

test "the side stream's notches are noise, as the river's are" with scenarios {
  side = quarter_hourly("""
    10x8 11x1 10x7 11x6 10x5 11x1 10x6 11x7 10x39 11x1 10x7 11x7 10x7 11x1 10x39 11x6 10x7
    11x1 10x13
    """)
  records = Records { ..finely_read([(14, 2), (30, 1)], _ => 1545), side }
  expect records.run("--travel 1h") == saved_report("coarse_side")
}

test "a fine gauge still shows a small step" with scenarios {
  records = finely_read([(30, 2)], i => if i < 56 { 500 } else { 650 })
  expect records.run("--travel 1h") == saved_report("fine_gauge", 1)
}
