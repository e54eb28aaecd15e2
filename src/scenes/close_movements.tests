// Movements whose changes run together in the river.
import server/scenarios
import ./records { Records, log_of, readings, saved_report, spelled }

test "two entries are impossible to check if one even rise has their total" with scenarios {
  rise = List.filled_by(15, i => 5500 + 500 * i)
  records = Records {
    log: log_of(["03:05,A,2", "07:05,A,1", "12:00,A,3", "13:40,A,5"]),
    gauge: readings(spelled("50x25 70x24 50x27") + rise + spelled("130x30"), wait: 10),
  }

  expect records.run("--travel 1h") == saved_report("even_rise")
}
