// Entries that were logged at the wrong time.
import server/scenarios
import ./records { Records, file_of, readings, saved_report, spelled }

test "an entry with the wrong date is found among other faults" with scenarios {
  flood = List.filled_by(29, i => 9200 + 200 * i)
  records = Records {
    log: file_of("time,gate,opening", ["04:00,A,1", "07:05,A,2", "02 10:05,A,4"]),
    gauge: readings(spelled("50x13 70x36 50x18 90x30") + flood + spelled("150x103"), wait: 10),
  }

  expect records.run("--travel 1h") == saved_report("wrong_date", 1)
}
