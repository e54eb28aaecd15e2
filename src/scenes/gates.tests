// Gates that pass less, or more, than their tables say.
import server/scenarios
import ./records { Records, log_of, saved_report, ten_minutely, time_at }

test "gates that always move together are blamed as a set" with scenarios {
  records = Records {
    log: log_of([
      "00:00,B,1", "03:05,A,2", "03:05,B,2", "07:05,A,1", "07:05,B,1", "11:05,A,2", "11:05,B,2",
    ]),
    gauge: ten_minutely("50x25 102x24 50x24 102x18"),
  }

  expect records.run("--travel 1h") == saved_report("gates_together", 1)
}

test "a gate that was blocked for a while is listed with that time" with scenarios {
  records = Records {
    log: log_of(List.filled_by(8, i => "{time_at(185 + 180 * i)},A,{2 - i % 2}")),
    gauge: ten_minutely("50x25 70x18 50x18 62x18 50x18 62x18 50x18 70x18 50x18"),
  }

  expect records.run("--travel 1h") == saved_report("blocked_gate", 1)
}
