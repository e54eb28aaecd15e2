// Rivers that take hours to give up a change.
import server/scenarios
import ./records {
  Records, evenly, log_by_hours, opening_at_gauge, readings, sampled, saved_report, spelled,
}

const daily_moves: List<(Int, Int)> = [(12, 2), (36, 1), (60, 2), (84, 1)]

// A river that stores water, and so takes `lag` minutes to give up 63% of each change.
fn slow_river(lag: Int, inflow: Int = 85) -> Records {
  var flows: List<F64> = [F64(inflow + 20)]
  for quarter in 0..432 {
    coming = F64(inflow + 20 * opening_at_gauge(daily_moves, quarter))
    flows.push(coming + (flows[quarter] - coming) * (-15.0 / F64(lag)).exp())
  }

  gauge = sampled(evenly(flows.size, 15), minutes => flows[minutes / 15], places: 3)
  Records { log: log_by_hours(daily_moves), gauge }
}

test "a slow river doesn't get a sound gate blamed" with scenarios {
  expect slow_river(180).run() == saved_report("slow_river")
}

data Storage { lag: Int where 1 <= it <= 240, inflow: Int where 0 <= it <= 100 }

test "however much a river stores, a true log is confirmed and its gate is sound" (storage: Storage)
    with scenarios {
  result = slow_river(storage.lag, storage.inflow).run()
  expect result.stdout.starts_with("5 movements: 4 confirmed") and result.exit_code == 0
}

const slow_notice = "Changes pass the gauge slowly, so --window is 2h.\n"

test "on a slow river, a window or a time tolerance that's given is used" with scenarios {
  records = slow_river(180)
  narrow = records.run("--window 30m").stdout
  expect narrow.contains("85%  persistently") and not narrow.contains(slow_notice)
  expect records.run("--time-tolerance 45m").stdout
    == records.run("--time-tolerance 45m --window 2h").stdout
      .replace("as a group.\n", "as a group.\n{slow_notice}")
}

test "a river is slow if its logged changes take two hours, and not if an unlogged one does"
    with scenarios {
  (quarters, is_logged) = (each(7, 8), each(true, false))

  // The first and the last reading of the change each have over a tenth of it.
  change = List.filled_by(quarters, i => 2500 + 2000 * i / quarters)
  records = Records {
    log: log_by_hours(if is_logged { [(6, 2)] } else { [] }),
    gauge: readings(spelled("25x24") + change + spelled("45x60")),
  }

  expect records.run("--travel 1h").stdout.contains(slow_notice) == (quarters == 8 and is_logged)
}
