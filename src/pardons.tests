import tzdata
import ./report { report }
import ./units { hour, minute }
import ./valley { Move, Valley, an_hour_away, random_moves, random_turbine }
import ./inputs { Entry }

fn forgiving(valley: Valley, log: [Entry], limit: Seconds) -> (Audit, Pardons) {
  audit = valley.audit_log(log, an_hour_away)
  (audit, forgive(audit, valley.dam(), valley.river(), 20, limit))
}

test "a clock that's an hour out for days is forgiven, and a false entry then stands alone" (
  seed: u64,
) {
  (shift, false_entries) = (each(-hour, hour), each(0, 1))
  moves = random_moves(seed, 24, 5 * hour)
  var log = Valley { moves }.true_log()
  for line in 10..18 { log[line].time += shift }
  valley = Valley {
    moves: moves[..24 - false_entries],
    travel: hour,
    ramp: minute,
    noise: 0.002,
    seed,
  }

  (audit, pardons) = forgiving(valley, log, hour)
  expect pardons.values().map(it => it.mistake.group.movements[0].entry) == log[10..18]
  expect audit.has_discrepancies(pardons) == (false_entries == 1)
}

test "if no gate really moved, nothing that a turbine does gets an entry forgiven" (
  seed: u64,
  gap: (u8, u8),
) {
  moves = random_moves(seed, 10, 0)
  start = 24 * hour + Int(gap.0) * 10 * minute
  still = Valley {
    moves: moves.map(move => Move { ..move, to: move.from }),
    turbine: random_turbine(seed, moves, 8),
    meter_outage: Period { start, end: start + (1 + Int(gap.1)) * 5 * minute },
    travel: hour,
    seed,
  }

  expect forgiving(still, Valley { moves }.true_log(), 24 * hour).1.is_empty()
}

// The lines of a report, without the padding that lines up its columns.
fn lines_of(audit: Audit, valley: Valley, pardons: Pardons) -> List<Text> {
  utc = tzdata.load("UTC") else panic("that's a zone")
  text = report(audit, valley.river(), utc, false, valley.dam().releases, pardons)
  text.lines().map(line => line.words().list().join(" "))
}

test "however wrong the log is, forgiving changes only the totals and the forgiven groups' rows" (
  seed: u64,
  shifts: [i8; 6],
  has_turbine: Bool,
) {
  var valley = Valley { moves: random_moves(seed, 12, 0), travel: hour, seed }
  if has_turbine { valley.turbine = random_turbine(seed, valley.moves, 12) }
  log = valley.mistimed_log(shifts, one_in: 2, scale: 2 * minute)
  (audit, pardons) = forgiving(valley, log, 2 * hour)
  forgiven = pardons.values().flat_map(it => it.mistake.group.movements.map(one => one.entry.line))
  (strict, lenient) = (lines_of(audit, valley, Map()), lines_of(audit, valley, pardons))
  expect strict.size == lenient.size
  for i in 1..lenient.size {
    is_pardon = lenient[i].contains("confirmed: logged")
    expect is_pardon
      == (strict[i].contains("contradicted: ")
        and forgiven.any(it => strict[i].starts_with("{it} ")))
    expect is_pardon or lenient[i] == strict[i] or lenient[i].contains(" in all ")
  }

  totals = ["confirmed", "contradicted", "impossible to check"].map(
    class => "{lenient[1..].count(row => row.contains(class))} {class}"
  )
  expect lenient[0].ends_with(": {totals.join(", ")}.")
}

// The clock is out from this line of the log to its end, on a river that stores water.
data Mistiming {
  first: Int where 2 <= it <= 15,
  lag: Int where 1 <= it <= 55,
  pace: Int where 1 <= it <= 3,  // Readings are so many times five minutes apart.
}

// The audit of the same log, with the river's time for each mistimed entry.
fn audit_corrected(valley: Valley, log: [Entry], mistakes: [Mistake]) -> Audit {
  var corrected = copy log
  for mistake in mistakes {
    for movement in mistake.group.movements { corrected[movement.entry.line].time -= mistake.shift }
  }

  valley.audit_log(corrected, an_hour_away)
}

test "a clock mistake is measured just as if it were logged at the time that the river says" (
  mistiming: Mistiming,
  seed: u64,
) {
  (shift, share_of_b) = each((-2 * hour, 1.0), (2 * hour, 1.0), (2 * hour, 0.87))
  valley = Valley {
    moves: random_moves(seed, 14, 12 * hour),
    travel: hour,
    lag: mistiming.lag * minute,
    interval: mistiming.pace * 5 * minute,
    noise: 0.001,
    share_of_b,
    seed,
  }

  var log = valley.true_log()
  for line in mistiming.first..log.size { log[line].time += shift }
  (audit, pardons) = forgiving(valley, log, 3 * hour)
  corrected = audit_corrected(valley, log, audit.mistakes())
  for position, pardon in pardons {
    expect pardon.measured == corrected.findings[position].measured
  }

  if share_of_b == 1.0 {
    expect pardons.size == audit.mistakes().size and audit.gates.all(it => it.discrepancy is none)
  }
}

// What happens each day near the time that gate A is really moved.
type Nearby = nothing | outage | other_gate

type Wait = Int where 20 <= it <= 150

// Gate A is moved each day, and has company from the fifth day on.
fn daily_moves(nearby: Nearby, wait: Seconds, lag: Seconds) -> Valley {
  var moves = List<Move>(), outages = List<Period>()
  for day in 1..=12 {
    (time, from, to) = (day * 31 * hour, [3, 2][day % 2], [2, 3][day % 2])
    moves.push(Move { time, gate: "A", from, to })
    if day < 5 { continue }
    match nearby {
      :nothing => {}
      :outage => outages.push(Period { start: time + hour + wait, end: time + 6 * hour + wait })
      :other_gate =>
        moves.push(Move { time: time + wait, gate: "B", from: 6 - 2 * from, to: 6 - 2 * to })
    }
  }

  Valley { moves: moves.sorted_by(it => it.time), outages, travel: hour, lag, noise: 0.001 }
}

fn blames(audit: Audit) -> Bool { audit.gates.any(it => it.discrepancy is not none) }

test "a listed mistake counts against no sound gate, whatever cuts its change short" (
  mistiming: Mistiming,
  wait: Wait,
) {
  (nearby, way) = each((Nearby.nothing, 1), (:outage, 1), (:other_gate, 1), (:other_gate, -1))
  valley = daily_moves(nearby, way * wait * minute, mistiming.lag * minute)
  log = valley.true_log().map(it => {
    Entry { ..it, time: it.time + 12 * hour * Int(it.gate == "A" and it.line >= 6) }
  })

  audit = valley.audit_log(log, an_hour_away)

  // An entry whose mistake isn't found looks like a gate that didn't move. And on a river that's
  // nearly slow, the right times can get a gate blamed too.
  if audit.mistakes().size == 8 and blames(audit) {
    expect blames(audit_corrected(valley, log, audit.mistakes()))
  }
}

test "a weak gate is found though every one of its entries is late" {
  valley = Valley {
    moves: random_moves(3, 20, 12 * hour),
    travel: hour,
    lag: each(0, 20) * minute,
    noise: 0.001,
    share_of_b: 0.87,
  }

  log = valley.true_log().map(it => Entry { ..it, time: it.time + 2 * hour * Int(it.line >= 2) })
  audit = valley.audit_log(log, an_hour_away)
  expect audit.mistakes().size == 20
  expect audit.gates.map(it => it.discrepancy?.way) == [none, some(:less)]
}
