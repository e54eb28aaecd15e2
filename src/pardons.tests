import tzdata
import ./audit { Criteria }
import ./report { report }
import ./travel { Hints }
import ./units { hour, minute }
import ./valley { Move, Valley, random_moves, random_turbine }

const an_hour_away = Criteria { hints: Hints { travel: hour } }

fn forgiving(valley: Valley, log: [Entry], limit: Seconds) -> (Audit, Pardons) {
  audit = valley.audit_log(log, an_hour_away)
  (audit, forgive(audit, valley.dam(), valley.river(), 20, limit))
}

test "a clock that's an hour out for days is forgiven, and a false entry then stands alone" (
  seed: u64,
) {
  (shift, false_entries) = (each(-hour, hour), each(0, 1))
  moves = random_moves(seed, 24, 5 * hour)
  var log = Valley { moves }.true_log()
  for line in 10..18 { log[line].time += shift }
  valley = Valley {
    moves: moves[..24 - false_entries],
    travel: hour,
    ramp: minute,
    noise: 0.002,
    seed,
  }

  (audit, pardons) = forgiving(valley, log, hour)
  expect pardons.values().map(it => it.mistake.group.movements[0].entry) == log[10..18]
  expect audit.has_discrepancies(pardons) == (false_entries == 1)
}

test "if no gate really moved, nothing that a turbine does gets an entry forgiven" (
  seed: u64,
  gap: (u8, u8),
) {
  moves = random_moves(seed, 10, 0)
  start = 24 * hour + Int(gap.0) * 10 * minute
  still = Valley {
    moves: moves.map(move => Move { ..move, to: move.from }),
    turbine: random_turbine(seed, moves, 8),
    meter_outage: Period { start, end: start + (1 + Int(gap.1)) * 5 * minute },
    travel: hour,
    seed,
  }

  expect forgiving(still, Valley { moves }.true_log(), 24 * hour).1.is_empty()
}

// The lines of a report, without the padding that lines up its columns.
fn lines_of(audit: Audit, valley: Valley, pardons: Pardons) -> List<Text> {
  utc = tzdata.load("UTC") else panic("that's a zone")
  text = report(audit, valley.river(), utc, false, valley.dam().releases, pardons)
  text.lines().map(line => line.words().list().join(" "))
}

test "however wrong the log is, forgiving changes only the totals and the forgiven groups' rows" (
  seed: u64,
  shifts: [i8; 6],
  has_turbine: Bool,
) {
  var valley = Valley { moves: random_moves(seed, 12, 0), travel: hour, seed }
  if has_turbine { valley.turbine = random_turbine(seed, valley.moves, 12) }
  var log = valley.true_log()
  for i, shift in shifts { log[2 + 2 * i].time += Int(shift) * 2 * minute }
  (audit, pardons) = forgiving(valley, log, 2 * hour)
  forgiven = pardons.values().flat_map(it => it.mistake.group.movements.map(one => one.entry.line))
  (strict, lenient) = (lines_of(audit, valley, Map()), lines_of(audit, valley, pardons))
  expect strict.size == lenient.size
  for i in 1..lenient.size {
    is_pardon = lenient[i].contains("confirmed: logged")
    expect is_pardon
      == (strict[i].contains("contradicted: ")
        and forgiven.any(it => strict[i].starts_with("{it} ")))
    expect is_pardon or lenient[i] == strict[i] or lenient[i].contains(" in all ")
  }

  totals = ["confirmed", "contradicted", "impossible to check"].map(
    class => "{lenient[1..].count(row => row.contains(class))} {class}"
  )
  expect lenient[0].ends_with(": {totals.join(", ")}.")
}
