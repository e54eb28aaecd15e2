import tzdata
import ./audit { Criteria }
import ./movements { Unknown }
import ./travel { Hints }
import ./valley { Valley, random_moves }
import ./verdict { Conflict, Obstacle }

test "every verdict is shown under its own class, in words that no other has" {
  expect show_verdict(:confirmed) == "confirmed"

  contradicted = Conflict.all.map(conflict => show_verdict(:contradicted(conflict)))
  expect contradicted.all(text => text.starts_with("contradicted: "))

  var obstacles: List<Obstacle> = [
    :no_travel_time,
    :outage,
    :too_small,
    :unsteady,
    :hidden,
    :unknown_outlet,
  ]
  for why in Unknown.all { obstacles.push(:no_forecast(why)) }
  uncheckable = obstacles.map(obstacle => show_verdict(:uncheckable(obstacle)))
  expect uncheckable.all(text => text.starts_with("impossible to check: "))

  expect Set.of(contradicted + uncheckable).size == contradicted.size + uncheckable.size
}

test "however wrong the log is, the report lists each movement once, and its totals agree" (
  seed: u64,
  shifts: [i8; 6],
) {
  valley = Valley { moves: random_moves(seed, 12, 0), seed }
  log = valley.mistimed_log(shifts, one_in: 2)
  result = valley.audit_log(log, Criteria { hints: Hints { travel: valley.travel } })
  text = report(result, valley.river(), tzdata.load("UTC") else panic("that's a zone"))

  (_, some(listed)) = text.cut_text("Movements:\n") else panic("the movements are listed")
  rows = listed.lines()
  for entry in log {
    own = rows.filter(row => row.trim().starts_with("{entry.line} "))
    finding = result.findings.first_where(it => it.group.movements.any(one => one.entry == entry))
    expect own.size == if result.repeats.has(entry) { 0 } else { 1 }
    if finding is some(found) { expect own[0].ends_with(show_verdict(found.verdict)) }
  }

  totals = ["confirmed", "contradicted", "impossible to check"].map(
    class => "{rows.count(row => row.contains(class))} {class}"
  )
  expect text.starts_with("{log.size - result.repeats.size} movements: {totals.join(", ")}.\n")
}
