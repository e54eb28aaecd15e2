import ./series { Period }
import ./units { hour, minute, unit }
import ./valley { Move, Valley, random_moves }
import ./verdict { Verdict }

fn Audit.verdict_on(self, line: Int) -> Verdict? {
  @findings.first_where(
    finding => finding.group.movements.any(it => it.entry.line == line)
  )?.verdict
}

fn Audit.contradicted(self) -> List<Finding> {
  @findings.filter(finding => finding.verdict is :contradicted(_))
}

test "a true log is confirmed, on quick rivers and slow ones" {
  seed: u64 = each(1, 2, 3)
  valley = Valley {
    moves: random_moves(seed, 12, 6 * hour),
    travel: each(10, 100, 400) * minute,
    ramp: each(1, 45, 120) * minute,
    interval: each(5, 15, 60) * minute,
    seed,
  }

  result = valley.audit_log(valley.true_log())
  :known(timing) = result.travel else panic("there's no travel time")
  expect (timing.travel - valley.travel).abs() <= max(valley.interval / 2, 5 * minute)
  for line in 2..14 { expect result.verdict_on(line) == :confirmed }
  expect result.unmatched == []
}

test "a true log is never contradicted, however crowded it is and wherever the gauge fails" (
  seed: u64,
  gaps: [(u8, u8); 3],
) {
  outages = gaps.map(((at, length)) => {
    Period { start: Int(at) * 30 * minute, end: (Int(at) * 30 + Int(length) * 2) * minute }
  })

  valley = Valley { moves: random_moves(seed, 15, 0), outages, seed }
  log = valley.true_log()
  result = valley.audit_log(log)
  expect result.contradicted() == []
  expect result.findings.flat_map(finding => finding.group.movements.map(it => it.entry)) == log
}

test "a movement that wasn't logged is an unmatched step" {
  valley = Valley { moves: random_moves(1, 8, 3 * hour) }
  forgotten = valley.moves[7]
  [step] = valley.audit_log(valley.true_log()[..9]).unmatched else panic("expected one step")
  expect (step.time - valley.travel - forgotten.time).abs() < 5 * minute
  expect (step.size - 20 * (forgotten.to - forgotten.from) * unit).abs() < 2 * unit
}

test "a movement that never happened is contradicted" {
  moves = random_moves(1, 8, 3 * hour)
  result = Valley { moves: moves[..7] }.audit_log(Valley { moves }.true_log())
  expect result.verdict_on(9) == :contradicted(:no_change) and result.contradicted().size == 1
}

test "with no travel time, nothing can be checked until one is given" {
  valley = Valley { moves: [Move { time: 9 * hour, gate: "A", from: 2, to: 4 }] }
  expect valley.audit_log(valley.true_log()).verdict_on(2) == :uncheckable(:no_travel_time)
  criteria = Criteria { hints: Hints { travel: valley.travel } }
  expect valley.audit_log(valley.true_log(), criteria).verdict_on(2) == :confirmed
}
