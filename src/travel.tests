import ./samples { group_of, river_of, sharp_step }

// Changes and steps are each given as a minute and a size.
fn timing_of(changes: [(Int, Int)], steps: [(Int, Int)], hints: Hints = Hints {}) -> Timing {
  estimate_timing(
    changes.map(change => group_of([change])),
    steps.map(((minutes, size)) => sharp_step(minutes, size)),
    river_of([(10, 1000)]),
    hints,
  )
}

const log: List<(Int, Int)> = [(0, 20), (1000, -10), (2000, 30), (3000, -40), (4000, 15)]

fn arriving_after(delays: [Int]) -> List<(Int, Int)> {
  List.filled_by(delays.size, i => (log[i].0 + delays[i], log[i].1))
}

test "the travel time is the delay that most movements share" {
  expect timing_of(log, arriving_after([88, 90, 150, 92, 90])) == Timing {
    travel: 90 * minute,
    time_tolerance: 20 * minute,
    rise: 15 * minute,
    source: :estimated(4, 5),
  }
}

test "a gauge may be right below the dam" {
  expect timing_of(log, arriving_after([-7, -7, -7, -7, -7])).travel == 0
}

test "scattered arrivals widen the tolerance" {
  timing = timing_of(log, arriving_after([330, 350, 360, 370, 390]))
  expect timing.travel == 6 * hour and timing.time_tolerance == 50 * minute
}

test "one movement can't vouch for itself" {
  expect timing_of([(0, 20)], [(90, 20)]) fails NoEstimate.too_few
}

test "steps that go the wrong way, or come too late, give no estimate" {
  expect timing_of([(0, 20), (1000, -10)], [(90, -20), (1090, 10)]) fails NoEstimate.too_few
  expect timing_of(log, arriving_after([900, 900, 900, 900, 900])) fails NoEstimate.too_few
}

test "a tie isn't settled by guessing" {
  other = each(150, 300)
  expect timing_of(log[..4], arriving_after([90, 90, other, other])) fails NoEstimate.ambiguous
}

test "what the user gives is used as it is" {
  timing = timing_of([], [], Hints { travel: hour, time_tolerance: minute })
  expect timing.travel == hour and timing.time_tolerance == minute and timing.source == :given
}
