// The shapes in which a movement can pass the gauge. All times are in minutes.

// What gate A's moves have added to the river. Each move is a minute and an opening, and `share`
// gives how much of one has passed after so long.
pub fn added_by(moves: [(Int, Int)], minutes: Int, share: fn(F64) -> F64) -> F64 {
  List
    .filled_by(moves.size - 1, i => {
      20.0 * F64(moves[i + 1].1 - moves[i].1) * share(F64(minutes - moves[i + 1].0))
    })
    .sum()
}

pub fn ramp(minutes: F64, start: F64, end: F64) -> F64 {
  ((minutes - start) / (end - start)).clamp(0.0, 1.0)
}

// The share of a change that has passed, if half takes an hour and the river stores the rest.
pub fn stored(minutes: F64, lag: F64) -> F64 {
  max(1.0 - 0.5 * ((60.0 - minutes) / lag).exp(), 0.0)
}
