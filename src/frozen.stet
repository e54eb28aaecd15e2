// A gauge can fail and go on reporting its last value. That's an outage too, though no row is
// missing, and it would contradict every movement made while it lasted.
import ./curve { Curve, Point }
import ./series { Series }
import ./statistics { median }

// How many readings before a run of equal ones are used to tell how the gauge was behaving.
const history = 12

// A run is taken for a fault if a working gauge would give it less often than this.
const least_chance = 0.00001

// A still river also gives equal readings. So the gauge has to have been flickering about this
// same flow just before, and by more than its last digit.
fn is_frozen(before: [Int], value: Int, length: Int) -> Bool {
  changes = List.filled_by(before.size - 1, i => before[i + 1] - before[i])
  turns = List.filled_by(changes.size - 1, i => changes[i].sign() * changes[i + 1].sign())
  if turns.count(turn => turn < 0) < 3 or Set.of(before).size < 4 { return false }

  flicker = median(changes.map(change => change.abs())) else panic("there's a history")
  latest = median(before.last_items(5)) else panic("there's a history")
  chance_of_repeat = F64(changes.count(change => change == 0) + 1) / F64(before.size)
  flicker > 0
    and (value - latest).abs() <= 6 * flicker
    and chance_of_repeat.pow(F64(length - 1)) < least_chance
}

pub fn without_frozen_runs(series: Series) -> Series {
  points = series.readings.points[..]
  var kept = List<Point>(), start = 0
  for run in points.chunks_by(point => point.y) {
    is_fault = run.size > 1
      and start >= history
      and is_frozen(points[start - history..start].map(point => Int(point.y)), run[0].y, run.size)
    if not is_fault { kept.extend(run) }
    start += run.size
  }

  Series { readings: Curve { points: kept }, max_gap: series.max_gap }
}
