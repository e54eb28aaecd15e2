// A gauge can fail and go on reporting one value. That's an outage too, though no row is missing,
// and it would contradict every movement made while it lasted. A run of equal readings is taken for
// such a fault if it's stuck or frozen. README.md gives both rules.
import ./curve { Curve, Point }
import ./series { Recording, Series, are_unbroken, is_usual, keeps_outages }
import ./statistics { median }
import ./units { Seconds }

const least_stuck_readings = 12
const stuck_history = 48
const least_turns = 12

// The last value before the reading at `at` that differs from it, or its own if there's none.
spec fn came_from(points: [Point], at: Int) -> Int {
  if not (0 <= at < points.size) { return 0 }
  if at == 0 { return points[0].y }
  if points[at - 1].y == points[at].y { came_from(points, at - 1) } else { points[at - 1].y }
}

// Whether a peak or a trough ends at this reading.
spec fn is_turn(points: [Point], at: Int) -> Bool {
  if not (0 <= at < points.size - 1) { return false }
  (before, here, after) = (came_from(points, at), points[at].y, points[at + 1].y)
  (before < here and here > after) or (before > here and here < after)
}

spec fn turns_in(points: [Point]) -> Int {
  range_list(0, points.size - 1).count(at => is_turn(points, at))
}

// How often a rise follows a fall, or a fall a rise, passing over equal neighbors.
fn count_turns(points: [Point]) -> Int {
  claim result == turns_in(points)

  var turns = 0, direction = 0
  for i in 1..points.size {
    invariant points.size == 0 or direction == (points[i - 1].y - came_from(points, i - 1)).sign()
    invariant turns == range_list(0, i - 1).count(at => is_turn(points, at))

    next = (points[i].y - points[i - 1].y).sign()
    if next * direction < 0 { turns += 1 }
    if next != 0 { direction = next }
  }

  turns
}

// A gauge that was flickering can stick at any value. But at 0 the river may be dry.
fn is_stuck(earlier: [Point], run: [Point]) -> Bool {
  run.size >= least_stuck_readings
    and run[0].y != 0
    and count_turns(earlier.last_items(stuck_history)) >= least_turns
}

const frozen_history = 12

// A run is frozen if a working gauge would give it less often than this.
const least_chance = 0.00001

// This can tell from fewer readings, and at 0. So the gauge has to have been flickering about this
// same flow just before, and by more than its last digit.
fn is_frozen(earlier: [Point], run: [Point]) -> Bool {
  if run.size == 1 or earlier.size < frozen_history { return false }

  before = earlier.last_items(frozen_history).map(point => Int(point.y))
  changes = List.filled_by(before.size - 1, i => before[i + 1] - before[i])
  turns = List.filled_by(changes.size - 1, i => changes[i].sign() * changes[i + 1].sign())
  if turns.count(turn => turn < 0) < 3 or Set.of(before).size < 4 { return false }

  flicker = median(changes.map(change => change.abs())) else panic("there's a history")
  latest = median(before.last_items(5)) else panic("there's a history")
  chance_of_repeat = F64(changes.count(change => change == 0) + 1) / F64(before.size)
  flicker > 0
    and (run[0].y - latest).abs() <= 6 * flicker
    and chance_of_repeat.pow(F64(run.size - 1)) < least_chance
}

// Whether the readings from `start` up to `end` are equal, and those on either side differ.
spec fn is_run(points: [Point], start: Int, end: Int) -> Bool {
  0 <= start < end <= points.size
    and (every i in start..end { points[i].y == points[start].y })
    and (start == 0 or points[start - 1].y != points[start].y)
    and (end == points.size or points[end].y != points[start].y)
}

spec fn is_in_faulty_run(
  points: [Point],
  time: Int,
  is_fault: fn([Point], [Point]) -> Bool,
) -> Bool {
  any first in 0..points.size {
    any last in 0..=points.size {
      is_run(points, first, last)
        and is_fault(points[..first], points[first..last])
        and any i in first..last { points[i].x == time }
    }
  }
}

// `is_fault` is given the readings before each run of equal ones, and then the run.
fn faulty_times(points: [Point], is_fault: fn([Point], [Point]) -> Bool) -> Set<Seconds> {
  claim every first in 0..points.size {
    every last in 0..=points.size {
      if is_run(points, first, last) and is_fault(points[..first], points[first..last]) {
        every i in first..last { result.has(points[i].x) }
      }
    }
  }

  claim every time in result { is_in_faulty_run(points, time, is_fault) }

  var times = Set<Seconds>(), start = 0
  while start < points.size {
    invariant every time in times { is_in_faulty_run(points, time, is_fault) }
    invariant start == 0 or start == points.size or points[start - 1].y != points[start].y
    invariant every first in 0..start {
      every last in 0..=points.size {
        if is_run(points, first, last) and is_fault(points[..first], points[first..last]) {
          every i in first..last { times.has(points[i].x) }
        }
      }
    }

    var end = start + 1
    while end < points.size and points[end].y == points[start].y { end += 1 }
    prove is_run(points, start, end)

    if is_fault(points[..start], points[start..end]) {
      times.extend(points[start..end].map(point => point.x))
    }

    start = end
  }

  times
}

fn without(readings: Curve, times: Set<Seconds>) -> Curve {
  Curve { points: readings.points.filter(point => not times.has(point.x)) }
}

// The numbers are the owner's, and not the code's.
spec fn is_stuck_run(points: [Point], start: Int, end: Int) -> Bool {
  is_run(points, start, end)
    and end - start >= 12
    and points[start].y != 0
    and turns_in(points[max(start - 48, 0)..start]) >= 12
}

spec fn was_stuck(points: [Point], time: Int) -> Bool {
  any start in 0..points.size {
    any end in 0..=points.size {
      is_stuck_run(points, start, end) and any i in start..end { points[i].x == time }
    }
  }
}

// What a file would hold, if its stuck readings were left blank.
spec fn blanked(points: [Point]) -> [Point] {
  points.filter(point => not was_stuck(points, point.x))
}

fn without_stuck(readings: Curve) -> Curve {
  spec points = readings.points
  claim result.points == blanked(points)

  stuck = faulty_times(readings.points, is_stuck)

  prove every time in stuck { was_stuck(points, time) }
  proof filter_same(
    points,
    point => not stuck.has(point.x),
    point => not was_stuck(points, point.x),
  )

  without(readings, stuck)
}

// Whether a gauge's file has readings all through the period that aren't stuck. No gap may be over
// one and a half times their usual interval, or over both 90 minutes and one and a half times the
// rows' interval, unless it's allowed.
pub spec fn has_good_readings(file: Recording, allowed_gap: Int, start: Int, end: Int) -> Bool {
  good = blanked(file.readings.points)
  by_rows = max(90 * 60, file.row_interval * 3 / 2)
  are_unbroken(good, max(allowed_gap, by_rows), start, end) and any usual: Int {
    is_usual(usual, good) and are_unbroken(good, max(allowed_gap, usual * 3 / 2), start, end)
  }
}

// The readings that can be believed, with an outage in place of the rest.
pub fn believed(file: Recording, allowed_gap: Seconds) -> Series {
  spec points = file.readings.points

  // No reading of a stuck run is believed.
  claim every start in 0..points.size {
    every end in 0..=points.size {
      if is_stuck_run(points, start, end) {
        every i in start..end { not result.readings.points.has(points[i]) }
      }
    }
  }

  // A stuck run or a long gap is an outage.
  claim every start: Int {
    every end: Int {
      if result.was_working(start, end) { has_good_readings(file, allowed_gap, start, end) }
    }
  }

  // Stuck readings are blank, so they count only as rows.
  readings = file.readings
  unstuck = Series(Recording { ..file, readings: without_stuck(readings) }, allowed_gap)

  // Stuck readings just before a run can either hide that it's frozen, or show it.
  frozen =
    faulty_times(unstuck.readings.points, is_frozen).union(faulty_times(readings.points, is_frozen))
  kept = Series { readings: without(unstuck.readings, frozen), max_gap: unstuck.max_gap }
  prove kept.is_drawn_from(unstuck)
  prove every start: Int {
    every end: Int {
      if kept.was_working(start, end) { unstuck.was_working(start, end) }
    }
  } by {
    if kept.was_working(start, end) { keeps_outages(kept, unstuck, start, end) }
  }

  kept
}
