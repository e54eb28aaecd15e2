// A window is a length of time, so how many readings it has depends on how often they were taken.
import ./curve { Point }
import ./units { Seconds }

// The time from each reading to the next. An outage counts as one usual interval, so that the
// readings on its two sides are compared as neighbors are.
pub fn waits_between(points: [Point], max_gap: Seconds, interval: Seconds) -> List<Seconds> {
  List.filled_by(max(points.size - 1, 0), i => {
    wait = points[i + 1].x - points[i].x
    if wait > max_gap { interval } else { wait }
  })
}

// The nearer to a window is better. But a far shorter time would miss a change that's under way.
fn is_better(shorter: Seconds, longer: Seconds, window: Seconds) -> Bool {
  window - shorter <= min(longer - window, window / 4)
}

// For each reading, how many places back the one that's about a window earlier is. That's at
// least 1, but it's 0 if the readings don't go back so far.
pub fn reaches_back(waits: [Seconds], window: Seconds) -> List<Size> {
  claim result.size == waits.size + 1
  claim every at, reach in result { reach <= at }

  var reaches: List<Size> = [0], first = 0, span = 0
  for at, wait in waits {
    span += wait
    while first < at and is_better(span - waits[first], span, window) {
      span -= waits[first]
      first += 1
    }

    is_short = first == 0 and 2 * (window - span) > waits[0]
    reaches.push(if is_short { 0 } else { at + 1 - first })
  }

  reaches
}

pub fn reaches_ahead(waits: [Seconds], window: Seconds) -> List<Size> {
  reaches_back(waits.reversed(), window).reversed()
}

expect reaches_back([10, 10, 10, 10], 30) == [0, 0, 0, 3, 3]
expect reaches_back([10, 11, 9, 9, 60, 60], 30) == [0, 0, 0, 3, 3, 1, 1]
expect reaches_back([60, 1, 1], 30) == [0, 1, 2, 3]
expect reaches_ahead([30, 10, 10, 10], 30) == [1, 3, 0, 0, 0]
