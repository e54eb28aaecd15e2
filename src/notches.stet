// Many gauges record in notches, which may grow with the flow. The files don't state them, so the
// notch at a flow is taken to be the smallest change that the gauge makes three times, at about
// that flow or above. README.md gives the rule and its limits.
import ./curve { Curve, Point }
import ./units { unit }

// The notch at each flow where the readings show it.
pub type Notches { by_flow: Curve }

// From one reading to the next. `flow` is the lower of the two.
data Change { flow: Int, size: Int, is_tick: Bool }

// A change is a tick if the readings on both sides of it have one of its own two values. Any other
// may be a part of a slope, or a fine gauge's noise.
fn changes_in(points: [Point]) -> List<Change> {
  var changes = List<Change>()
  for i in 1..points.size {
    (from, to) = (points[i - 1].y, points[i].y)
    if from == to { continue }
    is_tick =
      [i - 2, i + 1].all(near => points.get(near) is some(it) and (it.y == from or it.y == to))
    changes.push(Change { flow: min(from, to), size: (to - from).abs(), is_tick })
  }

  changes
}

const least_sightings = 3
const least_ticks = 2

// Rounding makes notches uneven, so a change up to half as large again counts as the same size.
// Returns the upper end of the smallest size that's seen often enough.
fn largest_notch(by_size: [Change]) -> Int? {
  for i in 0..=by_size.size - least_sightings {
    largest = by_size[i].size * 3 / 2
    if by_size[i + least_sightings - 1].size <= largest { return largest }
  }

  none
}

// On a perfectly steady river the smallest change is a gate's. All that tells a notch from that is
// that it's at most this share of the flow, or else one or two in the last digit.
const largest_share = 0.1

fn Change.is_in_last_digit(self) -> Bool {
  var digit = unit
  while @flow % digit != 0 or @size % digit != 0 { digit /= 10 }
  @size <= 2 * digit
}

fn next_flow(changes: [Change], above: Int) -> Int? {
  lowest = try changes.min_by(change => (change.flow <= above, change.flow))
  if lowest.flow > above { lowest.flow } else { none }
}

pub fn Notches.new(readings: Curve) -> Notches {
  var changes = changes_in(readings.points)
  changes.sort_by_int(change => change.size)

  // Each pass takes the next band of flows up, and finds the change in it that's its notch.
  var points = List<Point>(), shown = 0, share = largest_share, top = -1
  while next_flow(changes, top) is some(bottom) {
    top = bottom + bottom / 4

    // A waver downward from the band's bottom has to count too.
    changes.retain(change => change.flow >= bottom - bottom / 10)
    largest = largest_notch(changes) else break
    alike = changes[..changes.partition_point(change => change.size <= largest)]
    notch = alike.last_where(change => bottom <= change.flow <= top) else continue

    // Only rounding can make a notch seem to shrink as the flow grows.
    points.push(Point { x: notch.flow, y: max(notch.size, points.last()?.y else 0) })

    flow = F64(notch.flow + notch.size)
    is_slight = F64(notch.size) / flow <= share or notch.is_in_last_digit()
    if is_slight and alike.count(change => change.is_tick) >= least_ticks {
      // This vouches for the bands below too, where a notch may be a large share of the flow.
      shown = points.size

      // But a notch grows no faster than the flow.
      share = min(share, F64(largest) / flow)
    }
  }

  Notches { by_flow: Curve { points: points[..shown] } }
}

// Beyond the flows that show a notch, it stays the same. It's 0 if none does.
pub fn Notches.at(self, flow: Int) -> Int {
  points = @by_flow.points[..]
  if points.is_empty() { return 0 }
  @by_flow.at(flow.clamp(points[0].x, points[points.size - 1].x)) else panic("that's in range")
}

// The most that two notches can come to, since they're uneven. This stays under five notches even
// if the gauge only ever moved by two, or a side stream's like notch was added.
pub fn two_notches(notch: Int) -> Int { notch * 12 / 5 }
