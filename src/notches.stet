// Many gauges record in notches, which may grow with the flow. The files don't state them, so the
// notch at a flow is taken to be the smallest change that the gauge makes three times, at about
// that flow or above. README.md gives the rule and its limits.
import ./curve { Curve, Point }
import ./units { unit }

// The notch at each flow where the readings show it.
pub type Notches { by_flow: Curve }

// From one reading to the next. `flow` is the lower of the two.
data Change { flow: Int, size: Int, is_tick: Bool }

// A tick is a change that goes straight back, or that has the gauge still on both sides of it. Any
// other may be just a part of a slope.
fn changes_in(points: [Point]) -> List<Change> {
  var changes = List<Change>()
  for i in 1..points.size {
    (from, to) = (points[i - 1].y, points[i].y)
    if from == to { continue }
    (before, after) = (points.get(i - 2)?.y, points.get(i + 1)?.y)
    is_tick = after == from or (before == from and after == to)
    changes.push(Change { flow: min(from, to), size: (to - from).abs(), is_tick })
  }

  changes
}

const least_sightings = 3

// Rounding makes notches uneven, so a change up to half as large again counts as the same size.
// Returns the upper end of the smallest size that's seen often enough.
fn largest_notch(by_size: [Change]) -> Int? {
  for i in 0..=by_size.size - least_sightings {
    largest = by_size[i].size * 3 / 2
    if by_size[i + least_sightings - 1].size <= largest { return largest }
  }

  none
}

// Whether it's at most a tenth of the flow, or one or two in the last digit. On a perfectly steady
// river the smallest change is a gate's, and this is all that tells it from a notch.
fn Change.is_slight(self) -> Bool {
  var digit = unit
  while @flow % digit != 0 or @size % digit != 0 { digit /= 10 }
  10 * @size <= @flow + @size or @size <= 2 * digit
}

pub fn Notches.new(readings: Curve) -> Notches {
  var changes = changes_in(readings.points), ticks = List<Change>()
  changes.sort_by_int(change => change.size)

  // Each pass takes the lowest band of flows that's left, and finds the tick that shows its notch.
  while largest_notch(changes) is some(largest) {
    lowest = changes.min_by(change => change.flow)?.flow else panic("there were changes")
    top = lowest + lowest / 4
    if changes.last_where(it => it.is_tick and it.flow <= top and it.size <= largest)
        is some(tick) {
      ticks.push(tick)
    }

    changes.retain(change => change.flow > top)
  }

  // Near a dry bed a notch is a large share of the flow, so a slight one vouches for those below.
  ticks.truncate((ticks.find_last_where(tick => tick.is_slight()) else -1) + 1)
  Notches { by_flow: Curve { points: ticks.map(tick => Point { x: tick.flow, y: tick.size }) } }
}

// Beyond the flows that show a notch, it stays the same. It's 0 if none does.
pub fn Notches.at(self, flow: Int) -> Int {
  points = @by_flow.points[..]
  if points.is_empty() { return 0 }
  @by_flow.at(flow.clamp(points[0].x, points[points.size - 1].x)) else panic("that's in range")
}
