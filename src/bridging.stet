// Follows the river across short outages, so that a change in one is a single step.
part of steps

// This is the longest outage that the report lists as 3h.
const longest_bridged = 3 * hour + 29

fn is_short(outage: Period) -> Bool { outage.end - outage.start <= longest_bridged }

pub fn Step.spans_outage(self) -> Bool {
  @outages.any(outage => @extent.start <= outage.start and outage.end <= @extent.end)
}

// Every step in the river. `audit` makes the two calls itself, since it needs the pieces too.
pub fn find_steps(river: River) -> List<Step> {
  claim are_in_order(result)
  claim every step in result { step.size.abs() > 2 * river.notch(step.extent) }

  bridge(river, find_pieces(river))
}

// A piece that no short outage cut off is a whole step. The river between those is searched again.
pub fn bridge(river: River, pieces: [Step]) -> List<Step> {
  proved require are_in_order(pieces)
  claim are_in_order(result)
  claim every step in result {
    pieces.has(step) or step.size.abs() > 2 * river.notch(step.extent)
  }

  var steps = List<Step>(), start = Int.min_value()
  for at, piece in pieces {
    invariant are_in_order(steps) and every step in steps { step.extent.end <= start }
    invariant every later in at..pieces.size { start <= pieces[later].extent.start }

    if piece.outages.any(outage => is_short(outage)) { continue }
    steps.append(steps_across(river, Period { start, end: piece.extent.start }))
    steps.push(piece)
    start = piece.extent.end
  }

  steps + steps_across(river, Period { start, end: Int.max_value() })
}

// The steps in those parts of the period that have a short outage.
fn steps_across(river: River, period: Period) -> List<Step> {
  claim are_in_order(result) and lie_within(result, period.start, period.end)
  claim every step in result { step.size.abs() > 2 * river.notch(step.extent) }

  if river.flow.outages_touching(period).is_empty() { return [] }
  bridged = Series {
    readings: Curve { points: between(river.flow.readings.points, period.start, period.end) },
    max_gap: max(river.flow.max_gap, longest_bridged),
  }

  prove are_ascending(river.flow.readings.points)
  prove every point in bridged.readings.points { period.start <= point.x <= period.end }

  var steps = List<Step>()
  stretches = bridged.stretches()
  for i, points in stretches {
    invariant lie_within(steps, period.start, period.end)
    invariant if i < stretches.size {
      every step in steps { step.extent.end <= stretches[i][0].x }
    }

    whole = Period { start: points[0].x, end: points[points.size - 1].x }
    if points.size < 2 or not river.flow.outages_touching(whole).any(it => is_short(it)) {
      continue
    }

    found = steps_in(river, points, min(river.window(), river.waits(points).sum()))
    steps.append(found.filter(step => step.stands_out(river, points)))
  }

  steps
}

// Whether it's more than noise and drift. Readings beside an outage are hardly smoothed, so the
// flow on each side is taken from several.
fn Step.stands_out(self, river: River, points: [Point]) -> Bool {
  span = 2 * river.window()
  before = usual_flow(between(points, @extent.start - span, @extent.start))
  after = usual_flow(between(points, @extent.end, @extent.end + span))
  size = min((after - before) * @size.sign(), @size.abs())
  F64(size - river.threshold(@extent)) > @drift(river, points)
}

fn usual_flow(points: [Point]) -> Int {
  median(points.map(point => Int(point.y))) else panic("a step begins and ends at a reading")
}

// How much of the step a drift would explain, if that goes on on both sides. A side that another
// step or a long outage leaves with less than a window of readings has no say.
fn Step.drift(self, river: River, points: [Point]) -> F64 {
  before = @drift_beside(@extent.start, points[0].x, river)
  after = @drift_beside(@extent.end, points[points.size - 1].x, river)
  [before, after].filter_map(drift => drift).min() else 0.0
}

// How far the river would have gone the step's way while that passed, at the fastest pace that it
// shows from one edge toward `limit`. A coarse gauge may take hours to show any.
fn Step.drift_beside(self, edge: Seconds, limit: Seconds, river: River) -> F64? {
  (length, window) = (@extent.end - @extent.start, river.window())
  outward = (limit - edge).sign()

  // Anything faster than half the noise in a window is a step, unless it comes a notch at a time.
  windows = F64(length) / F64(window)
  by_noise = windows * F64(river.noise(@extent)) / 2.0
  by_notches = windows * F64(river.threshold(@extent)) / 2.0
  var drifts = List<F64>()
  for span in window..=min((limit - edge).abs(), 2 * length) by window {
    beyond = flow_at(river, edge + outward * span) - flow_at(river, edge)
    change = F64(max(beyond * outward * @size.sign(), 0))
    drifts.push(min(change * F64(length) / F64(span), change.clamp(by_noise, by_notches)))
  }

  drifts.max()
}

// This draws a straight line across any outage.
fn flow_at(river: River, time: Seconds) -> Int {
  river.flow.readings.at(time) else panic("that's within the record")
}
