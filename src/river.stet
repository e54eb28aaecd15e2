// The part of the gauge's flow that came from the dam, and how small a change can be seen in it.
import ./curve { Curve, Point }
import ./notches { Notches, two_notches }
import ./periods { Period }
import ./series { Series, keeps_outages, usual_interval }
import ./statistics { lower_quartile, running_median, upper_quartile }
import ./units { Seconds, hour, minute }
import ./windows { reaches_ahead, reaches_back, waits_between }

// `travel` is how long the side stream's water takes from its own gauge to the river's.
pub data SideStream { flow: Series, travel: Seconds = 0 }

pub const usual_window = 30 * minute

// The usual window would miss the tail of a change that takes hours to pass the gauge.
pub const slow_window = 2 * hour

pub data Sensitivity { window: Seconds = usual_window, min_step: Int? = none }

pub type River {
  pub readonly flow: Series,  // The side stream is taken out, and the rest is smoothed.
  pub readonly interval: Seconds,
  pub readonly reach: Int,  // How many readings a window usually has.
  noises: List<Int>,  // At each reading, the largest change that could be noise, notches aside.
  notches: List<Int>,  // At each reading, the gauge's notch and the side stream's together.
  wobble: Int,  // How much the flow usually changes within a window.
}
  claim @reach >= 1 and @interval >= 0

// Whether the side stream's gauge was working when its part of each of these readings set out.
pub spec fn SideStream.was_read_for(self, series: Series) -> Bool {
  every point in series.readings.points { @flow.was_working(point.x - @travel, point.x - @travel) }
}

// A reading is dropped if the side stream's flow isn't known, so its outages are the river's too.
fn net_flow(gauge: Series, side: SideStream?) -> Series {
  claim result.is_drawn_from(gauge)
  claim if side is some(stream) { stream.was_read_for(result) }

  stream = side else return gauge
  points = gauge.readings.points.filter_map(point => {
    inflow = try stream.flow.at(point.x - stream.travel)

    // A gauge that reads nothing while the side stream runs into it has failed.
    if point.y == 0 and inflow > 0 { return none }
    some(Point { x: point.x, y: point.y - inflow })
  })

  Series { readings: Curve { points }, max_gap: gauge.max_gap }
}

// A median takes as many readings from each side, or it would move a change toward the busier one.
fn smoothed_flows(stretch: [Point], window: Seconds) -> List<Int> {
  waits = List.filled_by(stretch.size - 1, i => stretch[i + 1].x - stretch[i].x)
  (back, ahead) = (reaches_back(waits, window), reaches_ahead(waits, window))
  running_median(stretch.map(it => Int(it.y)), at => {
    min(
      if back[at] > 0 { back[at] } else { stretch.size },
      if ahead[at] > 0 { ahead[at] } else { stretch.size },
    )
  })
}

fn smoothed(series: Series, window: Seconds) -> Series {
  claim result.is_drawn_from(series)

  flows = series.stretches().flat_map(stretch => smoothed_flows(stretch, window))
  points = List.filled_by(flows.size, i => Point { x: series.readings.points[i].x, y: flows[i] })
  Series { readings: Curve { points }, max_gap: series.max_gap }
}

// How much the flow changed within a window, when the gauge's whole flow was `flow`.
data Wobble { flow: Int, size: Int, jitter: Int? = none }

// The lower quartile stays true even if gates were moving for much of the time.
fn typical(by_flow: [Wobble]) -> Wobble {
  size = lower_quartile(by_flow.map(wobble => wobble.size)) else return Wobble { flow: 0, size: 0 }
  Wobble { flow: by_flow[by_flow.size / 2].flow, size }
}

// How far a reading lies outside the range of those a window before and after it. That's 0 on any
// slope or step, so it shows noise even at flows that the river only passes through.
fn jitter_at(net: [Point], at: Int, back: Int, ahead: Int, notch: Int) -> Int? {
  if ahead == 0 { return none }
  (before, after) = (net[at - back].y, net[at + ahead].y)
  jitter = (net[at].y - net[at].y.clamp(min(before, after), max(before, after))).abs()

  // A notch or two is allowed for separately, and would hide five if it were counted here too.
  if jitter > two_notches(notch) { jitter } else { 0 }
}

// The largest change that could be noise, going only by the readings at about this flow.
data Band { flow: Int, threshold: Int }

const most_bands = 10
const least_band_readings = 48

fn measure_band(by_flow: [Wobble]) -> Band {
  wobble = typical(by_flow)
  jitter = upper_quartile(by_flow.filter_map(it => it.jitter)) else 0

  // That's about four standard deviations of a reading.
  by_jitter = jitter * 9 / 2
  Band { flow: wobble.flow, threshold: min(wobbles_in_threshold * wobble.size, by_jitter) }
}

// Noise doesn't shrink as the flow rises, and shrinks no faster than the flow as it falls.
fn Band.threshold_at(self, flow: Int) -> Int {
  if flow >= @flow { return @threshold }
  @threshold.mul_div(flow, @flow, :down) else panic("a share fits")
}

// Gauges are often noisier in high water, so noise is measured both overall and at the top flows.
// But the overall measure is that of the quietest flows, if the river is often low or dry. So each
// band of flows sets a floor too.
data Noise { usual: Wobble, high: Wobble, bands: List<Band> }

const high_water_readings = 200

// Eleven lower quartiles are about five standard deviations of a reading, if the noise is normal.
const wobbles_in_threshold = 11

// Five are about three standard deviations of a change in the smoothed flow.
const wobbles_on_notches = 5

// However quiet a gauge is, a change of this share of its flow could be rounding or drift.
const least_percent_of_flow = 2

fn measure_wobbles(
  net: [Point],
  totals: [Int],
  notches: [Int],
  waits: [Seconds],
  window: Seconds,
) -> List<Wobble> {
  if waits.is_empty() { return [] }
  (back, ahead) = (reaches_back(waits, window), reaches_ahead(waits, window))

  // A logger may speed up just while the river moves, so its extra readings get no extra say.
  stride = waits.sum(wait => min(wait, window)) / waits.size
  var wobbles = List<Wobble>(), waited = 0
  for i in 1..net.size {
    waited += waits[i - 1]
    if back[i] == 0 or waited + waits[i - 1] / 2 < stride { continue }
    waited = 0
    size = (net[i].y - net[i - back[i]].y).abs()
    jitter = jitter_at(net, i, back[i], ahead[i], notches[i])
    wobbles.push(Wobble { flow: totals[i], size, jitter })
  }

  wobbles
}

fn measure_noise(take wobbles: List<Wobble>) -> Noise {
  wobbles.sort_by_int(wobble => wobble.flow)
  highest = wobbles.last_items(min(high_water_readings, wobbles.size / 2))
  count = min(most_bands, wobbles.size / least_band_readings)
  bands = List.filled_by(count, i => {
    measure_band(wobbles[i * wobbles.size / count..(i + 1) * wobbles.size / count])
  })

  Noise { usual: typical(wobbles), high: typical(highest), bands }
}

fn Noise.threshold(self, flow: Int) -> Int {
  var wobble = @usual.size
  if flow > @usual.flow and @high.flow > @usual.flow and @high.size > @usual.size {
    // Noise grows no faster than in proportion to the flow, and never by more than the flow does.
    growth = F64(@high.size - @usual.size) / F64(@high.flow - @usual.flow)
    limit = min(F64(@high.size) / F64(@high.flow), 1.0)
    wobble += (min(growth, limit) * F64(flow - @usual.flow)).to_int() else panic("a flow fits")
  }

  var threshold = max(wobbles_in_threshold * wobble, flow * least_percent_of_flow / 100)
  for band in @bands { threshold = max(threshold, band.threshold_at(flow)) }
  threshold
}

// `totals` has the gauge's whole flow at each of the net readings.
fn measure_notches(gauge: Series, side: SideStream?, net: [Point], totals: [Int]) -> List<Int> {
  of_gauge = Notches(gauge.readings)
  var notches = totals.map(total => of_gauge.at(total))
  if side is some(stream) {
    of_side = Notches(stream.flow.readings)
    for i, point in net {
      inflow = stream.flow.readings.at(point.x - stream.travel) else panic("it was subtracted")
      notches[i] += of_side.at(inflow)
    }
  }

  notches
}

pub fn River.new(gauge: Series, side: SideStream?, sensitivity: Sensitivity) -> River {
  // Every outage of the gauge is an outage of the river.
  claim every start: Int {
    every end: Int {
      if result.flow.was_working(start, end) { gauge.was_working(start, end) }
    }
  }

  // An outage of the side stream's gauge leaves a gap in the river's, as blank readings would.
  claim if side is some(stream) { stream.was_read_for(result.flow) }
  claim result.flow.max_gap == gauge.max_gap

  interval = usual_interval(gauge.readings)
  reach = if 0 < interval < sensitivity.window { sensitivity.window / interval } else { 1 }
  window = reach * interval
  net = net_flow(gauge, side)
  points = net.readings.points[..]
  (noises, notches, wobble) = if sensitivity.min_step is some(given) {
    (List.filled(points.size, given), List.filled(points.size, 0), 0)
  } else {
    whole = smoothed(gauge, window).readings
    totals = points.map(point => Int(whole.at(point.x) else panic("the gauge was read then")))
    shown = measure_notches(gauge, side, points, totals)
    waits = waits_between(points, net.max_gap, interval)
    noise = measure_noise(measure_wobbles(points, totals, shown, waits, window))
    (totals.map(total => noise.threshold(total)), shown, noise.usual.size)
  }

  flow = smoothed(net, window)
  prove every start: Int {
    every end: Int {
      if flow.was_working(start, end) { gauge.was_working(start, end) }
    }
  } by {
    if flow.was_working(start, end) { keeps_outages(flow, gauge, start, end) }
  }

  River { flow, interval, reach, noises, notches, wobble }
}

// How far the smoothing looks on each side of a reading.
pub fn River.window(self) -> Seconds { @reach * @interval }

pub fn River.waits(self, points: [Point]) -> List<Seconds> {
  waits_between(points, @flow.max_gap, @interval)
}

// The two readings around this time, if they're further apart than usual but that's no outage.
pub fn River.long_wait_at(self, time: Seconds) -> Period? {
  points = @flow.readings.points
  next = points.partition_point(point => point.x <= time)
  (start, end) = ((try points.get(next - 1)).x, (try points.get(next)).x)
  if @interval * 3 / 2 < end - start <= @flow.max_gap { Period { start, end } } else { none }
}

// How much of such a wait is allowed for in timing a change. It's at most an hour, since a longer
// gap could hide a flood.
pub fn River.wait_allowed_at(self, time: Seconds) -> Size {
  wait = @long_wait_at(time) else return 0
  min(wait.end - wait.start, hour)
}

// Whether the reading at this position is in the period or just beside it.
spec fn River.is_near(self, at: Int, start: Int, end: Int) -> Bool {
  points = @flow.readings.points
  0 <= at < points.size
    and (at == points.size - 1 or points[at + 1].x > start)
    and (at == 0 or points[at - 1].x < end)
}

pub spec fn River.is_over_two_notches(self, size: Int, start: Int, end: Int) -> Bool {
  every i, notch in @notches {
    if @is_near(i, start, end) { size.abs() > 2 * notch }
  }
}

// The largest of the values that belong to the readings in and beside the period.
fn River.largest(self, values: [Int], period: Period) -> Int {
  claim every i, value in values {
    if @is_near(i, period.start, period.end) { result >= value }
  }

  points = @flow.readings.points
  first = max(points.partition_point(point => point.x <= period.start) - 1, 0)
  end = min(points.partition_point(point => point.x < period.end) + 1, points.size)
  values[first..end].max() else 0
}

// The largest change that could be just noise, if the gauges had no notches.
pub fn River.noise(self, period: Period) -> Int { @largest(@noises, period) }

pub fn River.notch(self, period: Period) -> Size {
  claim every i, notch in @notches {
    if @is_near(i, period.start, period.end) { result >= notch }
  }

  @largest(@notches, period)
}

// The largest change that could be just noise, or a notch or two.
pub fn River.threshold(self, period: Period) -> Int {
  claim result >= 2 * @notch(period) and result >= @noise(period)

  notch = @notch(period)

  // If just one of two gauges is coarse, the other's noise comes on top of its notches.
  max(@noise(period), max(two_notches(notch), 2 * notch + wobbles_on_notches * @wobble))
}

pub spec fn River.change_between(self, start: Int, end: Int) -> Int {
  @flow_at(end) - @flow_at(start)
}

spec fn River.flow_at(self, time: Int) -> Int {
  if Int.min_value() <= time <= Int.max_value() { @flow.readings.at(time) else 0 } else { 0 }
}

// Returns none if the period touches an outage.
pub fn River.change(self, period: Period) -> Int? {
  claim (result is not none) == @flow.was_working(period.start, period.end)
  claim if result is some(size) { size == @change_between(period.start, period.end) }

  if not @flow.covers(period) { return none }
  (try @flow.at(period.end)) - (try @flow.at(period.start))
}
