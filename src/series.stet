// An instrument's readings over time, and its outages.
import ./curve { Curve, Point, keeps_order }
import ./units { Amount, Seconds }

pub data Period { start: Seconds, end: Seconds }

// Wherever two readings are more than `max_gap` apart, the instrument was out between them.
pub data Series { readings: Curve, max_gap: Seconds }

// The usual time between readings, or 0 if there are fewer than two. Of two middle values it takes
// the shorter, so that an outage can't pass for the usual wait.
pub fn usual_interval(readings: Curve) -> Seconds {
  points = readings.points
  if points.size < 2 { return 0 }
  intervals = List.filled_by(points.size - 1, i => points[i + 1].x - points[i].x).sorted()
  intervals[(intervals.size - 1) / 2]
}

// A single missed reading is an outage, unless the gap that it leaves is within `allowed_gap`.
pub fn Series.new(take readings: Curve, allowed_gap: Seconds = 0) -> Series {
  max_gap = max(allowed_gap, usual_interval(readings) * 3 / 2)
  Series { readings, max_gap }
}

// Whether the record reaches both ends of the period, with no outage anywhere in it.
pub spec fn Series.was_working(self, start: Int, end: Int) -> Bool {
  points = @readings.points
  points.size > 0
    and points[0].x <= start
    and end <= points[points.size - 1].x
    and every i in 1..points.size {
      if points[i - 1].x < end and points[i].x > start { points[i].x - points[i - 1].x <= @max_gap }
    }
}

pub spec fn Series.is_drawn_from(self, source: Series) -> Bool {
  @max_gap == source.max_gap
    and every point in @readings.points { source.readings.points.any(other => other.x == point.x) }
}

// Dropping readings, or changing their values, never hides an outage.
pub proof fn keeps_outages(part: Series, source: Series, start: Int, end: Int) {
  require part.is_drawn_from(source), part.was_working(start, end)
  claim source.was_working(start, end)

  points = source.readings.points
  kept = part.readings.points
  prove every j in 0..points.size { points[0].x <= points[j].x <= points[points.size - 1].x } by {
    keeps_order(source.readings, 0, j)
  }

  prove every i in 1..points.size {
    if points[i - 1].x < end and points[i].x > start {
      points[i].x - points[i - 1].x <= source.max_gap
    }
  } by {
    if points[i - 1].x < end
        and points[i].x > start
        and points[i].x - points[i - 1].x > source.max_gap {
      never_crosses(part, source, start, end, i, kept.size - 1)
    }
  }
}

// Readings that have no gap in the period can't get past the source's outage that ends at `gap`.
proof fn never_crosses(part: Series, source: Series, start: Int, end: Int, gap: Int, reading: Int) {
  spec points = source.readings.points

  require part.is_drawn_from(source), part.was_working(start, end)
  require 1 <= gap < points.size, 0 <= reading < part.readings.points.size
  require points[gap - 1].x < end, points[gap].x > start
  require points[gap].x - points[gap - 1].x > source.max_gap

  claim part.readings.points[reading].x <= points[gap - 1].x

  prove every j in 0..points.size {
    points[j].x <= points[gap - 1].x or points[j].x >= points[gap].x
  }

  if reading > 0 { never_crosses(part, source, start, end, gap, reading - 1) }
}

pub fn Series.covers(self, period: Period) -> Bool {
  require period.start <= period.end
  claim result == @was_working(period.start, period.end)

  points = @readings.points
  first = points.partition_point(point => point.x <= period.start) - 1
  last = points.partition_point(point => point.x < period.end)
  if first < 0 or last == points.size { return false }
  prove every i in first + 1..=last {
    points[i - 1].x < period.end and points[i].x > period.start
  } by {
    keeps_order(@readings, i - 1, last - 1)
    keeps_order(@readings, first + 1, i)
  }

  every i in first + 1..=last { points[i].x - points[i - 1].x <= @max_gap }
}

pub fn Series.at(self, time: Seconds) -> Amount? {
  claim (result is not none) == @was_working(time, time)

  if @covers(Period { start: time, end: time }) { @readings.at(time) } else { none }
}

// The unbroken runs of readings, in order. None is empty.
pub fn Series.stretches(self) -> List<[Point]> {
  points = @readings.points[..]
  var stretches = List<[Point]>(), start = 0
  for end in 1..=points.size {
    if end == points.size or points[end].x - points[end - 1].x > @max_gap {
      stretches.push(points[start..end])
      start = end
    }
  }

  stretches
}

// Each outage runs from the last reading before it to the first one after it.
pub fn Series.outages(self) -> List<Period> {
  points = @readings.points
  var outages = List<Period>()
  for i in 1..points.size {
    between = Period { start: points[i - 1].x, end: points[i].x }
    if between.end - between.start > @max_gap { outages.push(between) }
  }

  outages
}
