// An instrument's readings over time, and its outages.
import ./curve { Curve, Point, are_ascending, keeps_order }
import ./periods { Period }
import ./units { Amount, Seconds, hour }

// Wherever two readings are more than `max_gap` apart, the instrument was out between them.
pub data Series { readings: Curve, max_gap: Seconds }

// A file's readings, and the usual time between its rows, counting those with no reading.
pub data Recording { readings: Curve, row_interval: Seconds }

spec fn intervals_in(points: [Point]) -> [Int] {
  range_list(0, points.size - 1).map(i => points[i + 1].x - points[i].x)
}

// Whether this is the middle one of the times between readings, or the shorter of the middle two.
pub spec fn is_usual(interval: Int, points: [Point]) -> Bool {
  if points.size < 2 { return interval == 0 }
  all = intervals_in(points)
  2 * all.count(it => it < interval) < all.size <= 2 * all.count(it => it <= interval)
}

// The usual time between readings, or 0 if there are fewer than two. Of two middle values it takes
// the shorter, so that an outage can't pass for the usual wait.
pub fn usual_interval(readings: Curve) -> Seconds {
  claim is_usual(result, readings.points)

  points = readings.points
  if points.size < 2 { return 0 }
  intervals = List.filled_by(points.size - 1, i => points[i + 1].x - points[i].x)
  ordered = intervals.sorted()
  middle = (ordered.size - 1) / 2
  proof counts_around(intervals_in(points), ordered, middle)

  ordered[middle]
}

proof fn counts_around(values: [Int], ordered: [Int], at: Int) {
  require is_permutation(ordered, values), 0 <= at < ordered.size
  require every i in 0..at { ordered[i] <= ordered[at] }
  require every i in at..ordered.size { ordered[i] >= ordered[at] }
  claim values.count(it => it < ordered[at]) <= at < values.count(it => it <= ordered[at])

  prove ordered[at..].count(it => it < ordered[at]) == 0
  prove ordered[..at + 1].count(it => it <= ordered[at]) == at + 1
}

// A single missed reading is an outage, unless the gap that it leaves is within `allowed_gap`.
pub fn Series.new(take file: Recording, allowed_gap: Seconds) -> Series {
  // Hourly readings may share a sheet with more frequent ones. But blanks that usually last longer
  // than that are outages, however regular they are.
  interval = min(usual_interval(file.readings), max(file.row_interval, hour))
  Series { readings: take file.readings, max_gap: max(allowed_gap, interval * 3 / 2) }
}

// Whether the readings reach both ends of the period, with no gap in it of more than `max_gap`.
pub spec fn are_unbroken(points: [Point], max_gap: Int, start: Int, end: Int) -> Bool {
  points.size > 0
    and points[0].x <= start
    and end <= points[points.size - 1].x
    and every i in 1..points.size {
      if points[i - 1].x < end and points[i].x > start { points[i].x - points[i - 1].x <= max_gap }
    }
}

pub spec fn Series.was_working(self, start: Int, end: Int) -> Bool {
  are_unbroken(@readings.points, @max_gap, start, end)
}

pub spec fn Series.is_drawn_from(self, source: Series) -> Bool {
  @max_gap == source.max_gap
    and every point in @readings.points { source.readings.points.any(other => other.x == point.x) }
}

// Dropping readings, or changing their values, never hides an outage.
pub proof fn keeps_outages(part: Series, source: Series, start: Int, end: Int) {
  require part.is_drawn_from(source), part.was_working(start, end)
  claim source.was_working(start, end)

  points = source.readings.points
  kept = part.readings.points
  prove every j in 0..points.size { points[0].x <= points[j].x <= points[points.size - 1].x }

  prove every i in 1..points.size {
    if points[i - 1].x < end and points[i].x > start {
      points[i].x - points[i - 1].x <= source.max_gap
    }
  } by {
    if points[i - 1].x < end
        and points[i].x > start
        and points[i].x - points[i - 1].x > source.max_gap {
      never_crosses(part, source, start, end, i, kept.size - 1)
    }
  }
}

// Readings that have no gap in the period can't get past the source's outage that ends at `gap`.
proof fn never_crosses(part: Series, source: Series, start: Int, end: Int, gap: Int, reading: Int) {
  spec points = source.readings.points

  require part.is_drawn_from(source), part.was_working(start, end)
  require 1 <= gap < points.size, 0 <= reading < part.readings.points.size
  require points[gap - 1].x < end, points[gap].x > start
  require points[gap].x - points[gap - 1].x > source.max_gap

  claim part.readings.points[reading].x <= points[gap - 1].x

  // The source has no reading inside its outage.
  prove every j in 0..points.size {
    points[j].x <= points[gap - 1].x or points[j].x >= points[gap].x
  }

  if reading > 0 { never_crosses(part, source, start, end, gap, reading - 1) }
}

pub fn Series.covers(self, period: Period) -> Bool {
  require period.start <= period.end
  claim result == @was_working(period.start, period.end)

  points = @readings.points
  first = points.partition_point(point => point.x <= period.start) - 1
  last = points.partition_point(point => point.x < period.end)
  if first < 0 or last == points.size { return false }
  prove every i in first + 1..=last {
    points[i - 1].x < period.end and points[i].x > period.start
  } by {
    keeps_order(@readings, i - 1, last - 1)
    keeps_order(@readings, first + 1, i)
  }

  every i in first + 1..=last { points[i].x - points[i - 1].x <= @max_gap }
}

pub fn Series.at(self, time: Seconds) -> Amount? {
  claim (result is not none) == @was_working(time, time)

  if @covers(Period { start: time, end: time }) { @readings.at(time) } else { none }
}

// The unbroken runs of readings, in order. None is empty.
pub fn Series.stretches(self) -> List<[Point]> {
  claim every stretch in result { stretch.size > 0 and are_ascending(stretch) }
  claim every stretch in result {
    @readings.points.has(stretch[0]) and @readings.points.has(stretch[stretch.size - 1])
  }

  claim every i in 1..result.size { result[i - 1][result[i - 1].size - 1].x < result[i][0].x }

  points = @readings.points[..]
  var stretches = List<[Point]>(), start = 0
  for end in 1..=points.size {
    if end == points.size or points[end].x - points[end - 1].x > @max_gap {
      stretches.push(points[start..end])
      start = end
    }
  }

  stretches
}

// Each outage runs from the last reading before it to the first one after it.
pub fn Series.outages(self) -> List<Period> { gaps_in(@readings.points, @max_gap) }

// The outages that overlap the period, or meet one of its ends.
pub fn Series.outages_touching(self, period: Period) -> List<Period> {
  points = @readings.points
  first = max(points.partition_point(point => point.x < period.start) - 1, 0)
  end = min(points.partition_point(point => point.x <= period.end) + 1, points.size)
  gaps_in(points[first..end], @max_gap)
}

fn gaps_in(points: [Point], max_gap: Seconds) -> List<Period> {
  var gaps = List<Period>()
  for i in 1..points.size {
    between = Period { start: points[i - 1].x, end: points[i].x }
    if between.end - between.start > max_gap { gaps.push(between) }
  }

  gaps
}
