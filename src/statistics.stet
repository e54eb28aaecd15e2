// Medians, quartiles and other summaries.

pub fn median(values: [Int]) -> Int? {
  ordered = values.sorted()
  upper = try ordered.get(ordered.size / 2)
  lower = ordered[(ordered.size - 1) / 2]
  lower + (upper - lower) / 2
}

expect median([5, 1, 90]) == 5
expect median([4, 1, 90, 8]) == 6
expect median([]) is none

pub fn lower_quartile(values: [Int]) -> Int? { values.sorted().get(values.size / 4) }
pub fn upper_quartile(values: [Int]) -> Int? { values.sorted().get(values.size * 3 / 4) }

// The mean time of one or more changes, each given as a time and a size, weighted by their sizes.
pub fn mean_time(changes: [(Int, Int)]) -> Int {
  start = changes[0].0
  weight = changes.sum(((_, size)) => F64(size.abs()))
  weighted_delay = changes.sum(((time, size)) => F64(size.abs()) * F64(time - start))
  delay = if weight > 0.0 { weighted_delay / weight } else { 0.0 }
  start + (delay.to_int() else panic("a mean of times is a time"))
}

// Replaces each value with the median of those within its reach, in places. Unlike a mean, this
// removes a spike and leaves a step as sharp as it was. Near an end, the window narrows on both
// sides, so that it stays centered.
pub fn running_median(values: [Int], reach_at: fn(Int) -> Size) -> List<Int> {
  // The window holds values[start..end], sorted.
  var medians = List<Int>(), window = List<Int>(), start = 0, end = 0
  for center in 0..values.size {
    half = min(reach_at(center), min(center, values.size - 1 - center))
    while end <= center + half {
      window.insert(window.partition_point(held => held < values[end]), values[end])
      end += 1
    }

    while end > center + half + 1 {
      end -= 1
      _ = window.remove(window.partition_point(held => held < values[end]))
    }

    while start > center - half {
      start -= 1
      window.insert(window.partition_point(held => held < values[start]), values[start])
    }

    while start < center - half {
      _ = window.remove(window.partition_point(held => held < values[start]))
      start += 1
    }

    medians.push(window[half])
  }

  medians
}

expect running_median([1, 1, 50, 1, 1, 7, 7, 7], _ => 1) == [1, 1, 1, 1, 1, 7, 7, 7]

test "a running median matches sorting each window" (readings: List<(i8, u8)>, reach: u8) {
  values = readings.map(reading => Int(reading.0))
  reaches = each(readings.map(_ => reach), readings.map(reading => reading.1 % 8))
  for center, smoothed in running_median(values, at => reaches[at]) {
    var half = Int(reaches[center])
    while center - half < 0 or center + half >= values.size { half -= 1 }
    expect median(values[center - half..center + half + 1]) == smoothed
  }
}
