// Stretches of time, and the search for what falls in one.
import ./units { Seconds }

// Both ends are a part of it.
pub data Period { start: Seconds, end: Seconds }

pub fn instant(time: Seconds) -> Period { Period { start: time, end: time } }

pub fn Period.length(self) -> Seconds { @end - @start }

pub fn Period.delayed(self, delay: Seconds) -> Period {
  Period { start: @start + delay, end: @end + delay }
}

// The period, give or take the margin.
pub fn Period.widened(self, margin: Seconds) -> Period {
  Period { start: @start - margin, end: @end + margin }
}

// The time of this length that leads up to `end`, or that follows `start`.
pub fn up_to(end: Seconds, length: Seconds) -> Period { Period { start: end - length, end } }

pub fn following(start: Seconds, length: Seconds) -> Period {
  Period { start, end: start + length }
}

// The positions of a run of items.
pub data Span { first: Int, end: Int }

// Which of the items fall in the period. They're in order of time.
pub fn Period.span_of<T>(self, items: [T], time_of: fn(T) -> Seconds) -> Span {
  Span {
    first: items.partition_point(item => time_of(item) < @start),
    end: items.partition_point(item => time_of(item) <= @end),
  }
}

pub fn Period.select<T>(self, items: [T], time_of: fn(T) -> Seconds) -> [T] {
  span = @span_of(items, time_of)
  items[span.first..span.end]
}

test "a period has what falls at either of its ends" {
  times = [1, 3, 3, 5, 7, 8]
  expect instant(5).widened(2).select(times, time => time) == [3, 3, 5, 7]
  expect instant(1).delayed(3).span_of(times, time => time) == Span { first: 3, end: 3 }
}
