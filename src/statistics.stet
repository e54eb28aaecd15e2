// Summaries that a few wild readings don't move.

pub fn median(values: [Int]) -> Int? {
  ordered = values.sorted()
  upper = try ordered.get(ordered.size / 2)
  lower = ordered[(ordered.size - 1) / 2]
  lower + (upper - lower) / 2
}

expect median([5, 1, 90]) == 5
expect median([4, 1, 90, 8]) == 6
expect median([]) is none
