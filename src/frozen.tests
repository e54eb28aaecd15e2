import ./samples { quarter_hourly }

const lively: List<Int> = [100, 103, 98, 101, 99, 104, 100, 97, 102, 99, 103, 98]

fn outages(before: [Int], value: Int, length: Int) -> Int {
  without_frozen_runs(quarter_hourly(before + List.filled(length, value) + [150])).outages().size
}

test "a lively gauge that stops dead is out" { expect outages(lively, 101, each(6, 50)) == 1 }

test "a few equal readings are luck" { expect outages(lively, 101, 5) == 0 }

test "a river that's really still is believed" {
  expect outages(lively + [60], 20, 50) == 0
  expect outages(List.filled_by(12, i => 100 + i), 112, 50) == 0
  expect outages(List.filled_by(12, i => 100 + i % 2), 100, 50) == 0
  expect outages([], 0, 50) == 0
}
