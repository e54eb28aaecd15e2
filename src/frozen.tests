import ./periods { Period }
import ./samples { quarter_hourly, recorded }
import ./units { hour, unit }

const lively: List<Int> = [100, 103, 98, 101, 99, 104, 100, 97, 102, 99, 103, 98]

fn series_of(flows: [Int]) -> Series { believed(recorded(quarter_hourly(flows).readings), 0) }

fn outages(before: [Int], value: Int, length: Int) -> Int {
  series_of(before + List.filled(length, value) + [150]).outages().size
}

test "a lively gauge that stops dead is out" { expect outages(lively, 101, each(6, 50)) == 1 }

test "a few equal readings are luck" { expect outages(lively, 101, 5) == 0 }

test "a river that's really still is believed" {
  expect outages(lively + [60], 20, 50) == 0
  expect outages(List.filled_by(12, i => 100 + i), 112, 50) == 0
  expect outages(List.filled_by(12, i => 100 + i % 2), 100, 50) == 0
  expect outages([], 0, 50) == 0
}

// This is too fine a flicker for a run after it to be frozen.
fn flicker(turns: Int) -> List<Int> { List.filled_by(turns + 2, i => 100 + i % 2) }

fn rising(length: Int) -> List<Int> { List.filled_by(length, i => 200 + i) }

fn kept(flows: [Int]) -> List<Int> {
  series_of(flows).readings.points.map(point => point.y / unit)
}

test "a stuck run goes whole, at any value but 0" {
  expect kept(flicker(12) + List.filled(12, each(1, 100, 9000))) == flicker(12)
  expect outages(flicker(46), 0, 50) == 0
}

test "changes of direction count only within the 48 readings before a run" {
  expect outages(flicker(12) + rising(34), 7, 12) == 1
  expect outages(flicker(12) + rising(35), 7, 12) == 0

  // Nor does the fall to the run's first reading count.
  expect outages([101] + flicker(10), 7, 12) == 0
}

test "changes of direction pass over equal neighbors and missing readings" {
  expect outages(flicker(12).flat_map(flow => [flow, flow, flow]), 7, 12) == 1
  expect outages(rising(24).flat_map(flow => [flow, flow]), 7, 12) == 0
  expect kept(flicker(12) + List.filled(60, -1) + List.filled(12, 7)) == flicker(12)
  expect kept(flicker(12) + List.filled(6, 7) + [-1] + List.filled(6, 7)) == flicker(12)
}

test "stuck readings are among the 48 before a later run" {
  later = List.filled(12, 9)
  expect kept(flicker(12) + List.filled(34, 7) + later) == flicker(12)
  expect kept(flicker(12) + List.filled(48, 7) + later) == flicker(12) + later
}

test "a run that a stuck one hides is frozen, as it would be after blanks" {
  before = flicker(12) + lively
  expect kept(before + List.filled(50, each(7, -1)) + List.filled(6, 101)) == before
}

test "a run that's frozen only if a stuck one is counted is out too" {
  between: List<Int> = [100, 102, 101, 102, 100, 102, 101, 102, 100, 102, 100]
  run = List.filled(6, 101)
  expect kept(flicker(12) + List.filled(12, 7) + between + run) == flicker(12) + between
  expect kept(flicker(12) + List.filled(12, -1) + between + run) == flicker(12) + between + run
}

test "a stuck run has no say in the usual interval, and its gap can be allowed" {
  hourly = flicker(12).flat_map(flow => [flow, -1, -1, -1])
  readings = quarter_hourly(hourly + List.filled(40, 7) + [100]).readings
  expect believed(recorded(readings), 0).outages() == [Period { start: 13 * hour, end: 24 * hour }]
  expect believed(recorded(readings), 11 * hour).outages() == []
}
