// Flows are given in hundredths, and each is held for so many readings.
fn notches_of(flows: [Int], readings: Int = 4) -> Notches {
  held = flows.flat_map(flow => List.filled(readings, flow * unit / 100))
  Notches(Curve { points: List.filled_by(held.size, i => Point { x: i, y: held[i] }) })
}

fn notch(flows: [Int], at: Int, readings: Int = 4) -> Int {
  notches_of(flows, readings).at(at * unit / 100) * 100 / unit
}

test "three wavers or three stairs show the notch, and it holds at other flows" {
  at = each(0, 2500, 90_000)
  expect notch([2500, 2600, 2500, 2600], at) == 100
  expect notch([2500, 2600, 2500, 2600, 2500, 2600], at, readings: 1) == 100
  expect notch([3300, 3200, 3100, 3000], at) == 100
  expect notch([2500, 2700, 2500, 2700, 2600, 2500, 2600], at) == 100
}

test "a short or steady record shows no notch" {
  expect notch([], 2500) == 0 and notch([2500], 2500) == 0
  expect notch([2500, 2600, 2500], 2500) == 0
}

test "a gate's changes on a steady river show no notch, if they're large or take a while" {
  expect notch([2500, 4500, 2500, 4500, 6500], 2500) == 0
  expect notch([8900, 10_000, 8900, 10_000], 9000) == 0
  expect notch([9000, 10_000, 9000, 10_000], 9000) == 1000
  expect notch([9000, 9000, 9100, 9200, 9300, 9400, 9400], 9000, readings: 1) == 0
}

test "a notch of one or two in the last digit can be any share of the flow" {
  expect notch([0, 100, 0, 100], 0) == 100
  expect notch([30, 50, 30, 50], 30) == 20
  expect notch([30, 60, 30, 60], 30) == 0
  expect notch([31, 51, 31, 51], 31) == 0
}

test "a notch grows with the flow, in a straight line between the flows that show it" {
  flows: List<Int> = [500, 520, 500, 520, 4500, 4560, 4500, 4560]
  expect [100, 500, 2500, 4500, 9000].map(at => notch(flows, at)) == [20, 20, 40, 60, 60]
}

test "near a dry bed a notch is found if a higher flow shows one" {
  trickle: List<Int> = [37, 45, 37, 45]
  expect notch(trickle, 37) == 0
  expect notch(trickle + [2500, 2540, 2500, 2540], 37) == 8
}

test "a gauge that's fine at low flows doesn't get the notch of high ones there" {
  fine: List<Int> = [500, 502, 499, 501, 498, 500]
  flows = fine + [2500, 2600, 2500, 2600, 2500, 2600]
  expect notch(flows, 500, readings: 1) == 3 and notch(flows, 2500, readings: 1) == 100
}

test "of notches that rounding made uneven, the larger is taken" {
  expect notch([1000, 1020, 1000, 1020, 1050], 1000) == 30
}

test "one odd reading doesn't shrink the notch, and small movements don't enlarge it" {
  wavers: List<Int> = [6500, 6600, 6500, 6600, 6500]
  expect notch(wavers + [6513, 6500], 6500) == 100
  expect notch([2000, 2200, 2000, 2200] + wavers + [7000, 6500, 7000], each(2000, 7000)) == 100
}

test "movements on a steady river aren't notches if a lower flow shows much finer ones" {
  moves: List<Int> = [20_000, 22_000, 20_000, 22_000]
  expect notch([15_000, 15_100, 15_000, 15_100] + moves, 21_000) == 100
}

test "any readings give a notch that's no larger than one of their changes" (flows: List<u16>) {
  found = notch(flows.map(flow => Int(flow)), 1000)
  expect found >= 0
  expect found == 0 or any i in 1..flows.size { found <= (Int(flows[i]) - flows[i - 1]).abs() }
}
