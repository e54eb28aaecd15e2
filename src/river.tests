import random
import ./samples { quarter_hourly, river_of, series_from }
import ./units { hour, unit }

fn River.flows(self) -> List<Int> { @flow.readings.points.map(point => point.y / unit) }

fn River.threshold_at(self, time: Seconds) -> Int { @threshold(Period { start: time, end: time }) }

test "the side stream is subtracted as it was when its water set out" {
  side = SideStream { flow: quarter_hourly([1, 1, 9, 9, 9, 9]), travel: 15 * minute }
  river = River(quarter_hourly([21, 21, 21, 29, 29, 29]), side, Sensitivity {})
  expect river.flows() == [20, 20, 20, 20, 20]
}

test "the side stream's notch is the one at its flow when its water set out" {
  flows = List.filled_by(80, i => if i < 40 { 25 + i / 4 % 2 } else { 200 + i / 4 % 2 * 10 })
  side = SideStream { flow: quarter_hourly(flows), travel: 10 * hour }
  river = River(quarter_hourly(List.filled(120, 1000)), side, Sensitivity {})
  (hours, notch) = each((14, 1), (24, 10))
  expect river.notch(Period { start: hours * hour, end: hours * hour }) == notch * unit
}

test "an outage of the side stream's gauge is an outage" {
  side = SideStream { flow: quarter_hourly([1, 1, -1, 1, 1]) }
  river = River(quarter_hourly([9, 9, 9, 9, 9]), side, Sensitivity {})
  expect river.flow.outages() == [Period { start: 15 * minute, end: 45 * minute }]
  expect river.change(Period { start: 0, end: hour }) is none
}

test "an outage of the side stream's gauge changes nothing between two of the river's readings" {
  gauge = quarter_hourly([9, -1, -1, -1, 12, -1, -1, -1, 12])
  side = SideStream { flow: quarter_hourly([1, 1, each(-1, 1, 90), 4, 4, 4, 4, 4, 4]) }
  river = River(gauge, side, Sensitivity {})
  expect river.flow.outages() == [] and river.flows() == [8, 8, 8]
}

test "a reading of nothing is believed only if the side stream is dry too" {
  side = SideStream { flow: quarter_hourly([1, 1, 1, 0, 0]) }
  river = River(quarter_hourly([9, 0, 9, 0, 0]), side, Sensitivity {})
  expect river.flow.outages() == [Period { start: 0, end: 30 * minute }]
}

test "a spike is smoothed away, but not by readings from across an outage" {
  expect river_of([(5, 3), (90, 1), (5, 3)]).flows() == [5, 5, 5, 5, 5, 5, 5]
  expect river_of([(5, 3), (-1, 1), (90, 1), (-1, 1), (5, 3)]).flows() == [5, 5, 5, 90, 5, 5, 5]
}

test "a quiet gauge's threshold is a share of its flow, unless one is given" {
  expect river_of([(100, 9)]).threshold_at(hour) == 2 * unit
  expect River(quarter_hourly([100, 100]), none, Sensitivity { min_step: 7 }).threshold_at(0) == 7
}

test "the threshold follows the noise, which may grow with the flow" {
  high_noise = each(40, 200)
  var rng = random.new(1), flows = List<Int>()
  for i in 0..2000 {
    (flow, noise) = if i < 1600 { (1000, 40) } else { (5000, high_noise) }
    flows.push(flow + ((F64(noise) * rng.normal()).to_int() else panic("it's small")))
  }

  river = River(quarter_hourly(flows), none, Sensitivity {})
  expect 4 * 40 <= river.threshold_at(10 * hour) / unit <= 7 * 40
  expect 4 * high_noise <= river.threshold_at(450 * hour) / unit <= 7 * high_noise
}

// The gauge reads to hundredths, and its noise is so many of them.
fn check_fine_gauge(seed: u64, noise: u8, length: u8) {
  var rng = random.new(seed), points = List<Point>()
  for i in 0..50 + Int(length) {
    flow = [2500.0, 4500.0, 6500.0][i / 40 % 3] + F64(noise) * rng.normal()
    points.push(Point {
      x: i * 15 * minute,
      y: (flow.to_int() else panic("it's small")) * unit / 100,
    })
  }

  river = River(series_from(points), none, Sensitivity {})
  for point in points {
    moment = Period { start: point.x, end: point.x }
    expect river.threshold(moment) == river.noise(moment)
  }
}

test "a fine gauge's notches leave its threshold as it was" (seed: u64, noise: u8, length: u8) {
  check_fine_gauge(seed, noise, length)
}

test "a fine gauge that comes back to a reading by chance has no large notch" {
  (seed, noise, length) = each((22, 20, 18), (5098, 23, 9), (71_168, 8, 3), (1_439_402, 7, 40))
  check_fine_gauge(u64(seed), u8(noise), u8(length))
}
