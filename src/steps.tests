import random
import ./river { Sensitivity, SideStream }
import ./samples { quarter_hourly, river_of, series_from }
import ./units { minute, unit }

// Each step's time and rise in minutes, with its size between them.
fn steps_of(spells: [(Int, Int)]) -> List<(Int, Int, Int)> {
  find_steps(river_of(spells))
    .map(step => (step.time / minute, step.size / unit, step.rise / minute))
}

test "a sharp step is placed between its two readings" {
  expect steps_of([(10, 8), (30, 8), (25, 8)]) == [(112, 20, 15), (232, -5, 15)]
}

test "a change that arrives slowly is one step" {
  expect steps_of([(10, 8), (15, 1), (20, 1), (25, 1), (30, 8)]) == [(135, 20, 60)]
}

test "a slow change is one step, even if each reading is compared with the next" {
  gauge = quarter_hourly([10, 10, 10, 10, 15, 20, 25, 25, 25, 25])
  river = River(gauge, none, Sensitivity { window: 15 * minute })
  expect find_steps(river).map(step => step.size) == [15 * unit]
}

test "two changes merge if they're close, and not if they're an hour apart" {
  expect steps_of([(10, 8), (20, 2), (40, 8)]).map(step => step.1) == [30]
  expect steps_of([(10, 8), (20, 4), (40, 8)]).map(step => step.1) == [10, 20]
}

test "a spike, a tiny change and a change during a long outage aren't steps" {
  expect steps_of([(10, 8), (90, 2), (10, 8)]).is_empty()
  expect steps_of([(100, 8), (101, 8)]).is_empty()
  expect steps_of([(10, 8), (-1, 12), (90, 8)]).is_empty()
}

test "a step reaches across short outages, on a straight line" {
  expect steps_of([(10, 8), (-1, 11), (90, 8)]) == [(195, 80, 180)]
  expect steps_of([(10, 8), (-1, 1), (20, 1), (-1, 1), (30, 1), (40, 1), (50, 8)])
    == [(165, 40, 90)]
}

test "a change in an outage is a step of its own, if the river had settled before it" {
  way = each(1, -1)
  expect steps_of([(50, 8), (70, 2), (-1, 5), (70 + 20 * way, 8)])
    == [(112, 20, 15), (180, 20 * way, 90)]
}

test "a wild reading beside a blank one is no step" {
  expect steps_of([(10, 12), (-1, 1), (90, 1), (10, 12)]) == []
  expect steps_of([(10, 12), (90, 1), (-1, 1), (10, 12)]) == []
  expect steps_of([(10, 12), (-1, 1), (90, 1), (-1, 1), (10, 12)]) == []
}

test "a wild reading after hours of none may end a release, but makes no step across them" {
  expect steps_of([(10, 12), (-1, 11), (90, 1), (10, 12)]) == [(352, -80, 15)]
}

test "a year of noise has no steps, even if some readings are blank" {
  var rng = random.new(7), flows = List<Int>()
  for _ in 0..365 * 96 {
    flows.push(1000 + ((30.0 * rng.normal()).to_int() else panic("small")))
  }

  expect find_steps(River(quarter_hourly(flows), none, Sensitivity {})).is_empty()

  for edit flow in flows {
    if rng.below(50) == 0 { flow = -1 }
  }

  expect find_steps(River(quarter_hourly(flows), none, Sensitivity {})).is_empty()
}

test "steps never overlap, or reach across an outage of over three hours" (spells: List<(i8, u8)>) {
  river = river_of(spells.map(((flow, readings)) => (Int(flow), Int(readings) % 8)))
  steps = find_steps(river)
  bridged = Series { ..river.flow, max_gap: max(river.flow.max_gap, 180 * minute) }
  expect steps.all(step => bridged.covers(step.extent))
  expect steps.all(step => step.spans_outage() != river.flow.covers(step.extent))
  expect steps.all(step => step.extent.start <= step.time <= step.extent.end)
  for i in 1..steps.size { expect steps[i - 1].extent.end <= steps[i].extent.start }
}

// The sizes of the steps in a whole-unit river, after it has wavered by so much.
fn after_wavers(flow: Int, by: Int, spells: [(Int, Int)]) -> List<Int> {
  steps_of([(flow, 8), (flow + by, 8), (flow, 8), (flow + by, 8), (flow, 8)] + spells)
    .map(step => step.1)
}

test "five notches are a step, even at a low flow or if the gauge only wavers by two" {
  flow = each(0, 5, 25, 200)
  expect after_wavers(flow, each(1, 2), [(flow + 5, 8), (flow, 8)]) == [5, -5]
}

test "five notches are a step if they come one at a time" {
  pace = each(1, 2)
  expect after_wavers(25, 1, [(26, pace), (27, pace), (28, pace), (29, pace), (30, 8)]) == [5]
}

test "across any short outage, two notches are no step and five are" {
  (flow, outage) = (each(5, 25, 200), each(1..=11))
  expect after_wavers(flow, 1, [(-1, outage), (flow + each(-2, 2), 8)]) == []
  expect after_wavers(flow, 1, [(-1, outage), (flow + 5, 8)]) == [5]
}

test "a river that falls a notch an hour has no step, wherever an outage comes" {
  start = each(40..44)
  flows = List.filled_by(96, i => if start <= i < start + 11 { -1 } else { 50 - i / 4 })
  expect find_steps(River(quarter_hourly(flows), none, Sensitivity {})) == []
}

test "five notches are a step on a gauge that flickers a notch each way all the time" {
  var rng = random.new(u64(each(0..20)))
  flows = List.filled_by(1500, i => 24 + 5 * (i / 750) + rng.below(3))
  expect find_steps(River(quarter_hourly(flows), none, Sensitivity {})).size == 1
}

test "a coarse side stream's notches don't add up to a step with the gauge's own noise" {
  var rng = random.new(3)
  side = quarter_hourly(List.filled_by(30 * 96, i => [10, 11, 10, 12][i / 8 % 4]))
  points = side.readings.points.map(point => {
    Point {
      ..point,
      y: 35 * unit + ((0.4 * F64(unit) * rng.normal()).to_int() else panic("small")),
    }
  })

  river = River(series_from(points), SideStream { flow: side }, Sensitivity {})
  expect find_steps(river).is_empty()
}

// Ten days on which the river falls from 1,000 to `low` for so many hours. The gauge's noise is a
// share of the flow.
fn daily_steps(low: Int, hours: Int, noise: F64, seed: u64) -> List<Step> {
  var rng = random.new(seed), points = List<Point>()
  for i in 0..10 * 96 {
    flow = if 2 <= i / 4 % 24 < 2 + hours { low } else { 1000 }
    reading = F64(flow * unit) * (1.0 + noise * rng.normal().clamp(-2.0, 2.0))
    points.push(Point { x: i * 15 * minute, y: reading.to_int() else panic("small") })
  }

  find_steps(River(series_from(points), none, Sensitivity {}))
}

test "a river that's dry every night has no steps in its noise by day" {
  expect daily_steps(0, 9, 0.02, 1).size == 20
}

test "a river that's dry for most of the day has no steps in its noise" {
  expect daily_steps(0, 20, 0.02, 11).size == 20
}

data Routine {
  low: Int where 0 <= it <= 500,
  hours: Int where 2 <= it <= 20,
  noise_percent: Int where 0 <= it <= 3,
}

test "however low the river falls and for however long, only its real changes are steps" (
  routine: Routine,
  seed: u64,
) {
  noise = F64(routine.noise_percent) / 100.0

  // A few hours a day can show too little noise by chance, in about one record of 300.
  records = List.filled_by(5, i => daily_steps(routine.low, routine.hours, noise, seed +% u64(i)))
  expect records.all(steps => steps.count(step => step.size.abs() > 400 * unit) == 20)
  expect records.count(steps => steps.size == 20) >= 3
}
