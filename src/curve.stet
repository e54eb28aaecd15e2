// Straight lines between known points. The dam's tables and the readings over time are both read
// this way, and neither is ever extended past its ends.
import ./units { Amount }

pub data Point { x: Int, y: Amount }

pub data Curve { points: List<Point> }
  where every i in 1..points.size { points[i - 1].x < points[i].x }

pub spec fn are_ascending(points: [Point]) -> Bool {
  every later in 0..points.size {
    every earlier in 0..later { points[earlier].x < points[later].x }
  }
}

pub proof fn keeps_order(curve: Curve, earlier: Int, later: Int) {
  require 0 <= earlier <= later < curve.points.size
  claim curve.points[earlier].x <= curve.points[later].x

  if earlier < later { keeps_order(curve, earlier, later - 1) }
}

pub fn interpolate(low: Point, high: Point, x: Int) -> Amount {
  require low.x < x < high.x
  claim min(low.y, high.y) <= result <= max(low.y, high.y)

  rise = high.y - low.y
  share = rise.abs().mul_div(x - low.x, high.x - low.x, :floor) else panic("a share fits")
  if rise < 0 { low.y - share } else { low.y + share }
}

pub spec fn Curve.spans(self, x: Int) -> Bool {
  @points.any(point => point.x <= x) and @points.any(point => point.x >= x)
}

pub fn Curve.at(self, x: Int) -> Amount? {
  claim if result is some(y) {
    @spans(x) and @points.any(point => point.y <= y) and @points.any(point => point.y >= y)
  }

  claim if @points.size > 0 and @points[0].x <= x <= @points[@points.size - 1].x {
    result is not none
  }

  next = @points.partition_point(point => point.x < x)
  high = try @points.get(next)
  if high.x == x { return high.y }
  interpolate(try @points.get(next - 1), high, x)
}

// The points from one x to another, both included.
pub fn between(points: [Point], low: Int, high: Int) -> [Point] {
  claim if are_ascending(points) {
    every point in result { low <= point.x <= high }
  }

  points[points.partition_point(it => it.x < low)..points.partition_point(it => it.x <= high)]
}

test "a curve is read between its points, and not beyond them" {
  curve = Curve { points: [Point { x: 0, y: 10 }, Point { x: 4, y: 30 }, Point { x: 6, y: 0 }] }
  expect [0, 1, 4, 5, 6].filter_map(x => curve.at(x)) == [10, 15, 30, 15, 0]
  expect curve.at(each(-1, 7)) is none
  expect Curve { points: [] }.at(0) is none
}
