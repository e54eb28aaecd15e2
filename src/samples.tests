// Small inputs for the tests of several modules.
import ./curve { Curve, Point }
import ./river { River, Sensitivity }
import ./series { Series }
import ./units { minute, unit }

// A reading every quarter of an hour from time 0, where -1 is a missed one.
pub fn quarter_hourly(flows: [Int]) -> Series {
  points = List.filled_by(flows.size, i => Point { x: i * 15 * minute, y: flows[i] * unit })
  Series(Curve { points: points.filter(point => point.y >= 0) })
}

// A river that holds each flow for a number of readings.
pub fn river_of(spells: [(Int, Int)]) -> River {
  flows = spells.flat_map(((flow, readings)) => List.filled(readings, flow))
  River(quarter_hourly(flows), none, Sensitivity {})
}
