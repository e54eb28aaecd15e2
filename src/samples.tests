// Small inputs for the tests of several modules.
import ./curve { Curve, Point }
import ./groups { Group }
import ./inputs { Entry }
import ./movements { Movement }
import ./periods { Period }
import ./releases { MeterRow, Outlet }
import ./river { River, Sensitivity }
import ./series { Recording, Series, usual_interval }
import ./steps { Step }
import ./units { minute, unit }

// A file with no blank rows.
pub fn recorded(readings: Curve) -> Recording {
  Recording { readings, row_interval: usual_interval(readings) }
}

pub fn series_from(points: [Point], allowed_gap: Int = 0) -> Series {
  Series(recorded(Curve { points }), allowed_gap)
}

// A reading every quarter of an hour from time 0, where -1 is a missed one.
pub fn quarter_hourly(flows: [Int]) -> Series {
  points = List.filled_by(flows.size, i => Point { x: i * 15 * minute, y: flows[i] * unit })
  series_from(points.filter(point => point.y >= 0))
}

// A river that holds each flow for a number of readings.
pub fn river_of(spells: [(Int, Int)]) -> River {
  flows = spells.flat_map(((flow, readings)) => List.filled(readings, flow))
  River(quarter_hourly(flows), none, Sensitivity {})
}

pub fn movement(minutes: Int, change: Int, gate: Str = "A") -> Movement {
  entry = Entry { line: 2, time: minutes * minute, gate, opening: unit }
  Movement { entry, previous: 0, expected: :change(change * unit) }
}

pub fn release(minutes: Int, change: Int) -> Movement {
  Movement { ..movement(minutes, change, "Turbine"), is_release: true }
}

// Each movement is given as its minute and its expected change.
pub fn group_of(moves: [(Int, Int)]) -> Group {
  Group { movements: moves.map(((minutes, change)) => movement(minutes, change)) }
}

// Each row is given as its minute and its flow, where -1 isn't known.
pub fn outlet(flows: [(Int, Int)], name: Str = "Turbine") -> Outlet {
  rows = List.filled_by(flows.size, i => {
    (minutes, flow) = flows[i]
    MeterRow {
      line: i + 2,
      time: minutes * minute,
      flow: if flow < 0 { none } else { flow * unit },
    }
  })

  Outlet { name, rows }
}

pub fn sharp_step(minutes: Int, size: Int) -> Step {
  time = minutes * minute
  extent = Period { start: time - 20 * minute, end: time + 20 * minute }
  Step { time, size: size * unit, rise: 15 * minute, extent }
}
