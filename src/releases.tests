import ./samples { outlet }
import ./units { minute, unit }

// Each change's two counted flows, if the outlet's rows have these. A flow of -1 isn't known.
fn counted(flows: [Int], least_step: Int = 0) -> List<(Int, Int)> {
  turbine = outlet(List.filled_by(flows.size, i => (i, flows[i])))
  Releases([turbine], least_step * unit).changes.map(change => {
    previous = change.previous else panic("a change starts from a counted flow")
    expect change.is_release and change.expected == :change(change.entry.opening - previous)
    (previous / unit, change.entry.opening / unit)
  })
}

test "a change is of more than 2% of the larger flow, and more than the least step" {
  expect counted([100, 98, 102, 100]) == [] and counted([98, 100]) == [] and counted([0, 0]) == []
  expect counted([100, 97, 100, 0]) == [(100, 97), (97, 100), (100, 0)]
  expect counted([10, 15, 16, 11, 10], least_step: 5) == [(10, 16), (16, 10)]
}

test "a slow ramp adds up" { expect counted([100, 101, 102, 103, 104]) == [(100, 103)] }

test "the first number, and the first after an unknown time, is counted but isn't a change" {
  expect counted([-1, 30, 40, -1, -1, 80, 10]) == [(30, 40), (80, 10)]
  expect counted([100, -1, 102, 104]) == []
}

type Flow = Int where 90 <= it <= 110
type LeastStep = Int where 0 <= it <= 9

test "the changes always add up to the meter's own, but for a waver" (
  first: Flow,
  later: List<Flow>,
  least_step: LeastStep,
) {
  flows = ([first] + later).map(flow => Int(flow))
  total = counted(flows, least_step).sum(((from, to)) => to - from)
  expect (flows[flows.size - 1] - first - total).abs() <= max(least_step, 2)
}

test "changes are in order of time, and then of line" {
  (turbine, bypass) = (outlet([(0, 0), (5, 1), (9, 2)]), outlet([(5, 0), (9, 1)], "Bypass"))
  changes = Releases([turbine, bypass], 0).changes
  expect changes.map(it => (it.entry.time / minute, it.entry.gate[..]))
    == [(5, "Turbine"), (9, "Bypass"), (9, "Turbine")]
}

data Row { pause: Int where 1 <= it <= 4, is_known: Bool }

data Asked {
  start: Int where -3 <= it <= 25,
  length: Int where 0 <= it <= 3,
  margin: Int where 1 <= it <= 3,
}

fn outlet_of(rows: [Row]) -> Outlet {
  outlet(List.filled_by(rows.size, i => {
    (rows[..i + 1].sum(row => Int(row.pause)), if rows[i].is_known { 5 } else { -1 })
  }))
}

test "a flow is unknown before the first row, and from a blank until the next number" (
  files: [[Row; 6]; 2],
  asked: Asked,
) {
  outlets = files.map(rows => outlet_of(rows))
  period = Period { start: asked.start * minute, end: (asked.start + asked.length) * minute }

  // Rows are on the minute, so the middle of each minute stands for all of it.
  var is_unknown = false
  for minutes in asked.start - asked.margin..asked.start + asked.length + asked.margin {
    for metered in outlets {
      latest = metered.rows.last_where(row => row.time <= minutes * minute + 30)
      if latest is not some(MeterRow { flow: some(_), .. }) { is_unknown = true }
    }
  }

  // A second more would reach a row at the edge of the minutes that were looked at.
  expect is_any_unknown(Releases(outlets, 0), period, asked.margin * minute - 1) == is_unknown
}
