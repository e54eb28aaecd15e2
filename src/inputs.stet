// Turns the text of each kind of input file into values.
import zone { Zone }
import ./curve { Curve, Point }
import ./rating { Rating, Setting }
import ./releases { MeterRow, Outlet }
import ./series { Recording, usual_interval }
import ./sheet { BadLine, Row, each_row }
import ./units { Amount, Seconds, unit }

// A row of the gate log, which gives the opening that a gate was moved to.
pub data Entry { line: Int, time: Seconds, gate: Text, opening: Amount }

pub fn read_log(text: Str, local: Zone) -> List<Entry> {
  var entries = List<Entry>()
  each_row(text, ["time", "gate", "opening"], row => {
    time = row.time(0, local)
    entries.push(Entry { line: row.line, time, gate: row.gate(1), opening: row.amount(2) })
  })

  entries
}

data Given { line: Int, point: Point }

fn disagreement(line: Int, earlier: Int) -> BadLine {
  BadLine { line, message: "this row disagrees with line {earlier}" }
}

// Rows may come in any order, and may be repeated, but can't disagree.
fn to_curve(rows: [Given]) -> Curve {
  ordered = rows.sorted_by(row => row.point.x)
  var points = List<Point>()
  for same in ordered.chunks_by(row => row.point.x) {
    if same.first_where(row => row.point != same[0].point) is some(other) {
      fail disagreement(other.line, same[0].line)
    }

    points.push(same[0].point)
  }

  Curve { points }
}

pub fn read_tables(text: Str) -> Map<Text, Rating> {
  var gates = Map<Text, Map<Amount, List<Given>>>()
  each_row(text, ["gate", "opening", "level", "flow"], row => {
    point = Point { x: row.amount(2), y: row.amount(3) }
    if point.y < 0 { fail row.fault("a gate's flow can't be negative") }
    edit openings = gates.get_or_insert(row.gate(0), Map())
    openings.get_or_insert(row.amount(1), []).push(Given { line: row.line, point })
  })

  var ratings = Map<Text, Rating>()
  for gate, openings in gates {
    settings = openings.map((opening, rows) => Setting { opening, flow_by_level: to_curve(rows) })
    ratings[gate] = Rating { settings: settings.sorted_by(setting => setting.opening) }
  }

  ratings
}

// What an instrument measures, which is also the name of its column.
pub type Quantity = flow | level

// Loggers write a number such as -999 when they have no reading.
fn Quantity.is_placeholder(self, value: Amount) -> Bool {
  match self {
    :flow => value < 0
    :level => value <= -999 * unit
  }
}

// It's none if the cell is blank, a placeholder, or a word such as "Ice" or "NaN".
fn Quantity.read(self, row: Row, column: Int) -> Amount? {
  if not row.cells[column].bytes.any(byte => byte.is_digit()) { return none }
  value = row.amount(column)
  if @is_placeholder(value) { none } else { value }
}

fn row_interval(take times: List<Seconds>) -> Seconds {
  times.sort()
  times.dedup()
  usual_interval(Curve { points: times.map(time => Point { x: time, y: 0 }) })
}

// Leaves out the rows that have no reading.
pub fn read_readings(text: Str, quantity: Quantity, local: Zone) -> Recording {
  var rows = List<Given>(), times = List<Seconds>()
  each_row(text, ["time", quantity.name], row => {
    time = row.time(0, local)
    times.push(time)
    value = quantity.read(row, 1) else return
    rows.push(Given { line: row.line, point: Point { x: time, y: value } })
  })

  Recording { readings: to_curve(rows), row_interval: row_interval(times) }
}

// Of the rows for one time, the first with a number stands, and no other number may differ from it.
fn to_outlet(name: Text, take given: List<MeterRow>) -> Outlet {
  given.sort_by_int(row => row.time)
  var rows = List<MeterRow>()
  for same in given.chunks_by(row => row.time) {
    kept = same.first_where(row => row.flow is not none) else same[0]
    if same.first_where(row => row.flow is not none and row.flow != kept.flow) is some(other) {
      fail disagreement(other.line, kept.line)
    }

    rows.push(kept)
  }

  Outlet { name, rows }
}

// An outlet can't have the name of a gate in the log, or its flow would be counted twice.
pub fn read_outlets(text: Str, log: [Entry], local: Zone) -> List<Outlet> {
  gates = Set.of(log.map(entry => entry.gate))
  var outlets = Map<Text, List<MeterRow>>()
  each_row(text, ["time", "outlet", "flow"], row => {
    (time, name) = (row.time(0, local), row.cells[1])
    if name.is_empty() { fail row.fault("the outlet has no name") }
    if gates.has(name) {
      fail row.fault("\"{name}\" is the name of a gate in the log")
    }

    flow = Quantity.flow.read(row, 2)
    outlets.get_or_insert(name, []).push(MeterRow { line: row.line, time, flow })
  })

  outlets.map((name, rows) => to_outlet(name, rows))
}
