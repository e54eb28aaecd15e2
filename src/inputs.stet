// Turns the text of each kind of input file into values.
import zone { Zone }
import ./curve { Curve, Point }
import ./rating { Rating, Setting }
import ./series { Recording, usual_interval }
import ./sheet { BadLine, each_row }
import ./units { Amount, Seconds, unit }

// A row of the gate log, which gives the opening that a gate was moved to.
pub data Entry { line: Int, time: Seconds, gate: Text, opening: Amount }

pub fn read_log(text: Str, local: Zone) -> List<Entry> {
  var entries = List<Entry>()
  each_row(text, ["time", "gate", "opening"], row => {
    time = row.time(0, local)
    entries.push(Entry { line: row.line, time, gate: row.gate(1), opening: row.amount(2) })
  })

  entries
}

data Given { line: Int, point: Point }

// Rows may come in any order, and may be repeated, but can't disagree.
fn to_curve(rows: [Given]) -> Curve {
  ordered = rows.sorted_by(row => row.point.x)
  var points = List<Point>()
  for same in ordered.chunks_by(row => row.point.x) {
    if same.first_where(row => row.point != same[0].point) is some(other) {
      fail BadLine { line: other.line, message: "this row disagrees with line {same[0].line}" }
    }

    points.push(same[0].point)
  }

  Curve { points }
}

pub fn read_tables(text: Str) -> Map<Text, Rating> {
  var gates = Map<Text, Map<Amount, List<Given>>>()
  each_row(text, ["gate", "opening", "level", "flow"], row => {
    point = Point { x: row.amount(2), y: row.amount(3) }
    if point.y < 0 { fail row.fault("a gate's flow can't be negative") }
    edit openings = gates.get_or_insert(row.gate(0), Map())
    openings.get_or_insert(row.amount(1), []).push(Given { line: row.line, point })
  })

  var ratings = Map<Text, Rating>()
  for gate, openings in gates {
    settings = openings.map((opening, rows) => Setting { opening, flow_by_level: to_curve(rows) })
    ratings[gate] = Rating { settings: settings.sorted_by(setting => setting.opening) }
  }

  ratings
}

// What an instrument measures, which is also the name of its column.
pub type Quantity = flow | level

// Loggers write a number such as -999 when they have no reading.
fn Quantity.is_placeholder(self, value: Amount) -> Bool {
  match self {
    :flow => value < 0
    :level => value <= -999 * unit
  }
}

fn row_interval(take times: List<Seconds>) -> Seconds {
  times.sort()
  times.dedup()
  usual_interval(Curve { points: times.map(time => Point { x: time, y: 0 }) })
}

// Leaves out the readings that are blank, a placeholder, or a word such as "Ice" or "NaN".
pub fn read_readings(text: Str, quantity: Quantity, local: Zone) -> Recording {
  var rows = List<Given>(), times = List<Seconds>()
  each_row(text, ["time", quantity.name], row => {
    time = row.time(0, local)
    times.push(time)
    if not row.cells[1].bytes.any(byte => byte.is_digit()) { return }
    value = row.amount(1)
    if quantity.is_placeholder(value) { return }
    rows.push(Given { line: row.line, point: Point { x: time, y: value } })
  })

  Recording { readings: to_curve(rows), row_interval: row_interval(times) }
}
