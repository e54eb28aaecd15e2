// Builds the files that the tests in this folder run the whole program on. Times count in minutes
// from the start of 1 March 2026.
import time
import server/scenarios { CommandResult }
import ../main { run_main }
import ../units { parse_amount, unit }

// Gates A and B pass 20 for each unit of opening, up to an opening of 10.
const usual_tables = """
  gate,opening,level,flow
  A,0,100,0
  A,0,110,0
  A,10,100,200
  A,10,110,200
  B,0,100,0
  B,0,110,0
  B,10,100,200
  B,10,110,200
  """

// The text of each file.
pub data Records {
  log: Text,
  gauge: Text,
  tables: Text = usual_tables,
  levels: Text = "time,level\n2026-03-01 00:00,105\n2026-03-31 00:00,105\n",
  side: Text? = none,
  releases: Text? = none,
}

// Each file has the name of its option.
pub fn Records.run(self, options: Str = "") -> CommandResult {
  var files: List<(Str, Str)> = [
    ("log", @log),
    ("tables", @tables),
    ("levels", @levels),
    ("gauge", @gauge),
  ]
  if @side is some(text) { files.push(("side", text)) }
  if @releases is some(text) { files.push(("releases", text)) }
  run_main("{files.map(((name, _)) => "--{name} {name}").join(" ")} {options}", files)
}

const reports = embed "../reports/"

pub fn saved_report(name: Str, code: u8 = 0) -> CommandResult {
  saved = reports.first_where(it => it.0 == "{name}.txt") else panic("there's no such report")
  CommandResult { exit_code: code, stdout: saved.1.utf8_lossy() }
}

const first_of_march = 1_772_323_200

pub fn time_at(minutes: Int) -> Text {
  written = time.format(Moment.from_seconds(first_of_march + 60 * minutes))
  "{written[..10]} {written[11..16]}"
}

// A row's time may leave out the month, as in "02 04:05", or the whole date, as in "04:05".
fn dated(row: Str) -> Text {
  match row[2] {
    ':' => "2026-03-01 {row}"
    ' ' => "2026-03-{row}"
    else => row
  }
}

pub fn file_of(header: Str, rows: [Text]) -> Text {
  "{header}\n{rows.map(row => "{dated(row)}\n").join("")}"
}

// Gate A starts at an opening of 1, and these rows follow.
pub fn log_of(rows: [Text]) -> Text { file_of("time,gate,opening", ["00:00,A,1"] + rows) }

// A turbine is at rest from the evening before, and these rows follow.
pub fn releases_of(rows: [Text]) -> Text {
  file_of("time,outlet,flow", ["2026-02-28 18:00,Turbine,0"] + rows)
}

// The gauge is read every `wait` minutes. Flows are in hundredths, and a negative one is left
// blank.
pub fn readings(flows: [Int], wait: Int = 15, start: Int = 0, column: Str = "flow") -> Text {
  file_of("time,{column}", List.filled_by(flows.size, i => {
    cell: Text = if flows[i] < 0 { "" } else { "{flows[i] / 100}.{(flows[i] % 100).zero_pad(2)}" }
    "{time_at(start + i * wait)},{cell}"
  }))
}

// "25.4x3" is three readings of 25.4, and "-1x3" is three blank ones. The result is in hundredths.
pub fn spelled(spells: Str) -> List<Int> {
  spells.words().list().flat_map(spell => {
    (flow, some(count)) = spell.cut('x') else panic("a spell has an x")
    hundredths = (parse_amount(flow) else panic("it's a flow")) * 100 / unit
    List.filled(count.to_int() else panic("it's a count"), hundredths)
  })
}

pub fn quarter_hourly(spells: Str) -> Text { readings(spelled(spells)) }
pub fn ten_minutely(spells: Str) -> Text { readings(spelled(spells), wait: 10) }

// Each move is a minute, and the opening that gate A goes to.
pub fn log_by_minutes(moves: [(Int, Int)]) -> Text {
  file_of("time,gate,opening", moves.map(((minutes, opening)) => "{time_at(minutes)},A,{opening}"))
}

// Gate A starts at 1, and each move is an hour and an opening.
pub fn log_by_hours(moves: [(Int, Int)]) -> Text {
  log_by_minutes([(0, 1)] + moves.map(((hours, opening)) => (60 * hours, opening)))
}

// Such a move takes an hour to reach the gauge.
pub fn opening_at_gauge(moves: [(Int, Int)], quarter: Int) -> Int {
  moves.last_where(move => move.0 < quarter / 4)?.1 else 1
}

// The same readings, but for `length` of them that have this value.
pub fn held(flows: [Int], first: Int, length: Int, value: Int) -> List<Int> {
  List.filled_by(flows.size, i => if first <= i < first + length { value } else { flows[i] })
}

// The gauge is read at each of these minutes.
pub fn sampled(times: [Int], flow_at: fn(Int) -> F64, places: Size = 2) -> Text {
  file_of("time,flow", times.map(it => "{time_at(it)},{flow_at(it).to_fixed(places)}"))
}

// The minutes of so many readings, from minute 0.
pub fn evenly(count: Size, wait: Int) -> List<Int> { List.filled_by(count, i => wait * i) }
