import tzdata

fn utc() -> Zone { Zone.new_utc() }

fn logged_time(cell: Str, local: Zone) -> Seconds {
  read_log("time,gate,opening\n{cell},A,1\n", local)[0].time
}

test "columns are found by name, however a spreadsheet saved them" {
  text = "\u{feff}Gate, Opening ,by,TIME\r\nNo. 1, 0.5,Ann,1970-01-01 01:00\r\n,,,\r\n"
  expect read_log(text, utc()) == [Entry { line: 2, time: 3600, gate: "No. 1", opening: 500_000 }]
}

test "other columns are ignored, even if two have the same name" {
  text = "time,flow,flag,level,flag\n1970-01-01 00:00,3,A,100,P\n"
  expect read_readings(text, :flow, utc()).readings.points == [Point { x: 0, y: 3 * unit }]
}

test "a column that's needed can't be given twice" {
  expect read_readings("time,flow,Flow\n", :flow, utc()) fails BadLine { line: 1, .. }
}

test "a bad row is refused with its line" {
  row = each(
    "noon,A,1",
    "2026-05-04,A,1",
    "2026-05-04 12:00,,1",
    "2026-05-04 12:00,A,wide",
    "2026-05-04 12:00,A",
    "2026-05-04 12:00,A,1,5",
  )
  expect read_log("time,gate,opening\n\n{row}\n", utc()) fails BadLine { line: 3, .. }
}

test "a missing column is named" {
  expect read_log("time,gate\n", utc()) fails BadLine {
    line: 1,
    message: "there is no column named \"opening\"",
  }

  expect read_log("", utc()) fails BadLine { line: 1, .. }
}

test "a time is local unless it has an offset, which it needs when the clocks change" {
  oslo = tzdata.load("Europe/Oslo") else panic("that's a zone")
  expect logged_time("2026-07-01 12:00", oslo) == logged_time("2026-07-01T10:00:00Z", oslo)
  expect logged_time("2026-10-25 02:30+01:00", oslo) == logged_time("2026-10-25 01:30", utc())
  expect logged_time(each("2026-10-25 02:30", "2026-03-29 02:30"), oslo) fails BadLine { .. }
}

test "readings are sorted, and those that are missing are left out" {
  missing = each("", "Ice", "NaN", "-9999")
  quantity = each(Quantity.all)
  text =
    "time,{quantity.name}\n1970-01-01 00:02,3\n1970-01-01 00:01,{missing}\n1970-01-01 00:00,0\n"
  expect read_readings(text, quantity, utc()).readings.points
    == [Point { x: 0, y: 0 }, Point { x: 120, y: 3 * unit }]
}

test "the rows' interval counts blank rows, in any order and however often they're repeated" {
  rows = ["04:00,3", "00:00,3", "02:00,", "02:00,", "02:00,"].map(row => "1970-01-01 {row}\n")
  expect read_readings("time,flow\n{rows.join("")}", :flow, utc()).row_interval == 7200
}

test "a mistyped number isn't taken for an outage" {
  expect read_readings("time,flow\n1970-01-01 00:00,1o.5\n", :flow, utc()) fails BadLine { .. }
}

test "a reading may be repeated, but not with another value" {
  start = "time,flow\n1970-01-01 00:00,3\n1970-01-01 00:00,"
  expect read_readings("{start}3", :flow, utc()).readings.points.size == 1
  expect read_readings("{start}4", :flow, utc()) fails BadLine {
    line: 3,
    message: "this row disagrees with line 2",
  }
}

test "a table's rows may come in any order" {
  tables = read_tables("gate,opening,level,flow\nA,2,9,30\nB,1,1,1\nA,0,9,0\nA,2,5,10\nA,0,5,0\n")
  expect tables["A"].flow(1 * unit, 7 * unit) == 10 * unit
  expect tables["B"].flow(1 * unit, 7 * unit) is none
}

test "a table can't have a negative flow, or two flows for one cell" {
  row = each("A,1,6,-1", "A,1,5,11")
  expect read_tables("gate,opening,level,flow\nA,1,5,10\n{row}\n") fails BadLine { line: 3, .. }
}

// Each row is given without its date. The log has a gate named A.
fn outlets_in(rows: [Str]) -> List<Outlet> {
  log = read_log("time,gate,opening\n1970-01-01 00:00,A,1\n", utc())
  read_outlets("time,outlet,flow\n{rows.map(row => "1970-01-01 {row}\n").join("")}", log, utc())
}

test "each outlet's rows are sorted, and those with no flow are kept" {
  missing = each("", "Off", "-1")
  turbine = [MeterRow { line: 4, time: 0, flow: 0 }, MeterRow { line: 2, time: 60, flow: none }]
  expect outlets_in(["00:01,Turbine,{missing}", "00:00,Bypass,2", "00:00,Turbine,0"]) == [
    Outlet { name: "Turbine", rows: turbine },
    Outlet { name: "Bypass", rows: [MeterRow { line: 3, time: 0, flow: 2 * unit }] },
  ]
}

test "an outlet needs a name that no logged gate has, and one number for each time" {
  (row, message) = each(
    ("00:01,,3", "the outlet has no name"),
    ("00:01,A,", `"A" is the name of a gate in the log`),
    ("00:00,T,4", "this row disagrees with line 3"),
    ("00:01,T,1o.5", `"1o.5" isn't a number between -1e9 and 1e9`),
  )
  _ = outlets_in(["00:00,T,", "00:00,T,3", row]) catch e {
    expect e == BadLine { line: 4, message }
    return
  }

  panic("it wasn't refused")
}

test "an outlet's number may be repeated, and stands against a blank of the same time" {
  other = "00:00,T,{each("3.0", "", "-999")}"
  for outlets in [outlets_in(["00:00,T,3", other]), outlets_in([other, "00:00,T,3"])] {
    expect outlets[0].rows.map(row => row.flow) == [some(3 * unit)]
  }
}

test "a damaged file is read or refused, and never panics" (position: u8, byte: u8) {
  var bytes = copy "time,gate,opening,level,flow\n2026-05-04 12:00,A,1.5,100,1e2\n".bytes
  bytes[Int(position) % bytes.size] = byte
  text = bytes.utf8_lossy()
  _ = read_log(text, utc()) catch BadLine(_) {}
  _ = read_tables(text) catch BadLine(_) {}
  _ = read_readings(text, :flow, utc()) catch BadLine(_) {}
  _ = read_outlets(text.replace("gate", "outlet"), [], utc()) catch BadLine(_) {}
}
