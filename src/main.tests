// These tests run the real main on a simulated machine.
import server/scenarios { CommandResult, run_command, write_file }
import ./units { parse_amount, unit }

// Each file is a name and its text.
pub fn run_main(arguments: Str, disk: [(Str, Str)]) -> CommandResult {
  var result = CommandResult {}
  scenarios.run(main, autostart: false, () => {
    for (name, text) in disk { write_file(name, text) }
    result = run_command(arguments)
  })

  result
}

const files = "--log log --tables tables --levels levels --gauge gauge"

const log = """
  time,gate,opening
  2026-05-04 00:00,A,1
  2026-05-04 03:00,A,3
  2026-05-04 06:00,A,3
  2026-05-04 09:00,A,2.5
  2026-05-04 09:10,A,2

  """

// A day of readings. Each flow holds from its hour on, and -1 is an outage.
fn flows(spells: [(Int, Int)]) -> Text {
  var text = "time,flow\n"
  for quarter in 0..96 {
    spell = spells.last_where(it => it.0 <= quarter / 4) else panic("the first is at hour 0")
    text.add("2026-05-04 {(quarter / 4).zero_pad(2)}:{(quarter % 4 * 15).zero_pad(2)},{spell.1}\n")
  }

  text
}

fn with_tool(scene: fn()) {
  scenarios.run(main, autostart: false, () => {
    write_file("log", log)
    write_file("tables", "gate,opening,level,flow\nA,0,90,0\nA,0,110,0\nA,4,90,30\nA,4,110,50\n")
    write_file("levels", "time,level\n2026-05-04 00:00,100\n2026-05-05 00:00,100\n")
    write_file("gauge", flows([(0, 10), (4, 30), (10, 20)]))
    scene()
  })
}

test "a true log is reported in full, with exit code 0" with scenarios {
  expected = """
    4 movements: 3 confirmed, 0 contradicted, 1 impossible to check.
    1 other entry only repeats a gate's opening.
    The river is known from 2026-05-04 00:00 to 2026-05-04 23:45 (UTC).
    Travel time: 50m, estimated from 2 of 2 logged changes, give or take 20m.
    Movements less than 1h apart are judged as a group.

    Steps in the river that match nothing in the log: none

    Likely clock mistakes: none

    Gates against their tables:
      Gate  Changes  Of expected  Finding
      A           2         100%  too few changes were measured to say

    Outages of the gauge or the side stream's gauge: none

    Movements:
      Line  Time              Gate  Opening   Expected  Measured  Verdict
         2  2026-05-04 00:00  A     ? -> 1           ?         ?  impossible to check: the gate's earlier opening isn't logged
         3  2026-05-04 03:00  A     1 -> 3       +20.0     +20.0  confirmed
         5  2026-05-04 09:00  A     3 -> 2.5     -5.00   group 1  confirmed
         6  2026-05-04 09:10  A     2.5 -> 2     -5.00   group 1  confirmed
            group 1 in all                       -10.0     -10.0

    """
  with_tool(() => {
    expect run_command(files) == CommandResult { stdout: expected }
  })
}

test "a step is unlogged, unless the side stream explains it" with scenarios {
  with_tool(() => {
    write_file("gauge", flows([(0, 10), (4, 30), (10, 20), (16, 28)]))
    result = run_command(files)
    expect result.exit_code == 1
    expect result.stdout.contains(
      "2026-05-04 15:52  2026-05-04 15:02   +8.00  an unlogged movement"
    )
    write_file("side", flows([(0, 0), (15, 8)]))
    expect run_command("{files} --side side --side-travel 1h").exit_code == 0
    expect run_command("{files} --min-step 8").exit_code == 0
  })
}

test "a false entry is contradicted, but not in an outage or beyond the tables" with scenarios {
  with_tool(() => {
    write_file("log", "{log}2026-05-04 15:00,A,4.1\n")
    expect run_command(files).stdout.starts_with("5 movements: 3 confirmed, 0 contradicted, 2 imp")
    write_file("log", "{log}2026-05-04 15:00,A,4\n")
    expect run_command(files).stdout.starts_with("5 movements: 3 confirmed, 1 contradicted, 1 imp")
    write_file("gauge", flows([(0, 10), (4, 30), (10, 20), (15, -1), (17, 20)]))
    result = run_command(files)
    expect result.exit_code == 0
    expect result.stdout.contains("2026-05-04 14:45  2026-05-04 17:00  2h15m")
    expect result.stdout.contains("?  impossible to check: gauge readings are missing")
  })
}

test "with no travel time the steps are listed, but the exit code is 0" with scenarios {
  with_tool(() => {
    write_file("gauge", flows([(0, 10), (4, 30)]))
    result = run_command(files)
    expect result.stdout.contains("+20.0  unknown without a travel time") and result.exit_code == 0
  })
}

test "a step beside an outage isn't called an unlogged movement" with scenarios {
  with_tool(() => {
    write_file(
      "gauge",
      flows([(0, 10), (4, 30), (10, 20), (14, -1), (15, 20), (16, 28)])
        .replace("15:00,20", "15:00,"),
    )
    expect run_command(files).stdout.contains("+8.00  uncertain, as readings are missing beside it")
  })
}

test "levels may be 48 hours apart, and no flow is estimated in a longer outage" with scenarios {
  (next, confirmed) = each(("00:00", 3), ("00:01", 0))
  hourly = "2026-05-03 22:00,100\n2026-05-03 23:00,100\n2026-05-04 00:00,100\n"
  with_tool(() => {
    write_file("levels", "time,level\n{hourly}2026-05-06 {next},100\n")
    expect run_command(files).stdout.starts_with("4 movements: {confirmed} confirmed, 0 contra")
  })
}

test "a change that the reservoir made doesn't confirm a group, and is shown" with scenarios {
  levels = ["04 00:00,100", "04 15:00,100", "04 15:30,110", "05 00:00,110"]
  with_tool(() => {
    write_file("levels", "time,level\n{levels.map(row => "2026-05-{row}\n").join("")}")
    write_file("log", "{log}2026-05-04 15:00,A,2.001\n2026-05-04 15:30,A,2.4\n")
    write_file("gauge", flows([(0, 10), (4, 30), (10, 20), (16, 25)]))
    printed = run_command(files).stdout
    expect printed.starts_with("6 movements: 3 confirmed, 2 contradicted")
    expect printed.contains("not counting +5.00 from the reservoir's level")
  })
}

test "the report says when it followed the rows, and not the times" with scenarios {
  notice = "the order of the rows fits the river better"
  with_tool(() => {
    expect not run_command(files).stdout.contains(notice)
    write_file("gauge", flows([(0, 10), (4, 30), (10, 20), (14, 40)]))
    write_file("log", "{log}2026-05-04 01:00,A,4\n")
    result = run_command("{files} --travel 1h")
    expect result.stdout.contains(notice) and result.stdout.contains("a.m. and p.m. mixed up")
  })
}

test "a file with no rows contradicts nothing" with scenarios {
  name = each("log", "tables", "levels", "gauge")
  travel = each("", " --travel 1h")
  with_tool(() => {
    write_file(name, "time,gate,opening,level,flow\n")
    expect run_command(files + travel).stdout.contains(": 0 confirmed, 0 contradicted")
  })
}

test "a length of time may be nothing, or absurdly long" with scenarios {
  option = each("side-travel", "travel", "max-travel", "time-tolerance", "window", "allow-gap")
  length = each("0s", "2000000h")
  with_tool(() => {
    write_file("side", flows([(0, 1)]))
    expect run_command("{files} --side side --{option} {length}").stdout.starts_with("4 movements")
  })
}

fn refusal(message: Str) -> CommandResult {
  CommandResult { exit_code: 2, stderr: "gatelog: {message}\n" }
}

test "bad input is refused with its place, and exit code 2" with scenarios {
  with_tool(() => {
    expect run_command("{files} --side x") == refusal("x: no such file or folder")
    expect run_command("{files} --zone Mars")
      == refusal(`--zone: "Mars" isn't a zone such as Europe/Oslo`)
    expect run_command("{files} --flow-tolerance 100").exit_code == 2
    write_file("log", "{log}noon,A,1\n")
    expect run_command(files)
      == refusal(`log: line 7: "noon" isn't a time such as 2026-05-04 13:30`)
  })
}

test "the zone, the gap and the tolerances can be chosen" with scenarios {
  with_tool(() => {
    write_file("log", log.replace("03:00", "01:00Z"))
    expect run_command("{files} --zone Europe/Oslo").stdout.contains("3  2026-05-04 03:00")
    given = "{files} --travel 1h"
    expect run_command(given).stdout.contains("1h53m early  a miswritten time")
    expect run_command("{given} --max-shift 1h").stdout.contains("clock mistakes: none")
    expect run_command("{given} --time-tolerance 2h").exit_code == 0

    write_file("log", "{log}2026-05-04 15:00,A,4\n")
    write_file("gauge", flows([(0, 7), (4, 21), (10, 14), (16, 28), (20, -1), (21, 28)]))
    expect run_command(files).stdout.contains("70%  persistently passes less than expected")
    expect run_command("{files} --flow-tolerance 30").exit_code == 1
    expect run_command("{files} --flow-tolerance 30 --gate-tolerance 30").exit_code == 0
    expect run_command("{files} --allow-gap 75m").stdout.contains("stream's gauge: none")
  })
}

// The tests of stuck and coarse gauges give flows in hundredths, one for each quarter of an hour. A
// flow of -1 is left blank.
fn time_of(quarter: Int) -> Text {
  day = (1 + quarter / 96).zero_pad(2)
  "2026-03-{day} {(quarter % 96 / 4).zero_pad(2)}:{(quarter % 4 * 15).zero_pad(2)}"
}

fn write_flows(name: Str, hundredths: [Int], column: Str = "flow") {
  var text = "time,{column}\n"
  for quarter, flow in hundredths {
    cell: Text = if flow < 0 { "" } else { "{flow / 100}.{(flow % 100).zero_pad(2)}" }
    text.add("{time_of(quarter)},{cell}\n")
  }

  write_file(name, text)
}

// The gate starts at 1, and passes 20 for each unit of opening. A move is an hour and an opening.
fn write_dam(moves: [(Int, Int)]) {
  write_file("tables", "gate,opening,level,flow\nA,0,100,0\nA,0,110,0\nA,3,100,60\nA,3,110,60\n")
  write_file("levels", "time,level\n2026-03-01 00:00,105\n2026-03-31 00:00,105\n")
  rows = moves.map(((hours, opening)) => "{time_of(4 * hours)},A,{opening}\n")
  write_file("log", "time,gate,opening\n{time_of(0)},A,1\n{rows.join("")}")
}

const reports = embed "reports/"

fn saved_report(name: Str, code: u8 = 0) -> CommandResult {
  saved = reports.first_where(it => it.0 == "{name}.txt") else panic("there's no such report")
  CommandResult { exit_code: code, stdout: saved.1.utf8_lossy() }
}

// "25.4x3" is three readings of 25.4.
fn spelled(spells: Str) -> List<Int> {
  spells.words().list().flat_map(spell => {
    (flow, some(count)) = spell.cut('x') else panic("a spell has an x")
    hundredths = (parse_amount(flow) else panic("it's a flow")) * 100 / unit
    List.filled(count.to_int() else panic("it's a count"), hundredths)
  })
}

// Each row of the log and of the releases is given without its date, which is the first of March.
fn write_releases(entries: [Str], rows: [Str], gauge: Str) {
  write_dam([])
  logged = entries.map(entry => "2026-03-01 {entry}\n").join("")
  write_file("log", "time,gate,opening\n{time_of(0)},A,1\n{logged}")
  metered = rows.map(row => "2026-03-01 {row}\n").join("")
  write_file("releases.csv", "time,outlet,flow\n2026-02-28 18:00,Turbine,0\n{metered}")
  write_flows("gauge", spelled(gauge))
}

const with_releases = "{files} --releases releases.csv --travel 1h"

// The gauge is read every ten minutes. Each entry begins with its day in March.
fn write_mistimed(entries: [Str], gauge: Str, releases: [Str] = []) {
  write_releases([], releases, "")
  rated = ["0,100,0", "0,110,0", "4,100,80", "4,110,80"].map(row => "A,{row}\nB,{row}\n")
  write_file("tables", "gate,opening,level,flow\n{rated.join("")}")
  logged = entries.map(entry => "2026-03-{entry}\n")
  write_file("log", "time,gate,opening\n{time_of(0)},A,1\n{logged.join("")}")
  var text = "time,flow\n"
  for i, hundredths in spelled(gauge) {
    text.add("2026-03-0{1 + i / 144} {(i % 144 / 6).zero_pad(2)}:{i % 6}0,{hundredths / 100}\n")
  }

  write_file("gauge", text)
}

// When the meter is blank, when it's back, and whether 06:35 is within 20 minutes of that time.
const meter_gaps: [(Str, Str, Bool); 4] = [
  ("06:55:00", "08:00", true),
  ("06:55:01", "08:00", false),
  ("06:00", "06:15:00", true),
  ("06:00", "06:14:59", false),
]

fn expect_forgiving(name: Str, entries: [Str], gauge: Str, limit: Str, code: u8) {
  with_tool(() => {
    write_mistimed(entries, gauge)
    expect run_command("{files} --travel 1h --forgive {limit}") == saved_report(name, code)
  })
}

test "a forgiven entry is confirmed and measured where it arrived, and is still listed"
    with scenarios {
  limit = each("40m", "1h", "2000000h")
  expect_forgiving("forgiven", ["01 04:05,A,2", "01 10:05,A,1"], "50x31 70x30 50x30", limit, 0)
}

test "a mistake is forgiven up to the limit plus the time tolerance, and no further"
    with scenarios {
  entries = ["01 03:45,A,2", "01 14:26,A,0.5"]
  expect_forgiving("forgiven_to_limit", entries, "50x43 70x36 40x36", "2h", 1)
}

test "forgiving hides no false entry, and no unmatched step" with scenarios {
  entries = ["01 05:05,A,2", "01 16:05,A,3"]
  expect_forgiving("forgiven_and_false", entries, "50x31 70x36 35x54", "1h", 1)
}

test "nor does it hide a suspect gate" with scenarios {
  entries = ["01 04:05,A,2", "01 09:05,A,1", "01 14:05,A,2"]
  expect_forgiving("forgiven_weak_gate", entries, "50x37 67x30 50x30 67x18", "1h", 1)
}

test "nor does it widen the search" with scenarios {
  entries = ["01 03:05,A,2", "02 01:05,A,0.5"]
  expect_forgiving("forgiven_half_day", entries, "50x97 70x30 40x48", "12h", 1)
}

test "a whole group is forgiven together" with scenarios {
  entries = ["01 00:00,B,1", "01 06:05,A,2", "01 06:05,B,1.5"]
  expect_forgiving("forgiven_group", entries, "50x37 80x30", "1h", 0)
}

// The files have one clock mistake, within the limit. If it isn't forgiven, nothing may change.
fn is_forgiven() -> Bool {
  (strict, lenient) = (run_command(with_releases), run_command("{with_releases} --forgive 3h"))
  expect strict.stdout.contains("Likely clock mistakes:\n") and strict.exit_code == 1
  if lenient == strict { return false }
  expect lenient.stdout.contains("confirmed: logged") and lenient.exit_code == 0
  true
}

test "a part of a group isn't forgiven, since a group has one verdict" with scenarios {
  gauge = each("50x31 70x12 80x30", "50x31 60x12 80x30")
  with_tool(() => {
    write_mistimed(["01 00:00,B,1", "01 06:05,A,2", "01 06:05,B,1.5"], gauge)
    expect not is_forgiven()
  })
}

test "entries beside a release are forgiven, and each part is measured at its own time"
    with scenarios {
  entries: List<Str> = each(["01 06:05,A,2"], ["01 06:05,A,1.5", "01 06:05,A,2"])
  with_tool(() => {
    write_mistimed(entries, "50x31 70x12 100x30", ["06:00,Turbine,30"])
    expect is_forgiven()
    printed = run_command("{with_releases} --forgive 2h").stdout
    expect printed.count("group 1  confirmed: logged 2h late\n") == entries.size
    expect printed.contains("match the river: none") and printed.ends_with("+50.0     +50.0\n")
  })
}

test "--forgive is refused as any other length of time is" with scenarios {
  length = each("soon", "-1h", "1", "1h --forgive 2h")
  with_tool(() => {
    result = run_command("{files} --forgive {length}")
    other = run_command("{files} --forgive {length}".replace("forgive", "travel"))
    expect result.stderr.contains("--forgive")
    expect result
      == CommandResult { exit_code: 2, stderr: other.stderr.replace("travel", "forgive") }
  })
}

test "a mistake isn't forgiven if the gauge was out at the time that the river says"
    with scenarios {
  (gauge, is_seen) = each(
    ("50x25 -1x12 70x50", false),
    ("50x31 -1x1 70x50", false),
    // The change was under way as a long outage ended.
    ("50x10 -1x19 50x1 53x1 56x1 59x1 62x1 65x1 68x1 70x50", false),
    ("50x15 -1x6 50x10 70x50", true),
  )
  with_tool(() => {
    write_mistimed(["01 07:00,A,2"], gauge)
    expect is_forgiven() == is_seen
  })
}

test "nor is it if an outlet's flow was unknown then" with scenarios {
  (blank, number, is_near) = each(meter_gaps)
  with_tool(() => {
    write_mistimed(["01 04:05,A,2"], "50x46 70x27", ["{blank},Turbine,", "{number},Turbine,0"])
    expect is_forgiven() == not is_near
  })
}

test "nor if either was so between its stages" with scenarios {
  (between, flow, is_seen) =
    each(("70x8", "0", true), ("70x8", "", false), ("70x4 -1x1 70x3", "0", false))
  with_tool(() => {
    write_mistimed(["01 04:05,A,2", "01 05:20,A,3"], "50x46 {between} 90x30", [
      "07:10,Turbine,{flow}",
      "07:15,Turbine,0",
    ])
    expect is_forgiven() == is_seen
  })
}

test "beside a release, the two changes together have to agree with the total" with scenarios {
  // The gate gives 23 for its 20. The allowance is 10, and the turbine is 7 or 8 over.
  (flow, agrees) = each((110, true), (111, false))
  with_tool(() => {
    write_mistimed(["01 06:05,A,2"], "50x31 73x12 {flow}x30", ["06:00,Turbine,30"])
    expect is_forgiven() == agrees
  })
}

test "and they mustn't agree with the release alone" with scenarios {
  // The allowance is 18 beside a release of 70, and 12 beside one of 40.
  (released, gauge, stands_out) =
    each((70, "70x12 139x30", true), (70, "70x12 138x30", false), (40, "67x12 100x30", false))
  with_tool(() => {
    write_mistimed(["01 06:05,A,2"], "50x31 {gauge}", ["06:00,Turbine,{released}"])
    expect is_forgiven() == stands_out
  })
}

// The reservoir rises in the half hour from this hour, which adds 20 to gate B's flow.
fn write_filling(hours: Str) {
  rated = "A,0,100,0\nA,0,110,0\nA,4,100,80\nA,4,110,80\nB,1,100,20\nB,1,110,40\n"
  write_file("tables", "gate,opening,level,flow\n{rated}")
  levels = ["01 00:00,100", "01 {hours}:00,100", "01 {hours}:30,110", "02 00:00,110"]
  write_file("levels", "time,level\n{levels.map(row => "2026-03-{row}\n").join("")}")
}

const two_stages: [Str; 3] = ["01 00:00,B,1", "01 06:00,A,1.5", "01 06:30,A,2"]

test "a change that the reservoir made doesn't get a group forgiven" with scenarios {
  (hours, is_by_gate) = each(("04", false), ("12", true))
  with_tool(() => {
    write_mistimed(two_stages, "50x31 57x1 63x1 70x40")
    write_filling(hours)
    expect is_forgiven() == is_by_gate
  })
}

test "what the reservoir did at the logged time isn't mentioned, once that's forgiven"
    with scenarios {
  with_tool(() => {
    write_mistimed(two_stages, "50x31 57x1 63x1 70x10 77x1 83x1 90x30")
    write_filling("06")
    expect run_command(with_releases).stdout.contains("not counting +20.0 from the reservoir")
    expect run_command("{with_releases} --forgive 2h").stdout.ends_with("+20.0     +20.0\n")
  })
}

fn at_minute(minutes: Int) -> Text {
  day = (1 + minutes / 1440).zero_pad(2)
  "2026-03-{day} {(minutes % 1440 / 60).zero_pad(2)}:{(minutes % 60).zero_pad(2)}"
}

// Each entry is a minute and an opening, and the gauge is read at the minutes in `readings`.
fn write_minutes(entries: [(Int, Int)], readings: [Int], flow_at: fn(Int) -> F64) {
  write_dam([])
  write_file("tables", "gate,opening,level,flow\nA,0,105,0\nA,10,105,200\n")
  logged = entries.map(((minutes, opening)) => "{at_minute(minutes)},A,{opening}\n")
  write_file("log", "time,gate,opening\n{logged.join("")}")
  rows = readings.map(minutes => "{at_minute(minutes)},{flow_at(minutes).to_fixed(2)}\n")
  write_file("gauge", "time,flow\n{rows.join("")}")
}

// What the moves have added to the river. `share` is how much of one has passed after so long.
fn added_by(moves: [(Int, Int)], minutes: Int, share: fn(F64) -> F64) -> F64 {
  List
    .filled_by(moves.size - 1, i => {
      20.0 * F64(moves[i + 1].1 - moves[i].1) * share(F64(minutes - moves[i + 1].0))
    })
    .sum()
}

fn ramp(minutes: F64, start: F64, end: F64) -> F64 {
  ((minutes - start) / (end - start)).clamp(0.0, 1.0)
}

test "a mistake isn't forgiven if its entry would be contradicted at the right time too"
    with scenarios {
  (drift, agrees) = each((1.0, true), (3.0, false))
  with_tool(() => {
    write_minutes([(0, 1), (480, 2)], List.filled_by(200, i => 5 * i), minutes => {
      50.0 + 22.0 * ramp(F64(minutes), 415.0, 425.0) + drift * ramp(F64(minutes), 360.0, 480.0)
    })

    result = run_command("{files} --travel 1h --time-tolerance 1h --min-step 2 --forgive 2h")
    expect result.stdout.contains("2h late") and (result.exit_code == 0) == agrees
  })
}
