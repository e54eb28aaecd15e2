// These tests run the real main on a simulated machine, with variations of one day's records. Those
// in scenes/ do so for each of the special rules.
import server/scenarios { CommandResult, run_command, write_file }
import ./scenes/records { Records, evenly, file_of, sampled }

// Each file is a name and its text.
pub fn run_main(arguments: Str, files: [(Str, Str)]) -> CommandResult {
  var result = CommandResult {}
  scenarios.run(main, autostart: false, () => {
    for (name, text) in files { write_file(name, text) }
    result = run_command(arguments)
  })

  result
}

const log = """
  time,gate,opening
  2026-05-04 00:00,A,1
  2026-05-04 03:00,A,3
  2026-05-04 06:00,A,3
  2026-05-04 09:00,A,2.5
  2026-05-04 09:10,A,2

  """

const fourth_of_may = 64 * 24 * 60

// A day of readings. Each flow holds from its hour on, and -1 is an outage.
fn flows(spells: [(Int, Int)]) -> Text {
  sampled(evenly(96, 15).map(minutes => fourth_of_may + minutes), minutes => {
    hours = (minutes - fourth_of_may) / 60
    F64(spells.last_where(it => it.0 <= hours)?.1 else panic("the first is at hour 0"))
  })
}

// The log is true, and the river does nothing else.
const true_day = Records {
  log,
  tables: "gate,opening,level,flow\nA,0,90,0\nA,0,110,0\nA,4,90,30\nA,4,110,50\n",
  levels: "time,level\n2026-05-04 00:00,100\n2026-05-05 00:00,100\n",
  gauge: flows([(0, 10), (4, 30), (10, 20)]),
}

// The same day, but with one more row in the log.
fn with_entry(row: Str) -> Records { Records { ..true_day, log: "{log}{row}\n" } }

test "a true log is reported in full, with exit code 0" with scenarios {
  expected = """
    4 movements: 3 confirmed, 0 contradicted, 1 impossible to check.
    1 other entry only repeats a gate's opening.
    The river is known from 2026-05-04 00:00 to 2026-05-04 23:45 (UTC).
    Travel time: 50m, estimated from 2 of 2 logged changes, give or take 20m.
    Movements less than 1h apart are judged as a group.

    Steps in the river that match nothing in the log: none

    Likely clock mistakes: none

    Gates against their tables:
      Gate  Changes  Of expected  Finding
      A           2         100%  too few changes were measured to say

    Outages of the gauge or the side stream's gauge: none

    Movements:
      Line  Time              Gate  Opening   Expected  Measured  Verdict
         2  2026-05-04 00:00  A     ? -> 1           ?         ?  impossible to check: the gate's earlier opening isn't logged
         3  2026-05-04 03:00  A     1 -> 3       +20.0     +20.0  confirmed
         5  2026-05-04 09:00  A     3 -> 2.5     -5.00   group 1  confirmed
         6  2026-05-04 09:10  A     2.5 -> 2     -5.00   group 1  confirmed
            group 1 in all                       -10.0     -10.0

    """
  expect true_day.run() == CommandResult { stdout: expected }
}

test "a step is unlogged, unless the side stream explains it" with scenarios {
  records = Records { ..true_day, gauge: flows([(0, 10), (4, 30), (10, 20), (16, 28)]) }
  result = records.run()
  expect result.exit_code == 1
  expect result.stdout.contains("2026-05-04 15:52  2026-05-04 15:02   +8.00  an unlogged movement")
  with_side = Records { ..records, side: flows([(0, 0), (15, 8)]) }
  expect with_side.run("--side-travel 1h").exit_code == 0
  expect records.run("--min-step 8").exit_code == 0
}

test "a false entry is contradicted, but not in an outage or beyond the tables" with scenarios {
  (beyond, within) = (with_entry("2026-05-04 15:00,A,4.1"), with_entry("2026-05-04 15:00,A,4"))
  expect beyond.run().stdout.starts_with("5 movements: 3 confirmed, 0 contradicted, 2 imp")
  expect within.run().stdout.starts_with("5 movements: 3 confirmed, 1 contradicted, 1 imp")
  gauge = flows([(0, 10), (4, 30), (10, 20), (15, -1), (17, 20)])
  result = Records { ..within, gauge }.run()
  expect result.exit_code == 0
  expect result.stdout.contains("2026-05-04 14:45  2026-05-04 17:00  2h15m")
  expect result.stdout.contains("?  impossible to check: gauge readings are missing")
}

test "with no travel time the steps are listed, but the exit code is 0" with scenarios {
  result = Records { ..true_day, gauge: flows([(0, 10), (4, 30)]) }.run()
  expect result.stdout.contains("+20.0  unknown without a travel time") and result.exit_code == 0
}

test "a step beside an outage isn't called an unlogged movement" with scenarios {
  gauge = flows([(0, 10), (4, 30), (10, 20), (14, -1), (15, 20), (16, 28)])
    .replace("15:00,20.00", "15:00,")
  expect Records { ..true_day, gauge }.run().stdout
    .contains("+8.00  uncertain, as readings are missing beside it")
}

test "levels may be 48 hours apart, and no flow is estimated in a longer outage" with scenarios {
  (next, confirmed) = each(("00:00", 3), ("00:01", 0))
  times = ["03 22:00", "03 23:00", "04 00:00", "06 {next}"]
  levels = file_of("time,level", times.map(time => "2026-05-{time},100"))
  expect Records { ..true_day, levels }.run().stdout
    .starts_with("4 movements: {confirmed} confirmed, 0 contra")
}

test "a change that the reservoir made doesn't confirm a group, and is shown" with scenarios {
  levels = ["04 00:00,100", "04 15:00,100", "04 15:30,110", "05 00:00,110"]
  records = Records {
    ..true_day,
    levels: file_of("time,level", levels.map(row => "2026-05-{row}")),
    log: "{log}2026-05-04 15:00,A,2.001\n2026-05-04 15:30,A,2.4\n",
    gauge: flows([(0, 10), (4, 30), (10, 20), (16, 25)]),
  }

  printed = records.run().stdout
  expect printed.starts_with("6 movements: 3 confirmed, 2 contradicted")
  expect printed.contains("not counting +5.00 from the reservoir's level")
}

test "the report says when it followed the rows, and not the times" with scenarios {
  notice = "the order of the rows fits the river better"
  expect not true_day.run().stdout.contains(notice)
  gauge = flows([(0, 10), (4, 30), (10, 20), (14, 40)])
  printed = Records { ..with_entry("2026-05-04 01:00,A,4"), gauge }.run("--travel 1h").stdout
  expect printed.contains(notice) and printed.contains("a.m. and p.m. mixed up")
}

test "a file with no rows contradicts nothing" with scenarios {
  empty = "time,gate,opening,level,flow\n"
  records = each(
    Records { ..true_day, log: empty },
    Records { ..true_day, tables: empty },
    Records { ..true_day, levels: empty },
    Records { ..true_day, gauge: empty },
  )
  expect records.run(each("", "--travel 1h")).stdout.contains(": 0 confirmed, 0 contradicted")
}

test "a length of time may be nothing, or absurdly long" with scenarios {
  option = each("side-travel", "travel", "max-travel", "time-tolerance", "window", "allow-gap")
  length = each("0s", "2000000h")
  records = Records { ..true_day, side: flows([(0, 1)]) }
  expect records.run("--{option} {length}").stdout.starts_with("4 movements")
}

fn refusal(message: Str) -> CommandResult {
  CommandResult { exit_code: 2, stderr: "gatelog: {message}\n" }
}

test "bad input is refused with its place, and exit code 2" with scenarios {
  expect true_day.run("--side x") == refusal("x: no such file or folder")
  expect true_day.run("--zone Mars") == refusal(`--zone: "Mars" isn't a zone such as Europe/Oslo`)
  expect true_day.run("--flow-tolerance 100").exit_code == 2
  expect with_entry("noon,A,1").run()
    == refusal(`log: line 7: "noon" isn't a time such as 2026-05-04 13:30`)
}

test "the zone, the largest shift and the time tolerance can be chosen" with scenarios {
  records = Records { ..true_day, log: log.replace("03:00", "01:00Z") }
  expect records.run("--zone Europe/Oslo").stdout.contains("3  2026-05-04 03:00")
  expect records.run("--travel 1h").stdout.contains("1h53m early  a miswritten time")
  expect records.run("--travel 1h --max-shift 1h").stdout.contains("clock mistakes: none")
  expect records.run("--travel 1h --time-tolerance 2h").exit_code == 0
}

test "the flow tolerance, the gate tolerance and the allowed gap can be chosen" with scenarios {
  gauge = flows([(0, 7), (4, 21), (10, 14), (16, 28), (20, -1), (21, 28)])
  records = Records { ..with_entry("2026-05-04 15:00,A,4"), gauge }
  expect records.run().stdout.contains("70%  persistently passes less than expected")
  expect records.run("--flow-tolerance 30").exit_code == 1
  expect records.run("--flow-tolerance 30 --gate-tolerance 30").exit_code == 0
  expect records.run("--allow-gap 75m").stdout.contains("stream's gauge: none")
}
