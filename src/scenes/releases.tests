// Turbines and other metered outlets.
import server/scenarios { CommandResult }
import ./records { Records, file_of, log_of, quarter_hourly, releases_of, saved_report }

fn metered(entries: [Text], rows: [Text], spells: Str) -> Records {
  Records { log: log_of(entries), releases: releases_of(rows), gauge: quarter_hourly(spells) }
}

test "release changes are counted just before the line on the river's readings" with scenarios {
  (option, count) = each(("", 2), ("--release-step 1.5", 1))
  records = metered(["02:00,A,1"], ["04:00,Turbine,30", "05:00,Turbine,31.5"], "30x40")
  expect records.run("--travel 1h {option}").stdout
    .contains("a gate's opening.\nRelease changes: {count}.\nThe river is known")
}

test "an outlet with a logged gate's name is refused, and so is a negative step" with scenarios {
  records = metered(["08:00,A,2"], ["08:00,A,30"], "30x29 50x8 80x20")
  message = `releases: line 3: "A" is the name of a gate in the log`
  expect records.run("--travel 1h")
    == CommandResult { exit_code: 2, stderr: "gatelog: {message}\n" }
  expect Records { ..records, releases: none }.run("--release-step -1").exit_code == 2
}

test "a group lists its release changes by time, after any entries, and then by line"
    with scenarios {
  rows: [Text; 6] = [
    "01:00,Bypass,0", "08:00,Bypass,5", "08:00,Turbine,30",
    "07:50,Turbine,10", "14:00,Turbine,20", "14:10,Turbine,0",
  ]
  result = metered(["08:00,A,2"], rows, "30x37 85x24 55x20").run("--travel 1h")
  expect result.stdout.starts_with("2 movements: 1 confirmed, 0 contra") and result.exit_code == 0
  listed = result.stdout.lines().last_items(5).map(row => row.words().list().join(" "))
  expect listed == [
    "r6 2026-03-01 07:50 Turbine 0 -> 10 +10.0 group 1 release",
    "3 2026-03-01 08:00 A 1 -> 2 +20.0 group 1 confirmed",
    "r4 2026-03-01 08:00 Bypass 0 -> 5 +5.00 group 1 release",
    "r5 2026-03-01 08:00 Turbine 10 -> 30 +20.0 group 1 release",
    "group 1 in all +55.0 +55.0",
  ]
}

test "a release change that was due in an outage takes the change in it" with scenarios {
  (time, code) = each(("11:00", 0), ("22:00", 1))
  spells = each("25x41 -1x19 35x1 40x1 45x20", "25x47 -1x3 45x30")
  expect metered([], ["{time},Turbine,20"], spells).run("--travel 1h").exit_code == code
}

test "the log begins with its first entry, and not with a release change" with scenarios {
  records = Records {
    log: file_of("time,gate,opening", ["10:00,A,2"]),
    releases: releases_of(["02:00,Turbine,30"]),
    gauge: quarter_hourly("30x13 60x16 80x30"),
  }

  expect records.run("--travel 1h").stdout.contains("+20.0  a movement from before the log begins")
}

test "release changes take their steps, and help to estimate the travel time" with scenarios {
  rows: [Text; 7] = [
    "04:00,Turbine,40",
    "05:00,Turbine,40.3",
    "06:00,Turbine,39.6",
    "09:00,Turbine,15",
    "17:00,Turbine,45",
    "21:00,Bypass,2",
    "00:00+06:00,Bypass,2",
  ]
  records = metered(["13:00,A,2"], rows, "30x21 70x20 45x16 65x16 95x24")
  expect records.run() == saved_report("releases_alone")
}

test "an entry and a release change are judged by their total" with scenarios {
  records =
    metered(["04:00,A,2", "10:00,A,1"], ["04:00,Turbine,30", "10:00,Turbine,50"], "30x21 80x44")
  expect records.run("--travel 1h") == saved_report("with_release")
}

test "a release hides a small entry, and not a large false one" with scenarios {
  rows: [Text; 2] = ["04:00,Turbine,40", "10:00,Turbine,0"]
  records = metered(["04:00,A,1.25", "10:00,A,0.25"], rows, "30x21 70x24 30x20")
  expect records.run("--travel 1h") == saved_report("hidden_entry", 1)
}

test "releases that don't match the river are listed, and aren't clock mistakes" with scenarios {
  records = metered(["12:00,A,1.25"], ["04:00,Turbine,30", "12:00,Turbine,70"], "30x29 60x24 80x20")
  expect records.run("--travel 1h") == saved_report("wrong_releases", 1)
}

test "a release that doesn't match gives exit code 1, and its section needs a travel time"
    with scenarios {
  records = metered([], ["04:00,Turbine,30", "04:10,Turbine,40"], "30x60")
  result = records.run("--travel 1h")
  expect result.stdout.contains("r3  2026-03-01 04:00  Turbine     +40.0       0.0\n\n")
  expect result.stdout.contains("nothing in the log: none") and result.exit_code == 1
  untimed = records.run()
  expect not untimed.stdout.contains("Releases that") and untimed.exit_code == 0
}

test "a clock mistake moves an entry out of a release's group, and then it counts" with scenarios {
  records = metered(["08:00,A,2"], ["08:00,Turbine,30"], "30x29 50x8 80x20")
  expect records.run("--travel 1h") == saved_report("late_by_release", 1)
}

test "a weak turbine doesn't get the gate that moves with it blamed" with scenarios {
  rows: [Text; 5] = [
    "04:00,Turbine,30",
    "09:00,Turbine,0",
    "14:00,Turbine,30",
    "15:00,Turbine,31",
    "19:00,Turbine,29",
  ]
  records = metered(["04:00,A,2", "09:00,A,1", "14:00,A,2"], rows, "30x21 72x20 30x20 72x28")
  expect records.run("--travel 1h --release-step 1") == saved_report("weak_turbine")
}

const meter_out: List<Text> = ["06:00,Turbine,", "10:00,Turbine,30"]

test "nothing is checked while an outlet's flow is unknown, and a step then is uncertain"
    with scenarios {
  records = metered(["05:15,A,2", "11:00,A,1"], meter_out, "30x26 50x11 80x12 60x24")
  expect records.run("--travel 1h") == saved_report("unknown_outlet", 1)
}

const no_outlet_flow = "?  impossible to check: an outlet's flow isn't known\n"

test "a false entry is spared just if an outlet's flow is unknown less than the spacing from it"
    with scenarios {
  (time, code) = each(("04:45", 1), ("04:46", 0), ("08:00", 0), ("11:14", 0), ("11:15", 1))
  result = metered(["{time},A,2"], meter_out, "30x73").run("--travel 1h")
  expect result.stdout.contains("Movements less than 1h15m apart")
  expect result.exit_code == code and result.stdout.ends_with(no_outlet_flow) == (code == 0)
}

test "an outlet's flow is unknown before its first row, and after a last one that's blank"
    with scenarios {
  row = each("12:00,Bypass,0", "02:00,Turbine,Off")
  result = metered(["07:00,A,2"], [row], "30x33 50x40").run("--travel 1h")
  expect result.stdout.ends_with(no_outlet_flow) and result.exit_code == 0
}

test "gaps in the other files are named ahead of an outlet's" with scenarios {
  (opening, spells, reason) = each(
    (2, "30x36 -1x1 50x36", "gauge readings are missing"),
    (11, "30x73", "the opening or the level is beyond the gate's table"),
  )
  printed = metered(["08:00,A,{opening}"], meter_out, spells).run("--travel 1h").stdout
  expect printed.ends_with("?  impossible to check: {reason}\n")
}

test "a step is uncertain within the time tolerance of a meter's gap, but the gauge's comes first"
    with scenarios {
  // The step leaves the dam at 08:07:30.
  (blank, number, spells, cause) = each(
    ("08:27:30", "10:00", "30x37 60x36", "uncertain, as an outlet's flow isn't known"),
    ("08:27:31", "10:00", "30x37 60x36", "an unlogged movement"),
    ("06:00", "07:47:30", "30x37 60x36", "uncertain, as an outlet's flow isn't known"),
    ("06:00", "07:47:29", "30x37 60x36", "an unlogged movement"),
    ("06:00", "10:00", "30x36 -1x1 60x36", "uncertain, as readings are missing beside it"),
  )
  result = metered([], ["{blank},Turbine,-1", "{number},Turbine,0"], spells).run("--travel 1h")
  expect result.stdout.contains("+30.0  {cause}\n") and result.exit_code == 1
}
