// Clock mistakes that --forgive counts as confirmed, and those that it mustn't.
import server/scenarios { CommandResult }
import ./clock_mistakes { meter_gaps, mistimed }
import ./curves { ramp }
import ./records { Records, evenly, file_of, log_of, releases_of, sampled, saved_report }

test "a forgiven entry is confirmed and measured where it arrived, and is still listed"
    with scenarios {
  limit = each("40m", "1h", "2000000h")
  records = mistimed(["04:05,A,2", "10:05,A,1"], "50x31 70x30 50x30")
  expect records.run("--travel 1h --forgive {limit}") == saved_report("forgiven")
}

test "a mistake is forgiven up to the limit plus the time tolerance, and no further"
    with scenarios {
  records = mistimed(["03:45,A,2", "14:26,A,0.5"], "50x43 70x36 40x36")
  expect records.run("--travel 1h --forgive 2h") == saved_report("forgiven_to_limit", 1)
}

test "forgiving hides no false entry, and no unmatched step" with scenarios {
  records = mistimed(["05:05,A,2", "16:05,A,3"], "50x31 70x36 35x54")
  expect records.run("--travel 1h --forgive 1h") == saved_report("forgiven_and_false", 1)
}

test "forgiving hides no suspect gate" with scenarios {
  records = mistimed(["04:05,A,2", "09:05,A,1", "14:05,A,2"], "50x37 67x30 50x30 67x18")
  expect records.run("--travel 1h --forgive 1h") == saved_report("forgiven_weak_gate", 1)
}

test "forgiving doesn't widen the search for clock mistakes" with scenarios {
  records = mistimed(["03:05,A,2", "02 01:05,A,0.5"], "50x97 70x30 40x48")
  expect records.run("--travel 1h --forgive 12h") == saved_report("forgiven_half_day", 1)
}

const two_gates: List<Text> = ["00:00,B,1", "06:05,A,2", "06:05,B,1.5"]

test "a whole group is forgiven together" with scenarios {
  records = mistimed(two_gates, "50x37 80x30")
  expect records.run("--travel 1h --forgive 1h") == saved_report("forgiven_group")
}

test "--forgive is refused as any other length of time is" with scenarios {
  length = each("soon", "-1h", "1", "1h --forgive 2h")
  records = mistimed([], "50x10")
  result = records.run("--forgive {length}")
  other = records.run("--forgive {length}".replace("forgive", "travel"))
  expect result.stderr.contains("--forgive")
  expect result == CommandResult { exit_code: 2, stderr: other.stderr.replace("travel", "forgive") }
}

// The records have one clock mistake, within the limit. If it isn't forgiven, nothing may change.
fn is_forgiven(records: Records) -> Bool {
  metered = Records { ..records, releases: records.releases else releases_of([]) }
  (strict, lenient) = (metered.run("--travel 1h"), metered.run("--travel 1h --forgive 3h"))
  expect strict.stdout.contains("Likely clock mistakes:\n") and strict.exit_code == 1
  if lenient == strict { return false }
  expect lenient.stdout.contains("confirmed: logged") and lenient.exit_code == 0
  true
}

test "a part of a group isn't forgiven, since a group has one verdict" with scenarios {
  expect not is_forgiven(mistimed(two_gates, each("50x31 70x12 80x30", "50x31 60x12 80x30")))
}

test "entries beside a release are forgiven, and each part is measured at its own time"
    with scenarios {
  entries: List<Text> = each(["06:05,A,2"], ["06:05,A,1.5", "06:05,A,2"])
  records = mistimed(entries, "50x31 70x12 100x30", ["06:00,Turbine,30"])
  expect is_forgiven(records)
  printed = records.run("--travel 1h --forgive 2h").stdout
  expect printed.count("group 1  confirmed: logged 2h late\n") == entries.size
  expect printed.contains("match the river: none") and printed.ends_with("+50.0     +50.0\n")
}

test "a mistake isn't forgiven if the gauge was out at the time that the river says"
    with scenarios {
  (spells, is_seen) = each(
    ("50x25 -1x12 70x50", false),
    ("50x31 -1x1 70x50", false),
    // The change was under way as a long outage ended.
    ("50x10 -1x19 50x1 53x1 56x1 59x1 62x1 65x1 68x1 70x50", false),
    ("50x15 -1x6 50x10 70x50", true),
  )
  expect is_forgiven(mistimed(["07:00,A,2"], spells)) == is_seen
}

test "a mistake isn't forgiven if an outlet's flow was unknown at the time that the river says"
    with scenarios {
  (blank, number, is_near) = each(meter_gaps)
  records = mistimed(["04:05,A,2"], "50x46 70x27", ["{blank},Turbine,", "{number},Turbine,0"])
  expect is_forgiven(records) == not is_near
}

test "a mistake isn't forgiven if the gauge or a meter was out between its stages" with scenarios {
  (between, flow, is_seen) =
    each(("70x8", "0", true), ("70x8", "", false), ("70x4 -1x1 70x3", "0", false))
  rows: [Text; 2] = ["07:10,Turbine,{flow}", "07:15,Turbine,0"]
  expect is_forgiven(mistimed(["04:05,A,2", "05:20,A,3"], "50x46 {between} 90x30", rows)) == is_seen
}

test "a mistake beside a release is forgiven only if the two changes agree with the total"
    with scenarios {
  // The gate gives 23 for its 20. The allowance is 10, and the turbine is 7 or 8 over.
  (flow, agrees) = each((110, true), (111, false))
  records = mistimed(["06:05,A,2"], "50x31 73x12 {flow}x30", ["06:00,Turbine,30"])
  expect is_forgiven(records) == agrees
}

test "a mistake beside a release isn't forgiven if the two changes agree with the release alone"
    with scenarios {
  // The allowance is 18 beside a release of 70, and 12 beside one of 40.
  (released, spells, stands_out) =
    each((70, "70x12 139x30", true), (70, "70x12 138x30", false), (40, "67x12 100x30", false))
  records = mistimed(["06:05,A,2"], "50x31 {spells}", ["06:00,Turbine,{released}"])
  expect is_forgiven(records) == stands_out
}

// Gate A is logged as opened in two stages. The reservoir rises in the half hour from this hour,
// which adds 20 to gate B's flow.
fn stages_while_filling(hours: Str, spells: Str) -> Records {
  rated = "A,0,100,0\nA,0,110,0\nA,4,100,80\nA,4,110,80\nB,1,100,20\nB,1,110,40\n"
  levels: [Text; 4] = ["00:00,100", "{hours}:00,100", "{hours}:30,110", "02 00:00,110"]
  Records {
    ..mistimed(["00:00,B,1", "06:00,A,1.5", "06:30,A,2"], spells),
    tables: "gate,opening,level,flow\n{rated}",
    levels: file_of("time,level", levels),
    releases: releases_of([]),
  }
}

test "a change that the reservoir made doesn't get a group forgiven" with scenarios {
  (hours, is_by_gate) = each(("04", false), ("12", true))
  expect is_forgiven(stages_while_filling(hours, "50x31 57x1 63x1 70x40")) == is_by_gate
}

test "what the reservoir did at the logged time isn't mentioned, once that's forgiven"
    with scenarios {
  records = stages_while_filling("06", "50x31 57x1 63x1 70x10 77x1 83x1 90x30")
  expect records.run("--travel 1h").stdout.contains("not counting +20.0 from the reservoir")
  expect records.run("--travel 1h --forgive 2h").stdout.ends_with("+20.0     +20.0\n")
}

test "a mistake isn't forgiven if its entry would be contradicted at the right time too"
    with scenarios {
  (drift, agrees) = each((1.0, true), (3.0, false))
  gauge = sampled(evenly(200, 5), minutes => {
    50.0 + 22.0 * ramp(F64(minutes), 415.0, 425.0) + drift * ramp(F64(minutes), 360.0, 480.0)
  })

  records = Records { log: log_of(["08:00,A,2"]), gauge }
  result = records.run("--travel 1h --time-tolerance 1h --min-step 2 --forgive 2h")
  expect result.stdout.contains("2h late") and (result.exit_code == 0) == agrees
}
