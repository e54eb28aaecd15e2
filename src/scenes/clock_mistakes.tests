// Entries that were logged at the wrong time.
import server/scenarios
import ./curves { added_by, ramp }
import ./records {
  Records, evenly, file_of, log_by_minutes, log_of, readings, releases_of, sampled, saved_report,
  spelled, ten_minutely,
}

// The gauge is read every ten minutes. There's a file of releases only if it's given any rows.
pub fn mistimed(entries: [Text], spells: Str, rows: [Text] = []) -> Records {
  releases = if rows.is_empty() { none } else { some(releases_of(rows)) }
  Records { log: log_of(entries), gauge: ten_minutely(spells), releases }
}

test "an entry with the wrong date is found among other faults" with scenarios {
  flood = List.filled_by(29, i => 9200 + 200 * i)
  records = Records {
    log: file_of("time,gate,opening", ["04:00,A,1", "07:05,A,2", "02 10:05,A,4"]),
    gauge: readings(spelled("50x13 70x36 50x18 90x30") + flood + spelled("150x103"), wait: 10),
  }

  expect records.run("--travel 1h") == saved_report("wrong_date", 1)
}

test "entries that were on time aren't moved, to bring another within a limit" with scenarios {
  (name, option) = each(("early_beside_true", "--forgive"), ("too_early_to_find", "--max-shift"))
  entries: [Text; 4] = ["00:00,B,1", "09:05,B,2", "09:55,A,2", "10:55,A,1"]
  records = mistimed(entries, "50x66 70x6 50x6 70x19")
  expect records.run("--travel 1h {option} 2h") == saved_report(name, 1)
}

test "an entry isn't moved from a step that fits it, and not the release beside it" with scenarios {
  records = mistimed(["06:05,A,2"], "50x31 67x12 90x30", ["06:00,Turbine,30"])
  result = records.run("--travel 1h --forgive 3h")
  expect result.stdout.contains("clock mistakes: none") and result.exit_code == 1
}

test "two openings that are both an hour late don't take each other's steps" with scenarios {
  records = mistimed(["09:55,A,2", "11:35,A,3"], "50x60 70x10 90x27")
  expect records.run("--travel 1h --forgive 1h") == saved_report("both_late")
}

test "a false entry doesn't take the step of one that's as late as the rest" with scenarios {
  entries: [Text; 6] = [
    "00:00,B,1", "03:55,A,2", "07:55,A,1", "10:00,B,2", "11:55,A,2", "15:55,A,1",
  ]
  records = mistimed(entries, "50x24 70x24 50x24 70x24 50x25")
  expect records.run("--travel 1h --forgive 1h") == saved_report("false_among_late", 1)
}

test "a late clock doesn't get a sound gate blamed on a river that stores water" with scenarios {
  moves = List.filled_by(9, i => (720 * i, 1 + i % 2))
  entries = moves.map(((minutes, opening)) => (minutes + 60 * Int(minutes >= 3600), opening))
  gauge = sampled(evenly(433, 15), minutes => {
    200.0 + added_by(moves, minutes, since => max(1.0 - (1.0 - since / 60.0).exp(), 0.0))
  })

  records = Records { log: log_by_minutes(entries), gauge }
  expect records.run("--travel 1h32m --forgive 1h") == saved_report("late_clock")
  expect records.run("--travel 1h32m").stdout.contains("96%  no persistent discrepancy")
}

test "a mistimed entry counts for its gate at the level when it was really made" with scenarios {
  moves = List.filled_by(5, i => (1440 * i + 60 * Int(i > 0), 1 + i % 2))
  entries = moves.map(((minutes, opening)) => (minutes + 720 * Int(minutes > 0), opening))
  records = Records {
    log: log_by_minutes(entries),
    tables: "gate,opening,level,flow\nA,0,100,0\nA,0,110,0\nA,2,100,40\nA,2,110,48\n",
    levels: readings(List.filled_by(12, i => [10_000, 11_000][i % 2]), wait: 720, column: "level"),
    gauge: sampled(evenly(720, 10), minutes => {
      50.0 + added_by(moves, minutes, since => ramp(since, 55.0, 65.0))
    }),
  }

  printed = records.run("--travel 1h").stdout
  expect printed.count("12h late") == 4 and printed.contains("98%  no persistent discrepancy")
}

test "a step from a gap in a meter's rows may explain a mistake, which says nothing of the gate"
    with scenarios {
  records = mistimed(["04:05,A,2"], "50x46 70x27", ["06:00,Turbine,", "08:00,Turbine,20"])
  expect records.run("--travel 1h") == saved_report("early_or_turbine", 1)
}

// When the meter is blank, when it's back, and whether 06:35 is within 20 minutes of that time.
pub const meter_gaps: [(Str, Str, Bool); 4] = [
  ("06:55:00", "08:00", true),
  ("06:55:01", "08:00", false),
  ("06:00", "06:15:00", true),
  ("06:00", "06:14:59", false),
]

test "a step is from a meter's gap if it left the dam then, give or take the time tolerance"
    with scenarios {
  (blank, number, is_near) = each(meter_gaps)
  records = mistimed(["04:05,A,2"], "50x46 70x27", ["{blank},Turbine,", "{number},Turbine,0"])
  printed = records.run("--travel 1h").stdout
  expect printed.contains("2h30m early") and printed.contains("  A           {Int(not is_near)} ")
}

test "one step from a meter's gap keeps all of a mistake's entries from counting for their gate"
    with scenarios {
  (flow, changes) = each(("0", 1), ("", 0))
  records = mistimed(["04:05,A,2", "05:20,A,3"], "50x46 70x8 90x30", ["08:00,Turbine,{flow}"])
  printed = records.run("--travel 1h").stdout
  expect printed.contains("3,4  2026") and printed.contains("  A           {changes} ")
}

test "four starts and stops of an unmetered turbine don't get a gate blamed" with scenarios {
  entries: [Text; 4] = ["02:05,A,2", "07:05,A,1", "12:05,A,2", "17:05,A,1"]
  rows = ["04", "09", "14", "19"].flat_map(hours => ["{hours}:00,Turbine,", "{hours}:30,Turbine,0"])
  spells = "50x31 67x30 50x30 67x30 50x20"
  expect mistimed(entries, spells)
    .run("--travel 1h").stdout
    .contains("85%  persistently passes less")
  printed = mistimed(entries, spells, rows).run("--travel 1h").stdout
  expect printed.count("2h early") == 4 and not printed.contains("persistently")
}
