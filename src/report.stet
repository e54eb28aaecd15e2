// Puts an audit into words.
import unicode { Align }
import zone { Zone }
import ./audit { Audit }
import ./clocks { Mistake }
import ./gates { Comparison, GateRecord, least_comparisons, usual_percent }
import ./movements { Movement }
import ./pairing { Finding }
import ./pardons { Pardon, Pardons }
import ./periods { instant }
import ./releases { Releases, is_any_unknown }
import ./river { River, slow_window }
import ./steps { Step }
import ./units { Seconds, show_change, show_duration, show_exact }
import ./verdict { Verdict }

// `is_widened` says that the window was chosen for a slow river.
pub fn report(
  audit: Audit,
  river: River,
  local: Zone,
  is_widened: Bool = false,
  releases: Releases? = none,
  pardons: Pardons = Map(),
) -> Text {
  var parts: List<Text> = [summary(audit, pardons, river, releases, local)]
  if is_widened {
    parts[0].add("Changes pass the gauge slowly, so --window is {show_duration(slow_window)}.\n")
  }

  steps = unmatched(audit, river, releases, local)
  parts.push(section("Steps in the river that match nothing in the log", steps))

  // With no travel time nobody looked for these, so it would be wrong to say that there are none.
  if audit.travel is :known(_) {
    parts.push(section("Likely clock mistakes", clock_mistakes(audit.mistakes(), local)))
    parts.push(section("Gates against their tables", gates(audit.gates, local)))
    if releases is not none {
      rows = mismatched_releases(audit.findings, local)
      parts.push(section("Releases that don't match the river", rows))
    }
  }

  parts.push(section("Outages of the gauge or the side stream's gauge", outages(river, local)))
  parts.push(section("Movements", movements(audit.findings, pardons, local)))
  parts.join("\n")
}

fn section(title: Str, body: Str) -> Text {
  if body.is_empty() { return "{title}: none\n" }
  var text = "{title}:\n"
  for line in body.lines() { text.add("  {line.trim_end()}\n") }
  text
}

// A table with no rows is left out, headings and all.
fn table_of(headings: List<Text>, take rows: List<List<Text>>, alignments: [Align] = []) -> Text {
  if rows.is_empty() { return "" }
  rows.insert(0, headings)
  unicode.format_table(rows, alignments)
}

fn show_time(time: Seconds, local: Zone) -> Text {
  moment = Moment.checked_from_seconds(time) else return "(beyond the calendar)"
  local.format("%F %H:%M", moment)
}

fn summary(audit: Audit, pardons: Pardons, river: River, releases: Releases?, local: Zone) -> Text {
  var verdicts = List<Verdict>()
  for position, finding in audit.findings {
    verdict: Verdict = if pardons.has(position) { :confirmed } else { finding.entry_verdict() }
    verdicts.grow_by(finding.group.logged().size, verdict)
  }

  confirmed = verdicts.count(verdict => verdict is :confirmed).with_commas()
  contradicted = verdicts.count(verdict => verdict is :contradicted(_)).with_commas()
  uncheckable = verdicts.count(verdict => verdict is :uncheckable(_)).with_commas()
  var text = "{verdicts.size.with_noun("movement", "movements")}: {confirmed} confirmed, "
  text.add("{contradicted} contradicted, {uncheckable} impossible to check.\n")
  if not audit.repeats.is_empty() {
    others = audit.repeats.size.with_noun("other entry only repeats", "other entries only repeat")
    text.add("{others} a gate's opening.\n")
  }

  if audit.follows_rows {
    text.add(
      "Some logged times are out of order, and the order of the rows fits the river better.\n"
    )
  }

  if releases is some(metered) {
    text.add("Release changes: {metered.changes.size.with_commas()}.\n")
  }

  points = river.flow.readings.points[..]
  if points.first() is some(first) and points.last() is some(last) {
    text.add("The river is known from {show_time(first.x, local)} to {show_time(last.x, local)}")
    text.add(" ({local.name() else "UTC"}).\n")
  } else {
    text.add("The river has no readings that can be used.\n")
  }

  text + travel(audit)
}

fn travel(audit: Audit) -> Text {
  match audit.travel {
    :unknown(why) =>
      "Travel time: unknown, as {why.reason}.\nNothing can be paired without it. Give --travel.\n"
    :known(timing) => {
      source = match timing.source {
        :given => "as given"
        :estimated(agreeing, watched) => "estimated from {agreeing} of {watched} logged changes"
      }

      "Travel time: {show_duration(timing.travel)}, {source}, give or take "
        + "{show_duration(timing.time_tolerance)}.\n"
        + "Movements less than {show_duration(audit.spacing)} apart are judged as a group.\n"
    }
  }
}

fn unmatched(audit: Audit, river: River, releases: Releases?, local: Zone) -> Text {
  first_entry = audit.findings.flat_map(finding => finding.group.logged()).first()?.entry.time
  var rows = List<List<Text>>()
  for step in audit.unmatched {
    at_dam: Text = if audit.travel is :known(timing) {
      show_time(step.time - timing.travel, local)
    } else {
      "?"
    }

    rows.push([
      show_time(step.time, local),
      at_dam,
      show_change(step.size),
      likely_cause(step, audit, river, releases, first_entry),
    ])
  }

  table_of(["At the gauge", "At the dam", "Change", "What it may be"], rows, [:left, :left, :right])
}

fn likely_cause(
  step: Step,
  audit: Audit,
  river: River,
  releases: Releases?,
  first_entry: Seconds?,
) -> Text {
  :known(timing) = audit.travel else return "unknown without a travel time"
  around = step.extent.widened(river.window())
  if not river.flow.covers(around) { return "uncertain, as readings are missing beside it" }
  left = step.time - timing.travel
  if is_any_unknown(releases, instant(left), timing.time_tolerance) {
    return "uncertain, as an outlet's flow isn't known"
  }

  if step.rise > timing.rise + audit.spacing {
    return "natural, or several movements, as it took {show_duration(step.rise)}"
  }

  if first_entry is some(start) and left < start { return "a movement from before the log begins" }

  if step.size.abs() <= 2 * river.threshold(step.extent) {
    return "noise, or a small unlogged movement"
  }

  "an unlogged movement"
}

fn show_shift(mistake: Mistake) -> Text {
  "{show_duration(mistake.shift.abs())} {if mistake.shift > 0 { "late" } else { "early" }}"
}

fn clock_mistakes(mistakes: [Mistake], local: Zone) -> Text {
  var rows = List<List<Text>>()
  for mistake in mistakes {
    logged = mistake.group.start()
    rows.push([
      mistake.group.movements.map(movement => "{movement.entry.line}").join(","),
      show_time(logged, local),
      show_time(logged - mistake.shift, local),
      show_shift(mistake),
      mistake.slip?.hint else "a miswritten time",
    ])
  }

  table_of(["Line", "Logged at", "River says", "Entry is", "What it may be"], rows, [:right])
}

fn gates(records: [GateRecord], local: Zone) -> Text {
  var rows = List<List<Text>>()
  for record in records {
    if record.gates.size > 1 and record.discrepancy is none { continue }
    rows.push([
      record.gates.join(" + "),
      "{record.comparisons.size}",
      show_share(record.comparisons),
      standing(record, local),
    ])
  }

  table_of(["Gate", "Changes", "Of expected", "Finding"], rows, [:left, :right, :right])
}

fn show_share(comparisons: [Comparison]) -> Text {
  if usual_percent(comparisons) is some(percent) { "{percent}%" } else { "?" }
}

fn standing(record: GateRecord, local: Zone) -> Text {
  if record.comparisons.size < least_comparisons { return "too few changes were measured to say" }
  found = record.discrepancy else return "no persistent discrepancy"
  text = "persistently passes {found.way.name} than expected"
  if found.evidence.size == record.comparisons.size { return text }
  (first, last) = (found.evidence[0], found.evidence[found.evidence.size - 1])
  "{text}: {show_share(found.evidence)} from {show_time(first.time, local)} to {show_time(last.time, local)}"
}

// The groups whose total is contradicted, though none of their gate entries is.
fn mismatched_releases(findings: [Finding], local: Zone) -> Text {
  var rows = List<List<Text>>()
  for finding in findings {
    if not (finding.verdict is :contradicted(_) and finding.is_hidden) { continue }
    first =
      finding.group.movements.first_where(it => it.is_release) else panic("a release hid them")
    forecast = finding.group.forecast() else panic("what's contradicted has a forecast")
    measured = finding.measured else panic("what's contradicted was measured")
    rows.push([
      show_line(first),
      show_time(first.entry.time, local),
      first.entry.gate,
      show_change(forecast.change),
      show_change(measured),
    ])
  }

  alignments: [Align; 5] = [:right, :left, :left, :right, :right]
  table_of(["Line", "Time", "Outlet", "Expected", "Measured"], rows, alignments)
}

fn outages(river: River, local: Zone) -> Text {
  var rows = List<List<Text>>()
  for outage in river.flow.outages() {
    length = show_duration(outage.end - outage.start)
    rows.push([show_time(outage.start, local), show_time(outage.end, local), length])
  }

  table_of(["From", "To", "Length"], rows)
}

fn show_verdict(verdict: Verdict) -> Text {
  match verdict {
    :confirmed => "confirmed"
    :contradicted(:no_change) => "contradicted: the river didn't change then"
    :contradicted(:wrong_way) => "contradicted: the river went the other way"
    :contradicted(:too_little) => "contradicted: the river changed by less"
    :contradicted(:too_much) => "contradicted: the river changed by more"
    :uncheckable(:no_forecast(why)) => "impossible to check: {why.reason}"
    :uncheckable(:no_travel_time) => "impossible to check: the travel time is unknown"
    :uncheckable(:outage) => "impossible to check: gauge readings are missing"
    :uncheckable(:too_small) => "impossible to check: the net change is too small to see"
    :uncheckable(:unsteady) => "impossible to check: the river was changing anyway"
    :uncheckable(:hidden) => "impossible to check: a release hides it"
    :uncheckable(:unknown_outlet) => "impossible to check: an outlet's flow isn't known"
  }
}

fn show_line(movement: Movement) -> Text {
  if movement.is_release { "r{movement.entry.line}" } else { "{movement.entry.line}" }
}

fn movement_cells(movement: Movement, local: Zone) -> List<Text> {
  entry = movement.entry
  previous: Text = if movement.previous is some(opening) { show_exact(opening) } else { "?" }
  expected: Text = if movement.expected is :change(size) { show_change(size) } else { "?" }
  opening = "{previous} -> {show_exact(entry.opening)}"
  [show_line(movement), show_time(entry.time, local), entry.gate, opening, expected]
}

// An effect of a hundredth of the change, or less, isn't worth a mention.
fn reservoir_note(finding: Finding, pardon: Pardon?) -> Text {
  measured = (pardon?.measured else finding.measured) else return ""
  effect = pardon?.level_effect else finding.group.level_effect
  if 100 * effect.abs() <= measured.abs() { return "" }
  "not counting {show_change(effect)} from the reservoir's level"
}

fn movements(findings: [Finding], pardons: Pardons, local: Zone) -> Text {
  var rows = List<List<Text>>(), groups = 0
  for position, finding in findings {
    if finding.group.movements.all(movement => movement.is_release) { continue }
    pardon = pardons.get(position)
    change = pardon?.measured else finding.measured
    measured: Text = if change is some(size) { show_change(size) } else { "?" }
    verdict = if pardon is some(forgiven) {
      "confirmed: logged {show_shift(forgiven.mistake)}"
    } else {
      show_verdict(finding.entry_verdict())
    }

    if finding.group.movements is [only] {
      rows.push(movement_cells(only, local) + [measured, verdict])
      continue
    }

    groups += 1
    for movement in finding.group.movements {
      shown: Text = if movement.is_release { "release" } else { verdict }
      rows.push(movement_cells(movement, local) + ["group {groups}", shown])
    }

    total: Text = if finding.group.forecast() is some(sum) { show_change(sum.change) } else { "?" }
    rows.push([
      "",
      "group {groups} in all",
      "",
      "",
      total,
      measured,
      reservoir_note(finding, pardon),
    ])
  }

  table_of(["Line", "Time", "Gate", "Opening", "Expected", "Measured", "Verdict"], rows, [
    :right,
    :left,
    :left,
    :left,
    :right,
    :right,
  ])
}
