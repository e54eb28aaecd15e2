// Forgives small clock mistakes. This only reads a finished audit, so it can't change which steps
// are unmatched, which gates are suspect or which order of the log is followed.
import ./audit { Audit }
import ./clocks { Mistake, mistaken_entries, sighting_of }
import ./groups { Group }
import ./movements { Dam }
import ./pairing { Finding }
import ./periods { Period }
import ./releases { Releases, has_any_gap, is_any_unknown }
import ./retiming { Retiming }
import ./river { River }
import ./travel { Timing }
import ./units { Seconds }
import ./verdict { Percent, Sighting, allowance, judge, tolerates }

// That a group's gate entries count as confirmed, though they were logged at the wrong time.
pub data Pardon {
  mistake: Mistake,
  // The group's change, with the entries' part taken at the time that the river says.
  measured: Int,
  level_effect: Int,  // The reservoir's part, which that leaves out.
}

// The key is the position of the group's finding in the audit.
pub type Pardons = Map<Int, Pardon>

// Whether it's for a listed mistake within the limit, which has all of that group's gate entries.
spec fn Pardon.is_allowed(self, position: Int, audit: Audit, limit: Int?) -> Bool {
  (some(longest), :known(timing)) = (limit, audit.travel) else return false
  finding = audit.findings.get(position) else return false
  audit.retimings.any(it => it.mistake == @mistake)
    and @mistake.shift.abs() <= longest + timing.time_tolerance
    and @mistake.group.movements == finding.group.movements.filter(it => not it.is_release)
}

// Whether no outage, and no time when an outlet's flow was unknown, could be what confirms it.
spec fn rests_on_no_gap(
  mistake: Mistake,
  releases: Releases?,
  river: River,
  timing: Timing,
) -> Bool {
  (start, end) = (mistake.group.start() - mistake.shift, mistake.group.end() - mistake.shift)
  (travel, margin) = (timing.travel, timing.time_tolerance)
  river.flow.was_working(start + travel - margin, end + travel + margin)
    and (every step in mistake.steps { step.outages.size == 0 })
    and not has_any_gap(releases, start, end, margin)
    and not mistake.may_be_release
}

pub spec fn are_deserved(
  pardons: Pardons,
  audit: Audit,
  releases: Releases?,
  river: River,
  limit: Int?,
) -> Bool {
  every position, pardon in pardons {
    pardon.is_allowed(position, audit, limit)
      and audit.travel is :known(timing)
      and rests_on_no_gap(pardon.mistake, releases, river, timing)
  }
}

data Terms {
  limit: Seconds,
  dam: read Dam,
  river: read River,
  timing: Timing,
  flow_tolerance: Percent,
}

// Whether the gauge was working, and every outlet's flow was known, at the time that the river
// says.
fn Terms.was_watched(self, mistake: Mistake) -> Bool {
  claim result == rests_on_no_gap(mistake, @dam.releases, @river, @timing)

  moved = mistake.group.delayed(-mistake.shift)
  due = mistake.group.delayed(@timing.travel - mistake.shift)
  @river.flow.covers(due.widened(@timing.time_tolerance))
    and mistake.steps.all(step => step.outages.is_empty())
    and not is_any_unknown(@dam.releases, moved, @timing.time_tolerance)
    and not mistake.may_be_release
}

// Whether the change agrees with the group's total, and not with its releases alone.
fn Terms.fits_only_total(self, group: Group, change: Int) -> Bool {
  claim if result
      and group.forecast() returns some(total)
      and @river.threshold(group.delayed(@timing.travel)) returns noise {
    error = (change - total.change).abs()
    rest = (change - group.total_released()).abs()
    (error <= noise or tolerates(total, error, @flow_tolerance))
      and not (rest <= noise or tolerates(total, rest, @flow_tolerance))
  }

  forecast = group.forecast() else panic("what's contradicted has a forecast")
  allowed = allowance(forecast, @river.threshold(group.delayed(@timing.travel)), @flow_tolerance)
  (change - forecast.change).abs() <= allowed and (change - group.released()).abs() > allowed
}

fn Terms.pardon(self, finding: Finding, retiming: Retiming) -> Pardon? {
  // The river really moved that way, by about that much, once the reservoir's part is taken out.
  spec moved = retiming.measured
  claim if result is not none and retiming.mistake.group.forecast() returns some(total) {
    noise = @river.threshold(retiming.mistake.steps[0].extent)
    error = (moved - total.change).abs()
    moved.sign() == total.change.sign()
      and moved.abs() > noise
      and (error <= noise or tolerates(total, error, @flow_tolerance))
  }

  claim if result is not none and finding.group.has_release() {
    finding.measured is some(size) and @fits_only_total(finding.group, size + moved)
  }

  mistake = retiming.mistake
  if mistake.shift.abs() > @limit + @timing.time_tolerance or not @was_watched(mistake) {
    return none
  }

  // A group has one verdict, so its entries are forgiven together or not at all.
  if mistake.group.movements != finding.group.logged() { return none }

  // The search for mistakes goes by steps, but a confirmation goes by what the gates did.
  forecast = mistake.group.forecast() else panic("a mistake has a forecast")
  seen = sighting_of(mistake.steps, @river)
  (by_gates, level_effect) = (retiming.measured, retiming.group.level_effect)
  if judge(forecast, Sighting { ..seen, change: by_gates }, @flow_tolerance) is not :confirmed {
    return none
  }

  if not finding.group.has_release() { return Pardon { mistake, measured: by_gates, level_effect } }

  by_releases = finding.measured else panic("what's contradicted was measured")
  if not @fits_only_total(finding.group, by_releases + by_gates) { return none }
  Pardon {
    mistake,
    measured: by_releases + by_gates,
    level_effect: level_effect + finding.group.level_effect,
  }
}

pub fn forgive(
  audit: Audit,
  dam: Dam,
  river: River,
  flow_tolerance: Percent,
  limit: Seconds?,
) -> Pardons {
  claim are_deserved(result, audit, dam.releases, river, limit)
  claim if limit is none { result.size == 0 }

  var pardons = Map<Int, Pardon>()
  (some(longest), :known(timing)) = (limit, audit.travel) else return pardons
  terms = Terms { limit: longest, dam, river, timing, flow_tolerance }
  mistaken = mistaken_entries(audit.mistakes())
  for position, finding in audit.findings {
    first = finding.group.movements.first_where(it => not it.is_release) else continue
    at = mistaken.get(first.entry) else continue
    pardons[position] = terms.pardon(finding, audit.retimings[at]) else continue
  }

  pardons
}
