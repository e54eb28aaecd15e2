// Forgives small clock mistakes. This only reads a finished audit, so it can't change which steps
// are unmatched, which gates are suspect or which order of the log is followed.
import ./audit { Audit }
import ./clocks { Mistake }
import ./inputs { Entry }
import ./movements { Dam }
import ./pairing { Finding }
import ./releases { is_any_unknown }
import ./river { River }
import ./series { Period }
import ./travel { Timing }
import ./units { Seconds }

// That a group's gate entries count as confirmed, though they were logged at the wrong time.
pub data Pardon {
  mistake: Mistake,
  // The group's change, with the entries' part taken at the time that the river says.
  measured: Int,
}

// The key is the position of the group's finding in the audit.
pub type Pardons = Map<Int, Pardon>

data Terms { limit: Seconds, dam: read Dam, river: read River, timing: Timing }

// Whether the gauge was working, and every outlet's flow was known, at the time that the river
// says.
fn Terms.was_watched(self, mistake: Mistake) -> Bool {
  moved = mistake.group.delayed(-mistake.shift)
  due = mistake.group.delayed(@timing.travel - mistake.shift)
  on_time = Period { start: due.start - @timing.tolerance, end: due.end + @timing.tolerance }
  @river.flow.covers(on_time)
    and mistake.steps.all(step => step.outages.is_empty())
    and not is_any_unknown(@dam.releases, moved.start, moved.end, @timing.tolerance)
    and not mistake.may_be_release
}

fn Terms.pardon(self, finding: Finding, mistake: Mistake) -> Pardon? {
  if mistake.shift.abs() > @limit + @timing.tolerance or not @was_watched(mistake) { return none }

  // A group has one verdict, so its entries are forgiven together or not at all.
  if mistake.group.movements != finding.group.logged() { return none }
  if not finding.group.has_release() { return Pardon { mistake, measured: mistake.change() } }

  by_releases = finding.measured else panic("what's contradicted was measured")
  Pardon { mistake, measured: by_releases + mistake.change() }
}

pub fn forgive(audit: Audit, dam: Dam, river: River, limit: Seconds?) -> Pardons {
  var pardons = Map<Int, Pardon>()
  (some(longest), :known(timing)) = (limit, audit.travel) else return pardons
  terms = Terms { limit: longest, dam, river, timing }
  mistaken = mistaken_entries(audit.mistakes)
  for position, finding in audit.findings {
    first = finding.group.movements.first_where(it => not it.is_release) else continue
    at = mistaken.get(first.entry) else continue
    if terms.pardon(finding, audit.mistakes[at]) is some(pardon) { pardons[position] = pardon }
  }

  pardons
}

// Each mistimed entry, with the position of its mistake.
fn mistaken_entries(mistakes: [Mistake]) -> Map<Entry, Int> {
  var positions = Map<Entry, Int>()
  for at, mistake in mistakes {
    for movement in mistake.group.movements { positions[movement.entry] = at }
  }

  positions
}
