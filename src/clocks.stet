// Looks for the contradicted movements among the steps that nothing was paired with.
part stranding

import ./groups { Forecast, Group, are_by_time }
import ./inputs { Entry }
import ./movements { Movement }
import ./pairing { Finding, spacing }
import ./periods { instant }
import ./releases { Releases, has_any_gap, is_any_unknown }
import ./rivals { Bid, award }
import ./river { River }
import ./statistics { mean_time }
import ./steps { Step, are_in_order, are_picked_from, joins_picks, slice_is_picked }
import ./travel { Timing }
import ./units { Seconds }
import ./verdict { Percent, Sighting, allowance, judge }

// The usual ways to write down a wrong time.
pub table Slip | size: Seconds | hint: Str {
  one_hour     | 3600          | "daylight saving, or a misread hour"
  half_day     | 43_200        | "a.m. and p.m. mixed up"
  one_day      | 86_400        | "the wrong date"
}

pub data Mistake {
  group: Group,
  shift: Seconds,  // How much later the log says it was than the river does.
  slip: Slip?,
  steps: List<Step>,
  // Whether any of those left the dam while an outlet's flow was unknown.
  may_be_release: Bool,
}

// Each mistimed entry, with the position of its mistake.
pub fn mistaken_entries(mistakes: [Mistake]) -> Map<Entry, Int> {
  var positions = Map<Entry, Int>()
  for at, mistake in mistakes {
    for movement in mistake.group.movements { positions[movement.entry] = at }
  }

  positions
}

// The movements in order of time, once each mistimed one is put at the time that the river says.
// `made_earlier` moves one by its shift.
pub fn corrected(
  take movements: List<Movement>,
  mistakes: [Mistake],
  made_earlier: fn(Movement, Seconds) -> Movement,
) -> List<Movement> {
  claim are_by_time(result)

  mistaken = mistaken_entries(mistakes)
  for edit movement in movements {
    at = mistaken.get(movement.entry) else continue
    movement = made_earlier(movement, mistakes[at].shift)
  }

  movements.sort_by(movement => movement.entry.time)
  movements
}

// Whether it's about some or all of the gate entries of this finding, which were contradicted.
pub spec fn Mistake.explains(self, finding: Finding) -> Bool {
  finding.entry_verdict() is :contradicted(_) and every movement in @group.movements {
    finding.group.movements.has(movement) and not movement.is_release
  }
}

// Whether it's marked just if one of its steps left the dam while an outlet's flow was unknown.
pub spec fn Mistake.is_truly_marked(self, releases: Releases?, timing: Timing) -> Bool {
  @may_be_release == any step in @steps {
    has_any_gap(
      releases,
      step.time - timing.travel,
      step.time - timing.travel,
      timing.time_tolerance,
    )
  }
}

// Whether each mistake explains a finding, and no two explain the same one.
pub spec fn explain_once(mistakes: [Mistake], findings: [Finding]) -> Bool {
  (every mistake in mistakes { findings.any(finding => mistake.explains(finding)) })
    and every finding in findings { mistakes.count(mistake => mistake.explains(finding)) <= 1 }
}

// Beyond `max_shift`, only a slip of 12 or 24 hours is believed, or any like step would do.
pub data Search {
  river: read River,
  releases: read Releases?,
  timing: Timing,
  flow_tolerance: Percent,
  max_shift: Seconds,
}

// Whether it's a shift that the user asked to look for, give or take the time tolerance.
spec fn Search.allows(self, shift: Int) -> Bool {
  shift.abs() <= @max_shift + @timing.time_tolerance
    or (shift.abs() - 12 * 3600).abs() <= @timing.time_tolerance
    or (shift.abs() - 24 * 3600).abs() <= @timing.time_tolerance
}

// The parts of a contradicted group that would explain it, if they had happened at another time.
// A meter's clock is believed, so no release change is among them.
fn Search.suspects(self, finding: Finding) -> List<Group> {
  claim every suspect in result {
    finding.entry_verdict() is :contradicted(_) and every movement in suspect.movements {
      finding.group.movements.has(movement) and not movement.is_release
    }
  }

  :contradicted(conflict) = finding.entry_verdict() else return []
  forecast = finding.group.forecast() else panic("what's contradicted has a forecast")
  measured = finding.measured else panic("what's contradicted was measured")
  var suspects = List<Group>()
  if conflict is :no_change and not finding.group.has_release() { suspects.push(finding.group) }
  if finding.group.movements.size == 1 { return suspects }

  threshold = @river.threshold(finding.group.delayed(@timing.travel))
  allowed = allowance(forecast, threshold, @flow_tolerance)
  logged = finding.group.logged()
  if finding.group.has_release()
      and logged.size > 1
      and (finding.group.released() - measured).abs() <= allowed {
    suspects.push(Group { movements: logged })
  }

  for movement in logged {
    if movement.expected is :change(size) and (forecast.change - size - measured).abs() <= allowed {
      suspects.push(Group { movements: [movement] })
    }
  }

  suspects
}

// Every run of free steps that would have confirmed the group, if it had been on time.
fn Search.matches(self, group: Group, free: [Step]) -> List<Mistake> {
  proved require are_in_order(free)
  claim every mistake in result { @allows(mistake.shift) }
  claim every mistake in result { mistake.is_truly_marked(@releases, @timing) }
  claim every mistake in result {
    mistake.group == group and are_picked_from(mistake.steps, free)
  }

  forecast = group.forecast() else panic("a suspect has a forecast")
  due = forecast.time + @timing.travel
  length = group.length() + spacing(@river, @timing) / 2
  reach = max(@max_shift, Slip.one_day.size + @timing.time_tolerance) + length
  var matches = List<Mistake>()
  for first in arrived_before(free, due - reach)..arrived_before(free, due + reach) {
    end = arrived_before(free, free[first].time + length + 1)
    steps = free[first..end]
    proof slice_is_picked(free, first, end)

    shift = due - mean_time(steps.map(step => (step.time, step.size)))
    slip = Slip.all.first_where(usual => (shift.abs() - usual.size).abs() <= @timing.time_tolerance)
    size = min(shift.abs(), slip?.size else shift.abs())
    if size > @max_shift and slip is not some(:half_day | :one_day) { continue }
    seen = sighting_of(steps, @river)

    // The end of a run may be within the tolerance by itself, but it would skew the shift.
    is_remnant = matches.last() is some(whole)
      and whole.steps.has(steps[0])
      and misfit(whole.steps, forecast) <= misfit(steps, forecast)
    if not is_remnant and judge(forecast, seen, @flow_tolerance) is :confirmed {
      may_be_release = steps.any(step => {
        is_any_unknown(@releases, instant(step.time - @timing.travel), @timing.time_tolerance)
      })

      matches.push(Mistake { group, shift, slip, steps, may_be_release })
    }
  }

  matches
}

pub fn sighting_of(steps: [Step], river: River) -> Sighting {
  Sighting {
    change: steps.sum(step => step.size),
    threshold: river.threshold(steps[0].extent),
    notch: river.notch(steps[0].extent),
  }
}

fn misfit(steps: [Step], forecast: Forecast) -> Int {
  (steps.sum(step => step.size) - forecast.change).abs()
}

fn arrived_before(steps: [Step], time: Seconds) -> Int {
  steps.partition_point(step => step.time < time)
}

// Whether the mistake could explain the finding at this position.
spec fn Search.is_possible(
  self,
  position: Int,
  mistake: Mistake,
  findings: [Finding],
  free: [Step],
) -> Bool {
  @allows(mistake.shift)
    and mistake.is_truly_marked(@releases, @timing)
    and are_picked_from(mistake.steps, free)
    and 0 <= position < findings.size
    and mistake.explains(findings[position])
}

// Every possible mistake, with the position of the finding that it would explain.
fn Search.candidates(self, findings: [Finding], free: [Step]) -> List<(Int, Mistake)> {
  proved require are_in_order(free)
  claim every it in result { @is_possible(it.0, it.1, findings, free) }

  var candidates = List<(Int, Mistake)>()
  for position, finding in findings {
    for suspect in @suspects(finding) {
      for mistake in @matches(suspect, free) { candidates.push((position, mistake)) }
    }
  }

  candidates
}

spec fn share_no_movement(findings: [Finding]) -> Bool {
  every later in 0..findings.size {
    every earlier in 0..later {
      every movement in findings[later].group.movements {
        not findings[earlier].group.movements.has(movement)
      }
    }
  }
}

spec fn share_no_step(mistakes: [Mistake]) -> Bool {
  every i in 0..mistakes.size {
    every j in 0..mistakes.size {
      i == j or every step in mistakes[i].steps { not mistakes[j].steps.has(step) }
    }
  }
}

// The candidates are taken in order, and each finding and each step is used at most once.
fn Search.settle(
  self,
  candidates: [(Int, Mistake)],
  findings: [Finding],
  free: [Step],
) -> List<Mistake> {
  proved require every it in candidates { @is_possible(it.0, it.1, findings, free) }
  proved require share_no_movement(findings)
  claim are_picked_from(result.flat_map(mistake => mistake.steps), free)
  claim explain_once(result, findings)
  claim every mistake in result { @allows(mistake.shift) }
  claim every mistake in result { mistake.is_truly_marked(@releases, @timing) }

  var mistakes = List<Mistake>(), explained = Set<Int>(), used = Set<Step>()
  for (position, mistake) in candidates {
    invariant every found in mistakes { are_picked_from(found.steps, free) }
    invariant every found in mistakes {
      every step in found.steps { used.has(step) }
    }

    invariant share_no_step(mistakes)
    invariant every found in mistakes { findings.any(finding => found.explains(finding)) }
    invariant every i, finding in findings {
      mistakes.count(found => found.explains(finding)) <= Int(explained.has(i))
    }

    if explained.has(position) or mistake.steps.any(step => used.has(step)) { continue }
    prove every i, finding in findings { mistake.explains(finding) == (i == position) } by {
      prove findings[position].group.movements.has(mistake.group.movements[0])
    }

    explained.add(position)
    used.extend(mistake.steps)
    mistakes.push(mistake)
  }

  mistakes.sort_by(mistake => mistake.group.start())
  prove share_no_step(mistakes)
  proof joins_picks(mistakes, mistake => mistake.steps, free)

  mistakes
}

// `award` proposes which candidates win, and `settle` makes sure that they share nothing.
pub fn Search.find_mistakes(self, findings: [Finding], free: [Step]) -> List<Mistake> {
  proved require are_in_order(free)
  proved require share_no_movement(findings)
  claim are_picked_from(result.flat_map(mistake => mistake.steps), free)
  claim explain_once(result, findings)
  claim every mistake in result { @allows(mistake.shift) }
  claim every mistake in result { mistake.is_truly_marked(@releases, @timing) }

  var candidates = @candidates(findings, free)
  loop {
    bids = candidates.map(((finding, mistake)) => {
      Bid { finding, shift: mistake.shift, steps: mistake.steps.map(step => step.time) }
    })

    winners = award(bids, @timing.time_tolerance).map(at => candidates[at])
    mistakes = @settle(winners, findings, free)

    // One mistake may bring an entry to the step that another leaves, so they're checked together.
    refused = @stranding(mistakes, findings, free)
    if refused.is_empty() { return mistakes }
    candidates.retain(candidate => not refused.has(candidate.1))
  }
}
