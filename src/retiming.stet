// Measures each clock mistake as it would be if it were logged at the time that the river says. Its
// steps alone leave out a slow tail, and would make a sound gate seem weak.
import ./clocks { Mistake }
import ./groups { Group, Timeline, are_by_time }
import ./movements { Dam, Movement }
import ./pairing { Evidence, Finding, is_true_change, rough_spacing, viewing_period }
import ./river { River }
import ./steps { Step }
import ./travel { Hints, Timing, estimate_timing }
import ./units { Seconds }

pub data Retiming {
  mistake: Mistake,
  group: Group,  // Its movements at that time, and at the reservoir's level then.
  timing: Timing,  // The corrected log's, which it's measured by.
  measured: Int,  // This goes by the steps alone, if they couldn't have been checked by themselves.
  is_whole: Bool,  // Whether that's sure to be all of their change, and nothing else.
  neighbors: List<Movement>,  // Any others that were passing the gauge along with them.
}

// Whether its group is just the mistake's movements, at the time that the river says, with no
// change expected beyond the tables.
spec fn Retiming.is_truly_moved(self, dam: Dam) -> Bool {
  @group.movements.size == @mistake.group.movements.size and every at, moved in @group.movements {
    logged = @mistake.group.movements[at]
    moved.entry.time == logged.entry.time - @mistake.shift
      and moved.entry.gate == logged.entry.gate
      and moved.entry.opening == logged.entry.opening
      and moved.previous == logged.previous
      and if moved.expected is :change(_) { dam.rates(moved) }
  }
}

// Whether what was measured is what the river did, less the reservoir's part. That's the change
// that a group which was logged then would have, with the mistake's steps as its own. Or else it's
// the total of those steps, and isn't taken for the whole change.
pub spec fn Retiming.rests_on_river(
  self,
  dam: Dam,
  river: River,
  steps: [Step],
  travel: Int,
) -> Bool {
  opaque

  by_steps = @mistake.steps.sum(step => step.size) - @group.reservoir_part()
  @is_truly_moved(dam)
    and @timing.travel == travel
    and (is_true_change(@measured, @group, @mistake.steps, river, steps, @timing)
      or (not @is_whole and @measured == by_steps))
}

// The log and the releases, once the mistakes are corrected.
pub type History { timeline: Timeline, pub readonly timing: Timing }

// The timing is estimated again, since only entries that are on time show how long a change takes.
// `movements` are corrected, and `written` is the evidence for the log as it was written.
pub fn History.new(
  take movements: List<Movement>,
  dam: Dam,
  written: Evidence,
  pieces: [Step],
  time_tolerance: Seconds?,
) -> History {
  proved require are_by_time(movements)
  claim result.timing.travel == written.timing.travel

  river = written.river
  timeline = Timeline(movements, dam)
  hints = Hints { travel: written.timing.travel, time_tolerance }
  timing = estimate_timing(timeline.groups(rough_spacing(river)), pieces, river, hints) catch _ {
    panic("a travel time is given")
  }

  History { timeline, timing }
}

fn History.group_for(self, mistake: Mistake, dam: Dam) -> Group {
  claim result.level_effect == result.reservoir_part()

  Group {
    movements: mistake.group.movements.map(it => dam.made_earlier(it, mistake.shift)),
    level_effect: @timeline.level_effect(mistake.group.delayed(-mistake.shift)),
  }
}

// The others that would have been grouped with it, and could be passing while it's measured.
fn History.neighbors(self, finding: Finding, evidence: Evidence) -> List<Movement> {
  Evidence { river, timing, spacing, .. } = evidence
  due = evidence.due(finding.group)
  period = viewing_period(river, finding.steps, due, timing)

  // Smoothing can flatten up to a window of a slow change, if the next goes the other way.
  margin = timing.rise / 2 + (timing.rise / 2).clamp(river.window() / 2, river.window())
  start = max(due.start - spacing, period.start - margin) - timing.travel
  end = min(due.end + spacing, period.end + margin) - timing.travel
  own = Set.of(finding.group.movements.map(movement => movement.entry))
  @timeline.movements[@timeline.first_from(min(start + 1, end))..@timeline.first_from(end)].filter(
    it => not own.has(it.entry)
  )
}

fn History.retime(self, mistake: Mistake, dam: Dam, written: Evidence) -> Retiming {
  claim result.mistake == mistake
  claim result.rests_on_river(dam, written.river, written.steps, @timing.travel)

  group = @group_for(mistake, dam)
  if group.length() < 0 { panic("a group is in order of time") }
  evidence = Evidence(written.river, written.steps, @timing, written.flow_tolerance)
  finding = evidence.check_group(group)
  neighbors = @neighbors(finding, evidence)
  if finding.verdict is :uncheckable(_)
      or finding.steps != mistake.steps
      or not neighbors.is_empty() {
    measured = mistake.steps.sum(step => step.size) - group.level_effect
    return Retiming { mistake, group, timing: @timing, measured, is_whole: false, neighbors }
  }

  // If only the corrected log shows that the river is slow, the window is too narrow for it.
  is_whole = written.timing.is_slow or not @timing.is_slow
  measured = finding.measured else panic("what's checked was measured")
  Retiming { mistake, group, timing: @timing, measured, is_whole, neighbors }
}

pub fn History.retime_all(
  self,
  mistakes: [Mistake],
  dam: Dam,
  written: Evidence,
) -> List<Retiming> {
  claim result.map(it => it.mistake) == mistakes
  claim every it in result {
    it.rests_on_river(dam, written.river, written.steps, @timing.travel)
  }

  var retimings = List<Retiming>()
  for mistake in mistakes {
    invariant every it in retimings {
      it.rests_on_river(dam, written.river, written.steps, @timing.travel)
    }

    retimings.push(@retime(mistake, dam, written))
  }

  retimings
}
