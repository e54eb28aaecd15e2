// Measures each clock mistake as it would be if it were logged at the time that the river says. Its
// steps alone leave out a slow tail, and would make a sound gate seem weak.
import ./clocks { Mistake }
import ./groups { Group, Timeline, are_by_time }
import ./movements { Dam, Movement }
import ./pairing { Evidence, Finding, rough_spacing, viewing_period }
import ./river { River }
import ./steps { Step, are_in_order }
import ./travel { Hints, Timing, estimate_timing }
import ./units { Seconds }
import ./verdict { Percent }

pub data Retiming {
  mistake: Mistake,
  group: Group,  // Its movements at that time, and at the reservoir's level then.
  measured: Int,  // This goes by the steps alone, if they couldn't have been checked by themselves.
  is_whole: Bool,  // Whether that's sure to be all of their change, and nothing else.
  neighbors: List<Movement>,  // Any others that were passing the gauge along with them.
}

// The log and the releases once the mistakes are corrected, and what they're then judged against.
pub type History {
  timeline: Timeline,
  dam: read Dam,
  evidence: Evidence,
  // Whether only the corrected log shows that the river is slow, so that the window wasn't widened.
  is_window_too_narrow: Bool,
}

// The timing is estimated again, since only entries that are on time show how long a change takes.
// `written` is the evidence for the log as it was written.
pub fn History.new(
  movements: [Movement],
  dam: Dam,
  written: Evidence,
  pieces: [Step],
  time_tolerance: Seconds?,
) -> History {
  proved require are_by_time(movements)

  river = written.river
  timeline = Timeline(movements.map(movement => dam.rated_again(movement)), dam)
  hints = Hints { travel: written.timing.travel, time_tolerance }
  timing = estimate_timing(timeline.groups(rough_spacing(river)), pieces, river, hints) catch _ {
    panic("a travel time is given")
  }

  History {
    timeline,
    dam,
    evidence: Evidence(river, written.steps, timing, written.flow_tolerance),
    is_window_too_narrow: timing.is_slow and not written.timing.is_slow,
  }
}

fn History.group_for(self, mistake: Mistake) -> Group {
  claim result.level_effect == result.reservoir_part()

  Group {
    movements: mistake.group.movements.map(it => @dam.rated_again(it.made_earlier(mistake.shift))),
    level_effect: @timeline.level_effect(mistake.group.delayed(-mistake.shift)),
  }
}

// The others that would have been grouped with it, and could be passing while it's measured.
fn History.neighbors(self, finding: Finding) -> List<Movement> {
  Evidence { river, timing, spacing, .. } = @evidence
  due = @evidence.due(finding.group)
  period = viewing_period(river, finding.steps, due, timing)

  // Smoothing can flatten up to a window of a slow change, if the next goes the other way.
  margin = timing.rise / 2 + (timing.rise / 2).clamp(river.window() / 2, river.window())
  start = max(due.start - spacing, period.start - margin) - timing.travel
  end = min(due.end + spacing, period.end + margin) - timing.travel
  own = Set.of(finding.group.movements.map(movement => movement.entry))
  @timeline.movements[@timeline.first_from(min(start + 1, end))..@timeline.first_from(end)].filter(
    it => not own.has(it.entry)
  )
}

pub fn History.retime(self, mistake: Mistake) -> Retiming {
  claim result.mistake == mistake

  group = @group_for(mistake)
  if group.length() < 0 { panic("a group is in order of time") }
  finding = @evidence.check_group(group)
  neighbors = @neighbors(finding)
  if finding.verdict is :uncheckable(_)
      or finding.steps != mistake.steps
      or not neighbors.is_empty() {
    measured = mistake.steps.sum(step => step.size) - group.level_effect
    return Retiming { mistake, group, measured, is_whole: false, neighbors }
  }

  measured = finding.measured else panic("what's checked was measured")
  Retiming { mistake, group, measured, is_whole: not @is_window_too_narrow, neighbors }
}
