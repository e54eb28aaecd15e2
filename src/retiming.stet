// Measures each clock mistake as it would be if it were logged at the time that the river says. Its
// steps alone leave out a slow tail, and would make a sound gate seem weak.
import ./clocks { Mistake, corrected }
import ./groups { Group, group_movements }
import ./movements { Dam, Movement }
import ./pairing { Evidence, Finding, rough_spacing, spacing, viewing_period }
import ./river { River }
import ./steps { Step, are_in_order }
import ./travel { Hints, Timing, estimate_timing }
import ./units { Seconds }
import ./verdict { Percent }

pub data Retiming {
  mistake: Mistake,
  group: Group,  // Its movements at that time, and at the reservoir's level then.
  measured: Int,  // This goes by the steps alone, if they couldn't have been checked by themselves.
  is_whole: Bool,  // Whether that's sure to be all of their change, and nothing else.
  neighbors: List<Movement>,  // Any others that were passing the gauge along with them.
}

// The log and the releases, once the mistakes are corrected.
pub type History {
  movements: List<Movement>,
  level_effects: List<Int>,  // The reservoir's part in each pause.
  timing: Timing,
}

// The timing is estimated again, since only entries that are on time show how long a change takes.
pub fn History.new(
  logged: [Movement],
  mistakes: [Mistake],
  dam: Dam,
  river: River,
  pieces: [Step],
  hints: Hints,
) -> History {
  movements = corrected(logged, mistakes).map(movement => dam.rated_again(movement))
  level_effects = dam.level_effects(movements)
  groups = group_movements(movements, level_effects, rough_spacing(river))
  timing = estimate_timing(groups, pieces, river, hints) catch _ { panic("a travel time is given") }
  History { movements, level_effects, timing }
}

fn History.first_from(self, time: Seconds) -> Int {
  @movements.partition_point(it => it.entry.time < time)
}

fn History.group_for(self, mistake: Mistake, dam: Dam) -> Group {
  claim result.level_effect == result.reservoir_part()

  moved = mistake.group.delayed(-mistake.shift)
  Group {
    movements: mistake.group.movements.map(it => dam.rated_again(it.made_earlier(mistake.shift))),
    level_effect: @level_effects[@first_from(moved.start)..@first_from(moved.end)].sum(),
  }
}

// The others that would have been grouped with it, and could be passing while it's measured.
fn History.neighbors(self, finding: Finding, river: River) -> List<Movement> {
  (due, apart) = (finding.group.delayed(@timing.travel), spacing(river, @timing))
  period = viewing_period(river, finding.steps, due, @timing)

  // Smoothing can flatten up to a window of a slow change, if the next goes the other way.
  margin = @timing.rise / 2 + (@timing.rise / 2).clamp(river.window() / 2, river.window())
  start = max(due.start - apart, period.start - margin) - @timing.travel
  end = min(due.end + apart, period.end + margin) - @timing.travel
  own = Set.of(finding.group.movements.map(movement => movement.entry))
  @movements[@first_from(min(start + 1, end))..@first_from(end)].filter(it => not own.has(it.entry))
}

// `is_slow` says whether the log as it was written showed the river to be slow.
pub fn History.retime(
  self,
  mistake: Mistake,
  dam: Dam,
  river: River,
  steps: [Step],
  flow_tolerance: Percent,
  is_slow: Bool,
) -> Retiming {
  proved require are_in_order(steps)
  claim result.mistake == mistake

  group = @group_for(mistake, dam)
  if group.length() < 0 { panic("a group is in order of time") }
  finding = Evidence(river, steps, @timing, flow_tolerance).check_group(group)
  neighbors = @neighbors(finding, river)
  if finding.verdict is :uncheckable(_)
      or finding.steps != mistake.steps
      or not neighbors.is_empty() {
    measured = mistake.steps.sum(step => step.size) - group.level_effect
    return Retiming { mistake, group, measured, is_whole: false, neighbors }
  }

  // If only the corrected log shows that the river is slow, the window is too narrow for it.
  is_whole = is_slow or not @timing.is_slow
  measured = finding.measured else panic("what's checked was measured")
  Retiming { mistake, group, measured, is_whole, neighbors }
}
