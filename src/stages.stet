// Whether a gate that was moved by stages was on time. Such a group is due for so long that its
// steps can be an hour out, and still be near it.
part of pairing

// If steps are this near the size of a change, their half falls well inside its middle third.
fn add_up_to(steps: [Step], change: Int) -> Bool {
  4 * (steps.sum(step => step.size) - change).abs() <= change.abs()
}

// Whether half of the steps' change passed too early or too late to be the group's, as it's logged.
fn Evidence.are_off_time(self, shown: [Step], group: Group) -> Bool {
  middle = group.middle_third() else return false
  half = half_passed(@river, shown) else return false
  margin = @timing.time_tolerance + @river.wait_allowed_at(half) / 2
  not (middle.start - margin <= half - @timing.travel <= middle.end + margin)
}

// Whether the group's change shows as steps at another time. `own` has those that it was paired
// with.
fn Evidence.is_mistimed(self, finding: Finding, own: Span) -> Bool {
  group = finding.group
  paired = finding.steps
  (some(forecast), some(measured)) = (group.forecast(), finding.measured) else return false
  if paired.is_empty() { return false }
  if finding.verdict is :confirmed {
    return add_up_to(paired, measured) and @are_off_time(paired, group)
  }

  // Its first stages or its last ones may have been too far out to be paired with it.
  length = group.length() + @spacing / 2
  first = @steps.partition_point(step => step.time < @steps[own.end - 1].time - length)
  end = @steps.partition_point(step => step.time <= @steps[own.first].time + length)
  [@steps[first..own.end], @steps[own.first..end]].any(run => {
    run.size > paired.size
      and not run.any(step => step.spans_outage())
      and add_up_to(run, forecast.change)
      and @are_off_time(run, group)
  })
}

// The change was found at another time, so its passing there is no excuse for its absence here.
fn judge_mistimed(forecast: Forecast, seen: Sighting, flow_tolerance: Percent) -> Verdict {
  verdict = judge(forecast, Sighting { ..seen, background: 0, is_disturbed: false }, flow_tolerance)
  if verdict is :contradicted(_) { :contradicted(:no_change) } else { verdict }
}

// Whether stages that show as steps are confirmed only if half of their change was on time.
pub spec fn Finding.is_punctual(self, river: River, timing: Timing) -> Bool {
  opaque

  if @verdict is :confirmed
      and @measured is some(measured)
      and 4 * (@steps.sum(step => step.size) - measured).abs() <= measured.abs()
      and @group.middle_third() returns some(middle)
      and half_passed(river, @steps) returns some(half)
      and river.wait_allowed_at(half) returns wait {
    margin = timing.time_tolerance + wait / 2
    middle.start - margin <= half - timing.travel <= middle.end + margin
  }
}
