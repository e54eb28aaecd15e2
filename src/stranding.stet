// A group's total can fit at another time though some of its entries were on time. A mistake that
// moved them would strand their steps.
part of clocks

// Whether the step is on time for the movement, and of its direction and size.
fn Search.fits(self, step: Step, movement: Movement) -> Bool {
  forecast = Group { movements: [movement] }.forecast() else return false
  (forecast.time + @timing.travel - step.time).abs() <= @timing.time_tolerance
    and judge(forecast, sighting_of([step], @river), @flow_tolerance) is :confirmed
}

fn Search.steps_for(self, movement: Movement, steps: [Step]) -> List<Step> {
  on_time = instant(movement.entry.time + @timing.travel).widened(@timing.time_tolerance)
  on_time.select(steps, step => step.time).filter(step => @fits(step, movement))
}

// The movements are in order of time.
fn Search.fits_any(self, step: Step, movements: [Movement]) -> Bool {
  @timing.due_in(instant(step.time), movements).any(movement => @fits(step, movement))
}

// Those of the mistakes that move an entry from a step that fits it, and leave it with none that
// does.
fn Search.stranding(self, mistakes: [Mistake], findings: [Finding], free: [Step]) -> Set<Mistake> {
  if mistakes.is_empty() { return Set() }
  mistaken = mistaken_entries(mistakes)

  // No other group is near enough to be on time for the same step.
  touched = findings.filter(it => it.group.movements.any(movement => mistaken.has(movement.entry)))
  steps = (touched.flat_map(finding => finding.steps) + free).sorted_by(step => step.time)

  // The search for mistakes goes by the changes that were expected at the logged times.
  logged = touched.flat_map(finding => finding.group.movements)
  movements = corrected(logged, mistakes, (it, shift) => it.made_earlier(shift))
  Set.of(mistakes.filter(mistake => {
    left = mistake.group.movements.flat_map(movement => @steps_for(movement, steps))
    left.any(step => not @fits_any(step, movements))
  }))
}
