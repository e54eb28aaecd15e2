// A step is timed on a straight line between two readings. Where the gauge was read less often than
// usual, that guess can be further out than the time tolerance allows for.
import ./groups { are_by_time }
import ./movements { Movement }
import ./periods { Period }
import ./river { River }
import ./steps { Step, are_in_order, size_within }
import ./travel { Timing }
import ./units { Seconds }
import ./verdict { Percent }

// When the nearest movement that could have made the step was due, between those two readings.
fn likely_time(
  step: Step,
  movements: [Movement],
  river: River,
  timing: Timing,
  flow_tolerance: Percent,
) -> Seconds? {
  wait = try river.long_wait_at(step.time)
  possible = timing.due_in(step.extent, movements).sum(movement => share_in(step, movement))
  allowed = max(river.threshold(step.extent), possible * flow_tolerance / 100)
  if step.size.abs() > possible + allowed { return none }
  makers = timing.due_in(wait, movements).filter(movement => share_in(step, movement) > 0)
  dues = makers.map(movement => movement.entry.time + timing.travel)
  due = try dues.min_by(time => (time - step.time).abs())
  if (due - step.time).abs() <= timing.time_tolerance { return none }
  due.clamp(wait.start, wait.end)
}

// The most of the step that the movement could account for.
fn share_in(step: Step, movement: Movement) -> Int {
  match movement.expected {
    :change(size) => max(size * step.size.sign(), 0)
    :unknown(:first_entry) => 0
    :unknown(_) => step.size.abs()
  }
}

// Changes nothing but the times of steps that the readings can't place.
pub fn place_steps(
  steps: [Step],
  movements: [Movement],
  river: River,
  timing: Timing,
  flow_tolerance: Percent,
) -> List<Step> {
  proved require are_in_order(steps), are_by_time(movements)
  claim are_in_order(result) and result.size == steps.size
  claim every at, step in result {
    step.size == steps[at].size and step.extent == steps[at].extent
  }

  claim result.sum(step => step.size) == steps.sum(step => step.size)
  claim every extent: Period { size_within(extent, result) == size_within(extent, steps) }

  steps.map(step => {
    time = likely_time(step, movements, river, timing, flow_tolerance) else step.time
    Step { ..step, time: time.clamp(step.extent.start, step.extent.end - 1) }
  })
}
