// Finds the steps in the river's flow, without looking at the log.
import ./curve { Point }
import ./river { River }
import ./series { Period }
import ./units { Seconds }

pub data Step {
  time: Seconds,  // When half of the change had passed the gauge.
  size: Int,
  rise: Seconds,   // How long it took, from a tenth of the change to nine tenths.
  extent: Period,  // From a steady reading before it to one after it.
}

// Readings, by their positions, over which the flow kept moving one way.
data Run { first: Int, last: Int, is_rising: Bool }

fn moving_runs(river: River, points: [Point]) -> List<Run> {
  var runs = List<Run>()
  for last in river.reach..points.size {
    first = last - river.reach
    change = points[last].y - points[first].y

    // Half the noise is enough here, so that a step keeps its slow start and its tail. And a large
    // step may come a notch at a time.
    if 2 * change.abs() <= river.noise(Period { start: points[first].x, end: points[last].x }) {
      continue
    }

    is_rising = change > 0
    taken = runs.last()?.last else 0
    follows_on = runs.size > 0 and (first < taken or last == taken + 1)
    if follows_on and runs[runs.size - 1].is_rising == is_rising {
      runs[runs.size - 1].last = last
    } else {
      runs.push(Run { first: max(first, taken), last, is_rising })
    }
  }

  runs
}

fn to_step(river: River, points: [Point]) -> Step? {
  (first, last) = (points[0], points[points.size - 1])
  extent = Period { start: first.x, end: last.x }
  size = last.y - first.y
  if size.abs() <= river.threshold(extent) { return none }

  progress = points.map(point => (point.y - first.y) * size.sign())
  half = first_past(progress, 5)
  wait = (points[half].x - points[half - 1].x).mul_div(
    size.abs() / 2 - progress[half - 1],
    progress[half] - progress[half - 1],
    :floor,
  ) else panic("the flow passed halfway between these readings")
  rise = points[first_past(progress, 9)].x - points[first_past(progress, 1) - 1].x
  Step { time: points[half - 1].x + wait, size, rise, extent }
}

// The first position at which so many tenths of the whole change had happened.
fn first_past(progress: [Int], tenths: Int) -> Int {
  whole = progress[progress.size - 1]
  progress.find_where(done => 10 * done >= tenths * whole) else panic("the last is the whole")
}

// The steps are in order of time. They don't overlap, and none reaches across an outage.
pub fn find_steps(river: River) -> List<Step> {
  claim every step in result { step.size.abs() > 2 * river.notch(step.extent) }

  river.flow.stretches().flat_map(points => {
    moving_runs(river, points).filter_map(run => to_step(river, points[run.first..run.last + 1]))
  })
}
