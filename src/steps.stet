// Finds the steps in the river's flow, without looking at the log.
part bridging, lulls

import ./curve { Curve, Point, are_ascending, between }
import ./periods { Period }
import ./river { River }
import ./series { Series }
import ./statistics { median }
import ./units { Seconds, hour }
import ./windows { reaches_ahead, reaches_back }

pub data Step {
  time: Seconds,  // When half of the change had passed the gauge.
  size: Int,
  rise: Seconds,               // How long it took, from a tenth of the change to nine tenths.
  extent: Period,              // From a steady reading before it to one after it.
  outages: List<Period> = [],  // Those that it reaches across, or was under way at the edge of.
}

// Whether each step has passed the gauge before the next begins. So no two are the same step.
pub spec fn are_in_order(steps: [Step]) -> Bool {
  (every step in steps { step.extent.start <= step.time < step.extent.end })
    and every later in 0..steps.size {
      every earlier in 0..later { steps[earlier].extent.end <= steps[later].extent.start }
    }
}

spec fn lie_within(steps: [Step], start: Int, end: Int) -> Bool {
  every step in steps { start <= step.extent.start and step.extent.end <= end }
}

// Whether each of the picked steps is one of `steps`, and none is picked twice.
pub spec fn are_picked_from(picked: [Step], steps: [Step]) -> Bool {
  every step in picked { steps.has(step) and picked.count_of(step) == 1 }
}

pub proof fn slice_is_picked(steps: [Step], first: Int, end: Int) {
  require are_in_order(steps), 0 <= first <= end <= steps.size
  claim are_picked_from(steps[first..end], steps)

  if first < end { slice_is_picked(steps, first, end - 1) }
}

// No two steps are the same, so using them all up uses each once.
pub proof fn uses_each_once(used: [Step], steps: [Step]) {
  require are_in_order(steps), is_permutation(used, steps)
  claim every step in used { used.count_of(step) == 1 }
}

// If no two owners share a step, then together they pick none twice.
pub proof fn joins_picks<T: Exact>(owners: [T], picks: fn(T) -> List<Step>, steps: [Step]) {
  require every owner in owners { are_picked_from(picks(owner), steps) }
  require every later in 0..owners.size {
    every earlier in 0..later {
      every step in picks(owners[later]) { not picks(owners[earlier]).has(step) }
    }
  }

  claim are_picked_from(owners.flat_map(picks), steps)

  if owners.size > 0 {
    (others, last) = (owners[..owners.size - 1], owners[owners.size - 1])
    joins_picks(others, picks, steps)

    // The last owner only adds its own steps, which none of the others has.
    prove owners.flat_map(picks) == others.flat_map(picks) + picks(last)
  }
}

// Readings, by their positions, over which the flow kept moving one way.
data Run { first: Int, last: Int, is_rising: Bool }

fn moving_runs(river: River, points: [Point], window: Seconds) -> List<Run> {
  claim every run in result { 0 <= run.first <= run.last < points.size }
  claim every i in 1..result.size { result[i - 1].last <= result[i].first }

  reaches = reaches_back(river.waits(points), window)
  var runs = List<Run>()
  for last in 1..points.size {
    invariant every run in runs { 0 <= run.first <= run.last < min(last, points.size) }

    if reaches[last] == 0 { continue }
    first = last - reaches[last]
    change = points[last].y - points[first].y

    // Half the noise is enough here, so that a step keeps its slow start and its tail. And a large
    // step may come a notch at a time.
    if 2 * change.abs() <= river.noise(Period { start: points[first].x, end: points[last].x }) {
      continue
    }

    is_rising = change > 0
    taken = runs.last()?.last else 0
    follows_on = runs.size > 0 and (first < taken or last == taken + 1)
    if follows_on and runs[runs.size - 1].is_rising == is_rising {
      runs[runs.size - 1].last = last
    } else {
      runs.push(Run { first: max(first, taken), last, is_rising })
    }
  }

  runs
}

fn to_step(river: River, points: [Point]) -> Step? {
  claim if result is some(step) {
    step.extent.start == points[0].x and step.extent.end == points[points.size - 1].x
  }

  claim if result is some(step) { step.size.abs() > 2 * river.notch(step.extent) }
  claim if result is some(step) and are_ascending(points) {
    step.extent.start <= step.time < step.extent.end
  }

  (first, last) = (points[0], points[points.size - 1])
  extent = Period { start: first.x, end: last.x }
  size = last.y - first.y
  if size.abs() <= river.threshold(extent) { return none }

  progress = points.map(point => (point.y - first.y) * size.sign())
  rise = points[first_past(progress, 9)].x - points[first_past(progress, 1) - 1].x
  step = Step { time: halfway(points, progress), size, rise, extent }
  outages = river.flow.outages_touching(extent)
  Step { ..step, outages: outages.filter(outage => step.was_under_way(outage, points, river)) }
}

// A change starts and ends slowly, so its edge is never taken as less than a sixth of its rise. A
// large step would otherwise be judged by a reading or two, in which it has hardly moved.
const edges_in_rise = 6

// A step's readings take in up to a window of steady flow at each end, so they may touch an outage
// that its change doesn't. It was under way only if the river was still moving beside the outage.
fn Step.was_under_way(self, outage: Period, points: [Point], river: River) -> Bool {
  if @extent.start <= outage.start and outage.end <= @extent.end { return true }
  edge = @edge_beside(outage, points, river)
  change = (edge[edge.size - 1].y - edge[0].y) * @size.sign()

  // As in `moving_runs`, the river is moving if twice its change in a window beats the noise. Here
  // both are scaled down to one interval, since the edge may be shorter than a window.
  doubled_pace =
    (2 * change).mul_div(river.interval, river.waits(edge).sum(), :down) else panic("a pace fits")
  doubled_pace > river.noise(outage) / river.reach
}

// Those of the step's readings that are nearest to an outage just before it or just after it.
fn Step.edge_beside(self, outage: Period, points: [Point], river: River) -> [Point] {
  from points

  // At the step's own pace, it takes this long to beat the noise.
  needed = @rise.mul_div(river.threshold(@extent), @size.abs(), :down) else panic("a share fits")
  intervals = min(max(needed, @rise / edges_in_rise) / river.interval + 1, river.reach)
  waits = river.waits(points)
  length = min(intervals * river.interval, waits.sum())
  if outage.end == @extent.start {
    points.first_items(1 + reaches_ahead(waits, length)[0])
  } else {
    points.last_items(1 + reaches_back(waits, length)[points.size - 1])
  }
}

// How long it took at least, since readings that are far apart stretch both of its ends.
pub fn Step.least_rise(self, river: River) -> Seconds { @rise - 2 * river.wait_allowed_at(@time) }

pub fn Step.readings(self, river: River) -> [Point] {
  between(river.flow.readings.points, @extent.start, @extent.end)
}

// When half of the steps' change had passed the gauge, leaving out what the river did between them.
// It's none if they cancel.
pub fn half_passed(river: River, steps: [Step]) -> Seconds? {
  way = steps.sum(step => step.size).sign()
  if way == 0 { return none }
  var points = List<Point>(), progress = List<Int>()
  for step in steps {
    readings = step.readings(river)
    done = progress.last() else 0
    points.extend(readings)
    progress.append(readings.map(point => done + (point.y - readings[0].y) * way))
  }

  halfway(points, progress)
}

// `progress` has how much of a change had happened at each of the readings.
fn halfway(points: [Point], progress: [Int]) -> Seconds {
  half = first_past(progress, 5)
  wait = (points[half].x - points[half - 1].x).mul_div(
    progress[progress.size - 1] / 2 - progress[half - 1],
    progress[half] - progress[half - 1],
    :floor,
  ) else panic("the flow passed halfway between these readings")
  points[half - 1].x + wait
}

// The first position at which so many tenths of the whole change had happened.
fn first_past(progress: [Int], tenths: Int) -> Int {
  whole = progress[progress.size - 1]
  progress.find_where(done => 10 * done >= tenths * whole) else panic("the last is the whole")
}

// Each reading is compared with the one a window before it.
fn steps_in(river: River, points: [Point], window: Seconds) -> List<Step> {
  proved require points.size > 0, are_ascending(points)
  claim are_in_order(result) and lie_within(result, points[0].x, points[points.size - 1].x)
  claim every step in result { step.size.abs() > 2 * river.notch(step.extent) }

  to_steps(river, points, moving_runs(river, points, window))
}

fn to_steps(river: River, points: [Point], runs: [Run]) -> List<Step> {
  proved require points.size > 0, are_ascending(points)
  require every run in runs { 0 <= run.first <= run.last < points.size }
  require every i in 1..runs.size { runs[i - 1].last <= runs[i].first }
  claim are_in_order(result) and lie_within(result, points[0].x, points[points.size - 1].x)
  claim every step in result { step.size.abs() > 2 * river.notch(step.extent) }

  var steps = List<Step>()
  for i, run in runs {
    invariant if i < runs.size {
      every step in steps { step.extent.end <= points[runs[i].first].x }
    }

    if to_step(river, points[run.first..run.last + 1]) is some(step) { steps.push(step) }
  }

  steps
}

// The steps as far as the gauge saw them. None reaches across an outage.
pub fn find_pieces(river: River) -> List<Step> {
  claim are_in_order(result)
  claim every step in result { step.size.abs() > 2 * river.notch(step.extent) }

  var steps = List<Step>()
  stretches = river.flow.stretches()
  for i, points in stretches {
    invariant if i < stretches.size {
      every step in steps { step.extent.end <= stretches[i][0].x }
    }

    steps.append(steps_in(river, points, river.window()))
  }

  steps
}
