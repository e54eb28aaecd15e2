// A change's tail can run on into the next change, and make one step of the two. This cuts them
// apart again, where the river all but paused between them.
part of steps

spec fn Step.lies_in(self, extent: Period) -> Bool {
  extent.start <= @extent.start and @extent.end <= extent.end
}

pub spec fn size_within(extent: Period, parts: [Step]) -> Int {
  parts.sum(part => if part.lies_in(extent) { part.size } else { 0 })
}

// Whether each part lies in one of the steps, and each step is made up in full by those in it.
pub spec fn are_cut_from(parts: [Step], steps: [Step]) -> Bool {
  (every part in parts { steps.any(step => part.lies_in(step.extent)) })
    and every step in steps { size_within(step.extent, parts) == step.size }
}

// Two surges are cut apart if they're `spacing` or more apart, or on either side of one of the
// `borders`, which are times in order.
pub fn cut_at_lulls(
  river: River,
  steps: [Step],
  spacing: Seconds,
  borders: [Seconds],
) -> List<Step> {
  proved require are_in_order(steps)
  claim are_in_order(result) and are_cut_from(result, steps)
  claim result.sum(step => step.size) == steps.sum(step => step.size)
  claim every step in result {
    steps.has(step) or step.size.abs() > 2 * river.notch(step.extent)
  }

  var parts = List<Step>()
  for at, step in steps {
    invariant if at < steps.size {
      every done in parts { done.extent.end <= steps[at].extent.start }
    }

    cut = step.parts(river, spacing, borders)

    // The earlier steps' parts add nothing to this one.
    prove every done in parts { not done.lies_in(step.extent) }

    parts.append(cut)
  }

  parts
}

fn Step.parts(self, river: River, spacing: Seconds, borders: [Seconds]) -> List<Step> {
  proved require @extent.start <= @time < @extent.end
  claim are_in_order(result) and lie_within(result, @extent.start, @extent.end)
  claim result.sum(step => step.size) == @size
  claim every step in result {
    step == self or step.size.abs() > 2 * river.notch(step.extent)
  }

  points = @readings(river)
  ends = [0] + @lulls(river, points) + [points.size - 1]
  var runs = List<Run>(), first = 0
  for i in 1..ends.size - 1 {
    before = to_step(river, points[ends[i - 1]..ends[i] + 1]) else continue
    after = to_step(river, points[ends[i]..ends[i + 1] + 1]) else continue
    border = borders.get(borders.partition_point(time => time < before.time))
    if after.time - before.time >= spacing or (border is some(time) and time < after.time) {
      runs.push(Run { first, last: ends[i], is_rising: @size > 0 })
      first = ends[i]
    }
  }

  if runs.is_empty() { return [self] }
  runs.push(Run { first, last: points.size - 1, is_rising: @size > 0 })
  parts = to_steps(river, points, runs)

  // A part that's too small to be a step would be lost.
  if parts.sum(step => step.size) == @size { parts } else { [self] }
}

// A pace is how far the river went the step's way in one window. These two belong to a whole step.
data Paces {
  average: Int,
  noise: Int,  // Two paces may differ by this much though the river is steady.
}

fn Step.paces(self, river: River) -> Paces {
  average = @size.abs().mul_div(river.window(), max(@rise, river.window()), :down)
    else panic("a share fits")

  // Rounding can add a notch to one pace, and take one from another.
  Paces { average, noise: river.threshold(@extent) + 2 * river.notch(@extent) }
}

// Whether the river all but paused, between two surges of at least this pace. An even rise mustn't
// seem to, or two false entries could each be confirmed by a part of it.
fn Paces.is_lull(self, pace: Int, surge: Int) -> Bool {
  is_half_of_surge = 2 * pace <= surge

  // Two chance bursts in an even rise can double its pace, but what's between them is still near
  // the average.
  is_third_of_average = 3 * pace <= @average
  is_half_of_surge and is_third_of_average and surge - pace > @noise
}

// The positions of the readings at which the river had all but paused between two surges. It keeps
// the fastest pace since the last lull, and the slowest since that. The slowest was a lull once the
// river speeds up enough again.
fn Step.lulls(self, river: River, points: [Point]) -> List<Int> {
  paces = @paces(river)
  var lulls = List<Int>(), fastest = 0, slowest = 0, slowest_at = 0
  for at, point in points {
    // A window doesn't reach back past a lull, into the surge before it.
    last_lull = lulls.last() else 0
    start = max(point.x - river.window(), points[last_lull].x)
    pace = (point.y - flow_at(river, start)) * @size.sign()
    is_past_lull = paces.is_lull(slowest, surge: min(fastest, pace))
    if is_past_lull {
      // A pace is that of the whole window up to its reading, so the lull is somewhere in that.
      window_start = points[slowest_at].x - river.window()
      first = max(points.partition_point(it => it.x <= window_start), last_lull + 1)
      lulls.push(@stillest(points, first, slowest_at))
    }

    if is_past_lull or pace >= fastest {
      (fastest, slowest, slowest_at) = (pace, pace, at)
    } else if pace <= slowest {
      (slowest, slowest_at) = (pace, at)
    }
  }

  lulls
}

// Of the readings from position `first` to `last`, the one that the river came to most slowly.
fn Step.stillest(self, points: [Point], first: Int, last: Int) -> Int {
  positions = List.filled_by(last + 1 - first, i => first + i)
  positions.min_by(at => {
    (from, to) = (points[at - 1], points[at])
    F64((to.y - from.y) * @size.sign()) / F64(to.x - from.x)
  }) else panic("a lull follows a surge")
}
