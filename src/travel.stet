// Estimates how long a change takes to reach the gauge. Each logged change votes for its delay to
// every step of a like size, and the true delay is the one that they share.
import ./groups { Group }
import ./movements { Movement }
import ./periods { Period }
import ./river { River }
import ./statistics { mean_time, median }
import ./steps { Step }
import ./units { Seconds, hour, minute }

// What the user knows or allows. Whatever is none is estimated.
pub data Hints {
  travel: Seconds? = none,
  max_travel: Seconds = 12 * hour,
  time_tolerance: Seconds? = none,
}

pub type Source = given | estimated(agreeing: Int, watched: Int)

pub data Timing {
  travel: Seconds,
  time_tolerance: Seconds,  // How early or late a change may arrive and still be on time.
  rise: Seconds,            // How long one change usually takes to pass the gauge.
  source: Source = :given,
  // Whether the rise is `slow_rise` or more, without the groups' own lengths.
  is_slow: Bool = false,
  is_rise_known: Bool = true,  // It's only a guess if no logged change showed as a step.
} where travel >= 0, time_tolerance >= 0, rise >= 0

// How long before and after it's due a change may be passing the gauge, if it's on time.
pub fn Timing.margin(self) -> Seconds { @time_tolerance + @rise / 2 }

// The movements that were due at the gauge in the period, give or take the time tolerance. They're
// in order of time.
pub fn Timing.due_in(self, period: Period, movements: [Movement]) -> [Movement] {
  period.delayed(-@travel).widened(@time_tolerance).select(movements, it => it.entry.time)
}

pub table NoEstimate | reason: Str {
  too_few            | "too few movements match steps in the river at any one delay"
  ambiguous          | "more than one delay fits the log about as well"
}

const slow_rise = 2 * hour
const search_stride = 5 * minute
const full_vote = 100

// A step gets a full vote if it's exactly the expected size.
data Vote { delay: Seconds, weight: Int, step: read Step, group: read Group }
data Ballot { time: Seconds, votes: List<Vote> }

// How long the step took to pass the gauge, leaving out the group's own length.
fn Vote.net_rise(self) -> Seconds { max(@step.rise - @group.length(), 0) }

// How early or late a group's whole change was, going by all the steps within `margin` of it.
fn Vote.whole_error(
  self,
  travel: Seconds,
  margin: Seconds,
  steps: [Step],
  river: River,
) -> Seconds {
  due = @group.delayed(travel)
  if due.start == due.end { return (@delay - travel).abs() }
  near = due.widened(margin).select(steps, step => step.time)
  logged = @step.time - @delay
  (mean_passed(river, near) - logged - travel).abs()
}

// The mean time at which the change of one or more steps passed the gauge.
pub fn mean_passed(river: River, steps: [Step]) -> Seconds {
  mean_time(steps.flat_map(step => {
    points = step.readings(river)
    List.filled_by(points.size - 1, i => {
      ((points[i].x + points[i + 1].x) / 2, Int(points[i + 1].y - points[i].y))
    })
  }))
}

// Entries are rounded by hand, readings are some way apart, and high water travels faster than low.
fn least_tolerance(river: River) -> Seconds { max(20 * minute, river.interval * 3 / 4) }
fn slack(river: River, delay: Seconds) -> Seconds { max(least_tolerance(river), delay / 6) }

fn cast_ballot(group: Group, steps: [Step], river: River, longest: Seconds) -> Ballot? {
  if not group.makes_one_step(river.window()) { return none }
  forecast = try group.forecast()
  search = Period {
    start: forecast.time - slack(river, 0),
    end: forecast.time + longest + slack(river, longest),
  }

  expected = forecast.change.abs()
  if expected <= river.threshold(search) { return none }
  var votes = List<Vote>()
  for step in search.select(steps, it => it.time) {
    measured = step.size * forecast.change.sign()
    weight = full_vote * min(measured, expected) / max(measured, expected)
    if 4 * weight >= full_vote {
      votes.push(Vote { delay: step.time - forecast.time, weight, step, group })
    }
  }

  Ballot { time: forecast.time, votes }
}

// Each ballot's best vote for a delay within `margin` of this one.
fn votes_near(ballots: [Ballot], delay: Seconds, margin: Seconds) -> List<Vote> {
  ballots.filter_map(ballot => {
    near = ballot.votes.filter(vote => (vote.delay - delay).abs() <= margin)
    some(near[try near.find_max_by(vote => vote.weight)])
  })
}

fn elect(ballots: [Ballot], river: River, longest: Seconds) -> (Seconds, Source) {
  latest = ballots.flat_map(ballot => ballot.votes.map(vote => vote.delay)).max()
    else fail NoEstimate.too_few
  var scores = List<(Seconds, Int)>()
  for delay in 0..=min(longest, max(latest, 0)) by search_stride {
    scores.push((delay, votes_near(ballots, delay, slack(river, delay)).sum(vote => vote.weight)))
  }

  (peak, best) = scores.max_by(score => score.1) else panic("a delay of 0 is always tried")
  agreeing = votes_near(ballots, peak, slack(river, peak))
  middle = median(agreeing.map(vote => vote.delay)) else fail NoEstimate.too_few

  // Just below a dam, a step that's placed between two readings can seem to come first.
  travel = max(middle, 0)
  watched = ballots.filter(
    ballot => river.flow.at(ballot.time + travel) is not none
      or ballot.votes.any(vote => (vote.delay - peak).abs() <= slack(river, peak))
  )

  // A change with no like step at any delay, as from a jammed gate, favors no delay over another.
  // But the more of those there are, the likelier it is that a few others agree by luck.
  voters = watched.count(ballot => not ballot.votes.is_empty())
  quorum = if 3 * agreeing.size < watched.size { 4 } else { 2 }
  if agreeing.size < quorum or 3 * agreeing.size < voters { fail NoEstimate.too_few }

  // The more of the log that the winner leaves unexplained, the more clearly it has to win.
  lead = full_vote / 2 + (voters - agreeing.size) * full_vote / 4
  for (delay, score) in scores {
    is_rival = (delay - travel).abs() > slack(river, delay) + slack(river, travel)
    if is_rival and score > 0 and score + lead > best { fail NoEstimate.ambiguous }
  }

  (travel, :estimated(agreeing.size, watched.size))
}

pub fn estimate_timing(groups: [Group], steps: [Step], river: River, hints: Hints) -> Timing {
  longest = if hints.travel is some(given) { 2 * given } else { hints.max_travel }
  ballots = groups.filter_map(group => cast_ballot(group, steps, river, longest))
  (travel, source) = if hints.travel is some(given) {
    (given, Source.given)
  } else {
    elect(ballots, river, longest)
  }

  // Scatter beyond a third of the travel time is put down to the log, and not to the river.
  widest = max(least_tolerance(river), travel / 3)
  arrivals = votes_near(ballots, travel, widest)
  rise = median(arrivals.map(vote => vote.step.rise)) else river.window()
  net_rise = median(arrivals.map(vote => vote.net_rise()))

  // Stages can put a step far from its group's mean time, though the whole change is on time.
  scatter = min(
    median(arrivals.map(vote => (vote.delay - travel).abs())) else 0,
    median(arrivals.map(vote => vote.whole_error(travel, widest, steps, river))) else 0,
  )
  time_tolerance =
    max(max(least_tolerance(river), (net_rise else rise) / 3), min(5 * scatter, widest))
  is_slow = net_rise is some(usual) and usual >= slow_rise
  is_rise_known = not arrivals.is_empty()
  Timing {
    travel,
    time_tolerance: hints.time_tolerance else time_tolerance,
    rise,
    source,
    is_slow,
    is_rise_known,
  }
}
