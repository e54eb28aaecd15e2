// Chooses among clock mistakes that compete for an entry or a step. A wrong clock usually stays
// wrong for a while, so mistakes that agree with their neighbors are the likelier ones.
import ./units { Seconds }

// A possible mistake: the position of the finding that it explains, and the times of its steps.
pub data Bid { finding: Int, shift: Seconds, steps: List<Seconds> } where steps.size > 0

// From here on, a bid is known by its position in `bids`.
data Auction { bids: [Bid], by_finding: List<List<Int>>, time_tolerance: Seconds }

fn Auction.agree(self, one: Int, other: Int) -> Bool {
  (first, second) = (@bids[one].shift, @bids[other].shift)
  first.sign() == second.sign() and (first - second).abs() <= @time_tolerance
}

// How many of these agree with the one before or after.
fn Auction.agreeing(self, chosen: [Int]) -> Int {
  List
    .filled_by(chosen.size, at => {
      [at - 1, at + 1].any(
        beside => chosen.get(beside) is some(other) and @agree(chosen[at], other)
      )
    })
    .count(agrees => agrees)
}

// A run of bids may pass over this many findings, which could be false entries.
const most_passed_over = 2

// For each bid, how long the longest run of agreeing bids that ends with it is. `way` is 1 to go
// forward in time, and -1 to go back.
fn Auction.runs(self, way: Int) -> List<Int> {
  rows = if way > 0 { copy @by_finding } else { @by_finding.reversed() }
  var lengths = List.filled(@bids.size, 1)
  for at, row in rows {
    earlier = rows[max(at - 1 - most_passed_over, 0)..at].flat_map(it => it)
    for bid in row {
      for other in earlier {
        follows = (@bids[bid].steps[0] - @bids[other].steps[0]).sign() == way
        if follows and @agree(bid, other) { lengths[bid] = max(lengths[bid], lengths[other] + 1) }
      }
    }
  }

  lengths
}

// The bids that win if they're taken in this order.
fn Auction.winners(self, order: [Int]) -> Set<Int> {
  var winners = Set<Int>(), explained = Set<Int>(), used = Set<Seconds>()
  for at in order {
    bid = @bids[at]
    if explained.has(bid.finding) or bid.steps.any(time => used.has(time)) { continue }
    explained.add(bid.finding)
    used.extend(bid.steps)
    winners.add(at)
  }

  winners
}

// Bids that are next to each other in the log's order, and have to be decided together.
data Contest { bids: List<Int>, last_finding: Int, last_step: Seconds }

// Whether a bid that comes later in the log may want one of its findings or one of its steps.
fn Contest.competes_with(self, later: Bid) -> Bool {
  later.finding == @last_finding or later.steps[0] <= @last_step
}

fn Contest.followed_by(take self, take later: Contest) -> Contest {
  last_step = max(@last_step, later.last_step)
  Contest { bids: @bids + later.bids, last_finding: later.last_finding, last_step }
}

// Puts the bids in the log's order, and cuts them wherever those on the two sides can't compete.
fn Auction.contests(self, chosen: Set<Int>) -> List<Contest> {
  var contests = List<Contest>()
  for at in chosen.keys().sorted_by(it => @bids[it].finding) {
    bid = @bids[at]
    last_step = bid.steps[bid.steps.size - 1]
    var contest = Contest { bids: [at], last_finding: bid.finding, last_step }

    // A bid with a large shift can reach back over several contests, and makes one of them all.
    while contests.last() is some(earlier) and earlier.competes_with(bid) {
      contest = contests.remove(contests.size - 1).followed_by(contest)
    }

    contests.push(contest)
  }

  contests
}

// Returns the positions of the bids that win. The smallest shifts are taken first, except where
// taking the longest runs first makes more mistakes agree.
pub fn award(bids: [Bid], time_tolerance: Seconds) -> List<Int> {
  all = List.filled_by(bids.size, at => at).sorted_by(at => bids[at].finding)
  by_finding = all.chunks_by(at => bids[at].finding).map(row => copy row)
  auction = Auction { bids, by_finding, time_tolerance }
  by_shift = all.sorted_by(at => bids[at].shift.abs())
  (forward, back) = (auction.runs(1), auction.runs(-1))
  nearest = auction.winners(by_shift)
  in_runs = auction.winners(by_shift.sorted_by(at => -(forward[at] + back[at])))

  // A contest changes whether the mistake on each side agrees, which depends on the next one too.
  upcoming = all.filter(at => in_runs.has(at))
  var chosen = List<Int>(), passed = 0
  for contest in auction.contests(nearest.union(in_runs)) {
    near = contest.bids.filter(at => nearest.has(at))
    in_run = contest.bids.filter(at => in_runs.has(at))
    passed += in_run.size
    (before, after) = (copy chosen.last_items(2), upcoming[passed..].first_items(2))
    is_better = auction.agreeing(before + in_run + after) > auction.agreeing(before + near + after)
    chosen.append(if is_better { in_run } else { near })
  }

  chosen
}
