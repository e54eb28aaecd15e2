// Gathers the movements that the river would show as one change.
import ./movements { Dam, Movement, Unknown }
import ./periods { Period }
import ./statistics { mean_time }
import ./units { Seconds }

// One movement or more, in order of time. Any of them may be release changes.
pub data Group {
  movements: List<Movement>,
  level_effect: Int = 0,  // How much the reservoir changed the flow between them.
} where movements.size > 0

pub fn Group.start(self) -> Seconds { @movements[0].entry.time }
pub fn Group.end(self) -> Seconds { @movements[@movements.size - 1].entry.time }
pub fn Group.length(self) -> Seconds { @end() - @start() }

// The movements that come from the gate log.
pub fn Group.logged(self) -> List<Movement> { @movements.filter(it => not it.is_release) }

pub fn Group.has_release(self) -> Bool { @movements.any(it => it.is_release) }

// When the movements would reach the gauge, if they took this long.
pub fn Group.delayed(self, delay: Seconds) -> Period {
  Period { start: @start() + delay, end: @end() + delay }
}

// The reservoir has a part only between movements, so a lone movement's change is the river's own.
pub spec fn Group.reservoir_part(self) -> Int {
  if @movements.size == 1 { 0 } else { @level_effect }
}

// Whether the groups are cut exactly where the log has a pause of `spacing` or more.
pub spec fn are_cut_at_pauses(groups: [Group], spacing: Int) -> Bool {
  (every i in 1..groups.size { groups[i].start() - groups[i - 1].end() >= spacing })
    and every group in groups { group.has_no_pause(spacing) }
}

pub spec fn Group.has_no_pause(self, spacing: Int) -> Bool {
  every i in 1..@movements.size {
    @movements[i].entry.time - @movements[i - 1].entry.time < spacing
  }
}

pub spec fn Group.spans_its_movements(self) -> Bool {
  every movement in @movements { @start() <= movement.entry.time <= @end() }
}

// Whether every two groups are `spacing` or more apart, and not just neighbors.
pub spec fn are_apart(groups: [Group], spacing: Int) -> Bool {
  every later in 0..groups.size {
    every earlier in 0..later { groups[later].start() - groups[earlier].end() >= spacing }
  }
}

pub spec fn are_by_time(movements: [Movement]) -> Bool {
  every later in 0..movements.size {
    every earlier in 0..later { movements[earlier].entry.time <= movements[later].entry.time }
  }
}

// `level_effects` has one for each pause between movements.
fn group_movements(movements: [Movement], level_effects: [Int], spacing: Seconds) -> List<Group> {
  proved require are_by_time(movements)
  claim result.flat_map(group => group.movements) == movements
  claim are_cut_at_pauses(result, spacing)
  claim are_apart(result, spacing)
  claim every group in result { group.spans_its_movements() }
  claim every group in result { group.level_effect == group.reservoir_part() }

  var groups = List<Group>(), start = 0
  while start < movements.size {
    invariant if start < movements.size {
      every group in groups { movements[start].entry.time - group.end() >= spacing }
    }

    var end = start + 1
    while end < movements.size
        and movements[end].entry.time - movements[end - 1].entry.time < spacing {
      end += 1
    }

    level_effect = level_effects[start..end - 1].sum()
    groups.push(Group { movements: movements[start..end], level_effect })
    start = end
  }

  groups
}

// Movements in order of time, with how much the reservoir changed the flow in each pause.
pub type Timeline { pub readonly movements: List<Movement>, level_effects: List<Int> }
  claim are_by_time(@movements)

pub fn Timeline.new(take movements: List<Movement>, dam: Dam) -> Timeline {
  proved require are_by_time(movements)

  Timeline { level_effects: dam.level_effects(movements), movements }
}

pub fn Timeline.groups(self, spacing: Seconds) -> List<Group> {
  group_movements(@movements, @level_effects, spacing)
}

// The position of the first movement at or after this time.
pub fn Timeline.first_from(self, time: Seconds) -> Int {
  @movements.partition_point(it => it.entry.time < time)
}

// The reservoir's part from a movement at the period's start to one at its end.
pub fn Timeline.level_effect(self, period: Period) -> Int {
  @level_effects[@first_from(period.start)..@first_from(period.end)].sum()
}

// What the tables say of a whole group.
pub data Forecast {
  change: Int,
  largest: Int,   // The size of the whole change or of the biggest movement, whichever is more.
  time: Seconds,  // The movements' mean time, weighted by their sizes.
}

// Why the group has no forecast, if it has none.
pub fn Group.unknown(self) -> Unknown? {
  for movement in @movements {
    if movement.expected is :unknown(why) { return why }
  }

  none
}

spec fn change_of(movement: Movement) -> Int {
  if movement.expected is :change(size) { size } else { 0 }
}

pub spec fn Group.total(self) -> Int { @movements.sum(it => change_of(it)) }

pub spec fn Group.total_released(self) -> Int {
  @movements.sum(it => if it.is_release { change_of(it) } else { 0 })
}

pub fn Group.forecast(self) -> Forecast? {
  claim (result is not none) == every movement in @movements { movement.expected is :change(_) }
  claim if result is some(total) { total.change == @total() }

  // The tolerance is a share of `largest`, so it mustn't be inflated.
  claim if result is some(total) {
    total.largest >= total.change.abs()
      and (total.largest == total.change.abs()
        or any movement in @movements { total.largest == change_of(movement).abs() })
  }

  var change = 0, largest = 0, changes = List<(Seconds, Int)>()
  for movement in @movements {
    invariant largest == 0 or any other in @movements { largest == change_of(other).abs() }

    :change(size) = movement.expected else return none
    change += size
    largest = max(largest, size.abs())
    changes.push((movement.entry.time, size))
  }

  Forecast { change, largest: max(largest, change.abs()), time: mean_time(changes) }
}

// What the group's release changes come to by themselves.
pub fn Group.released(self) -> Int {
  claim result == @total_released()

  @movements.sum(it => if it.is_release and it.expected is :change(size) { size } else { 0 })
}

pub fn Group.goes_one_way(self) -> Bool {
  rises = @movements.any(it => it.expected is :change(size) and size > 0)
  falls = @movements.any(it => it.expected is :change(size) and size < 0)
  not (rises and falls)
}

// Whether the river would show the group's net change as one step. Opposite movements make steps of
// their own, unless they're all within the smoothing's window.
pub fn Group.makes_one_step(self, window: Seconds) -> Bool {
  @goes_one_way() or @length() <= window
}

// How much of a one-way group's change its first so many movements make.
spec fn Group.done_by(self, count: Int) -> Int {
  if 0 <= count <= @movements.size { @movements[..count].sum(it => change_of(it).abs()) } else { 0 }
}

// From the entry that brings the group to a third of its total or more, to the one that takes it
// past two thirds. It's none unless there are several movements, which all go one way.
pub fn Group.middle_third(self) -> Period? {
  claim if result is some(middle) {
    any i, movement in @movements {
      movement.entry.time == middle.start
        and 3 * @done_by(i) < @total().abs() <= 3 * @done_by(i + 1)
    }
  }

  claim if result is some(middle) {
    any i, movement in @movements {
      movement.entry.time == middle.end
        and 3 * @done_by(i) <= 2 * @total().abs() < 3 * @done_by(i + 1)
    }
  }

  total = (try @forecast()).change.abs()
  if @movements.size == 1 or total == 0 or not @goes_one_way() { return none }
  var done = 0, first = 0
  for at, movement in @movements {
    invariant done == @done_by(at) and 3 * done <= 2 * total and 0 <= first < @movements.size
    invariant if 3 * done >= total { 3 * @done_by(first) < total <= 3 * @done_by(first + 1) }

    :change(size) = movement.expected else panic("the group has a forecast")
    if 3 * done < total { first = at }
    done += size.abs()
    if 3 * done > 2 * total {
      return Period { start: @movements[first].entry.time, end: movement.entry.time }
    }
  }

  panic("the last movement completes the total")
}
