import ./samples { group_of, movement }
import ./units { hour, minute, unit }

test "a group goes on until the log pauses for long enough" {
  log = [0, 0, 59, 118, 178, 300].map(minutes => movement(minutes, 5))
  groups = group_movements(log, [1, 2, 4, 8, 16], hour)
  expect groups.map(group => group.movements.size) == [4, 1, 1]
  expect groups.map(group => group.level_effect) == [7, 0, 0]
  expect group_movements([], [], hour).is_empty()
}

test "a group's forecast adds up its movements" {
  expect group_of([(0, 30), (40, -10)]).forecast()
    == Forecast { change: 20 * unit, largest: 30 * unit, time: 10 * minute }
  expect group_of([(5, 0)]).forecast() == Forecast { change: 0, largest: 0, time: 5 * minute }
}

test "one movement with no estimate leaves its whole group with none" {
  beyond = Movement { ..movement(5, 0), expected: :unknown(:beyond_table) }
  group = Group { movements: [movement(0, 30), beyond] }
  expect group.forecast() is none
  expect group.unknown() == :beyond_table
}

// The positions of the two entries, if the movements are of these sizes.
fn middle_of(sizes: [Int]) -> (Int, Int)? {
  middle = try group_of(List.filled_by(sizes.size, i => (i, sizes[i]))).middle_third()
  (middle.start / minute, middle.end / minute)
}

test "the middle third runs from a third or more to past two thirds" {
  expect middle_of([10, 10, 10]) == (0, 2)
  expect middle_of([-10, -10, -10, -10]) == (1, 2)
  expect middle_of([30, 5, 5]) == (0, 0)
  expect middle_of([9, 0, 21]) == (2, 2)
  expect middle_of([20]) is none and middle_of([30, -5]) is none and middle_of([0, 0]) is none
}
