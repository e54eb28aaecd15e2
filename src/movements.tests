import ./curve { Point }
import ./inputs { read_tables }
import ./samples { release, series_from }
import ./units { unit }

// The reservoir rises from 100 to 120 in 200 seconds, and so passes the top of the table halfway.
fn dam() -> Dam {
  ratings = read_tables("gate,opening,level,flow\nA,0,100,0\nA,0,110,0\nA,2,100,40\nA,2,110,60\n")
  levels = series_from([Point { x: 0, y: 100 * unit }, Point { x: 200, y: 120 * unit }])
  Dam { ratings, levels }
}

fn follow(rows: [(Int, Str, Int)]) -> Logbook {
  entries =
    rows.map(((time, gate, opening)) => Entry { line: 0, time, gate, opening: opening * unit })
  dam().follow(entries)
}

fn changes(rows: [(Int, Str, Int)]) -> List<Expected> {
  follow(rows).movements.map(movement => movement.expected)
}

test "a change is rated at the reservoir level of its time" {
  expect changes([(0, "A", 0), (0, "A", 2), (50, "A", 1)])
    == [:unknown(:first_entry), :change(40 * unit), :change(-25 * unit)]
}

test "a movement to or from beyond the table has no estimate" {
  expect changes([(0, "A", 0), (1, "A", 3), (2, "A", 1), (101, "A", 2)])[1..]
    .all(expected => expected == :unknown(:beyond_table))
}

test "a movement with no table or no level has no estimate" {
  expect changes([(0, "B", 0), (1, "B", 1)])[1] == :unknown(:no_table)
  expect changes([(0, "A", 0), (201, "A", 1)])[1] == :unknown(:no_level)
}

test "only an entry with its own gate's latest opening is a repeat" {
  logbook = follow([(0, "A", 1), (1, "B", 1), (2, "A", 1), (3, "A", 2), (4, "A", 1)])
  expect logbook.repeats.map(entry => entry.time) == [2]
  expect logbook.movements.map(movement => movement.entry.time) == [0, 1, 3, 4]
}

test "the reservoir's effect is at the openings that stood, and never beyond the tables" {
  logbook = follow([(0, "A", 2), (20, "B", 1), (50, "A", 1), (100, "A", 2), (150, "A", 0)])
  expect dam().level_effects(logbook.movements) == [4 * unit, 6 * unit, 5 * unit, 0]
}

test "a release change leaves the openings as they stood, even if a table has its outlet's name" {
  change = release(1, 5)
  named = Movement { ..change, entry: Entry { ..change.entry, gate: "A" } }
  logged = follow([(0, "A", 2), (100, "A", 1)]).movements
  expect dam().level_effects([logged[0], change, logged[1]]) == [12 * unit, 8 * unit]
  expect dam().level_effects([named, logged[1]]) == [0]
}
