// Works out what each entry in the log should have done to the river.
import ./inputs { Entry }
import ./rating { Rating }
import ./releases { Releases }
import ./series { Series }
import ./units { Amount, Seconds }

pub data Dam { ratings: Map<Text, Rating>, levels: Series, releases: Releases? = none }

pub table Unknown | reason: Str {
  first_entry     | "the gate's earlier opening isn't logged"
  no_table        | "there is no table for the gate"
  no_level        | "the reservoir level isn't known"
  beyond_table    | "the opening or the level is beyond the gate's table"
}

pub type Expected = change(Int) | unknown(Unknown)

// A release change moves the river as a gate does, so it's a Movement too. Its entry has the outlet
// as its gate, and its openings are flows.
pub data Movement { entry: Entry, previous: Amount?, expected: Expected, is_release: Bool = false }

// A repeat only restates a gate's opening, as on a daily round, so it isn't a movement.
pub data Logbook { movements: List<Movement>, repeats: List<Entry> }

// Whether the gate's table reaches both of the movement's openings, at the level of the time.
pub spec fn Dam.rates(self, movement: Movement) -> Bool {
  @ratings.get(movement.entry.gate) is some(rating)
    and @levels.at(movement.entry.time) is some(level)
    and movement.previous is some(previous)
    and rating.surrounds(previous, level)
    and rating.surrounds(movement.entry.opening, level)
}

fn Dam.expected(self, entry: Entry, previous: Amount?) -> Expected {
  rating = @ratings.get(entry.gate) else return :unknown(:no_table)
  opening = previous else return :unknown(:first_entry)
  level = @levels.at(entry.time) else return :unknown(:no_level)
  before = rating.flow(opening, level) else return :unknown(:beyond_table)
  after = rating.flow(entry.opening, level) else return :unknown(:beyond_table)
  :change(after - before)
}

fn Dam.movement(self, entry: Entry, previous: Amount?) -> Movement {
  claim result.entry == entry and result.previous == previous and not result.is_release
  claim if result.expected is :change(_) { @rates(result) }

  Movement { entry, previous, expected: @expected(entry, previous) }
}

// This leaves its expected change as it was.
pub fn Movement.made_earlier(self, shift: Seconds) -> Movement {
  Movement { ..self, entry: Entry { ..@entry, time: @entry.time - shift } }
}

// The movement as it would be if it were logged so much earlier, at the reservoir's level then.
pub fn Dam.made_earlier(self, movement: Movement, shift: Seconds) -> Movement {
  @movement(movement.made_earlier(shift).entry, movement.previous)
}

// The opening in the gate's last entry, if it has one.
spec fn last_opening(entries: [Entry], gate: Text) -> Amount? {
  last = try entries.last()
  if last.gate == gate { last.opening } else { last_opening(entries[..entries.size - 1], gate) }
}

// The entries that give the same opening as the last one before them for that gate.
pub spec fn repeats_in(entries: [Entry]) -> [Entry] {
  last = entries.last() else return []
  earlier = entries[..entries.size - 1]
  repeats_in(earlier) + if last_opening(earlier, last.gate) == last.opening { [last] } else { [] }
}

// Follows each gate through the entries, in the order that they're given.
pub fn Dam.follow(self, entries: [Entry]) -> Logbook {
  claim is_permutation(result.movements.map(movement => movement.entry) + result.repeats, entries)
  claim result.repeats == repeats_in(entries)
  claim every movement in result.movements { not movement.is_release }
  claim every movement in result.movements {
    if movement.expected is :change(_) { @rates(movement) }
  }

  var openings = Map<Text, Amount>(), movements = List<Movement>(), repeats = List<Entry>()
  for at, entry in entries {
    invariant every gate: Text { openings.get(gate) == last_opening(entries[..at], gate) }
    invariant repeats == repeats_in(entries[..at])

    previous = openings.get(entry.gate)
    if previous == entry.opening {
      repeats.push(entry)
    } else {
      movements.push(@movement(entry, previous))
      openings[entry.gate] = entry.opening
    }
  }

  Logbook { movements, repeats }
}

pub fn Dam.release_changes(self) -> [Movement] {
  if @releases is some(metered) { metered.changes[..] } else { [] }
}

// How much the reservoir alone changed the dam's flow from each movement to the next. The movements
// are in order of time. A gate adds nothing where its table or the level isn't known.
pub fn Dam.level_effects(self, movements: [Movement]) -> List<Int> {
  var openings = Map<Text, Amount>(), effects = List<Int>()
  for i in 1..movements.size {
    (entry, next) = (movements[i - 1].entry, movements[i].entry)
    if not movements[i - 1].is_release and @ratings.has(entry.gate) {
      openings[entry.gate] = entry.opening
    }

    (before, after) = (@levels.at(entry.time), @levels.at(next.time))
    by_gate = openings.filter_map((gate, opening) => {
      rating = @ratings[gate]
      some((try rating.flow(opening, try after)) - (try rating.flow(opening, try before)))
    })

    effects.push(by_gate.sum())
  }

  effects
}
