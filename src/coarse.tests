// A simulated gauge that records in notches, where the truth is known in notches too.
import ./audit { Audit, Criteria, audit }
import ./curve { Curve, Point }
import ./frozen { believed }
import ./inputs { Entry, read_tables }
import ./movements { Dam }
import ./river { River, Sensitivity, SideStream }
import ./samples { recorded, series_from }
import ./series { Series }
import ./travel { Hints }
import ./units { hour, minute, unit }

pub type Scale = whole_units | halves | centimeters

// The flow that's recorded so many notches up. A stage gauge's is given to three figures.
fn Scale.flow(self, notches: Int) -> Int {
  match self {
    :whole_units => notches * unit
    :halves => notches * unit / 2
    :centimeters => {
      flow = 25.0 * (F64(notches) / 100.0).pow(5.0 / 3.0)
      digit = if flow < 10.0 { unit / 100 } else { unit / 10 }
      digit * ((flow * F64(unit / digit)).round().to_int() else panic("it's a small river"))
    }
  }
}

pub type Few = Int where -2 <= it <= 2
pub type Many = Int where 5 <= it <= 9
pub type Lasting = Int where 1 <= it <= 20

// All sizes are in notches. A waver that lasts to the end of its episode is a drift, and stays.
pub type Event =
  | waver(gauge: Few, side: Few, readings: Lasting, logged: Few)
  | true_entry(Many, error: Few)
  | false_entry(Many)
  | unlogged(Many)

// Each event has an episode of ten hours, and reaches the gauge in the middle of it.
pub data Coarse {
  scale: Scale,
  start: Int where 30 <= it <= 100,
  has_side: Bool,
  events: [Event; 5],
}

pub const episode = 10 * hour

// A reading a notch up and one a notch down show the notch, and then the event arrives.
fn episode_of(before: Int, change: Int, readings: Int = 20) -> List<Int> {
  List.filled_by(
    40,
    i => before + match i {
      2 => 1
      4 => -1
      else => if 20 <= i < 20 + readings { change } else { 0 }
    },
  )
}

fn Scale.record(self, notches: [Int]) -> Series {
  points = List.filled_by(notches.size, i => Point { x: i * 15 * minute, y: @flow(notches[i]) })
  believed(recorded(Curve { points }), 0)
}

pub fn Coarse.audit_log(self) -> Audit {
  var gauge = List<Int>(), side = List<Int>(), opening = 500 * unit
  var log: List<Entry> = [Entry { line: 0, time: 0, gate: "A", opening }]
  for i, event in @events {
    (now, side_now) = (gauge.last() else @start, side.last() else @start)

    // Large changes lead back toward the start. With two gauges, they have to beat both's notches.
    way = (if now > @start { -1 } else { 1 }) * (if @has_side { 2 } else { 1 })
    (river, stream, logged) = match event {
      :waver(by, side_by, readings, logged) =>
        (episode_of(now, by, readings), episode_of(side_now, side_by, readings), logged)
      :true_entry(by, error) =>
        (episode_of(now, by * way + error), episode_of(side_now, 0), by * way)
      :false_entry(by) => (episode_of(now, 0), episode_of(side_now, 0), by * way)
      :unlogged(by) => (episode_of(now, by * way), episode_of(side_now, 0), 0)
    }

    gauge.extend(river)
    side.extend(stream)
    opening += @scale.flow(now + logged) - @scale.flow(now)
    log.push(Entry { line: i + 1, time: i * episode + 4 * hour, gate: "A", opening })
  }

  // The notch has to show at the last flow too.
  gauge.extend(episode_of(gauge[gauge.size - 1], 0))
  side.extend(episode_of(side[side.size - 1], 0))
  stream = if @has_side { some(SideStream { flow: @scale.record(side) }) } else { none }
  ratings = read_tables("gate,opening,level,flow\nA,0,9,0\nA,1000,9,1000\n")
  levels = series_from([Point { x: 0, y: 9 * unit }, Point { x: 99 * hour, y: 9 * unit }])
  audit(
    log,
    Dam { ratings, levels },
    River(@scale.record(gauge), stream, Sensitivity {}),
    Criteria { hints: Hints { travel: hour } },
  )
}
