// A simulated dam and river, where the truth is known. Its water is worked out in floats, by a
// formula of its own, and not by the program's code.
import random
import ./audit { Audit, Criteria, audit }
import ./curve { Curve, Point }
import ./inputs { Entry, read_tables }
import ./movements { Dam }
import ./periods { Period }
import ./releases { MeterRow, Outlet, Releases }
import ./river { River, Sensitivity, SideStream }
import ./samples { series_from }
import ./series { Series }
import ./travel { Hints }
import ./units { Seconds, hour, minute, unit }

// What really happened. A gate passes 20 for each unit of opening, and starts at an opening of 2.
pub data Move { time: Seconds, gate: Text, from: Int, to: Int }

pub data Valley {
  moves: List<Move>,
  travel: Seconds = 100 * minute,
  ramp: Seconds = 30 * minute,
  // If the river stores water, how long 63% of a change takes, in place of a ramp.
  lag: Seconds = 0,
  interval: Seconds = 15 * minute,
  spell: (Period, Seconds)? = none,  // A time when the gauges are read at another interval.
  noise: F64 = 0.005,  // As a share of the flow.
  share_of_b: F64 = 1.0,  // How much of its rated flow gate B really passes.
  lift: F64 = 0.0,  // How far the reservoir rises. Each unit adds a tenth to every gate's flow.
  filling: Period = Period { start: hour, end: 2 * hour },  // When it does.
  flood: Period? = none,  // When runoff that no gauge measures raises the river evenly by 80.
  outages: List<Period> = [],
  turbine: List<(Seconds, Int)> = [],  // Each time that it was set to a flow. It starts at 0.
  meter_outage: Period? = none,        // When its meter's rows are blank.
  seed: u64 = 1,
}

// Moves of gates A and B, each from `least_pause` to twelve hours more than that after the last.
pub fn random_moves(seed: u64, count: Int, least_pause: Seconds) -> List<Move> {
  var rng = random.new(seed), moves = List<Move>(), openings = [2, 2], time = 24 * hour
  for _ in 0..count {
    time += least_pause + rng.below(720) * minute
    gate = rng.below(2)
    to = (openings[gate] + 1 + rng.below(4)) % 5
    moves.push(Move { time, gate: ["A", "B"][gate], from: openings[gate], to })
    openings[gate] = to
  }

  moves
}

// A turbine that's changed by 10 or more, so many hours apart at most, until the last move.
pub fn random_turbine(seed: u64, moves: [Move], longest_pause: Int) -> List<(Seconds, Int)> {
  var rng = random.new(seed ^ 1), settings = List<(Seconds, Int)>(), time = 12 * hour, flow = 0
  while time < moves[moves.size - 1].time {
    flow = (flow + 10 * (1 + rng.below(6))) % 70
    settings.push((time, flow))
    time += (1 + rng.below(12 * longest_pause)) * 5 * minute
  }

  settings
}

// The first two entries give the starting openings, and each line's number is its position.
pub fn Valley.true_log(self) -> List<Entry> {
  var log = List<Entry>()
  for gate in ["A", "B"] {
    log.push(Entry { line: log.size, time: 0, gate, opening: 2 * unit })
  }

  for move in @moves {
    log.push(Entry { line: log.size, time: move.time, gate: move.gate, opening: move.to * unit })
  }

  log
}

// The true log, but with every so many entries out by the next of the shifts, counted in `scale`.
pub fn Valley.mistimed_log(
  self,
  shifts: [i8],
  one_in: Int,
  scale: Seconds = 6 * minute,
) -> List<Entry> {
  var log = @true_log()
  for i, shift in shifts { log[one_in * (i + 1)].time += Int(shift) * scale }
  log
}

fn reading(time: Seconds, flow: F64) -> Point {
  Point { x: time, y: (flow * F64(unit)).to_int() else panic("it's a small river") }
}

fn Valley.lift_at(self, time: Seconds) -> F64 {
  @lift * (F64(time - @filling.start) / F64(@filling.end - @filling.start)).clamp(0.0, 1.0)
}

// How much of a change that was made at one time has reached the gauge by another.
fn Valley.arrived(self, made: Seconds, time: Seconds) -> F64 {
  since_due = F64(time - made - @travel)
  if @lag > 0 { return max(1.0 - 0.5 * (-since_due / F64(@lag)).exp(), 0.0) }
  (since_due / F64(@ramp) + 0.5).clamp(0.0, 1.0)
}

fn Valley.from_turbine(self, time: Seconds) -> F64 {
  var flow = 0.0, before = 0
  for (made, after) in @turbine {
    flow += F64(after - before) * @arrived(made, time)
    before = after
  }

  flow
}

// The meter has a row every five minutes, from the day before the log begins.
fn Valley.releases(self) -> Releases? {
  (end, _) = try @turbine.last()
  var rows = List<MeterRow>()
  for time in -24 * hour..end + 48 * hour by 5 * minute {
    flow = @turbine.last_where(it => it.0 <= time)?.1 else 0
    is_out = @meter_outage is some(out) and out.start <= time < out.end
    rows.push(MeterRow { line: rows.size, time, flow: if is_out { none } else { flow * unit } })
  }

  Releases([Outlet { name: "Turbine", rows }], 0)
}

fn Valley.from_dam(self, time: Seconds) -> F64 {
  var flow = 40.0 + 40.0 * @share_of_b
  for move in @moves {
    share = if move.gate == "B" { @share_of_b } else { 1.0 }
    flow += 20.0 * F64(move.to - move.from) * share * @arrived(move.time, time)
  }

  flow * (1.0 + @lift_at(time - @travel) / 10.0)
}

fn Valley.runoff(self, time: Seconds) -> F64 {
  flood = @flood else return 0.0
  80.0 * (F64(time - flood.start) / F64(flood.end - flood.start)).clamp(0.0, 1.0)
}

fn Valley.reading_times(self) -> List<Seconds> {
  var times = List<Seconds>(), time = 0
  while time < (@moves.last()?.time else 0) + 48 * hour {
    times.push(time)
    time += if @spell is some((when, other)) and when.start <= time < when.end {
      other
    } else {
      @interval
    }
  }

  times
}

pub fn Valley.river(self) -> River {
  var rng = random.new(@seed), gauge = List<Point>(), side = List<Point>()
  for time in @reading_times() {
    // The side stream has a sudden spate every 31 hours, as large as a gate movement.
    stream = if time % (31 * hour) < 7 * hour { 40.0 } else { 10.0 }
    side.push(reading(time, stream))
    truth = @from_dam(time) + @from_turbine(time) + @runoff(time) + stream
    flow = truth * (1.0 + @noise * rng.normal())
    if not @outages.any(out => out.start <= time <= out.end) { gauge.push(reading(time, flow)) }
  }

  allowed_gap = if @spell is some((_, other)) { max(other, @interval) } else { 0 }
  stream = SideStream { flow: series_from(side, allowed_gap) }
  River(series_from(gauge, allowed_gap), stream, Sensitivity {})
}

pub fn Valley.dam(self) -> Dam {
  rows = ["0,4,0", "0,14,0", "4,4,40", "4,14,120"].map(row => "A,{row}\nB,{row}\n")
  ratings = read_tables("gate,opening,level,flow\n{rows.join("")}")
  times = [0, @filling.start, @filling.end, 10_000 * hour]
  points = times.map(time => reading(time, 9.0 + @lift_at(time)))
  levels = Series { readings: Curve { points }, max_gap: 10_000 * hour }
  Dam { ratings, levels, releases: @releases() }
}

pub const an_hour_away = Criteria { hints: Hints { travel: hour } }

pub fn Valley.audit_log(self, log: [Entry], criteria: Criteria = Criteria {}) -> Audit {
  audit(log, @dam(), @river(), criteria)
}
