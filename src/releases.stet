// Turbines, bypasses and other outlets whose flow is metered.
import ./inputs { Entry }
import ./movements { Expected, Movement }
import ./periods { Period }
import ./units { Amount, Seconds }

// The flow holds until the outlet's next row. It's none if it isn't known.
pub data MeterRow { line: Int, time: Seconds, flow: Amount? }

pub data Outlet { name: Text, rows: List<MeterRow> }
  where every i in 1..rows.size { rows[i - 1].time < rows[i].time }

// A meter wavers by up to this share of its flow.
const waver_percent = 2

fn is_change(counted: Amount, flow: Amount, least_step: Int) -> Bool {
  size = (flow - counted).abs()
  100 * size > waver_percent * max(counted, flow) and size > least_step
}

// Each flow is compared with the last one that was counted, so that a slow ramp adds up.
fn Outlet.changes(self, least_step: Int) -> List<Movement> {
  claim every change in result { change.is_release }

  var changes = List<Movement>(), counted: Amount? = none
  for row in @rows {
    if counted is some(previous) and row.flow is some(flow) {
      if not is_change(previous, flow, least_step) { continue }
      entry = Entry { line: row.line, time: row.time, gate: @name, opening: flow }
      expected = Expected.change(flow - previous)
      changes.push(Movement { entry, previous, expected, is_release: true })
    }

    counted = row.flow
  }

  changes
}

// Whether the flow was unknown at any time after `start` and before `end`. It's unknown before the
// first row, and from a row with no flow until the next one, or for good.
spec fn Outlet.has_gap(self, start: Int, end: Int) -> Bool {
  @rows.size == 0 or start < @rows[0].time or any i, row in @rows {
    row.flow is none and row.time < end and (i == @rows.size - 1 or start < @rows[i + 1].time)
  }
}

fn Outlet.is_unknown_between(self, start: Seconds, end: Seconds) -> Bool {
  require start < end
  claim result == @has_gap(start, end)

  begun = @rows.partition_point(row => row.time <= start)
  if begun == 0 { return true }
  @rows[begun - 1..@rows.partition_point(row => row.time < end)].any(row => row.flow is none)
}

pub type Releases {
  pub readonly outlets: List<Outlet>,
  pub readonly changes: List<Movement>,  // In order of time, and then of line.
}
  claim every change in @changes { change.is_release }

pub fn Releases.new(take outlets: List<Outlet>, least_step: Int) -> Releases {
  var changes = outlets.flat_map(outlet => outlet.changes(least_step))
  changes.sort_by(change => (change.entry.time, change.entry.line))
  Releases { outlets, changes }
}

pub spec fn Releases.have_gap(self, start: Int, end: Int) -> Bool {
  any outlet in @outlets { outlet.has_gap(start, end) }
}

// Whether any outlet's flow was unknown at a time that's less than `margin` from the period.
pub fn Releases.are_unknown_near(self, period: Period, margin: Seconds) -> Bool {
  require period.start <= period.end, margin > 0
  claim result == @have_gap(period.start - margin, period.end + margin)

  @outlets.any(outlet => outlet.is_unknown_between(period.start - margin, period.end + margin))
}

pub spec fn has_any_gap(releases: Releases?, start: Int, end: Int, time_tolerance: Int) -> Bool {
  releases is some(metered)
    and metered.have_gap(start - time_tolerance - 1, end + time_tolerance + 1)
}

// Whether an outlet's flow was unknown at any time from `start` to `end`, give or take
// `time_tolerance`.
pub fn is_any_unknown(
  releases: Releases?,
  start: Seconds,
  end: Seconds,
  time_tolerance: Seconds,
) -> Bool {
  claim result == has_any_gap(releases, start, end, time_tolerance)

  releases is some(metered) and metered.are_unknown_near(Period { start, end }, time_tolerance + 1)
}
