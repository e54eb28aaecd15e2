// Turbines, bypasses and other outlets whose flow is metered.
import ./inputs { Entry }
import ./movements { Expected, Movement }
import ./periods { Period }
import ./units { Amount, Seconds }

// The flow holds until the outlet's next row. It's none if it isn't known.
pub data MeterRow { line: Int, time: Seconds, flow: Amount? }

pub data Outlet { name: Text, rows: List<MeterRow> }
  where every i in 1..rows.size { rows[i - 1].time < rows[i].time }

// A meter wavers by up to this share of its flow.
const waver_percent = 2

fn is_change(counted: Amount, flow: Amount, least_step: Int) -> Bool {
  size = (flow - counted).abs()
  100 * size > waver_percent * max(counted, flow) and size > least_step
}

// Each flow is compared with the last one that was counted, so that a slow ramp adds up.
fn Outlet.changes(self, least_step: Int) -> List<Movement> {
  claim every change in result { change.is_release }

  var changes = List<Movement>(), counted: Amount? = none
  for row in @rows {
    if counted is some(previous) and row.flow is some(flow) {
      if not is_change(previous, flow, least_step) { continue }
      entry = Entry { line: row.line, time: row.time, gate: @name, opening: flow }
      expected = Expected.change(flow - previous)
      changes.push(Movement { entry, previous, expected, is_release: true })
    }

    counted = row.flow
  }

  changes
}

// Whether the flow was unknown at any time from `start` to `end`. It's unknown up to the first row,
// and from a row with no flow up to the next one, or for good.
spec fn Outlet.has_gap(self, start: Int, end: Int) -> Bool {
  @rows.size == 0 or start <= @rows[0].time or any i, row in @rows {
    row.flow is none and row.time <= end and (i == @rows.size - 1 or start <= @rows[i + 1].time)
  }
}

fn Outlet.is_unknown_in(self, period: Period) -> Bool {
  require period.start <= period.end
  claim result == @has_gap(period.start, period.end)

  // The row before those in the period gives the flow as it begins.
  within = period.span_of(@rows, row => row.time)
  within.first == 0 or @rows[within.first - 1..within.end].any(row => row.flow is none)
}

pub type Releases {
  pub readonly outlets: List<Outlet>,
  pub readonly changes: List<Movement>,  // In order of time, and then of line.
}
  claim every change in @changes { change.is_release }

pub fn Releases.new(take outlets: List<Outlet>, least_step: Int) -> Releases {
  var changes = outlets.flat_map(outlet => outlet.changes(least_step))
  changes.sort_by(change => (change.entry.time, change.entry.line))
  Releases { outlets, changes }
}

// Whether any outlet's flow was unknown at any time from `start` to `end`, give or take the margin.
pub spec fn has_any_gap(releases: Releases?, start: Int, end: Int, margin: Int) -> Bool {
  releases is some(metered)
    and any outlet in metered.outlets { outlet.has_gap(start - margin, end + margin) }
}

// Whether any outlet's flow was unknown at any time in the period, give or take the margin.
pub fn is_any_unknown(releases: Releases?, period: Period, margin: Seconds) -> Bool {
  claim result == has_any_gap(releases, period.start, period.end, margin)

  releases is some(metered)
    and metered.outlets.any(outlet => outlet.is_unknown_in(period.widened(margin)))
}
