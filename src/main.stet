// The command line, the files and the exit codes. No other module uses ports.
import cli
import io
import system
import tzdata
import zone { Zone }
import ./audit { Criteria, audit }
import ./frozen { believed, has_good_readings }
import ./inputs { Entry, read_log, read_outlets, read_readings, read_tables }
import ./movements { Dam }
import ./pardons { are_deserved, forgive }
import ./releases { Releases }
import ./report { report }
import ./river { River, Sensitivity, SideStream, slow_window, usual_window }
import ./series { Recording, Series }
import ./sheet { BadLine }
import ./travel { Hints }
import ./units { Seconds }
import ./verdict { Percent }

type Length = Duration where it >= 0s, "can't be negative"

// This has the six places of units.unit.
type Flow = Decimal(6) where 0 <= it <= 1_000_000_000

// Compares a dam's gate log with a flow gauge downstream. Exits with 0 if it finds no discrepancy,
// with 1 if it finds any, and with 2 if the input can't be used.
data Options {
  log: cli.File,  // gate movements, as CSV with time,gate,opening
  tables: cli.File,  // gate ratings, as CSV with gate,opening,level,flow
  levels: cli.File,  // the reservoir, as CSV with time,level
  gauge: cli.File,  // the river, as CSV with time,flow
  side: cli.File?,  // a side stream that joins above the gauge, as CSV with time,flow
  side_travel: Length = 0s,  // how long the side stream takes to reach the gauge
  releases: cli.File?,  // turbines and other metered outlets, as CSV with time,outlet,flow
  release_step: Flow = 0,  // don't count a change in an outlet's flow of up to this size
  zone: Text = "UTC",  // the zone of the report, and of times that have no offset
  travel: Length?,  // how long a change takes to reach the gauge, in place of the estimate
  max_travel: Length = 12h,  // the longest travel time to try
  time_tolerance: Length?,  // how early or late a change may arrive, in place of the estimate
  max_shift: Length = 3h,  // the largest clock mistake to look for, besides 12h and 24h
  forgive: Length?,  // count a clock mistake of up to this size as confirmed
  flow_tolerance: Percent = 20,  // how far a change may be from the expected size
  gate_tolerance: Percent = 10,  // how far a gate may keep differing from its table
  min_step: Flow?,  // take changes up to this size for noise, in place of the estimate
  window: Length?,  // how far to smooth on each side of a reading (30m, or 2h on a slow river)
  allow_gap: Length = 0s,  // don't take a gap this long between flow readings for an outage
}

Options is cli.Cli {
  release_step as "--release-step FLOW",
  zone as "--zone NAME",
  flow_tolerance as "--flow-tolerance PERCENT",
  gate_tolerance as "--gate-tolerance PERCENT",
  min_step as "--min-step FLOW"
}

type BadInput { message: Text }

// A reservoir changes slowly, and is often read just once a day.
const level_gap = 48h

fn load<T: Owned>(file: cli.File, parse: fn(Str) -> T fails BadLine) -> T {
  text = io.read_text(file.path()) catch e { fail BadInput { message: "{e.unquoted()}" } }
  parse(text) catch e {
    fail BadInput { message: "{file.text()}: line {e.line}: {e.message}" }
  }
}

fn load_dam(options: Options, log: [Entry], local: Zone) -> Dam {
  ratings = load(options.tables, text => read_tables(text))
  levels = load(options.levels, text => read_readings(text, :level, local))
  releases = options.releases.map(file => {
    Releases(load(file, text => read_outlets(text, log, local)), options.release_step.units)
  })

  Dam { ratings, levels: Series(levels, level_gap.seconds()), releases }
}

fn load_readings(file: cli.File, local: Zone) -> Recording {
  load(file, text => read_readings(text, :flow, local))
}

fn load_flow(file: cli.File, options: Options, local: Zone) -> Series {
  believed(load_readings(file, local), options.allow_gap.seconds())
}

// Whether the river is known only for the periods in which its gauge's file has good readings.
spec fn respects_gauge(river: River, readings: Recording, options: Options) -> Bool {
  gap = options.allow_gap.seconds()
  every start: Int {
    every end: Int {
      if river.flow.was_working(start, end) { has_good_readings(readings, gap, start, end) }
    }
  }
}

// Whether the river has a reading only where the side stream's file has good ones to subtract.
spec fn respects_side(river: River, readings: Recording, options: Options) -> Bool {
  (gap, delay) = (options.allow_gap.seconds(), options.side_travel.seconds())
  every point in river.flow.readings.points {
    has_good_readings(readings, gap, point.x - delay, point.x - delay)
  }
}

fn Options.sensitivity(self, window: Seconds) -> Sensitivity {
  Sensitivity { window, min_step: @min_step?.units }
}

fn Options.criteria(self) -> Criteria {
  hints = Hints {
    travel: @travel?.seconds(),
    max_travel: @max_travel.seconds(),
    time_tolerance: @time_tolerance?.seconds(),
  }

  Criteria {
    hints,
    flow_tolerance: @flow_tolerance,
    gate_tolerance: @gate_tolerance,
    max_shift: @max_shift.seconds(),
  }
}

fn run(options: Options) -> u8 {
  // What's reported is what `audit` returned, so its claims are about the report's contents.
  claim before report(reported, river, _, _, _, _) {
    last audit(_, _, audited, _) returned found
      and identical(found, reported)
      and identical(audited, river)
  }

  // Nothing is reported as confirmed or contradicted across an outage in the files that were read.
  claim before report(reported, river, _, _, _, _) { reported.respects_outages(river) }
  claim before report(_, river, _, _, _, _) {
    any load_readings(file, _) returned readings {
      identical(file, options.gauge) and respects_gauge(river, readings, options)
    }
  }

  claim before report(_, river, _, _, _, _) {
    if options.side is some(side) {
      any load_readings(file, _) returned readings {
        identical(file, side) and respects_side(river, readings, options)
      }
    }
  }

  // Nor while an outlet's flow is unknown, going by the releases that the report is given.
  claim before report(reported, _, _, _, releases, _) { reported.respects_outlets(releases) }

  // Only listed mistakes within --forgive are forgiven, and none at either kind of time.
  claim before report(reported, river, _, _, releases, forgiven) {
    are_deserved(forgiven, reported, releases, river, options.forgive?.seconds())
  }

  // A window that's given is always used.
  claim before River.new(_, _, sensitivity) {
    if options.window is some(given) { sensitivity.window == given.seconds() }
  }

  local = tzdata.load(options.zone)
    else fail BadInput { message: "--zone: \"{options.zone}\" isn't a zone such as Europe/Oslo" }
  entries = load(options.log, text => read_log(text, local))
  dam = load_dam(options, entries, local)
  gauge = load_flow(options.gauge, options, local)
  side = options.side.map(file => {
    SideStream { flow: load_flow(file, options, local), travel: options.side_travel.seconds() }
  })

  var criteria = options.criteria(), is_widened = false
  var river = River(gauge, side, options.sensitivity(options.window?.seconds() else usual_window))
  var result = audit(entries, dam, river, criteria)
  if options.window is none and result.travel is :known(timing) and timing.is_slow {
    // The wider window's own tolerance would hide slips of an hour.
    criteria.hints.time_tolerance = timing.time_tolerance
    river = River(gauge, side, options.sensitivity(slow_window))
    result = audit(entries, dam, river, criteria)
    is_widened = true
  }

  pardons = forgive(result, dam, river, options.flow_tolerance, options.forgive?.seconds())
  text = report(result, river, local, is_widened, dam.releases, pardons)
  io.with_stdout(print => print(text)) catch e {
    return io.report(3, "gatelog: the report is incomplete: {e}")
  }

  if result.has_discrepancies(pardons) { 1 } else { 0 }
}

fn main() -> u8 {
  options = cli.read<Options>("gatelog", reject_repeats: true) catch e { return cli.report(e) }
  run(options) catch e { io.report(2, "gatelog: {system.unquoted_line(e.message)}") }
}
