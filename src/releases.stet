// Turbines, bypasses and other outlets whose flow is metered.
import ./units { Amount, Seconds }

// The flow holds until the outlet's next row. It's none if it isn't known.
pub data MeterRow { line: Int, time: Seconds, flow: Amount? }

pub data Outlet { name: Text, rows: List<MeterRow> }
  where every i in 1..rows.size { rows[i - 1].time < rows[i].time }
