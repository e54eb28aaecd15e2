// The numbers that the program works in, and how they're read and shown.

// A length of time, or a time as counted from the start of 1970 in UTC.
pub type Seconds = Int

pub const minute = 60
pub const hour = 3600

// Flows, levels and openings are counted in millionths of whatever unit the files use.
pub const unit = 1_000_000

// A billion units, which is about the most whose millionths a float holds exactly.
const max_amount = 1_000_000_000 * unit

pub type Amount = Int where -max_amount <= it <= max_amount

pub fn parse_amount(text: Str) -> Amount? {
  number = try text.to_float()
  Amount.of(try (number * F64(unit)).round().to_int())
}

// Shows all the digits that a number was given with.
pub fn show_exact(amount: Int) -> Text {
  (F64(amount) / F64(unit)).to_fixed(6).without_trailing_zeros()
}

// Shows a flow to about three figures, which is as much as a gauge can tell.
pub fn show_flow(flow: Int) -> Text {
  size = flow.abs()
  places = if size == 0 or size >= 10 * unit { 1 } else if size >= unit { 2 } else { 3 }
  (F64(flow) / F64(unit)).to_fixed(places)
}

pub fn show_change(change: Int) -> Text {
  if change > 0 { "+{show_flow(change)}" } else { show_flow(change) }
}

// Shows a length of time to the nearest minute.
pub fn show_duration(length: Seconds) -> Text {
  require length >= 0

  minutes = (length + 30) / minute
  if minutes < 60 { return "{minutes}m" }
  if minutes % 60 == 0 { return "{minutes / 60}h" }
  "{minutes / 60}h{(minutes % 60).zero_pad(2)}m"
}

expect parse_amount("101.35") == 101_350_000
expect parse_amount("-0.1234567") == -123_457
expect parse_amount(each("", "1,5", "nan", "inf", "1e10", "1e300")) is none
expect show_exact(1_250_000) == "1.25" and show_exact(100 * unit) == "100"
expect show_change(12_340_000) == "+12.3" and show_change(-120_000) == "-0.120"
expect [0, 89, 3590, 3900].map(length => show_duration(length)) == ["0m", "1m", "1h", "1h05m"]
