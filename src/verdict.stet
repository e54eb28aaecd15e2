// The rule that classes a group of movements, once the river has been measured.
import ./groups { Forecast }
import ./movements { Unknown }
import ./notches { two_notches }

pub type Verdict = confirmed | contradicted(Conflict) | uncheckable(Obstacle)
pub type Conflict = no_change | wrong_way | too_little | too_much

pub type Obstacle =
  | no_forecast(Unknown)
  | no_travel_time
  | outage
  | too_small
  | unsteady
  | hidden
  | unknown_outlet

pub type Percent = Int where 0 <= it < 100

// What the river did while a group was due at the gauge.
pub data Sighting {
  change: Int,
  threshold: Int,  // The largest change that could be just noise, or a notch or two.
  notch: Size,
  // How much of the change may not be the group's doing: the river's own drift, together with what
  // spills in from the step before and the step after.
  background: Int = 0,
  is_disturbed: Bool = false,  // Whether something else was passing the gauge too.
} where threshold >= 2 * notch

// How far a measured change may be from the forecast and still agree with it.
pub fn allowance(forecast: Forecast, threshold: Int, flow_tolerance: Percent) -> Int {
  max(threshold, forecast.largest * flow_tolerance / 100)
}

// Whether a difference of this size is within the tolerance, noise aside.
pub spec fn tolerates(forecast: Forecast, size: Int, flow_tolerance: Percent) -> Bool {
  100 * size <= flow_tolerance * forecast.largest
}

pub fn judge(forecast: Forecast, seen: Sighting, flow_tolerance: Percent) -> Verdict {
  spec error = (seen.change - forecast.change).abs()
  spec is_close = error <= seen.threshold or tolerates(forecast, error, flow_tolerance)
  claim if result is :confirmed { is_close }
  claim if result is :contradicted(_) { not is_close }

  // A river that stood still, or went the other way, never confirms anything.
  claim if result is :confirmed {
    seen.change.abs() > seen.threshold and seen.change.sign() == forecast.change.sign()
  }

  // A notch or two confirms nothing and contradicts nothing, and such a movement can't be seen.
  spec noise = 2 * seen.notch
  claim if result is :confirmed { seen.change.abs() > noise and forecast.change.abs() > noise }
  claim if result is :contradicted(_) { error > noise }
  claim if forecast.change.abs() <= noise and seen.change.abs() <= noise {
    result == :uncheckable(:too_small)
  }

  // A plain agreement is confirmed, even on an unsteady river.
  spec size = forecast.change.abs()
  spec stands_out = size > seen.threshold and not tolerates(forecast, size, flow_tolerance)
  claim if stands_out and is_close and seen.change.abs() > seen.threshold { result is :confirmed }

  // A difference that nothing else explains is contradicted, if the river really moved or the entry
  // is of three notches or more.
  spec unexplained = error - seen.background.abs()
  spec is_far =
    unexplained > seen.threshold and not tolerates(forecast, unexplained, flow_tolerance)
  spec is_large = size >= 3 * seen.notch or seen.change.abs() > seen.threshold
  claim if is_far and is_large and not seen.is_disturbed { result is :contradicted(_) }

  // The gauge may waver one way while a small movement goes the other.
  if forecast.change.abs() <= two_notches(seen.notch) and seen.change.abs() <= seen.threshold {
    return :uncheckable(:too_small)
  }

  allowed = allowance(forecast, seen.threshold, flow_tolerance)
  excess = seen.change - forecast.change
  if excess.abs() <= allowed {
    // Agreement means nothing if no movement at all would have agreed as well.
    is_visible = forecast.change.abs() > allowed and seen.change.abs() > seen.threshold
    return if is_visible { :confirmed } else { :uncheckable(:too_small) }
  }

  could_be_background =
    min(seen.background, 0) - allowed <= excess <= max(seen.background, 0) + allowed
  if seen.is_disturbed or could_be_background { return :uncheckable(:unsteady) }
  :contradicted(conflict(forecast.change, seen))
}

spec fn is_slight(size: Int, forecast: Forecast, seen: Sighting, flow_tolerance: Percent) -> Bool {
  size <= seen.threshold or tolerates(forecast, size, flow_tolerance)
}

// Whether a group's gate entries are lost beside its release changes, which come to `released`.
pub fn are_hidden(
  forecast: Forecast,
  released: Int,
  seen: Sighting,
  flow_tolerance: Percent,
) -> Bool {
  spec logged = (forecast.change - released).abs()
  spec error = (seen.change - forecast.change).abs()
  spec rest = (seen.change - released).abs()
  claim result
    == (is_slight(logged, forecast, seen, flow_tolerance)
      or (is_slight(error, forecast, seen, flow_tolerance)
        and is_slight(rest, forecast, seen, flow_tolerance)))

  allowed = allowance(forecast, seen.threshold, flow_tolerance)
  (forecast.change - released).abs() <= allowed
    or ((seen.change - forecast.change).abs() <= allowed
      and (seen.change - released).abs() <= allowed)
}

fn conflict(expected: Int, seen: Sighting) -> Conflict {
  if seen.change.abs() <= seen.threshold + seen.background.abs() { return :no_change }
  if seen.change.sign() == -expected.sign() { return :wrong_way }
  if seen.change.abs() < expected.abs() { :too_little } else { :too_much }
}
