// What a finding owes to the river. These are the terms of the claims on `check_group` and `audit`.
part of pairing

pub spec fn Finding.is_fair(
  self,
  river: River,
  steps: [Step],
  timing: Timing,
  flow_tolerance: Percent,
) -> Bool {
  opaque

  @is_truly_measured(river, steps, timing)
    and @confirms_fairly(river, timing, flow_tolerance)
    and @contradicts_fairly(river, steps, timing, flow_tolerance)
    and @ignores_two_notches(river, timing)
    and @hides_fairly(river, timing, flow_tolerance)
    and @rests_on_no_release(river, timing, flow_tolerance)
}

pub spec fn Finding.is_withheld(self) -> Bool {
  @verdict is :uncheckable(_) and @measured is none and not @is_hidden
}

// Whether no step but these was passing the gauge during the period.
spec fn has_only(period: Period, own: [Step], steps: [Step]) -> Bool {
  every step in steps {
    own.has(step) or step.extent.end <= period.start or step.extent.start >= period.end
  }
}

// The river's change over a period, less the reservoir's part if the period spans the group.
spec fn change_by_gates(river: River, part: Period, due: Period, level_effect: Int) -> Int {
  spans = part.start < part.end and part.start <= due.start and due.end <= part.end
  river.change_between(part.start, part.end) - if spans { level_effect } else { 0 }
}

// Whether the river changed by this much in a part of the period that has these steps and no
// others. Other steps may take up the whole period, and leave no change.
spec fn is_own_change(
  size: Int,
  river: River,
  period: Period,
  own: [Step],
  steps: [Step],
  due: Period,
  level_effect: Int,
) -> Bool {
  (size == 0 and own.size == 0) or any part: Period {
    period.start <= part.start < part.end <= period.end
      and (every step in own {
        part.start <= step.extent.start and step.extent.end <= part.end
      })
      and has_only(part, own, steps)
      and change_by_gates(river, part, due, level_effect) == size
  }
}

// Whether the gauge was working from a window before the period to a window after it, no other step
// was passing, and the river wasn't going the same way on both sides.
spec fn is_calm(river: River, period: Period, own: [Step], steps: [Step]) -> Bool {
  window = river.reach * river.interval
  before = river.change_between(period.start - window, period.start)
  after = river.change_between(period.end, period.end + window)
  river.flow.was_working(period.start - window, period.end + window)
    and has_only(period, own, steps)
    and not ((before > 0 and after > 0) or (before < 0 and after < 0))
}

// Whether no other step was passing within a window of the period, either.
spec fn is_clear(river: River, period: Period, own: [Step], steps: [Step]) -> Bool {
  window = river.reach * river.interval
  every step in steps {
    own.has(step)
      or step.extent.end <= period.start - window
      or step.extent.start >= period.end + window
  }
}

// Whether each step passed the gauge about as fast as a gate's change does, and unlike a flood.
spec fn are_brisk(own: [Step], timing: Timing) -> Bool {
  every step in own { step.rise <= timing.rise + timing.time_tolerance }
}

// These three are optional so that a proof needn't show again that they return.
fn period_for(group: Group, own: [Step], river: River, timing: Timing) -> Period? {
  viewing_period(river, own, group.delayed(timing.travel), timing)
}

fn threshold_in(river: River, period: Period) -> Int? { river.threshold(period) }
fn notch_in(river: River, period: Period) -> Size? { river.notch(period) }

// Whether what was measured is what the river did when the group was due, other steps and the
// reservoir's part aside.
pub spec fn is_true_change(
  measured: Int?,
  group: Group,
  own: [Step],
  river: River,
  steps: [Step],
  timing: Timing,
) -> Bool {
  period = period_for(group, own, river, timing) else return false
  (due, effect) = (group.delayed(timing.travel), group.reservoir_part())
  (if measured is some(size) { is_own_change(size, river, period, own, steps, due, effect) })
    and if is_calm(river, period, own, steps) {
      measured is some(size) and size == change_by_gates(river, period, due, effect)
    }
}

spec fn Finding.is_truly_measured(self, river: River, steps: [Step], timing: Timing) -> Bool {
  is_true_change(@measured, @group, @steps, river, steps, timing)
}

// Whether it's confirmed just if the river visibly moved the expected way, by about that much.
spec fn Finding.confirms_fairly(
  self,
  river: River,
  timing: Timing,
  flow_tolerance: Percent,
) -> Bool {
  (some(forecast), some(measured)) =
    (@group.forecast(), @measured) else return @verdict is not :confirmed
  period = period_for(@group, @steps, river, timing) else return false
  noise = threshold_in(river, period) else return false
  (@verdict is :confirmed)
    == (measured.sign() == forecast.change.sign()
      and measured.abs() > noise
      and stands_out(forecast.change, forecast, noise, flow_tolerance)
      and not stands_out(measured - forecast.change, forecast, noise, flow_tolerance))
}

// Whether it's contradicted only if the river disagrees, and always if a calm one plainly does.
spec fn Finding.contradicts_fairly(
  self,
  river: River,
  steps: [Step],
  timing: Timing,
  flow_tolerance: Percent,
) -> Bool {
  is_contradicted = @verdict is :contradicted(_)
  if @is_blended { return not is_contradicted }
  (some(forecast), some(measured)) = (@group.forecast(), @measured) else return not is_contradicted
  period = period_for(@group, @steps, river, timing) else return false
  noise = threshold_in(river, period) else return false
  notch = notch_in(river, period) else return false
  is_plain = is_calm(river, period, @steps, steps)
    and is_clear(river, period, @steps, steps)
    and are_brisk(@steps, timing)
    and (forecast.change.abs() >= 3 * notch or measured.abs() > noise)
  if stands_out(measured - forecast.change, forecast, noise, flow_tolerance) {
    is_contradicted or not is_plain
  } else {
    not is_contradicted
  }
}

// Whether a notch or two neither confirmed nor contradicted it, and was called too small to see.
spec fn Finding.ignores_two_notches(self, river: River, timing: Timing) -> Bool {
  (some(forecast), some(measured)) =
    (@group.forecast(), @measured) else return @verdict is :uncheckable(_)
  period = period_for(@group, @steps, river, timing) else return false
  notch = notch_in(river, period) else return false
  two = 2 * notch
  if measured.abs() <= two and forecast.change.abs() <= two {
    return @verdict is :uncheckable(:too_small)
  }

  match @verdict {
    :confirmed => measured.abs() > two and forecast.change.abs() > two
    :contradicted(_) => (measured - forecast.change).abs() > two
    :uncheckable(_) => true
  }
}

// Whether a release hides its entries just if the total was checked, and they come to little or the
// river fits both with them and without.
spec fn Finding.hides_fairly(self, river: River, timing: Timing, flow_tolerance: Percent) -> Bool {
  if @verdict is :uncheckable(_) or not @group.movements.any(it => it.is_release) {
    return not @is_hidden
  }

  (some(forecast), some(measured)) = (@group.forecast(), @measured) else return false
  period = period_for(@group, @steps, river, timing) else return false
  noise = threshold_in(river, period) else return false
  released = @group.total_released()
  @is_hidden
    == (not stands_out(forecast.change - released, forecast, noise, flow_tolerance)
      or not (stands_out(measured - forecast.change, forecast, noise, flow_tolerance)
        or stands_out(measured - released, forecast, noise, flow_tolerance)))
}

// Whether its entries are confirmed only if the river disagrees with the releases alone.
spec fn Finding.rests_on_no_release(
  self,
  river: River,
  timing: Timing,
  flow_tolerance: Percent,
) -> Bool {
  if @entry_verdict() is not :confirmed { return true }
  (some(forecast), some(measured)) = (@group.forecast(), @measured) else return false
  period = period_for(@group, @steps, river, timing) else return false
  noise = threshold_in(river, period) else return false
  not @group.movements.any(it => it.is_release)
    or stands_out(measured - @group.total_released(), forecast, noise, flow_tolerance)
}

// Whether a change, or an error in one, is beyond both the noise and the tolerance.
spec fn stands_out(size: Int, forecast: Forecast, noise: Int, flow_tolerance: Percent) -> Bool {
  size.abs() > noise and not tolerates(forecast, size.abs(), flow_tolerance)
}
