// A gate's table, which says what it passes at each opening and reservoir level.
import ./curve { Curve, Point, interpolate }
import ./units { Amount }

pub data Setting { opening: Amount, flow_by_level: Curve }

// Each opening has its own levels, since a wide opening is often rated only for a high reservoir.
pub data Rating { settings: List<Setting> }
  where every i in 1..settings.size { settings[i - 1].opening < settings[i].opening }

// Whether the table has rows on all four sides of this opening and level.
pub spec fn Rating.surrounds(self, opening: Int, level: Int) -> Bool {
  @settings.any(setting => setting.opening <= opening and setting.flow_by_level.spans(level))
    and @settings.any(setting => setting.opening >= opening and setting.flow_by_level.spans(level))
}

pub fn Rating.flow(self, opening: Amount, level: Amount) -> Amount? {
  claim if result is not none { @surrounds(opening, level) }

  // No flow is more than the table's largest, or less than its smallest.
  claim if result is some(flow) {
    @settings.any(setting => setting.flow_by_level.points.any(point => point.y <= flow))
      and @settings.any(setting => setting.flow_by_level.points.any(point => point.y >= flow))
  }

  next = @settings.partition_point(setting => setting.opening < opening)
  wider = try @settings.get(next)
  high = Point { x: wider.opening, y: try wider.flow_by_level.at(level) }
  if wider.opening == opening { return high.y }
  narrower = try @settings.get(next - 1)
  low = Point { x: narrower.opening, y: try narrower.flow_by_level.at(level) }
  interpolate(low, high, opening)
}
