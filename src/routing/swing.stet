// Times a crossing at the peak, for tipping over and for going the other way round.
import ../mount { Axis, Position }
import ../pass { Pass }
import ../route { Crossing, Maneuver, Route }
import ../sky { full_turn, half_turn }

// The azimuth motor's move from one shape to another at the peak, between the indexes `from` and
// `to`. It has an aim for each second but the last, in which it arrives at the azimuth `arrival`.
pub data Swing { from: Int, to: Int, aims: List<Position>, arrival: Int }

// The swing that takes as few seconds as the motor allows, and points as near to the satellite as
// it can meanwhile. Given the change in azimuth, `way_round` adds the whole turns that it should
// take.
pub fn swing_at_peak(
  axis: Axis,
  pass: Pass,
  peak: Int,
  before: Route,
  after: Route,
  way_round: fn(Int) -> Int,
) -> Swing {
  require 0 <= peak < pass.path.size
  claim 0 <= result.from <= peak <= result.to < pass.path.size
  claim result.aims.size == result.to - result.from

  last = pass.path.size - 1
  var from = peak, to = peak, angle = half_turn
  while angle.abs() > axis.speed * (to - from) and to - from < last {
    (from, to) = (max(from - 1, 0), min(to + 1, last))
    angle = way_round(after.aims[to].azimuth - before.aims[from].azimuth)
  }

  departure = before.aims[from].azimuth
  aims = List.filled_by(to - from, seconds => {
    azimuth = departure + angle * seconds / (to - from)
    Position { azimuth, elevation: sky.best_elevation(azimuth, pass.path[from + seconds]) }
  })

  Swing { from, to, aims, arrival: departure + angle }
}

// Follows `before`, then the swing, and then `after` on the turn where the swing arrives.
pub fn Swing.join(self, before: Route, after: Route, maneuver: Maneuver) -> Route {
  turns = (@arrival - after.aims[@to].azimuth) / full_turn
  var aims = copy before.aims[..@from]
  aims.extend(@aims)
  aims.extend(after.turned(turns).aims[@to..])
  Route { aims, posture: before.posture, crossing: Crossing { maneuver, from: @from, to: @to } }
}
