// The shape of one curl's stem. It leaves its parent along a circular arc, which touches the rim
// of the curl's spot from outside, and there it goes on as a spiral. The whole stem turns one way.
import math { pi, tau }
import ./plane { Vec, angle_of, direction, within_a_turn }
import ./vine { Turn }

// A round place for a curl.
pub data Spot { center: Vec, radius: F64 }

// Where a stem sets off. `heading` has a length of 1.
pub data Start { at: Vec, heading: Vec, turn: Turn }

// The arc from a start to a spot. Its angles are as seen from its own center.
pub data Approach { start: Start, spot: Spot, center: Vec, radius: F64, sweep: F64 }

// A longer arc would bend back toward its parent, and a flatter one would look ruled.
pub const widest_sweep = pi * 0.85
const flattest_arc = 14.0

// Only one circle leaves the start along its heading and wraps the spot. Returns none if there's no
// such circle on the side that the stem turns to, or if it makes a poor stem.
pub fn approach(start: Start, spot: Spot) -> Approach? {
  sign = F64(start.turn.sign)
  inward = start.heading.perpendicular() * sign
  offset = spot.center - start.at
  depth = inward.dot(offset) - spot.radius
  if depth <= 0.0 { return none }

  radius = (offset.length_squared() - spot.radius * spot.radius) / (2.0 * depth)
  if not (1.05 * spot.radius <= radius <= flattest_arc * spot.radius) { return none }

  center = start.at + inward * radius
  sweep = within_a_turn(sign * (angle_of(spot.center - center) - angle_of(start.at - center)))
  if sweep > widest_sweep or sweep * radius < 0.3 * spot.radius { return none }
  Approach { start, spot, center, radius, sweep }
}

pub fn Approach.middle(self) -> Vec {
  @center + (@start.at - @center).rotate(direction(F64(@start.turn.sign) * @sweep / 2.0))
}

// The arc's points, from the start to the spot's rim.
pub fn Approach.points(self) -> List<Vec> { arc_points(@start, @center, @radius, @sweep) }

pub fn arc_points(start: Start, center: Vec, radius: F64, sweep: F64) -> List<Vec> {
  count = step_count(sweep, radius)
  step = direction(F64(start.turn.sign) * sweep / F64(count))
  var points: List<Vec> = [start.at], spoke = start.at - center
  for _ in 0..count {
    spoke = spoke.rotate(step)
    points.push(center + spoke)
  }

  points
}

// The points after the arc's last one, winding in to the middle of the spot.
pub fn Approach.spiral(self, turns: F64) -> List<Vec> {
  entry = angle_of(@spot.center - @center)
  count = step_count(turns * tau, @spot.radius)
  List.filled_by(count, i => {
    progress = F64(i + 1) / F64(count)
    angle = entry + F64(@start.turn.sign) * progress * turns * tau
    @spot.center + direction(angle) * (@spot.radius * spiral_radius(progress))
  })
}

// Branches leave a spiral only within this much of its first turn, where it faces outward.
pub const outer_turns = 0.85

// How much of the spot's radius the spiral has left, as `progress` goes from 0 to 1. It's level at
// first, so that the spiral takes up the arc's heading and stays round for its first half turn.
pub fn spiral_radius(progress: F64) -> F64 { 1.0 - 0.9 * progress.pow(1.6) }

// Enough straight pieces that they stray about a hundredth of a millimeter from the curve.
fn step_count(sweep: F64, radius: F64) -> Size {
  step = (0.08 / radius).sqrt().clamp(0.025, 0.1)
  (sweep / step).ceil().to_int(1, 10_000) else panic("a stem turns a few times at most")
}
