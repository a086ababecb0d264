// A shard as a rigid body, which falls, bounces and comes to rest on the piano's lid.
import math { pi, tau }
import shading { Vec2, clamp, direction, modulo, vec2 }

const gravity: F32 = 60
const bounce: F32 = 0.35
const lid_friction: F32 = 0.5

// A speck is this far from the lid when its glass touches it.
const speck_radius: F32 = 0.6

// A shard that strays further than this from the stand is slowed. Its center never passes `edge`,
// so that it stays in sight even in a narrow window.
const reach: F32 = 29
const edge: F32 = 47

// `center` is where its center of mass belongs, and `arms` go from there to each of its specks.
// `shift` and `angle` say how far it has been moved and turned. Its mass counts as 1.
pub data Body {
  center: Vec2,
  arms: List<Vec2>,
  inertia: F32,
  shift: Vec2 = Vec2.zero(),
  angle: F32 = 0,
  velocity: Vec2 = Vec2.zero(),
  spin: F32 = 0,
}

fn mean(points: [Vec2]) -> Vec2 {
  var sum = Vec2.zero()
  for point in points { sum += point }
  sum / F32(points.size)
}

// The rigid body that best matches how some specks lie and move.
pub fn Body.fit(homes: [Vec2], offsets: [Vec2], velocities: [Vec2]) -> Body {
  center = mean(homes)
  arms = homes.map(home => home - center)
  var spread: F32 = 0, turn: F32 = 0, spin: F32 = 0
  for i, arm in arms {
    spread += arm.length_squared() + speck_radius * speck_radius
    turn += arm.cross(offsets[i])
    spin += arm.cross(velocities[i])
  }

  Body {
    center,
    arms,
    inertia: spread / F32(arms.size),
    shift: mean(offsets),
    angle: (turn / spread).atan(),
    velocity: mean(velocities),
    spin: spin / spread,
  }
}

// Where the point of it that belongs at `home` is now.
pub fn Body.carry(self, home: Vec2) -> Vec2 {
  @center + @shift + (home - @center).rotate(direction(@angle))
}

pub fn Body.fall(edit self, seconds: F32) {
  x = @center.x + @shift.x
  if x.abs() > reach and x * @velocity.x > 0 { @velocity.x *= 1 - 2 * seconds }
  @velocity.y += gravity * seconds
  @shift += @velocity * seconds
  @shift.x = clamp(@shift.x, -edge - @center.x, edge - @center.x)
  @angle += @spin * seconds

  turn = direction(@angle)
  lowest = @arms.max_by(arm => arm.rotate(turn).y) else return
  foot = lowest.rotate(turn) + vec2(0, speck_radius)
  sunk = @center.y + @shift.y + foot.y
  if sunk > 0 {
    @shift.y -= sunk
    @strike_lid(foot)
  }
}

fn Body.strike_lid(edit self, foot: Vec2) {
  motion = @velocity + foot.perpendicular() * @spin
  if motion.y <= 0 { return }

  // A gentle touch doesn't bounce, or the shard would never lie still.
  rebound = if motion.y > 4 { 1 + bounce } else { 1 }
  push = motion.y * rebound / (1 + foot.x * foot.x / @inertia)
  grip = push * lid_friction
  impulse = vec2(clamp(-motion.x / (1 + foot.y * foot.y / @inertia), -grip, grip), -push)
  @velocity += impulse
  @spin = (@spin + foot.cross(impulse) / @inertia) * 0.96
}

// Moves it a share of the way to a shift, and turns it as far toward upright, the short way round.
pub fn Body.ease_toward(edit self, shift: Vec2, share: F32) {
  @shift = @shift.mix(shift, share)
  @angle = (modulo(@angle + pi, tau) - pi) * (1 - share)
  (@velocity, @spin) = (Vec2.zero(), 0)
}
