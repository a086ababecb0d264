// Points of light that fly from each bond as it breaks. They're for show, and aren't specks.
import math { tau }
import shading { Vec2, direction, random }

const glints_per_break = 3

// `life` falls from about 1 to 0.
pub data Glint { at: Vec2, velocity: Vec2, hue: F32, life: F32 }

pub type Glitter { pub readonly glints: List<Glint> = [] }

pub fn Glitter.new() -> Glitter { Glitter {} }

pub fn Glitter.burst(edit self, at: Vec2, bond: Size) {
  for k in 0..glints_per_break {
    seed = 4 * (bond * glints_per_break + k)
    velocity = direction(random(seed) * tau) * (3 + 30 * random(seed + 1).powi(2))
    @glints.push(Glint {
      at,
      velocity,
      hue: random(seed + 2),
      life: 0.2 + random(seed + 3).powi(2),
    })
  }
}

pub fn Glitter.step(edit self, seconds: F32) {
  for edit glint in @glints {
    glint.velocity *= 1 - seconds
    glint.velocity.y += 22 * seconds
    glint.at += glint.velocity * seconds
    glint.at.y = min(glint.at.y, -0.3)
    glint.life -= 0.22 * seconds
  }

  @glints.retain(glint => glint.life > 0)
}

test "glitter scatters, stays above the piano's lid, and goes out" {
  var glitter = Glitter.new()
  glitter.burst(Vec2 { x: 0, y: -5 }, 7)
  glitter.step(0.1)
  expect glitter.glints.size == 3 and glitter.glints[0].at != glitter.glints[1].at
  for _ in 0..60 {
    glitter.step(0.1)
    expect glitter.glints.all(glint => glint.at.y < 0)
  }

  expect glitter.glints.is_empty()
}
