// The glasses that are ready on the shelf.
import math { tau }
import shading { Vec2, direction, vec2 }
import ./outline { Bead, Outline, Stroke }

// The stand holds the bottom of every glass at this height.
pub const stand_y: F32 = -2

pub table Shape | label: Str {
  goblet        | "Goblet"
  swan          | "Swan"
  snowflake     | "Snowflake"
  stag          | "Stag"
  heart         | "Heart"
  fork          | "Tuning fork"
}

pub fn Shape.outline(self) -> Outline {
  strokes = match self {
    :goblet => goblet()
    :swan => swan()
    :snowflake => snowflake()
    :stag => stag()
    :heart => heart()
    :fork => fork()
  }

  Outline { strokes }
}

// A bead is written here as its x, its height above the stand, and its radius.
type Plan = (F32, F32, F32)

fn beads(plans: [Plan]) -> List<Bead> {
  plans.map(((x, height, radius)) => Bead { at: vec2(x, stand_y - height), radius })
}

fn rod(plans: [Plan]) -> Stroke { Stroke { beads: beads(plans) }.rounded().rounded().rounded() }

fn solid(plans: [Plan]) -> Stroke {
  Stroke { beads: beads(plans), is_filled: true }.rounded().rounded().rounded()
}

fn spike(from: Vec2, to: Vec2, radius: F32) -> Stroke {
  Stroke { beads: [Bead { at: from, radius }, Bead { at: to, radius: 1.6 }] }
}

fn with_mirror_image(strokes: [Stroke]) -> List<Stroke> {
  strokes + strokes.map(stroke => {
    Stroke { ..stroke, beads: stroke.beads.map(bead => Bead { ..bead, at: bead.at * vec2(-1, 1) }) }
  })
}

fn goblet() -> List<Stroke> {
  bowl = rod([
    (-18, 68, 1.4), (-16.5, 62, 1.6), (-19, 53, 1.9), (-20, 42, 2.4), (-12, 32, 3.2), (0, 29, 4.6),
    (12, 32, 3.2), (20, 42, 2.4), (19, 53, 1.9), (16.5, 62, 1.6), (18, 68, 1.4),
  ])
  stem =
    rod([(0, 27, 5), (0, 21, 2.2), (0, 18, 2.2), (0, 15, 5), (0, 12, 2), (0, 8, 2.2), (0, 4, 3.4)])
  foot = rod([(-14, 1.6, 1.6), (0, 2.8, 2.8), (14, 1.6, 1.6)])
  [bowl, stem, foot]
}

fn swan() -> List<Stroke> {
  body =
    solid([(-21, 2, 2), (0, 2, 2), (20, 2, 2), (29, 22, 2), (14, 14, 2), (-4, 19, 2), (-26, 18, 2)])
  neck = rod([
    (-18, 10, 5), (-26, 22, 3.4), (-14, 40, 2.5), (-9, 56, 2.2), (-18, 64, 2.2), (-25, 58, 4.2),
    (-28, 54, 1.9), (-33, 50, 1.6),
  ])
  feathers: List<Stroke> = [
    rod([(-5, 15, 4), (-3, 32, 3.4), (10, 43, 2.4), (19, 56, 1.6)]),
    rod([(2, 14, 3.5), (7, 27, 3), (21, 34, 2.2), (30, 45, 1.6)]),
    rod([(12, 12, 3), (22, 21, 2.6), (31, 25, 2), (38, 33, 1.6)]),
  ]
  feathers + [body, neck]
}

fn snowflake() -> List<Stroke> {
  center = vec2(0, stand_y - 35)
  var strokes = List<Stroke>()
  for arm in 0..6 {
    angle = (F32(arm) + 0.5) * tau / 6
    strokes.push(spike(center + direction(angle) * 2, center + direction(angle) * 32, 2.7))
    crotch = center + direction(angle) * 19
    strokes.push(spike(crotch, crotch + direction(angle - 0.9) * 9, 1.8))
    strokes.push(spike(crotch, crotch + direction(angle + 0.9) * 9, 1.8))
  }

  strokes + [rod([(0, 16, 2.2), (0, 3, 3)])]
}

fn stag() -> List<Stroke> {
  head =
    solid([(-2, 2, 2), (2, 2, 2), (3, 11, 2), (8, 25, 2), (0, 28, 2), (-8, 25, 2), (-3, 11, 2)])
  ear = rod([(6, 21, 2), (13, 21, 3.4), (20, 25, 1.6)])
  antler = rod([(4, 26, 2.6), (10, 35, 2.4), (27, 41, 2.2), (33, 55, 1.9), (29, 66, 1.6)])
  tines: List<Stroke> = [
    rod([(11, 34, 2), (7, 42, 1.8), (8, 49, 1.6)]),
    rod([(22, 40, 2), (17, 50, 1.8), (18, 59, 1.6)]),
    rod([(30, 48, 1.9), (38, 51, 1.7), (41, 58, 1.6)]),
  ]
  with_mirror_image(tines + [ear, antler]) + [head]
}

fn heart() -> List<Stroke> {
  half = rod([
    (0, 3.4, 3), (9, 17, 2.4), (33, 36, 2.2), (33, 60, 2), (13, 68, 2), (0, 55, 2), (1, 40, 1.9),
    (12, 34, 1.8), (20, 43, 1.7), (15, 51, 1.7), (11, 46, 2.6),
  ])
  with_mirror_image([half])
}

fn fork() -> List<Stroke> {
  tines = rod([
    (-9, 66, 2.4), (-9, 38, 2.4), (-9, 24, 2.6), (0, 21, 3), (9, 24, 2.6), (9, 38, 2.4),
    (9, 66, 2.4),
  ])
  [tines, rod([(0, 21, 3), (0, 9, 2.4), (0, 4.5, 4.5)])]
}
