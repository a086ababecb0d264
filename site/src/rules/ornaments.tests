// Outlines that a student might draw, for the tests to break.
import math { tau }
import shading { Vec2, direction, vec2 }
import ./outline { Outline }
import ./piece { Piece }
import ./sketch { Sketch }

pub const middle = vec2(0, -37)

pub type Ornament = star | tilted_star | diamond | heart | bauble | pane

pub fn Ornament.corners(self) -> List<Vec2> {
  match self {
    :star => points([
      (0, -67), (7, -47), (29, -46), (11, -33), (18, -13), (0, -25), (-18, -13), (-11, -33),
      (-29, -46), (-7, -47),
    ])
    :tilted_star => points([
      (10, -65), (10, -44), (30, -36), (9, -30), (8, -8), (-4, -26), (-25, -20), (-12, -37),
      (-24, -55), (-3, -49),
    ])
    :diamond => points([(0, -67), (22, -37), (0, -7), (-22, -37)])
    :heart => points([
      (0, -52), (8, -63), (20, -64), (28, -54), (26, -40), (0, -8), (-26, -40), (-28, -54),
      (-20, -64), (-8, -63),
    ])
    :bauble => List.filled_by(24, i => middle + direction(F32(i - 6) * tau / 24) * 25)
    :pane => points([(-42, -70), (42, -70), (42, -4), (-42, -4)])
  }
}

fn points(pairs: [(F32, F32)]) -> List<Vec2> { pairs.map(((x, y)) => vec2(x, y)) }

// Draws one line through the corners and back to the first, and cools it.
pub fn drawn(corners: [Vec2]) -> Piece {
  var drawing = Sketch.new()
  drawing.begin(corners[0])
  for corner in corners + [corners[0]] { drawing.extend(corner) }
  Piece.new(drawing.cool() else panic("it's large enough to cool"))
}

// A mirrored post with a bar across its top, from which rods hang, this many on each side.
pub fn comb(rods: Int, length: F32) -> Outline {
  var lines: List<(Vec2, Vec2)> = [(vec2(0, -4), vec2(0, -70)), (vec2(0, -70), vec2(42, -70))]
  for rod in 0..rods {
    x = F32(42 - 7 * rod)
    lines.push((vec2(x, -70), vec2(x, length - 70)))
  }

  var drawing = Sketch.new()
  drawing.is_mirrored = true
  for (from, to) in lines {
    drawing.begin(from)
    drawing.extend(to)
  }

  drawing.cool() else panic("it's large enough to cool")
}
