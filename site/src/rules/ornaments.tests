// Outlines that a student might draw, for the tests to break.
import math { tau }
import shading { Vec2, direction, vec2 }
import ./outline { Outline }
import ./pen { Line, cooled, line }

pub const middle = vec2(0, -37)

pub type Ornament = star | tilted_star | diamond | heart | bauble | pane

pub fn Ornament.corners(self) -> List<Vec2> {
  match self {
    :star => line([
      (0, -67), (7, -47), (29, -46), (11, -33), (18, -13), (0, -25), (-18, -13), (-11, -33),
      (-29, -46), (-7, -47),
    ])
    :tilted_star => line([
      (10, -65), (10, -44), (30, -36), (9, -30), (8, -8), (-4, -26), (-25, -20), (-12, -37),
      (-24, -55), (-3, -49),
    ])
    :diamond => line([(0, -67), (22, -37), (0, -7), (-22, -37)])
    :heart => line([
      (0, -52), (8, -63), (20, -64), (28, -54), (26, -40), (0, -8), (-26, -40), (-28, -54),
      (-20, -64), (-8, -63),
    ])
    :bauble => List.filled_by(24, i => middle + direction(F32(i - 6) * tau / 24) * 25)
    :pane => line([(-42, -70), (42, -70), (42, -4), (-42, -4)])
  }
}

// A mirrored post with a bar across its top, from which rods hang, this many on each side.
pub fn comb(rods: Int, length: F32) -> Outline {
  var lines: List<Line> = [line([(0, -4), (0, -70)]), line([(0, -70), (42, -70)])]
  for rod in 0..rods {
    x = F32(42 - 7 * rod)
    lines.push(line([(x, -70), (x, length - 70)]))
  }

  cooled(lines, is_mirrored: true)
}
