// What's drawn closed cools closed, and one closed line cools solid.
import math { pi, tau }
import shading { Vec2, direction, modulo, vec2 }
import ./lattice { Lattice }
import ./outline { Outline }
import ./shapes { stand_y }
import ./sketch { Sketch }

type Line = List<Vec2>

fn line(pairs: [(F32, F32)]) -> Line { pairs.map(((x, y)) => vec2(x, y)) }

fn sketch_of(lines: [Line], is_mirrored: Bool = false) -> Sketch {
  var drawing = Sketch.new()
  drawing.is_mirrored = is_mirrored
  for points in lines {
    drawing.begin(points[0])
    for point in points { drawing.extend(point) }
  }

  drawing
}

fn cooled(lines: [Line], is_mirrored: Bool = false) -> Outline {
  sketch_of(lines, is_mirrored).cool() else panic("it's large enough to cool")
}

fn middle_of(glass: Outline) -> Vec2 { glass.bounds().low.mix(glass.bounds().high, 0.5) }

// This is Euler's formula. It goes by the bonds, so a joint that's too thin to hold counts as open.
fn hole_count(glass: Outline) -> Int {
  lattice = Lattice.of(glass)
  1 - lattice.specks.size + lattice.bonds.size - lattice.triangles.size
}

test "a small frame of four lines is hollow, and joined at every corner" {
  square = line([(-6.9, -23.1), (6.9, -23.1), (6.9, -36.9), (-6.9, -36.9)])
  corners = if each(false, true) { square.reversed() } else { square }
  glass = cooled(List.filled_by(4, i => [corners[i], corners[(i + 1) % 4]]))
  expect hole_count(glass) == 1 and glass.depth_at(middle_of(glass)) < -15
}
