// How the tests draw lines, cool them, and count the holes in what they get.
import shading { Vec2, vec2 }
import ./lattice { Lattice }
import ./outline { Outline }
import ./sketch { Sketch }

// The points that the pen is dragged through.
pub type Line = List<Vec2>

pub fn line(pairs: [(F32, F32)]) -> Line { pairs.map(((x, y)) => vec2(x, y)) }

// It goes through the corners, and back to the first.
pub fn closed(corners: [Vec2]) -> Line { corners + [corners[0]] }

pub type Scribble = List<(i8, i8)> where it.size <= 5

pub fn scaled(scribble: Scribble, scale: F32) -> Line {
  scribble.map(((x, y)) => vec2(F32(x), F32(y)) * scale - vec2(0, 37))
}

pub fn sketch_of(lines: [Line], is_mirrored: Bool = false) -> Sketch {
  var drawing = Sketch.new()
  drawing.is_mirrored = is_mirrored
  for points in lines {
    drawing.begin(points.first() else continue)
    for point in points { drawing.extend(point) }
  }

  drawing
}

pub fn cooled(lines: [Line], is_mirrored: Bool = false) -> Outline {
  sketch_of(lines, is_mirrored).cool() else panic("it's large enough to cool")
}

// This is Euler's formula. It goes by the bonds, so a joint that's too thin to hold counts as open.
pub fn hole_count(glass: Outline) -> Int {
  lattice = Lattice.of(glass)
  1 - lattice.specks.size + lattice.bonds.size - lattice.triangles.size
}
