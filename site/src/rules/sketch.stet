// A drawing in molten glass, which cools into an outline.
import shading { Vec2, vec2 }
import ./cooling { Cooled, is_large_enough }
import ./figures { mirrored_strokes_along, pen_radius, stroke_along }
import ./outline { Outline, Stroke }
import ./shapes { stand_y }

// The pen stays between these corners.
pub const top_left = vec2(-42, -70)
pub const bottom_right = vec2(42, stand_y - pen_radius)

// The pen lays a point each time it has gone this far, until it has run out of glass.
const point_gap: F32 = 2
const most_points = 400

pub type Sketch { lines: List<List<Vec2>> = [], pub is_mirrored: Bool = false }
  claim every line in @lines { line.size > 0 }
  claim @lines.sum(line => line.size) <= most_points

pub fn Sketch.new() -> Sketch { Sketch {} }

pub fn Sketch.is_full(self) -> Bool { @lines.sum(line => line.size) >= most_points }

pub fn Sketch.begin(edit self, at: Vec2) {
  if not @is_full() { @lines.push([at.max(top_left).min(bottom_right)]) }
}

pub fn Sketch.extend(edit self, to: Vec2) {
  goal = to.max(top_left).min(bottom_right)
  while not @is_full()
      and @lines.last()?.last() is some(tip)
      and (goal - tip).length() >= point_gap {
    @lines[@lines.size - 1].push(tip + (goal - tip).normalize_or_zero() * point_gap)
  }
}

pub fn Sketch.undo(edit self) { _ = @lines.pop() }

// The strokes as they've been drawn, which may not touch each other.
pub fn Sketch.strokes(self) -> List<Stroke> {
  claim every stroke in result { stroke.beads.size > 0 }

  var strokes = List<Stroke>()
  for line in @lines {
    if @is_mirrored {
      strokes.append(mirrored_strokes_along(line))
    } else {
      strokes.push(stroke_along(line))
    }
  }

  strokes
}

pub fn Sketch.can_cool(self) -> Bool { is_large_enough(Outline { strokes: @strokes() }) }

// The drawing as one piece of glass, in the middle of the stand.
pub fn Sketch.cool(self) -> Outline? {
  claim (result is not none) == @can_cool()
  claim never panics

  if not @can_cool() { return none }
  Cooled.of(Outline { strokes: @strokes() }).outline()
}
