// A drawing in molten glass, which cools into an outline.
import shading { Vec2, vec2 }
import ./cooling { plugs, weld }
import ./figures { mirrored_strokes_along, radius, stroke_along }
import ./outline { Bead, Outline, Stroke }
import ./shapes { stand_y }

// The pen stays between these corners.
pub const top_left = vec2(-42, -70)
pub const bottom_right = vec2(42, stand_y - radius)

// The pen lays a point each time it has gone this far, until it has run out of glass.
const point_gap: F32 = 2
const most_points = 400

// A drawing that's smaller than `least_size` can't be cooled, and one that's smaller than
// `blown_size` is blown up to that, so that it has notes in the singer's range.
const least_size: F32 = 6
const blown_size: F32 = 45

pub type Sketch { lines: List<List<Vec2>> = [], pub is_mirrored: Bool = false }
  claim every line in @lines { line.size > 0 }
  claim @lines.sum(line => line.size) <= most_points

pub fn Sketch.new() -> Sketch { Sketch {} }

pub fn Sketch.is_full(self) -> Bool { @lines.sum(line => line.size) >= most_points }

pub fn Sketch.begin(edit self, at: Vec2) {
  if not @is_full() { @lines.push([at.max(top_left).min(bottom_right)]) }
}

pub fn Sketch.extend(edit self, to: Vec2) {
  goal = to.max(top_left).min(bottom_right)
  while not @is_full()
      and @lines.last()?.last() is some(tip)
      and (goal - tip).length() >= point_gap {
    @lines[@lines.size - 1].push(tip + (goal - tip).normalize_or_zero() * point_gap)
  }
}

pub fn Sketch.undo(edit self) { _ = @lines.pop() }

// The strokes as they've been drawn, which may not touch each other.
pub fn Sketch.strokes(self) -> List<Stroke> {
  claim every stroke in result { stroke.beads.size > 0 }

  var strokes = List<Stroke>()
  for line in @lines {
    if @is_mirrored {
      strokes.append(mirrored_strokes_along(line))
    } else {
      strokes.push(stroke_along(line))
    }
  }

  strokes
}

pub fn Sketch.can_cool(self) -> Bool { size_of(Outline { strokes: @strokes() }) >= least_size }

fn size_of(drawn: Outline) -> F32 {
  span = drawn.bounds().high - drawn.bounds().low
  max(span.x, span.y) - 2 * radius
}

// The drawing as one piece of glass, in the middle of the stand.
pub fn Sketch.cool(self) -> Outline? {
  claim (result is not none) == @can_cool()
  claim never panics

  if not @can_cool() { return none }
  var drawn = Outline { strokes: @strokes() }
  (bounds, scale) = (drawn.bounds(), max(blown_size / size_of(drawn), 1))
  foot = vec2((bounds.low.x + bounds.high.x) / 2, bounds.high.y - radius)
  for edit stroke in drawn.strokes {
    for edit bead in stroke.beads { bead.at = (bead.at - foot) * scale + vec2(0, bottom_right.y) }
  }

  var glass = Outline { strokes: drawn.strokes + bridges(drawn.strokes) }
  for stroke in drawn.strokes {
    if stroke.is_filled { glass.strokes.append(plugs(stroke, scale)) }
  }

  weld(edit glass, drawn.strokes, scale)
  glass
}

data Gap { from: Bead, to: Bead }

fn Gap.width(self) -> F32 { (@to.at - @from.at).length() }

// The shortest rods that join the strokes into one piece, by Prim's method. Where two strokes
// touch, their rod is hidden inside them.
fn bridges(strokes: [Stroke]) -> List<Stroke> {
  proved require strokes.size > 0 and every stroke in strokes { stroke.beads.size > 0 }
  claim never panics

  // Each stroke that isn't joined on yet has the narrowest gap between it and those that are.
  var strays = strokes[1..].map(stroke => (stroke, narrowest_gap(strokes[0], stroke)))
  var rods = List<Stroke>()
  while not strays.is_empty() {
    invariant every stray in strays { stray.0.beads.size > 0 }

    strays.sort_by(((_, gap)) => gap.width())
    (joined, crossed) = strays.remove(0)
    rods.push(Stroke { beads: [crossed.from, crossed.to] })
    for edit stray in strays {
      gap = narrowest_gap(joined, stray.0)
      if gap.width() < stray.1.width() { stray.1 = gap }
    }
  }

  rods
}

fn narrowest_gap(start: Stroke, end: Stroke) -> Gap {
  var narrowest = Gap { from: start.beads[0], to: end.beads[0] }
  for from in start.beads {
    for to in end.beads {
      gap = Gap { from, to }
      if gap.width() < narrowest.width() { narrowest = gap }
    }
  }

  narrowest
}
