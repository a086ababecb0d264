// The shape of a piece of glass. It's made as a lampworker would make it, from strokes of molten
// rod that fuse where they meet. The piano's lid is at y = 0, and y runs down.
import shading { Vec2, mix, saturate, vec2 }

// Where two strokes meet, the corner between them is filled in over about this distance.
const fillet: F32 = 2

// A point on a stroke, and half of the rod's thickness there.
pub data Bead { at: Vec2, radius: F32 }

// A filled stroke is a loop with glass inside it. Any other is a rod with two ends.
pub data Stroke { beads: List<Bead>, is_filled: Bool = false }

pub data Outline { strokes: List<Stroke> }
pub data Bounds { low: Vec2, high: Vec2 }

fn Bead.mix(self, other: Bead, share: F32) -> Bead {
  Bead { at: @at.mix(other.at, share), radius: mix(@radius, other.radius, share) }
}

// How far along a segment its nearest point is, from 0 to 1.
fn share_along(point: Vec2, from: Vec2, to: Vec2) -> F32 {
  saturate((point - from).dot(to - from) / max((to - from).length_squared(), 1e-9))
}

pub fn distance_to_segment(point: Vec2, from: Vec2, to: Vec2) -> F32 {
  (point - from.mix(to, share_along(point, from, to))).length()
}

pub fn Stroke.segment_count(self) -> Int {
  if @is_filled { @beads.size } else { @beads.size - 1 }
}

// Cuts off every corner, which is Chaikin's way to round a path. A rod keeps its ends, and
// so does a loop if it's asked to.
pub fn Stroke.rounded(self, keeps_ends: Bool = false) -> Stroke {
  has_ends = keeps_ends or not @is_filled
  segments = if has_ends { @beads.size - 1 } else { @beads.size }
  var beads = List<Bead>()
  if has_ends and @beads.first() is some(first) { beads.push(first) }
  for i in 0..segments {
    (from, to) = (@beads[i], @beads[(i + 1) % @beads.size])
    beads.push(from.mix(to, 0.25))
    beads.push(from.mix(to, 0.75))
  }

  if has_ends and @beads.last() is some(last) { beads.push(last) }
  Stroke { beads, is_filled: @is_filled }
}

// The nearest place to a point on each of its segments, of those that come this near.
pub fn Stroke.passes_within(self, reach: F32, point: Vec2) -> List<Bead> {
  var passes = List<Bead>()
  for i in 0..@segment_count() {
    nearest = @nearest_on(i, point)
    if (point - nearest.at).length() < reach { passes.push(nearest) }
  }

  passes
}

fn Stroke.nearest_on(self, segment: Size, point: Vec2) -> Bead {
  proved require segment < @beads.size

  (from, to) = (@beads[segment], @beads[(segment + 1) % @beads.size])
  from.mix(to, share_along(point, from.at, to.at))
}

// A loop surrounds whatever it winds around, whichever way and however often.
fn Stroke.surrounds(self, point: Vec2) -> Bool {
  var turns = 0
  for i, bead in @beads {
    (from, to) = (bead.at, @beads[(i + 1) % @beads.size].at)
    side = (to - from).cross(point - from)
    if from.y <= point.y < to.y and side > 0 { turns += 1 }
    if to.y <= point.y < from.y and side < 0 { turns -= 1 }
  }

  turns != 0
}

fn Stroke.depth_at(self, point: Vec2) -> F32 {
  var gap: F32 = 1e6, radius: F32 = 0
  for i in 0..@segment_count() {
    nearest = @nearest_on(i, point)
    distance = (point - nearest.at).length()
    if distance - nearest.radius < gap - radius { (gap, radius) = (distance, nearest.radius) }
  }

  if @is_filled and @surrounds(point) { radius + gap } else { radius - gap }
}

// How far a point is inside the glass. It's negative for a point outside.
pub fn Outline.depth_at(self, point: Vec2) -> F32 {
  var depth: F32 = -1e6
  for stroke in @strokes {
    other = stroke.depth_at(point)
    overlap = saturate(1 - (depth - other).abs() / fillet)
    depth = max(depth, other) + overlap * overlap * fillet / 4
  }

  depth
}

// The box around all of the beads.
pub fn Outline.bounds(self) -> Bounds {
  var low = vec2(1e6, 1e6), high = vec2(-1e6, -1e6)
  for stroke in @strokes {
    for bead in stroke.beads {
      low = low.min(bead.at - bead.radius)
      high = high.max(bead.at + bead.radius)
    }
  }

  Bounds { low, high }
}
