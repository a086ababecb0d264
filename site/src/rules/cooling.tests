// What's drawn closed cools closed, and one closed line cools solid.
import math { pi, tau }
import random
import shading { Vec2, direction, modulo, vec2 }
import ./lattice { Lattice }
import ./pen { Line, Scribble, closed, cooled, hole_count, line, scaled, sketch_of }
import ./shapes { stand_y }
import ./sketch { Sketch }

fn middle_of(glass: Outline) -> Vec2 { glass.bounds().low.mix(glass.bounds().high, 0.5) }

test "a small frame of four lines is hollow, and joined at every corner" {
  square = line([(-6.9, -23.1), (6.9, -23.1), (6.9, -36.9), (-6.9, -36.9)])
  corners = if each(false, true) { square.reversed() } else { square }
  glass = cooled(List.filled_by(4, i => [corners[i], corners[(i + 1) % 4]]))
  expect hole_count(glass) == 1 and glass.depth_at(middle_of(glass)) < -15
}

// Where a point of a drawing is in its glass, which has been blown up and put on the stand.
fn carried(drawing: Sketch, point: Vec2) -> Vec2 {
  bounds = Outline { strokes: drawing.strokes() }.bounds()
  (low, high) = (bounds.low + 2.1, bounds.high - 2.1)
  scale = max(45 / max(high.x - low.x, high.y - low.y), 1)
  (point - vec2((low.x + high.x) / 2, high.y)) * scale + vec2(0, stand_y - 2.1)
}

// Whether some chain of bonds goes all the way round a point. If one does, the turn from speck to
// speck, as it's seen from that point, depends on the way that's taken.
fn is_ringed(lattice: Lattice, point: Vec2) -> Bool {
  var next_to = List.filled(lattice.specks.size, List<Size>())
  for bond in lattice.bonds {
    next_to[bond.a].push(bond.b)
    next_to[bond.b].push(bond.a)
  }

  var turn_to = Map<Size, F32>(), waiting: List<Size> = [0]
  turn_to[0] = 0
  while waiting.pop() is some(speck) {
    for other in next_to[speck] {
      (from, to) = (lattice.specks[speck].home - point, lattice.specks[other].home - point)
      turn = turn_to[speck] + from.cross(to).atan2(from.dot(to))
      if not turn_to.has(other) { waiting.push(other) }
      if (turn_to.get_or_insert(other, turn) - turn).abs() > pi { return true }
    }
  }

  false
}

fn expect_closed_around(drawing: Sketch, points: [Vec2]) {
  lattice = Lattice.of(drawing.cool() else return)
  for point in points { expect is_ringed(lattice, carried(drawing, point)) }
}

type Degrees = Int where 0 <= it < 360
type Tenths = Int where 40 <= it <= 160
type Tail = Int where 0 <= it <= 4
type Miss = Int where -2 <= it <= 2

fn heading(degrees: Int) -> Vec2 { direction(F32(degrees) * tau / 360) }

// It begins `tail` before one corner, so that the side before it ends part way along it.
data Side { tail: Tail, is_backward: Bool }
type Sides = List<Side> where 3 <= it.size <= 6

test "a frame of any size, whose lines end on each other, cools closed and hollow" (
  sides: Sides,
  size: Tenths,
  tilt: Degrees,
  is_mirrored: Bool,
) {
  set_time_limit(5m)

  // With its image it's blown up less, and the rods alone would fill the very smallest triangle.
  (reach, count) = (max(F32(size) / 10, if is_mirrored { 6 } else { 4 }), sides.size)
  center = vec2(reach + 8, -37)
  corners = List.filled_by(count + 1, i => center + heading(tilt + 360 * i / count) * reach)
  var lines = List<Line>()
  for i, side in sides {
    along = (corners[i + 1] - corners[i]).normalize_or_zero()
    points: Line = [corners[i] - along * F32(side.tail), corners[i + 1]]
    lines.push(if side.is_backward { points.reversed() } else { points })
  }

  drawing = sketch_of(lines, is_mirrored)
  expect_closed_around(drawing, [center, center * vec2(if is_mirrored { -1 } else { 1 }, 1)])
  glass = drawing.cool() else return
  expect glass.depth_at(carried(drawing, center)) < 0
}

test "a line of any size that ends on itself cools closed there" (
  size: Tenths,
  tilt: Degrees,
  miss: Miss,
  is_backward: Bool,
) {
  set_time_limit(5m)
  (center, side) = (vec2(0, -37), F32(size) / 10 + 2)
  letter_p = line([(-0.5, 1.5), (-0.5, -0.5), (0.5, -0.5), (0.5, 0.5)]).map(at => at * side)
    + [vec2(F32(miss) - side / 2, side / 2)]
  points = letter_p.map(at => center + at.rotate(heading(tilt)))
  expect_closed_around(sketch_of([if is_backward { points.reversed() } else { points }]), [center])
}

test "a frame cools closed where its lines lie over each other, a little to one side" (
  size: Tenths,
  tilt: Degrees,
  miss: Miss,
  overlap: Tail,
) {
  set_time_limit(5m)
  (center, reach, lap) = (vec2(0, -37), F32(size) / 10 + 4, F32(overlap))
  upper = line([(-reach, lap), (-reach, -reach), (reach, -reach), (reach, lap)])
  wider = reach + F32(miss)
  lower = line([(wider, 0), (wider, reach), (-wider, reach), (-wider, 0)])
  lines = [upper, lower].map(points => points.map(at => center + at.rotate(heading(tilt))))
  expect_closed_around(sketch_of(lines), [center])
}

test "a zigzag cools joined wherever its corners came down on a line" (
  size: Tenths,
  tilt: Degrees,
) {
  set_time_limit(5m)
  (center, step) = (vec2(0, -37), F32(size) / 20 + 1)
  placed = [
    line([(-2, 0), (2, 0)]),
    line([(-2, 0), (-1, -1.5), (0, 0), (1, -1.5), (2, 0)]),
    line([(-1, -0.5), (1, -0.5)]),
  ].map(points => points.map(at => center + (at * step).rotate(heading(tilt))))
  expect_closed_around(sketch_of(placed[..2]), placed[2])
}

test "a gap that shows in a drawing of any size is still there once it's cooled" (
  size: Tenths,
  tilt: Degrees,
) {
  set_time_limit(5m)
  (center, reach) = (vec2(0, -37), F32(size) / 10)

  // Rods touch at 4.2 apart. A larger drawing is blown up less, and its specks could span a gap
  // that's only just wider.
  gap = max(4.3, 0.45 * reach)
  sides = [
    line([(-reach, -reach), (reach, -reach)]),
    line([(reach, -reach), (reach, reach)]),
    line([(reach, reach), (-reach, reach)]),
    line([(-reach, gap - reach), (-reach, reach)]),
  ]
  drawing = sketch_of(sides.map(points => points.map(at => center + at.rotate(heading(tilt)))))
  expect not is_ringed(Lattice.of(drawing.cool() else return), carried(drawing, center))
}

// It ends exactly where it began.
fn circle(center: Vec2, radius: F32, corners: Int = 40, tilt: Int = 0) -> Line {
  List.filled_by(corners + 1, i => center + heading(tilt + 360 * (i % corners) / corners) * radius)
}

test "a very small circle cools into a solid disc, and a small U stays open" {
  disc = cooled([circle(vec2(0, -30), 3.2)])
  expect hole_count(disc) == 0 and disc.depth_at(middle_of(disc)) > 15
  cup = cooled([line([(-4, -38), (-4, -30), (4, -30), (4, -38)])])
  for up in 0..30 { expect cup.depth_at(middle_of(cup) - vec2(0, F32(up))) < -15 }
}

type SmallTenths = Int where 15 <= it <= 60
type Corners = Int where 3 <= it <= 12

test "a closed line is filled in however small it is, and so is its image" (
  size: SmallTenths,
  corners: Corners,
  tilt: Degrees,
  has_stem: Bool,
  is_mirrored: Bool,
) {
  set_time_limit(5m)
  center = vec2(if is_mirrored { 10 } else { 0 }, -37)
  var lines: List<Line> = [circle(center, F32(size) / 10, corners, tilt)]
  if has_stem { lines.push([center + vec2(0, 7), center + vec2(0, 9)]) }
  drawing = sketch_of(lines, is_mirrored)
  glass = drawing.cool() else return
  for stroke in drawing.strokes() {
    for bead in stroke.beads {
      expect glass.depth_at(carried(drawing, bead.at.mix(mean_of(stroke), 0.7))) > 1
    }
  }
}

fn mean_of(stroke: Stroke) -> Vec2 {
  count = F32(stroke.beads.size)
  vec2(stroke.beads.sum(bead => bead.at.x), stroke.beads.sum(bead => bead.at.y)) / count
}

test "half of an outline that closes with its image is filled in, however small it is" (
  size: SmallTenths,
  corners: Corners,
) {
  set_time_limit(5m)
  (center, radius) = (vec2(0, -37), F32(size) / 10 + 1.5)
  half = circle(center, radius, 2 * corners, tilt: 270)[..=corners]
  drawing = sketch_of([half], is_mirrored: true)
  expect (drawing.cool() else return).depth_at(carried(drawing, center)) > 5
}

fn expect_solid(drawing: Sketch, insides: [Vec2]) {
  glass = drawing.cool() else panic("it's large enough to cool")
  expect hole_count(glass) == 0
  for point in insides {
    expect glass.depth_at(carried(drawing, point)) > 4
    expect glass.depth_at(carried(drawing, point * vec2(-1, 1))) > 4
  }
}

test "a bow tie has two solid wings, with the mirror or without" {
  bow_tie = line([(0, -35), (30, -55), (30, -15), (-30, -55), (-30, -15), (0, -35)])
  expect_solid(sketch_of([bow_tie], is_mirrored: each(false, true)), [vec2(20, -35)])
}

test "half of an outline is solid with its image, and a triangle and its image are too" {
  half = line([(0, -20), (20, -45), (10, -60), (0, -50)])
  expect_solid(sketch_of([half], is_mirrored: true), [vec2(0, -40), vec2(10, -47)])
  triangle = line([(10, -20), (30, -20), (20, -50), (10, -20)])
  expect_solid(sketch_of([triangle], is_mirrored: true), [vec2(20, -30)])
}

// The air that can't be reached from outside, on squares half a unit wide. It's only counted if
// it's wider than a crack, which might pass between the squares.
fn trapped_air(glass: Outline) -> List<Vec2> {
  (corner, size) = (glass.bounds().low - 2, glass.bounds().high - glass.bounds().low + 4)
  (columns, rows) = ((2 * size.x).to_int_clamped(0, 999), (2 * size.y).to_int_clamped(0, 999))
  places =
    List.filled_by(columns * rows, i => corner + vec2(F32(i % columns), F32(i / columns)) / 2)
  var depths = places.map(place => glass.depth_at(place)), waiting: List<Int> = [0]
  while waiting.pop() is some(i) {
    if i < 0 or i >= depths.size or depths[i] > 0.4 { continue }
    depths[i] = 1
    waiting.extend([i - 1, i + 1, i - columns, i + columns])
  }

  List.filled_by(places.size, i => i).filter(i => depths[i] < 0).map(i => places[i])
}

type Percent = Int where 10 <= it <= 100

// A place in a square that's up to 60 wide, where x and y run from -1 to 1.
fn in_square(x: F32, y: F32, size: Percent) -> Vec2 { vec2(x, y) * F32(size) * 0.3 + vec2(0, -37) }

// Generated points would mostly lie on top of each other, so these come from a seed.
fn tangle(seed: u32, size: Percent) -> Line {
  var rng = random.new(seed)
  var points = Line()
  for _ in 0..3 + rng.below(8) {
    points.push(in_square(F32(rng.float()) * 2 - 1, F32(rng.float()) * 2 - 1, size))
  }

  points
}

test "one closed line has no hole, however it crosses or touches itself" (
  seed: u32,
  size: Percent,
) {
  set_time_limit(10m)
  expect trapped_air(sketch_of([closed(tangle(seed, size))]).cool() else return) == []
}

test "half of an outline has no hole, however it crosses its image" (seed: u32, size: Percent) {
  set_time_limit(10m)

  // Its ends are too far apart for it to be closed by itself.
  half = [vec2(0, -43)] + tangle(seed, size) + [vec2(0, -31)]
  expect trapped_air(cooled([half], is_mirrored: true)) == []
}

test "a small tangle and a small tangled half, which each shut in some air, are solid" {
  expect trapped_air(cooled([closed(tangle(29, 21))])) == []
  half = [vec2(0, -43)] + tangle(300_000_000, 11) + [vec2(0, -31)]
  expect trapped_air(cooled([half], is_mirrored: true)) == []
}

test "the mirror takes nothing from a closed line's glass, and its image has the same" (
  seed: u32,
  start: Miss,
  size: Percent,
) {
  set_time_limit(10m)
  points = [vec2(F32(start), -37)] + tangle(seed, size) + [vec2(F32(start), -37)]
  (plain, mirrored) = (sketch_of([points]), sketch_of([points], is_mirrored: true))
  (alone, both) = (plain.cool() else return, mirrored.cool() else return)
  for i in 0..21 * 21 {
    point = in_square(F32(i % 21) / 10 - 1, F32(i / 21) / 10 - 1, size)

    // What's further in than this is inside the line, and not just under it or in a bay.
    if alone.depth_at(carried(plain, point)) < 4.5 { continue }
    expect both.depth_at(carried(mirrored, point)) > 0
    expect both.depth_at(carried(mirrored, point * vec2(-1, 1))) > 0
  }
}

test "a line that's traced round and back again, or loops backward inside itself, is solid" {
  square = line([(-20, -55), (20, -55), (20, -15), (-20, -15), (-20, -55)])
  inner = line([(-10, -45), (-10, -25), (10, -25), (10, -45), (-20, -40), (-20, -55)])
  points = each(square + square.reversed(), square + inner)
  size = each(F32(1), 0.2)
  drawing =
    sketch_of([points.map(at => (at + vec2(0, 35)) * size - vec2(0, 35))], each(false, true))
  glass = drawing.cool() else panic("it's large enough to cool")
  expect hole_count(glass) == 0 and glass.depth_at(middle_of(glass)) > 0
}

test "a closed line and its image keep the air between them, unless they meet at a waist" {
  half_ring = line([(0, -60), (25, -35), (0, -10), (0, -20), (15, -35), (0, -50), (0, -60)])
  ring = cooled([half_ring], is_mirrored: true)
  expect hole_count(ring) == 1 and ring.depth_at(middle_of(ring)) < -5
  wing = line([(3, -38), (9, -41), (9, -29), (3, -32)])
  expect_solid(sketch_of([wing], is_mirrored: true), [vec2(0, -35), vec2(6, -35)])
}

type Scribbles = List<Scribble> where it.size <= 5

fn gap_between(a: Stroke, b: Stroke) -> F32 {
  gaps = a.beads.flat_map(from => b.beads.map(to => (to.at - from.at).length()))
  gaps.min() else panic("a stroke has beads")
}

// The strokes that can be reached from a bead, by crossing only gaps that are narrower than this.
fn reached_from(bead: Bead, strokes: [Stroke], widest: F32) -> List<Stroke> {
  var reached: List<Stroke> = [Stroke { beads: [bead] }], waiting: List<Stroke> = strokes
  while waiting.find_where(it => reached.any(near => gap_between(it, near) < widest)) is some(i) {
    reached.push(waiting.remove(i))
  }

  reached
}

fn expect_only_needed_rods(sketch: Sketch) {
  outline = sketch.cool() else return
  drawn = Outline { strokes: sketch.strokes() }
  glass = Cooled.of(drawn)
  expect outline.strokes == glass.lines + glass.rods.map(rod => rod.stroke())
  expect glass.lines.size == drawn.strokes.size

  scale = max(45 / size_of(drawn), 1)
  for rod in glass.rods {
    span = rod.to.at - rod.from.at
    match rod.purpose {
      :bridge => {
        reached = reached_from(rod.from, glass.lines, span.length() - 0.001)
        expect not reached[1..].any(stroke => stroke.beads.has(rod.to))
      }

      // It spans a gap that showed as fused.
      :weld => expect span.length() < 4.2 * scale
      :filling => expect glass.lines.any(stroke => stroke.is_filled) and span.y.abs() < 0.2
    }
  }

  // The bridges alone make it one piece, and there are no more of them than that takes.
  joined = glass.lines + glass.rods.filter(rod => rod.purpose == :bridge).map(rod => rod.stroke())
  expect reached_from(joined[0].beads[0], joined, 0.001)[1..].size == joined.size
  expect glass.rods.count(rod => rod.purpose == :bridge) == glass.lines.size - 1
}

test "a rod is only added where lines touched, or where they leave no narrower way across" (
  lines: Scribbles,
  is_mirrored: Bool,
) {
  set_time_limit(300s)
  expect_only_needed_rods(sketch_of(lines.map(scribble => scaled(scribble, 0.2)), is_mirrored))
}

test "a loop that shuts in some air has level fillings" {
  sketch = sketch_of([closed(tangle(29, 21))])
  expect Cooled.of(Outline { strokes: sketch.strokes() }).rods.any(rod => rod.purpose == :filling)
  expect_only_needed_rods(sketch)
}
