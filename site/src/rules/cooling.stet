// How a drawing cools. It's blown up and put on the stand. Rods are then added, so that it's one
// piece, what showed as closed is closed, and a loop is solid.
import shading { Vec2, vec2 }
import ./figures { pen_radius }
import ./grid { Grid, side_of }
import ./outline { Bead, Outline, Stroke }
import ./shapes { stand_y }
import ./shards { Link, Shards }

// A drawing that's smaller than `least_size` can't be cooled, and one that's smaller than
// `blown_size` is blown up to that, so that it has notes in the singer's range.
const least_size: F32 = 6
const blown_size: F32 = 45

// A line has come up to another if, this many beads before and after, it's this much further off.
const tip_beads = 3
const tip_height: F32 = 0.2

// A joint that's thinner than this share of a rod may get no bonds.
const sound_share: F32 = 0.7

// Holes are looked for at sites that are this far apart. One that's too small to have a site in it
// still has one that's less than `thin_depth` inside the glass, and not that near to open air.
const site_spacing: F32 = 1
const thin_depth: F32 = 0.7
const edge_reach: F32 = 2

// A bridge joins on a stray stroke, a weld makes a joint hold, and a filling plugs a hole in a
// loop.
pub type Purpose = bridge | weld | filling

pub data Rod { purpose: Purpose, from: Bead, to: Bead }

// `lines` are the drawing's own strokes, as they stand. The rods are in the order that they were
// added, which affects how the corners between them are filled in.
pub data Cooled { lines: List<Stroke>, rods: List<Rod> }

fn Rod.stroke(self) -> Stroke { Stroke { beads: [@from, @to] } }

fn fused(lines: [Stroke], rods: [Rod]) -> Outline {
  Outline { strokes: lines + rods.map(rod => rod.stroke()) }
}

pub fn Cooled.outline(self) -> Outline { fused(@lines, @rods) }

pub fn is_large_enough(drawn: Outline) -> Bool { size_of(drawn) >= least_size }

fn size_of(drawn: Outline) -> F32 {
  span = drawn.bounds().high - drawn.bounds().low
  max(span.x, span.y) - 2 * pen_radius
}

pub fn Cooled.of(take drawn: Outline) -> Cooled {
  proved require is_large_enough(drawn) and every stroke in drawn.strokes { stroke.beads.size > 0 }
  claim never panics

  scale = max(blown_size / size_of(drawn), 1)
  put_on_stand(edit drawn, scale)
  lines = take drawn.strokes

  var rods = bridges(lines)
  for line in lines {
    if not line.is_filled { continue }

    // A loop that touches itself is welded there first, since that can shut in more air.
    joints = welds([line], [], scale)
    rods += joints + fillings(fused([line], joints))
  }

  Cooled { rods: rods + welds(lines, rods, scale), lines }
}

// The rods keep their thickness as it's blown up.
fn put_on_stand(edit drawn: Outline, scale: F32) {
  bounds = drawn.bounds()
  foot = vec2((bounds.low.x + bounds.high.x) / 2, bounds.high.y - pen_radius)
  for edit stroke in drawn.strokes {
    for edit bead in stroke.beads {
      bead.at = (bead.at - foot) * scale + vec2(0, stand_y - pen_radius)
    }
  }
}

data Gap { from: Bead, to: Bead }

fn Gap.width(self) -> F32 { (@to.at - @from.at).length() }

// The shortest rods that join the strokes into one piece, by Prim's method. Where two strokes
// touch, their rod is hidden inside them.
fn bridges(strokes: [Stroke]) -> List<Rod> {
  proved require strokes.size > 0 and every stroke in strokes { stroke.beads.size > 0 }
  claim never panics

  // Each stroke that isn't joined on yet has the narrowest gap between it and those that are.
  var strays = strokes[1..].map(stroke => (stroke, narrowest_gap(strokes[0], stroke)))
  var rods = List<Rod>()
  while not strays.is_empty() {
    invariant every stray in strays { stray.0.beads.size > 0 }

    strays.sort_by(((_, gap)) => gap.width())
    (joined, crossed) = strays.remove(0)
    rods.push(Rod { purpose: :bridge, from: crossed.from, to: crossed.to })
    for edit stray in strays {
      gap = narrowest_gap(joined, stray.0)
      if gap.width() < stray.1.width() { stray.1 = gap }
    }
  }

  rods
}

fn narrowest_gap(start: Stroke, end: Stroke) -> Gap {
  var narrowest = Gap { from: start.beads[0], to: end.beads[0] }
  for from in start.beads {
    for to in end.beads {
      gap = Gap { from, to }
      if gap.width() < narrowest.width() { narrowest = gap }
    }
  }

  narrowest
}

// Where a line ends, or a bead of it that has `flanks` on either side.
data Tip { bead: Bead, flanks: List<Vec2> }

// There's a weld wherever one of the lines ended or turned on a line, and the glass doesn't hold
// there, even with the rods that it has. The pen stops a little short, and they've been blown up by
// `scale` since, gaps and all.
fn welds(lines: [Stroke], earlier: [Rod], scale: F32) -> List<Rod> {
  var glass = fused(lines, earlier), rods = List<Rod>()
  for tip in tips_of(lines) {
    reach = 2 * tip.bead.radius * scale
    var near = lines.flat_map(line => line.passes_within(reach, tip.bead.at))
    near.sort_by(other => (other.at - tip.bead.at).length())
    for i, other in near {
      if not tip.points_at(other.at, scale) or is_behind(other.at, near[..i], tip.bead.at) {
        continue
      }

      if is_sound(glass, tip.bead, other) { continue }
      weld = Rod { purpose: :weld, from: tip.bead, to: other }
      glass.strokes.push(weld.stroke())
      rods.push(weld)
    }
  }

  rods
}

fn tips_of(lines: [Stroke]) -> List<Tip> {
  var tips = List<Tip>()
  for line in lines {
    for i, bead in line.beads {
      is_end = i == 0 or i == line.beads.size - 1
      (before, after) = (max(i - tip_beads, 0), min(i + tip_beads, line.beads.size - 1))
      tip = Tip {
        bead,
        flanks: if is_end { [] } else { [line.beads[before].at, line.beads[after].at] },
      }

      if not tips.has(tip) { tips.push(tip) }
    }
  }

  tips
}

// Lines that only run side by side aren't tied together all along.
fn Tip.points_at(self, target: Vec2, scale: F32) -> Bool {
  toward = (target - @bead.at).normalize_or_zero()
  @flanks.all(flank => (@bead.at - flank).dot(toward) > tip_height * scale)
}

// Whether the way from a tip to a target is past glass that's nearer. It has to be well past, or an
// end that lies alongside another line would be behind its own last beads.
fn is_behind(target: Vec2, nearer: [Bead], tip: Vec2) -> Bool {
  nearer.any(other => (target - other.at).length() < 0.9 * (target - tip).length())
}

fn is_sound(glass: Outline, from: Bead, to: Bead) -> Bool {
  steps = (to.at - from.at).length().to_int_clamped(0, 100) + 1
  for step in 1..steps {
    at = from.at.mix(to.at, F32(step) / F32(steps))
    if glass.depth_at(at) < sound_share * from.radius { return false }
  }

  true
}

// A loop is only filled where it winds around, so it can still shut in air by doubling back or by
// touching itself. Such a hole is filled with a level rod for each row of sites in it.
fn fillings(solid: Outline) -> List<Rod> {
  net = Grid.over(solid, site_spacing)
  outside = open_air(net)

  var rods = List<Rod>(), was_in_hole = false
  for site in net.sites {
    is_in_hole =
      site.depth < thin_depth and outside.all(air => (air - site.at).length() > edge_reach)
    bead = Bead { at: site.at, radius: pen_radius }
    if is_in_hole and was_in_hole {
      rods[rods.size - 1].to = bead
    } else if is_in_hole {
      rods.push(Rod { purpose: :filling, from: bead, to: bead })
    }

    was_in_hole = is_in_hole
  }

  rods
}

// The sites that air can reach from the grid's first corner, which is outside the glass.
fn open_air(net: Grid) -> List<Vec2> {
  var links = List<Link>()
  for facet in net.facets {
    for corner in 0..3 {
      (a, b) = side_of(facet, corner)
      if net.sites[a].depth < 0 and net.sites[b].depth < 0 { links.push(Link { a, b }) }
    }
  }

  pockets = Shards.new(net.sites.size, links)
  pockets.members[pockets.shard_of[0]].map(site => net.sites[site].at)
}
