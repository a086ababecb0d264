// The glass that's added to a drawing as it cools, so that what showed as closed is closed, and a
// loop is solid.
import shading { Vec2 }
import ./grid { Grid, side_of }
import ./outline { Bead, Outline, Stroke }
import ./shards { Link, Shards }

// A line has come up to another if, this many beads before and after, it's this much further off.
const tip_beads = 3
const tip_height: F32 = 0.2

// A joint that's thinner than this share of a rod may get no bonds.
const sound_share: F32 = 0.7

// Holes are looked for at sites that are this far apart. One that's too small to have a site in it
// still has one that's less than `thin_depth` inside the glass, and not that near to open air.
const site_spacing: F32 = 1
const thin_depth: F32 = 0.7
const edge_reach: F32 = 2

// Where a line ends, or a bead of it that has `flanks` on either side.
data Tip { bead: Bead, flanks: List<Vec2> }

// Adds a rod wherever one of the lines ended or turned on a line, and the glass doesn't hold there.
// The pen stops a little short, and they've been blown up by `scale` since, gaps and all.
pub fn weld(edit glass: Outline, lines: [Stroke], scale: F32) {
  for tip in tips_of(lines) {
    reach = 2 * tip.bead.radius * scale
    var near = lines.flat_map(line => line.passes_within(reach, tip.bead.at))
    near.sort_by(other => (other.at - tip.bead.at).length())
    for i, other in near {
      if not tip.points_at(other.at, scale) or is_behind(other.at, near[..i], tip.bead.at) {
        continue
      }

      if not is_sound(glass, tip.bead, other) {
        glass.strokes.push(Stroke { beads: [tip.bead, other] })
      }
    }
  }
}

fn tips_of(lines: [Stroke]) -> List<Tip> {
  var tips = List<Tip>()
  for line in lines {
    for i, bead in line.beads {
      is_end = i == 0 or i == line.beads.size - 1
      (before, after) = (max(i - tip_beads, 0), min(i + tip_beads, line.beads.size - 1))
      tip = Tip {
        bead,
        flanks: if is_end { [] } else { [line.beads[before].at, line.beads[after].at] },
      }

      if not tips.has(tip) { tips.push(tip) }
    }
  }

  tips
}

// Lines that only run side by side aren't tied together all along.
fn Tip.points_at(self, target: Vec2, scale: F32) -> Bool {
  toward = (target - @bead.at).normalize_or_zero()
  @flanks.all(flank => (@bead.at - flank).dot(toward) > tip_height * scale)
}

// Whether the way from a tip to a target is past glass that's nearer. It has to be well past, or an
// end that lies alongside another line would be behind its own last beads.
fn is_behind(target: Vec2, nearer: [Bead], tip: Vec2) -> Bool {
  nearer.any(other => (target - other.at).length() < 0.9 * (target - tip).length())
}

fn is_sound(glass: Outline, from: Bead, to: Bead) -> Bool {
  steps = (to.at - from.at).length().to_int_clamped(0, 100) + 1
  for step in 1..steps {
    at = from.at.mix(to.at, F32(step) / F32(steps))
    if glass.depth_at(at) < sound_share * from.radius { return false }
  }

  true
}

// A loop is only filled where it winds around, so it can still shut in air by doubling back or by
// touching itself. This returns the welds that close such holes, and level rods that fill them.
pub fn plugs(line: Stroke, scale: F32) -> List<Stroke> {
  var solid = Outline { strokes: [line] }
  weld(edit solid, [line], scale)
  net = Grid.over(solid, site_spacing)
  outside = open_air(net)

  var rods: List<Stroke> = solid.strokes[1..], was_in_hole = false
  for site in net.sites {
    is_in_hole =
      site.depth < thin_depth and outside.all(air => (air - site.at).length() > edge_reach)
    bead = Bead { at: site.at, radius: line.beads[0].radius }
    if is_in_hole and was_in_hole {
      rods[rods.size - 1].beads[1] = bead
    } else if is_in_hole {
      rods.push(Stroke { beads: [bead, bead] })
    }

    was_in_hole = is_in_hole
  }

  rods
}

// The sites that air can reach from the grid's first corner, which is outside the glass.
fn open_air(net: Grid) -> List<Vec2> {
  var links = List<Link>()
  for facet in net.facets {
    for corner in 0..3 {
      (a, b) = side_of(facet, corner)
      if net.sites[a].depth < 0 and net.sites[b].depth < 0 { links.push(Link { a, b }) }
    }
  }

  pockets = Shards.new(net.sites.size, links)
  pockets.members[pockets.shard_of[0]].map(site => net.sites[site].at)
}
