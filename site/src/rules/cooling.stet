// The glass that's added to a drawing as it cools, so that what showed as closed is closed.
import shading { Vec2 }
import ./outline { Bead, Outline, Stroke }

// A line has come up to another if, this many beads before and after, it's this much further off.
const tip_beads = 3
const tip_height: F32 = 0.2

// A joint that's thinner than this share of a rod may get no bonds.
const sound_share: F32 = 0.7

// Where a line ends, or a bead of it that has `flanks` on either side.
data Tip { bead: Bead, flanks: List<Vec2> }

// Adds a rod wherever one of the lines ended or turned on a line, and the glass doesn't hold there.
// The pen stops a little short, and they've been blown up by `scale` since, gaps and all.
pub fn weld(edit glass: Outline, lines: [Stroke], scale: F32) {
  for tip in tips_of(lines) {
    reach = 2 * tip.bead.radius * scale
    var near = lines.flat_map(line => line.passes_within(reach, tip.bead.at))
    near.sort_by(other => (other.at - tip.bead.at).length())
    for i, other in near {
      if not tip.points_at(other.at, scale) or is_behind(other.at, near[..i], tip.bead.at) {
        continue
      }

      if not is_sound(glass, tip.bead, other) {
        glass.strokes.push(Stroke { beads: [tip.bead, other] })
      }
    }
  }
}

fn tips_of(lines: [Stroke]) -> List<Tip> {
  var tips = List<Tip>()
  for line in lines {
    for i, bead in line.beads {
      is_end = i == 0 or i == line.beads.size - 1
      (before, after) = (max(i - tip_beads, 0), min(i + tip_beads, line.beads.size - 1))
      tip = Tip {
        bead,
        flanks: if is_end { [] } else { [line.beads[before].at, line.beads[after].at] },
      }

      if not tips.has(tip) { tips.push(tip) }
    }
  }

  tips
}

// Lines that only run side by side aren't tied together all along.
fn Tip.points_at(self, target: Vec2, scale: F32) -> Bool {
  toward = (target - @bead.at).normalize_or_zero()
  @flanks.all(flank => (@bead.at - flank).dot(toward) > tip_height * scale)
}

// Whether the way from a tip to a target is past glass that's nearer.
fn is_behind(target: Vec2, nearer: [Bead], tip: Vec2) -> Bool {
  nearer.any(other => (target - other.at).length() < 0.9 * (target - tip).length())
}

fn is_sound(glass: Outline, from: Bead, to: Bead) -> Bool {
  steps = (to.at - from.at).length().to_int_clamped(0, 100) + 1
  for step in 1..steps {
    at = from.at.mix(to.at, F32(step) / F32(steps))
    if glass.depth_at(at) < sound_share * from.radius { return false }
  }

  true
}
