// The ring that shows where the compared trial's crack began.
import shading { Vec2, vec2 }
import ./notebook { Entry }
import ./world { World }

pub const radius: F32 = 2

// The middle of its number is this far from its own, and at least `clearance` from this glass's
// first crack, so as to miss that mark.
const number_gap: F32 = 5
const clearance: F32 = 9

// Both points are on the stage.
pub data Ring { at: Vec2, number: Int, number_at: Vec2 }

pub fn Ring.on(world: World, compared: Entry?) -> Ring? {
  claim never panics
  claim (result is not none)
    == (compared is some(entry)
      and entry.trial.piece.outline == world.glass.piece.outline
      and world.sketch is none
      and (world.glass.damage.breaks.is_empty() or world.is_mended()))
  claim if result is some(ring) and compared is some(entry) {
    ring.number == entry.number and identical(ring.at, entry.trial.origin)
  }

  entry = try compared
  is_in_one_piece = world.is_hunting() or (world.sketch is none and world.is_mended())
  if not is_in_one_piece or entry.trial.piece.outline != world.glass.piece.outline { return none }
  at = entry.trial.origin
  Ring { at, number: entry.number, number_at: place_for_number(at, world.glass.origin()) }
}

// It's on the outer side of the ring, unless the glass's own mark is in the way.
fn place_for_number(ring: Vec2, origin: Vec2?) -> Vec2 {
  outward = vec2(if ring.x < 0 { -0.8 } else { 0.8 }, -0.6)
  usual = ring + outward * number_gap
  mark = origin else return usual
  if (usual - mark).length() >= clearance { return usual }
  away = if ring == mark { outward } else { (ring - mark).normalize_or_zero() }
  ring + away * max(number_gap, clearance - (ring - mark).length())
}

test "the number stays near its ring, and clear of the glass's own mark" (x: i8, y: i8) {
  ring = vec2(17, -44)
  mark = ring + vec2(F32(x), F32(y)) / 8
  number_at = place_for_number(ring, mark)
  expect (number_at - mark).length() > 8.99 and 4.99 < (number_at - ring).length() < 9.01
}
