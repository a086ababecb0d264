// What a line of the pen becomes: a rod, or a loop that's filled in, alone or with its image.
import shading { Vec2, vec2 }
import ./outline { Bead, Stroke }

// Half of the thickness of the glass that the pen lays.
pub const pen_radius: F32 = 2.1

// A long line is a loop if it ends this near to where it began.
const closing_gap: F32 = 7
const most_short_points = 10

type Figure = rod | short_loop | long_loop

// What a line and its mirror image make. They may be two figures that are apart, the two halves of
// one outline, or two loops that meet at a waist.
type Pairing = apart | halves | waisted

pub fn stroke_along(line: [Vec2]) -> Stroke {
  claim if line.size > 0 { result.beads.size > 0 }

  // A short loop keeps its ends, since rounding them off could leave it too small to cool.
  figure = figure_of(line)
  path = Stroke {
    beads: line.map(at => Bead { at, radius: pen_radius }),
    is_filled: figure != :rod,
  }

  path.rounded(keeps_ends: figure == :short_loop)
}

fn figure_of(line: [Vec2]) -> Figure {
  if line.is_empty() { return :rod }
  (start, end) = (line[0], line[line.size - 1])
  gap = (end - start).length()
  if line.size > most_short_points {
    return if gap < closing_gap { :long_loop } else { :rod }
  }

  // A short line's ends are never far apart, so it has to have turned back until they touch.
  has_turned_back = line.any(at => max((at - start).length(), (at - end).length()) > gap)
  if gap < 2 * pen_radius and has_turned_back { :short_loop } else { :rod }
}

pub fn mirrored_strokes_along(line: [Vec2]) -> List<Stroke> {
  proved require line.size > 0
  claim every stroke in result { stroke.beads.size > 0 }

  image = line.reversed().map(at => at * vec2(-1, 1))
  match pairing_of(line, image) {
    :apart => [stroke_along(line), stroke_along(image)]
    :halves => [stroke_along(line + image)]
    :waisted => [stroke_along(line), stroke_along(image), waist(line[0], line[line.size - 1])]
  }
}

// The image runs backward, so it carries on from the line's end and comes back to its start.
fn pairing_of(line: [Vec2], image: [Vec2]) -> Pairing {
  if not closes_on(line, image) or not closes_on(image, line) { return :apart }
  if figure_of(line) == :rod { :halves } else { :waisted }
}

// Whether the second line, if it were drawn on from the first, would end where that began.
fn closes_on(first: [Vec2], second: [Vec2]) -> Bool { figure_of(first + second) != :rod }

// What lies between a loop's ends and their images, when they're all near the mirror.
fn waist(start: Vec2, end: Vec2) -> Stroke {
  claim result.beads.size > 0

  corners = [start, end, end * vec2(-1, 1), start * vec2(-1, 1)]
  Stroke { beads: corners.map(at => Bead { at, radius: pen_radius }), is_filled: true }.rounded()
}
