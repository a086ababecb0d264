// A small picture of a trial's glass, with its scratches, its putty and its first crack. It's in
// the stage's own units.
import shading { Vec2 }
import ./rules/outline { Stroke }
import ./rules/piece { Nick }
import ./trial { Trial }

// This leaves room for putty or a crack's mark at the very edge of the glass.
const margin: F32 = 6

pub view Thumbnail(trial: Frozen<Trial>) {
  (piece, bounds) = (trial.piece, trial.piece.outline.bounds())
  (corner, size) = (bounds.low - margin, bounds.high - bounds.low + 2 * margin)

  <svg
    viewBox="{pair(corner)} {pair(size)}"
    role="img"
    aria-label="{trial.name}, with its first crack marked"
  >
    for i, stroke in piece.outline.strokes key i {
      if stroke.is_filled { <path class="solid" d={inside(stroke)}/> }
    }
    for width, path in rods_by_width(piece.outline.strokes) key width {
      <path class="rod" stroke-width={width} d={path}/>
    }
    <path class="scratches" d={scratches(piece.nicks)}/>
    for i, dab in piece.dabs key i {
      at = piece.lattice.specks[dab.speck].home
      <circle class="putty" cx={F64(at.x)} cy={F64(at.y)} r={F64(dab.radius())}/>
    }
    <circle class="crack" cx={F64(trial.origin.x)} cy={F64(trial.origin.y)} r="4.5"/>
  </svg>
}

fn pair(at: Vec2) -> Text { "{F64(at.x).to_fixed(1)} {F64(at.y).to_fixed(1)}" }

fn line(from: Vec2, to: Vec2) -> Text { "M{pair(from)}L{pair(to)}" }

fn inside(stroke: Stroke) -> Text { "M{stroke.beads.map(bead => pair(bead.at)).join("L")}Z" }

fn scratches(nicks: [Nick]) -> Text {
  nicks.map(nick => line(nick.at - nick.along, nick.at + nick.along)).join("")
}

// A path has only one width, so a rod that tapers is shared among several.
fn rods_by_width(strokes: [Stroke]) -> Map<Int, Text> {
  var paths = Map<Int, Text>()
  for stroke in strokes {
    for i in 0..stroke.segment_count() {
      (from, to) = (stroke.beads[i], stroke.beads[(i + 1) % stroke.beads.size])
      width = (from.radius + to.radius).round().to_int_clamped()
      paths.get_or_insert(width, "").add(line(from.at, to.at))
    }
  }

  paths
}
