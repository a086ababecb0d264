// The fine lines on the glass: its springs with their specks, and its cracks.
import gpu
import graphics { RenderPass }
import shading { Quad, Rgb, Vec2, exp, rgb, smoothstep }
import ../rules/glass { Glass }
import ../rules/outline { distance_to_segment }
import ./ink { Lens, bell, ice }
import ./pose { Pose }
import ./skin { Seam }

pub data Spring { a: u32, b: u32 }

pub fn springs_of(glass: Glass) -> List<Spring> {
  var springs = List<Spring>()
  for i, bond in glass.piece.lattice.bonds {
    if not glass.damage.is_broken[i] { springs.push(Spring { a: u32(bond.a), b: u32(bond.b) }) }
  }

  springs
}

pub fn draw_springs(
  edit pass: RenderPass,
  lens: Lens,
  springs: gpu.Buffer<Spring>,
  poses: gpu.Buffer<Pose>,
) {
  pass.draw_quads(
    springs,
    :add,
    spring => Quad.stroke(poses.items()[spring.a].at, poses.items()[spring.b].at, 0.3),
    (pixel, spring) => {
      (a, b, at) = (poses.items()[spring.a].at, poses.items()[spring.b].at, pixel.position_2d())
      wire = bell(distance_to_segment(at, a, b), lens.pixel * 0.6) * 0.035
      speck = bell(min((at - a).length(), (at - b).length()), max(0.11, lens.pixel * 0.7)) * 0.03
      ice.with_alpha(wire + speck)
    },
  )
}

// `front` counts the breaks that are shown. The latest of them glow as much as `heat` says.
// While they're being traced, each is colored by its place among all `traced_count` of them.
pub data Cracks { front: F32, heat: F32, traced_count: F32 = 0 }

pub fn draw_seams(
  edit pass: RenderPass,
  lens: Lens,
  cracks: Cracks,
  seams: gpu.Buffer<Seam>,
  poses: gpu.Buffer<Pose>,
) {
  pass.draw_quads(
    seams,
    :max,
    seam => {
      pose = poses.items()[seam.speck]
      Quad.stroke(pose.carry(seam.from), pose.carry(seam.to), 0.6)
    },
    (pixel, seam) => {
      pose = poses.items()[seam.speck]
      (from, to) = (pose.carry(seam.from), pose.carry(seam.to))
      line = bell(distance_to_segment(pixel.position_2d(), from, to), 0.05 + lens.pixel * 0.6)
      (seam_color(seam, to - from, cracks) * line).opaque()
    },
  )
}

// A broken edge glints as it turns through the spotlight.
fn seam_color(seam: Seam, along: Vec2, cracks: Cracks) -> Rgb {
  age = cracks.front - seam.order
  glint = along.normalize_or_zero().dot(Vec2 { x: 0.8, y: 0.6 }).powi(24)
  ember = rgb(9, 4, 1.2) * cracks.heat * exp(-max(age, 0) / 22)
  if cracks.traced_count == 0 { return ice * (0.4 + 1.6 * glint) + ember }

  (ice * 0.08).mix(traced_tint(seam.order / cracks.traced_count) + ember, smoothstep(0, 1, age))
}

// `lateness` runs from 0 for the first break to 1 for the last.
pub fn traced_tint(lateness: F32) -> Rgb {
  rgb(3, 1.3, 0.1)
    .mix(rgb(2.2, 0.15, 0.7), smoothstep(0, 0.3, lateness))
    .mix(rgb(0.1, 0.6, 2.4), smoothstep(0.3, 0.9, lateness))
}
