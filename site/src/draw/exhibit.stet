// Draws one glass, and keeps on the GPU the parts of it that seldom change.
import gpu
import graphics { RenderPass, Texture }
import shading { Vec2, Vec3, exp, smoothstep }
import ../rules/glass { Glass }
import ../world { World }
import ./crystal { Pane }
import ./guides
import ./handiwork
import ./ink { Lens }
import ./marks { Cracks, Spring }
import ./pose { Pose, poses_of }
import ./skin { Seam, Skin }
import ./sparkle
import ./stand { Stand }

pub type Exhibit {
  glass_number: Int,
  skin: Skin,
  panes: gpu.Buffer<Pane>,
  stand: Stand,
  wear: Wear,
  poses: List<Pose> = [],
}

// The parts that have to be made again when a bond breaks.
type Wear {
  break_count: Size,
  tears: gpu.Buffer<Vec3>,
  seams: gpu.Buffer<Seam>,
  springs: gpu.Buffer<Spring>,
}

fn Wear.of(glass: Glass, skin: Skin) -> Wear {
  Wear {
    break_count: glass.damage.breaks.size,
    tears: gpu.Buffer.of(skin.tears(glass.damage)),
    seams: gpu.Buffer.of(skin.seams(glass.damage)),
    springs: gpu.Buffer.of(marks.springs_of(glass)),
  }
}

pub fn Exhibit.of(world: World) -> Exhibit {
  skin = Skin.over(world.glass.piece)
  Exhibit {
    glass_number: world.glass_number,
    panes: gpu.Buffer.of(crystal.panes_of(skin)),
    stand: Stand.under(world.glass.piece.lattice),
    wear: Wear.of(world.glass, skin),
    skin,
  }
}

pub fn Exhibit.keep_up(edit self, world: World) {
  if @glass_number != world.glass_number { self = Exhibit.of(world) }
  if @wear.break_count != world.glass.damage.breaks.size { @wear = Wear.of(world.glass, @skin) }
  @poses = if world.sketch is none { poses_of(world.glass) } else { [] }
}

pub fn Exhibit.shows_strain(self) -> Bool { @poses.any(pose => pose.load > crystal.faintest_load) }

pub fn Exhibit.draw(
  self,
  edit pass: RenderPass,
  lens: Lens,
  backdrop: Texture,
  world: World,
  ring: Vec2?,
) {
  poses = gpu.Buffer.of(@poses)
  @stand.draw(edit pass, lens)
  crystal.draw(edit pass, lens, backdrop, @panes, @wear.tears, poses, world.heat)
  marks.draw_springs(edit pass, lens, @wear.springs, poses)
  marks.draw_seams(edit pass, lens, cracks_of(world), @wear.seams, poses)
  handiwork.draw_nicks(edit pass, lens, world.glass.piece.nicks, @poses)
  handiwork.draw_dabs(edit pass, lens, world.glass.piece.dabs, @poses)

  // The ring goes under the origin's mark, so that it can't hide that.
  if ring is some(at) { guides.draw_ring(edit pass, lens, at) }
  draw_overlays(edit pass, lens, world, poses)
}

fn draw_overlays(edit pass: RenderPass, lens: Lens, world: World, poses: gpu.Buffer<Pose>) {
  // The mark is drawn on every mended glass, and only at its origin.
  claim world.is_mended() == guides.draw_origin called
  claim before guides.draw_origin(_, _, marked) { identical(world.glass.origin(), some(marked)) }

  sparkle.draw_glints(edit pass, lens, world.glitter.glints)
  if world.glass.phase is :cracking(cracking) and world.glass.damage.origin() is some(first) {
    sparkle.draw_snap(edit pass, world.glass.place_of(first.bond), cracking.progress())
  }

  if world.glass.phase is :shattered(wreck) {
    guides.draw_homes(edit pass, poses, smoothstep(3, 7, wreck.age))
  }

  if world.is_mended() and world.glass.origin() is some(at) {
    guides.draw_origin(edit pass, lens, at)
  }
}

fn cracks_of(world: World) -> Cracks {
  count = F32(world.glass.damage.breaks.size)
  if world.is_mended() {
    heat = 0.3 * smoothstep(0, 30, count - world.replay.front)
    return Cracks { front: world.replay.front, heat, traced_count: count }
  }

  heat: F32 = if world.glass.phase is :shattered(wreck) { exp(-2 * wreck.age) } else { 1 }
  Cracks { front: count, heat }
}
