// The body of the glass: how it bends the light, and the colors that strain gives it.
import gpu
import graphics { RenderPass, Texture }
import shading { Rgb, Rgba, Vec2, Vec3, exp, rgb, saturate, sin, smoothstep, vec2 }
import ./ink { Lens, bell, candle, ice }
import ./pose { Pose }
import ./skin { Node, Skin, split_point }

pub data Pane { a: Node, b: Node, c: Node }

// What's blended across a pane. Taking half of each node's slope out of its depth, and putting it
// back at each pixel, makes the outline curve between the nodes.
data Surface { home: Vec2, at: Vec2, level: F32, slope: Vec2, turn: Vec2, load: F32 }
Surface is vector

// Each node has the part of the pane that's nearest to it, which is two triangles.
const corners_per_pane = 18

pub fn panes_of(skin: Skin) -> List<Pane> {
  skin.panes.map(pane => Pane {
    a: skin.nodes[pane[0]],
    b: skin.nodes[pane[1]],
    c: skin.nodes[pane[2]],
  })
}

pub fn draw(
  edit pass: RenderPass,
  lens: Lens,
  backdrop: Texture,
  panes: gpu.Buffer<Pane>,
  tears: gpu.Buffer<Vec3>,
  poses: gpu.Buffer<Pose>,
  heat: F32,
) {
  pass.draw(
    :triangles,
    corners_per_pane,
    panes.size,
    :premultiplied,
    (corner, pane) => {
      surface = corner_of(panes.items()[pane], tears.items()[pane], corner, poses.items())
      (lens.view.project(surface.at), surface)
    },
    (_, surface, _) => shade(surface, lens, backdrop, heat),
  )
}

// Sides and nodes are counted from the node whose part this corner is in.
fn corner_of(pane: Pane, tears: Vec3, corner: Size, poses: [Pose]) -> Surface {
  (own, sides) = match corner / 6 {
    0 => (pane, tears)
    1 => (Pane { a: pane.b, b: pane.c, c: pane.a }, Vec3 { x: tears.y, y: tears.z, z: tears.x })
    else => (Pane { a: pane.c, b: pane.a, c: pane.b }, Vec3 { x: tears.z, y: tears.x, z: tears.y })
  }

  weights = match corner % 6 {
    0 | 3 => Vec3 { x: 1, y: 0, z: 0 }
    1 => Vec3 { x: 0.5, y: 0.5, z: 0 }
    4 => Vec3 { x: 0.5, y: 0, z: 0.5 }
    else => split_point(sides)
  }

  // A node that's across a tear has gone its own way, so this node's speck stands in for it.
  surface_at(own.a, poses[own.a.speck]) * weights.x
    + surface_at(own.b, poses[if sides.x > 0 { own.a.speck } else { own.b.speck }]) * weights.y
    + surface_at(own.c, poses[if sides.z > 0 { own.a.speck } else { own.c.speck }]) * weights.z
}

fn surface_at(node: Node, pose: Pose) -> Surface {
  Surface {
    home: node.home,
    at: pose.carry(node.home),
    level: node.depth - node.slope.dot(node.home) / 2,
    slope: node.slope,
    turn: pose.turn,
    load: pose.load,
  }
}

fn shade(surface: Surface, lens: Lens, backdrop: Texture, heat: F32) -> Rgba {
  depth = surface.level + surface.slope.dot(surface.home) / 2

  // The glass is rounded, so its face tilts outward toward the edge.
  tilt = surface.slope.rotate(surface.turn.normalize_or_zero()) * -exp(-max(depth, 0) * 0.55)
  behind = backdrop.sample(lens.uv_of(surface.at - tilt * 55)).rgb()
  light = behind + shine(tilt, max(depth, 0), surface.at) + fringes(surface.load)
  ember = rgb(3, 0.9 * heat, 0.1 * heat) * heat * heat * (0.2 + saturate(depth / 2.5))
  (light + ember).with_alpha(0.7) * lens.cover(depth)
}

fn shine(tilt: Vec2, depth: F32, at: Vec2) -> Rgb {
  sheen = smoothstep(0.5, 1, sin((at.x + at.y * 0.6) * 0.2))
  body = rgb(0.001, 0.014, 0.03) * (0.3 + sheen + 3 * tilt.length_squared())
  edge = ice * exp(-depth * 7) * (0.55 - 0.3 * tilt.y)
  spotlight = rgb(0.9, 1, 1.15) * bell((tilt - vec2(0.48, -0.38)).length(), 0.12)
  streak = ice * 0.4 * bell(tilt.x - 0.62, 0.07)
  footlight = candle * 0.5 * bell(tilt.dot(vec2(-0.9, 0.42)) - 0.72, 0.09)
  body + edge + spotlight + streak + footlight
}

// A load that's less than this has no color that can be seen.
pub const faintest_load: F32 = 0.07

// Strained glass between polarizers shows bands of color, since it delays each color by a different
// share of a wave.
pub fn fringes(load: F32) -> Rgb {
  bands = (rgb(4.6, 5.4, 6.4) * load + rgb(-0.9, -1.7, 0.3)).map(delay => sin(delay).powi(6))
  bands * smoothstep(0.04, 0.45, load) * 1.2 + rgb(1.5, 1.1, 0.7) * smoothstep(0.7, 1.3, load)
}
