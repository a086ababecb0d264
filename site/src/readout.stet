// What the page around the canvas knows of the world. The stage brings it up to date in each frame,
// and a var is only written if it has changed, so that the page isn't drawn again for nothing.
import shading { Vec2 }
import ./ring { Ring }
import ./status { Status }
import ./world { World }

pub var status = Status {}

// Whether the picture has the strain's colors in it.
pub var shows_strain = false

// The ring's number, and its place from (0, 0) to (1, 1) across the window.
pub var ring_label: (Int, Vec2)? = none

pub fn follow(world: World, ring: Ring?, is_strain_shown: Bool) {
  latest = Status.of(world)
  if latest != @status { @status = latest }
  label = ring.map(it => (it.number, world.camera.place_of(it.number_at)))
  if label != @ring_label { @ring_label = label }
  if is_strain_shown != @shows_strain { @shows_strain = is_strain_shown }
}
