// Draws the world, from far to near.
import browser
import graphics { Frame }
import shading { Vec2, black, transparent }
import ../survey { Survey }
import ../world { World }
import ./exhibit { Exhibit }
import ./finish
import ./hall
import ./ink { Lens }
import ./keyboard
import ./molten
import ./portrait { Portrait }

// What's kept on the GPU from one frame to the next.
pub type Painter { portrait: Portrait, exhibit: Exhibit }

pub fn Painter.new(world: World) -> Painter {
  Painter { portrait: Portrait.new(), exhibit: Exhibit.of(world) }
}

// `earlier` is the compared trial's survey, and `ring` is where its crack is to be shown.
pub fn Painter.draw(
  edit self,
  world: World,
  earlier: read Survey?,
  ring: Vec2?,
  canvas: HTMLCanvasElement,
) {
  @exhibit.keep_up(world)
  var frame = Frame.new(canvas)
  (width, height, view) = (frame.width, frame.height, world.camera.view())
  lens = Lens { view, pixel: view.size.y / F32(height), time: world.time }

  // The hall is out of focus, so half of the pixels each way are enough.
  backdrop = frame.render_to_texture(
    width.ceil_div(2),
    height.ceil_div(2),
    transparent,
    (edit pass) => {
      pass.camera = view
      hall.draw(edit pass, lens, world.singer.song)
    },
  )

  scene = frame.render_to_texture(width, height, transparent, (edit pass) => {
    pass.camera = view
    pass.fill(pixel => backdrop.sample(pixel.uv).rgb())
    @portrait.draw(edit pass, lens, world.singer.voice)
    if world.sketch is some(drawing) {
      molten.draw(edit pass, lens, drawing)
    } else {
      @exhibit.draw(edit pass, lens, backdrop, world, ring)
    }
  })

  glow = finish.glow_of(edit frame, scene)
  frame.render_to_screen(black, (edit pass) => {
    pass.camera = view
    pass.fill(pixel => finish.expose(finish.light_at(pixel.position_2d(), lens, scene, glow)))
    keyboard.draw(edit pass, lens, world.survey, earlier, world.singer.voice, world.chart_shown)
  })
}

// Whether the latest frame had the strain's colors in it.
pub fn Painter.shows_strain(self) -> Bool { @exhibit.shows_strain() }
