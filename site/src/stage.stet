// The canvas. It passes input to the world, steps that 60 times a second, and has it drawn.
import browser
import graphics
import ./device { Easel }
import ./inputs
import ./metronome { Metronome }
import ./panel
import ./pointer
import ./readout
import ./renaming
import ./ring { Ring }
import ./trial { step_and_observe }
import ./world { World }

var screen: HTMLCanvasElement? = none

task play {
  run while @screen is some(canvas)

  var world = World.new(), easel = Easel.new()
  var metronome = Metronome.new(await Window.next_frame())
  loop {
    metronome.advance_to(await Window.next_frame())
    if device.has_gpu != true { continue }
    fit_to_window(edit world, canvas)
    inputs.deliver(edit world)
    while metronome.take_step() { step(edit world) }
    show(world, edit easel, canvas)
  }
}

fn fit_to_window(edit world: World, canvas: HTMLCanvasElement) {
  graphics.resize_to_display(canvas)
  world.camera.aspect = F32(max(canvas.width, 1)) / F32(max(canvas.height, 1))
}

fn step(edit world: World) {
  inputs.recite(edit world)
  if step_and_observe(edit world, renaming.names) is some(finding) { panel.take_down(finding) }
}

fn show(world: World, edit easel: Easel, canvas: HTMLCanvasElement) {
  compared = panel.notebook.compared_entry()
  ring = Ring.on(world, compared)
  edit painter = device.painter_on(edit easel, world)
  painter.draw(world, compared?.trial.survey, ring?.at, canvas)
  readout.follow(world, ring, painter.shows_strain())
}

pub view Stage() {
  <canvas
    id="stage"
    tabindex="-1"
    class="{readout.status.act.name} with-{readout.status.tool.name}"
    role="img"
    aria-label="A singer faces a glass that stands on a piano. Slide left and right to change her pitch, and press to make her sing out."
    on.mount={@screen = element}
    on.pointerdown={pointer.press(event)}
    on.pointermove={pointer.move(event)}
    on.pointerup={pointer.release(event)}
    on.pointercancel={pointer.release(event)}
  ></canvas>
  if device.has_gpu == false {
    <p class="alert no-gpu">"This page needs a browser that has WebGPU."</p>
  }
}
