// The canvas. It passes input to the world, steps that 60 times a second, and has it drawn.
import browser
import graphics
import shading { Vec2 }
import ./device { Easel }
import ./inputs
import ./metronome { Metronome }
import ./names { Names, Refusal }
import ./notebook { Notebook }
import ./pointer
import ./ring { Ring }
import ./status { Status }
import ./trial { step_and_observe }
import ./world { World }

pub var status = Status {}
pub var shows_strain = false
pub var notebook = Notebook.new()
pub var names = Names.new()

// The ring's number, and its place from (0, 0) to (1, 1) across the window.
pub var ring_label: (Int, Vec2)? = none

var screen: HTMLCanvasElement? = none

pub fn compare(number: Int?) { @notebook.compare(number) }

pub fn remove_trial(number: Int) { @notebook.remove(number) }

pub fn rename(drawing: Size, typed: Str) -> Refusal? { @names.rename(drawing, typed) }

task play {
  run while @screen is some(canvas)

  var world = World.new(), easel = Easel.new()
  var metronome = Metronome.new(await Window.next_frame())
  loop {
    metronome.advance_to(await Window.next_frame())
    if device.has_gpu != true { continue }

    graphics.resize_to_display(canvas)
    world.camera.aspect = F32(max(canvas.width, 1)) / F32(max(canvas.height, 1))
    inputs.deliver(edit world)
    while metronome.take_step() {
      inputs.recite(edit world)
      if step_and_observe(edit world, @names) is some(finding) {
        @notebook.take_down(finding, inputs.lead == :person)
      }
    }

    latest = Status.of(world)
    if latest != @status { @status = latest }
    compared = @notebook.compared_entry()
    ring = Ring.on(world, compared)
    label = ring.map(it => (it.number, world.camera.place_of(it.number_at)))
    if label != @ring_label { @ring_label = label }
    edit painter = device.painter_on(edit easel, world)
    painter.draw(world, compared?.trial.survey, ring?.at, canvas)
    if painter.shows_strain() != @shows_strain { @shows_strain = painter.shows_strain() }
  }
}

pub view Stage() {
  <canvas
    id="stage"
    tabindex="-1"
    class="{@status.act.name} with-{@status.tool.name}"
    role="img"
    aria-label="A singer faces a glass that stands on a piano. Slide left and right to change her pitch, and press to make her sing out."
    on.mount={@screen = element}
    on.pointerdown={pointer.press(event)}
    on.pointermove={pointer.move(event)}
    on.pointerup={pointer.release(event)}
    on.pointercancel={pointer.release(event)}
  ></canvas>
  if device.has_gpu == false {
    <p class="alert no-gpu">"This page needs a browser that has WebGPU."</p>
  }
}
