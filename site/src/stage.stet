// The canvas. It passes input to the world, steps that 60 times a second, and has it drawn.
import browser
import gpu
import graphics
import shading { Vec2, vec2 }
import ./clicks
import ./draw/painter { Painter }
import ./metronome { Metronome }
import ./names { Names, Refusal }
import ./notebook { Notebook }
import ./recital { Recital }
import ./ring { Ring }
import ./status { Status }
import ./trial { step_and_observe }
import ./world { Input, World }

// The page opens with a recital that any input ends. One that was asked for carries on while the
// pointer only moves.
pub type Lead = opening | recital | person

pub var lead = Lead.opening
pub var status = Status {}
pub var shows_strain = false
pub var notebook = Notebook.new()
pub var names = Names.new()

// The ring's number, and its place from (0, 0) to (1, 1) across the window.
pub var ring_label: (Int, Vec2)? = none

var screen: HTMLCanvasElement? = none
var has_gpu: Bool? = none
var gpus_lost = 0
var inputs: List<Input> = []

pub fn send(input: Input) {
  // A trial can be set up at any time, so that waits for a GPU that's away.
  if @has_gpu != true and input is not :set_up(_) { return }
  if @lead == :recital and input is :move(_) { return }
  @lead = :person
  @inputs.push(input)
}

pub fn toggle_recital() {
  @lead = if @lead == :person { :recital } else { :person }
}

pub fn compare(number: Int?) { @notebook.compare(number) }

pub fn remove_trial(number: Int) { @notebook.remove(number) }

pub fn rename(drawing: Size, typed: Str) -> Refusal? { @names.rename(drawing, typed) }

pub fn take_focus() { Window.focus("stage") }

// A browser may take its GPU away, as after a long sleep, and then have none for a while.
task find_gpu {
  loop {
    @has_gpu = await gpu.start()
    if @has_gpu == true {
      await gpu.lost()
      @has_gpu = none
      @gpus_lost += 1

      // The pointer isn't heard until it's back, so whatever it holds is let go now.
      @inputs.push(:release)
    }

    await sleep(2s)
  }
}

// The world outlasts a lost GPU, so only its painter has to be made again.
task play {
  run while @screen is some(canvas)

  var world = World.new(), recital: Recital? = none, painter: Painter? = none
  var losses_seen = 0
  var metronome = Metronome.new(await Window.next_frame())
  loop {
    metronome.advance_to(await Window.next_frame())

    // The GPU may have gone and come back between two frames.
    if losses_seen != @gpus_lost { (painter, losses_seen) = (none, @gpus_lost) }
    if @has_gpu != true { continue }

    graphics.resize_to_display(canvas)
    world.camera.aspect = F32(max(canvas.width, 1)) / F32(max(canvas.height, 1))
    hand_over(edit world, edit recital)
    for input in replace(edit @inputs, []) { world.handle(input) }
    while metronome.take_step() {
      if edit recital is some(show) and show.next_input(world) is some(input) {
        world.handle(input)
      }

      if step_and_observe(edit world, @names) is some(finding) {
        @notebook.take_down(finding, @lead == :person)
      }
    }

    latest = Status.of(world)
    if latest != @status { @status = latest }
    compared = @notebook.compared_entry()
    ring = Ring.on(world, compared)
    label = ring.map(it => (it.number, world.camera.place_of(it.number_at)))
    if label != @ring_label { @ring_label = label }
    if painter is none { painter = Painter.new(world) }
    if edit painter is some(ready) {
      ready.draw(world, compared?.trial.survey, ring?.at, canvas)
      if ready.shows_strain() != @shows_strain { @shows_strain = ready.shows_strain() }
    }
  }
}

// When a person takes over, she drops back to a hum, so that the glass is still theirs to break.
fn hand_over(edit world: World, edit recital: Recital?) {
  if @lead != :person {
    if recital is none { recital = Recital.new() }
  } else if recital.take() is not none {
    world.handle(:sing_out(false))
  }
}

fn place_of(event: PointerEvent) -> Vec2 {
  vec2(F32(event.x / max(event.width, 1.0)), F32(event.y / max(event.height, 1.0)))
}

pub view Stage() {
  // While one finger is down, any others are ignored.
  var pressed_by: Int? = none

  // A finger whose press was ignored doesn't lead her either. A mouse does that without pressing.
  var stray_finger: Int? = none

  fn press(event: PointerEvent) {
    if event.button != 0 or (@pressed_by else event.id) != event.id { return }
    is_stray = clicks.is_second_half(event.client_x, event.client_y, event.time_stamp)
    @stray_finger = if is_stray and event.touch { event.id } else { none }
    if is_stray { return }
    @pressed_by = event.id
    send(:press(place_of(event)))
  }

  fn move(event: PointerEvent) {
    if (@pressed_by else event.id) != event.id or @stray_finger == event.id { return }
    send(:move(place_of(event)))
  }

  fn release(event: PointerEvent) {
    if @pressed_by != event.id { return }
    @pressed_by = none
    send(:release)
  }

  <canvas
    id="stage"
    tabindex="-1"
    class="{@status.act.name} with-{@status.tool.name}"
    role="img"
    aria-label="A singer faces a glass that stands on a piano. Slide left and right to change her pitch, and press to make her sing out."
    on.mount={@screen = element}
    on.pointerdown={press(event)}
    on.pointermove={move(event)}
    on.pointerup={release(event)}
    on.pointercancel={release(event)}
  ></canvas>
  if @has_gpu == false {
    <p class="alert no-gpu">"This page needs a browser that has WebGPU."</p>
  }
}
