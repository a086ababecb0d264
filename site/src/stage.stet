// The canvas. It passes input to the world, steps that 60 times a second, and has it drawn.
import browser
import gpu
import graphics
import shading { Vec2, vec2 }
import ./draw/painter { Painter }
import ./status { Status }
import ./world { Input, World, step_seconds }

pub var status = Status {}

var screen: HTMLCanvasElement? = none
var has_gpu: Bool? = none
var inputs: List<Input> = []

pub fn send(input: Input) {
  if @has_gpu == true { @inputs.push(input) }
}

// A browser may take its GPU away, as after a long sleep, and then have none for a while.
task find_gpu {
  loop {
    @has_gpu = await gpu.start()
    if @has_gpu == true {
      await gpu.lost()
      @has_gpu = none
    }

    await sleep(2s)
  }
}

// The world outlasts a lost GPU, so only its painter has to be made again.
task play {
  run while @screen is some(canvas)

  var world = World.new(), painter: Painter? = none
  var last_frame = await Window.next_frame(), unspent = step_seconds / 4.0
  loop {
    now = await Window.next_frame()

    // Steps are all the same length. A hidden tab gets no frames, so the gap is limited.
    unspent = min(unspent + (now - last_frame) / 1000.0, 6.25 * step_seconds)
    last_frame = now
    if @has_gpu != true {
      painter = none
      continue
    }

    graphics.resize_to_display(canvas)
    world.camera.aspect = F32(max(canvas.width, 1)) / F32(max(canvas.height, 1))
    for input in replace(edit @inputs, []) { world.handle(input) }
    while unspent >= step_seconds {
      world.step()
      unspent -= step_seconds
    }

    latest = Status.of(world)
    if latest != @status { @status = latest }
    if painter is none { painter = Painter.new(world) }
    if edit painter is some(ready) { ready.draw(world, canvas) }
  }
}

fn place_of(event: PointerEvent) -> Vec2 {
  vec2(F32(event.x / max(event.width, 1.0)), F32(event.y / max(event.height, 1.0)))
}

pub view Stage() {
  <canvas
    class="{@status.act.name} with-{@status.tool.name}"
    role="img"
    aria-label="A singer faces a glass that stands on a piano. Slide left and right to change her pitch, and press to make her sing out."
    on.mount={@screen = element}
    on.pointerdown={if event.button == 0 { send(:press(place_of(event))) }}
    on.pointermove={send(:move(place_of(event)))}
    on.pointerup={send(:release)}
    on.pointercancel={send(:release)}
  ></canvas>
  if @has_gpu == false {
    <p class="alert no-gpu">"This page needs a browser that has WebGPU."</p>
  }
}
