// Everything on the stage, and what a person can do to it. It knows nothing of the GPU or the page.
import shading { Vec2, mix }
import ./camera { Camera }
import ./rules/glass { Glass, Touch }
import ./rules/piece { Piece }
import ./rules/pitch
import ./rules/ringing { humming }
import ./rules/shapes { Shape }
import ./singer { Singer }
import ./survey { Survey }

pub const step_seconds = 1.0 / 60.0

// Below this share of the window's height is the keyboard, where the pointer always leads the
// singer.
const keyboard_top: F32 = 0.84

pub type Tool = voice | scratcher | putty

// The pointer's places run from (0, 0) to (1, 1) across the window.
pub type Input = press(Vec2) | move(Vec2) | release | use(Tool) | polish | choose(Shape)

// `glass_number` goes up whenever the glass is replaced.
pub type World {
  pub readonly glass: Glass,
  pub readonly glass_number: Int = 0,
  pub readonly singer: Singer,
  pub readonly survey: Survey,
  pub camera: Camera = Camera {},
  pub readonly time: F32 = 0,
  pub readonly chart_shown: F32 = 1,
  pub readonly tool: Tool = :voice,
  pointer: Vec2 = Vec2.zero(),
  is_pressed: Bool = false,
}

pub fn World.new() -> World {
  piece = Piece.new(Shape.goblet.outline())
  World { survey: Survey.new(piece), glass: Glass.new(piece), singer: Singer.new(62) }
}

pub fn World.handle(edit self, input: Input) {
  match input {
    :press(place) => @press(place)
    :move(place) => @move(place)
    :release => @is_pressed = false
    :use(tool) => @tool = tool
    :polish => @work(:polish)
    :choose(shape) => @set_out(Piece.new(shape.outline()))
  }
}

fn World.press(edit self, place: Vec2) {
  (@pointer, @is_pressed) = (place, true)
  if @tool == :putty { @work(:dab(@camera.point_under(place))) }
  @move(place)
}

fn World.move(edit self, place: Vec2) {
  (from, to) = (@camera.point_under(@pointer), @camera.point_under(place))
  @pointer = place
  if @is_leading_singer() { @singer.aim(pitch.at_share(place.x)) }
  if @is_pressed and @tool == :scratcher { @work(:scratch(from, to)) }
}

fn World.work(edit self, touch: Touch) {
  @glass.touch(touch)
  @survey.follow(@glass.piece)
}

fn World.set_out(edit self, take piece: Piece) {
  @survey = Survey.new(piece)
  @glass = Glass.new(piece)
  @glass_number += 1
  @tool = :voice
}

pub fn World.step(edit self) {
  @time += step_seconds
  @singer.step(@loudness(), step_seconds)
  @glass.step(@singer.voice, step_seconds)
  if @is_hunting() { @survey.listen(@singer.voice, step_seconds) }
  @chart_shown = mix(@chart_shown, if @is_hunting() { 1 } else { 0 }, 0.1)
}

pub fn World.is_hunting(self) -> Bool { @glass.phase is :ringing(_) }

fn World.is_leading_singer(self) -> Bool {
  @is_hunting() and (@tool == :voice or @pointer.y > keyboard_top)
}

// She rests while the glass is being worked on, so that it holds still.
fn World.loudness(self) -> F32 {
  if not @is_leading_singer() { 0 } else if @is_pressed { 1 } else { humming }
}
