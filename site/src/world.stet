// Everything on the stage, and what a person can do to it. It knows nothing of the GPU or the page.
import shading { Vec2, mix }
import ./camera { Camera }
import ./rules/glass { Glass }
import ./rules/piece { Piece }
import ./rules/pitch
import ./rules/ringing { humming }
import ./rules/shapes { Shape }
import ./singer { Singer }
import ./survey { Survey }

pub const step_seconds = 1.0 / 60.0

// The pointer's places run from (0, 0) to (1, 1) across the window.
pub type Input = press(Vec2) | move(Vec2) | release

// `glass_number` goes up whenever the glass is replaced.
pub type World {
  pub readonly glass: Glass,
  pub readonly glass_number: Int = 0,
  pub readonly singer: Singer,
  pub readonly survey: Survey,
  pub camera: Camera = Camera {},
  pub readonly time: F32 = 0,
  pub readonly chart_shown: F32 = 1,
  is_pressed: Bool = false,
}

pub fn World.new() -> World {
  piece = Piece.new(Shape.goblet.outline())
  World { survey: Survey.new(piece), glass: Glass.new(piece), singer: Singer.new(62) }
}

pub fn World.handle(edit self, input: Input) {
  match input {
    :press(place) => {
      @is_pressed = true
      @move(place)
    }
    :move(place) => @move(place)
    :release => @is_pressed = false
  }
}

fn World.move(edit self, place: Vec2) { @singer.aim(pitch.at_share(place.x)) }

pub fn World.step(edit self) {
  @time += step_seconds
  @singer.step(@loudness(), step_seconds)
  @glass.step(@singer.voice, step_seconds)
  if @is_hunting() { @survey.listen(@singer.voice, step_seconds) }
  @chart_shown = mix(@chart_shown, if @is_hunting() { 1 } else { 0 }, 0.1)
}

pub fn World.is_hunting(self) -> Bool { @glass.phase is :ringing(_) }

fn World.loudness(self) -> F32 {
  if not @is_hunting() { 0 } else if @is_pressed { 1 } else { humming }
}
