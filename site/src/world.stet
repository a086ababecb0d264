// Everything on the stage, and what a person can do to it. It knows nothing of the GPU or the page.
import shading { Vec2, mix }
import ./camera { Camera }
import ./glitter { Glitter }
import ./replay { Replay }
import ./rules/glass { Glass, Touch }
import ./rules/piece { Piece }
import ./rules/pitch
import ./rules/ringing { humming }
import ./rules/shapes { Shape }
import ./rules/sketch { Sketch }
import ./rules/wreck { slowest_pace }
import ./singer { Singer }
import ./survey { Survey }
import ./trial { Trial }

pub const step_seconds = 1.0 / 60.0

// Below this share of the window's height is the keyboard, where the pointer always leads the
// singer.
const keyboard_top: F32 = 0.84

pub type Tool = voice | scratcher | putty

// Where a glass is on the shelf.
pub type Source = shape(Shape) | drawing(Size)

// The pointer's places run from (0, 0) to (1, 1) across the window.
pub type Input =
  | press(Vec2)
  | move(Vec2)
  | release
  | slide(semitones: F32)
  | sing_out(Bool)
  | use(Tool)
  | polish
  | choose(Shape)
  | gather
  | trace(count: Int)
  | melt
  | set_up(Frozen<Trial>)
  | start_drawing
  | reopen(drawing: Size)
  | mirror
  | undo
  | cool
  | stop_drawing

// `glass_number` changes whenever the glass is replaced, and `heat` then fades from 1. The glass
// waits out of sight while there's a sketch. `drawings` has the earlier sketches, for the shelf.
// `is_resting` is true from a melt, or a trial that's set up again, until she's next asked to sing.
pub type World {
  pub readonly glass: Glass,
  pub readonly glass_number: Int = 0,
  pub readonly source: Source = :shape(:goblet),
  pub readonly singer: Singer,
  pub readonly survey: Survey,
  pub camera: Camera = Camera {},
  pub readonly time: F32 = 0,
  pub readonly chart_shown: F32 = 1,
  pub readonly tool: Tool = :voice,
  pub readonly is_resting: Bool = false,
  pub readonly replay: Replay = Replay.new(),
  pub readonly sketch: Sketch? = none,
  pub readonly drawings: List<Sketch> = [],
  pub readonly heat: F32 = 0,
  pub readonly glitter: Glitter = Glitter.new(),
  pointer: Vec2 = Vec2.zero(),
  is_pressed: Bool = false,
  is_singing_out: Bool = false,
}
  // Until a glass is replaced, it keeps its shape and all of its breaks, with the origin first. The
  // painter relies on this too, since it only draws a new skin for a new `glass_number`.
  claim every method {
    @glass_number != old @glass_number or @glass.follows(old @glass)
  }
  // A drawing that has gone on the shelf stays there, in the same place.
  claim every method { (old @drawings).is_prefix_of(@drawings) }
  // While she rests, the glass is whole and still, however it's scratched.
  claim if @is_resting {
    @glass.damage.breaks.is_empty() and every offset in @glass.offsets { offset == Vec2.zero() }
  }

pub fn World.new() -> World {
  claim never panics
  claim terminates

  piece = Piece.new(Shape.goblet.outline())
  World { survey: Survey.new(piece), glass: Glass.new(piece), singer: Singer.new(62) }
}

spec fn World.has_new_glass(self, earlier: World) -> Bool { @glass_number != earlier.glass_number }

// Whether it's being drawn, or is on the shelf.
spec fn World.has_drawing(self, drawing: Sketch) -> Bool {
  identical(@sketch, some(drawing))
    or any kept in @drawings { identical(kept, drawing) or kept == drawing }
}

// Whether it's Sing, a key that sings, or a press with Sing in hand. A drawing takes none of those.
spec fn World.is_asked_to_sing(self, input: Input) -> Bool {
  @sketch is none
    and (input is :use(:voice) | :slide(_) | :sing_out(_)
      or (input is :press(_) and @tool == :voice))
}

pub fn World.handle(edit self, input: Input) {
  claim never panics
  claim terminates

  // No input breaks a bond, and a new glass is whole.
  claim if @has_new_glass(old self) {
    @glass.damage.breaks.is_empty()
  } else {
    identical(@glass.damage, old @glass.damage)
  }

  // A glass is only replaced when that's asked for, and only melted once it's been reassembled.
  claim match input {
    :choose(shape) => @has_new_glass(old self) and identical(@glass.piece.outline, shape.outline())
    :cool => @has_new_glass(old self) == (old @sketch is some(drawing) and drawing.can_cool())
    :melt => @has_new_glass(old self) == (old @is_mended() and old @sketch is none)
      and identical(@glass.piece, old @glass.piece)
    :set_up(trial) => @has_new_glass(old self) and identical(@glass.piece, trial.piece)
    else => not @has_new_glass(old self)
  }

  // A glass is named for its place on the shelf, and keeps that name until it's replaced.
  claim match input {
    :choose(shape) => @source == :shape(shape)
    :cool if @has_new_glass(old self) => @source is :drawing(index)
      and @drawings.get(index) is some(kept)
      and (identical(some(kept), old @sketch) or some(kept) == old @sketch)
    else => input is :set_up(_) or @source == old @source
  }

  // A trial's glass comes back in sight with its name and its found notes, and she's silent on the
  // pitch that she sang.
  claim if input is :set_up(trial) {
    @sketch is none
      and @source == trial.source
      and identical(@survey, trial.survey)
      and identical(@singer.wanted_pitch, trial.sung)
      and identical(@singer.voice.pitch, trial.sung)
      and @singer.voice.loudness == 0
  }

  // She rests at a glass that's been melted or set up again, and at no other, until she's asked to
  // sing.
  claim @is_resting
    == if @has_new_glass(old self) {
      input is :melt | :set_up(_)
    } else {
      old @is_resting and not (old self).is_asked_to_sing(input)
    }

  // What's cooled is the drawing that's on the stage.
  claim if input is :cool and old @sketch is some(drawing) and drawing.cool() is some(outline) {
    identical(@glass.piece.outline, outline)
  }

  // Only the pen, Undo and Mirror change a drawing. Nothing else loses one that's large enough to
  // cool.
  claim if old @sketch is some(drawing) and drawing.can_cool() {
    input is :press(_) | :move(_) | :undo | :mirror or @has_drawing(drawing)
  }

  // Reassemble sends every shard home, and no input holds one up.
  claim if input is :gather and old @sketch is none and old @glass.phase is :shattered(_) {
    @glass.is_mended_within(200)
  }

  claim every steps in 0..=200 {
    if old @glass.is_mended_within(steps) {
      @has_new_glass(old self) or @glass.is_mended_within(steps)
    }
  }

  // A pick from the shelf or the notebook does the same whatever is on the stage.
  match input {
    :choose(shape) => @bring_fresh_glass(Piece.new(shape.outline()), :shape(shape))
    :set_up(trial) => @restore_trial(trial)
    :reopen(index) => if @drawings.get(index) is some(drawing) { @open(copy drawing) }
    else => if @sketch is none { @handle_glass(input) } else { @handle_sketch(input) }
  }
}

fn World.handle_sketch(edit self, input: Input) {
  edit drawing = @sketch else return
  match input {
    :press(place) => {
      @is_pressed = true
      drawing.begin(@camera.point_under(place))
    }
    :move(place) if @is_pressed => drawing.extend(@camera.point_under(place))
    :release => @end_drag()
    :mirror => drawing.is_mirrored = not drawing.is_mirrored
    :undo => {
      drawing.undo()
      @end_drag()
    }
    :cool => if drawing.cool() is some(outline) {
      // It's about to go on the end of the shelf, unless it's there already.
      @bring_fresh_glass(Piece.new(outline), :drawing(@drawings.find(drawing) else @drawings.size))
    }
    :stop_drawing => {
      @shelve_drawing()
      @end_drag()
    }
    else => {}
  }
}

// Once the line under the pen is finished or gone, the rest of that drag does nothing.
fn World.end_drag(edit self) { @is_pressed = false }

fn World.handle_glass(edit self, input: Input) {
  match input {
    :press(place) => @press(place)
    :move(place) => @move(place)
    :release => @release()
    :slide(semitones) => {
      @singer.aim(@singer.wanted_pitch + semitones)
      @end_rest()
    }
    :sing_out(is_loud) => {
      @is_singing_out = is_loud
      @end_rest()
    }
    :use(tool) => {
      @tool = tool
      if tool == :voice { @end_rest() }
    }
    :polish => @work(:polish)
    :gather => @glass.touch(:gather)
    :trace(count) => @replay.stop_at(count)
    :melt => @melt()
    :start_drawing => @open(Sketch.new())
    else => {}
  }
}

// Asking her to sing ends her rest, but only leading her with the pointer doesn't.
fn World.end_rest(edit self) { @is_resting = false }

fn World.open(edit self, take drawing: Sketch) {
  @release()
  @shelve_drawing()
  @sketch = drawing
}

fn World.shelve_drawing(edit self) {
  claim if old @sketch is some(drawing) and drawing.can_cool() {
    (old @drawings.find(drawing) else old @drawings.size) < @drawings.size
  }

  drawing = @sketch.take() else return
  if drawing.can_cool() and not @drawings.has(drawing) { @drawings.push(drawing) }
}

fn World.press(edit self, place: Vec2) {
  (@pointer, @is_pressed) = (place, true)
  if @tool == :voice { @end_rest() }
  if @tool == :putty { @work(:dab(@camera.point_under(place))) }
  @glass.touch(:pick_up(@camera.point_under(place)))
  @move(place)
}

fn World.move(edit self, place: Vec2) {
  (from, to) = (@camera.point_under(@pointer), @camera.point_under(place))
  @pointer = place
  if @is_leading_singer() { @singer.aim(pitch.at_share(place.x)) }
  if @is_pressed and @tool == :scratcher { @work(:scratch(from, to)) }
  @glass.touch(:drag(to))
}

fn World.release(edit self) {
  (@is_pressed, @is_singing_out) = (false, false)
  @glass.touch(:let_go)
}

fn World.work(edit self, touch: Touch) {
  @glass.touch(touch)
  @survey.follow(@glass.piece)
}

// None of its notes have been found, and she starts to hum at it.
fn World.bring_fresh_glass(edit self, take piece: Piece, source: Source) {
  (@survey, @source) = (Survey.new(piece), source)
  @replace_glass(piece, is_resting: false)
}

// The same piece is made whole, so its scratches, its putty and the notes that were found all stay.
// The note that broke it would break it again, so she rests.
fn World.melt(edit self) {
  if @is_mended() { @replace_glass(copy @glass.piece, is_resting: true) }
}

// She falls silent at once. If her voice only died away, it could find notes that the trial hadn't.
fn World.restore_trial(edit self, trial: Trial) {
  (@survey, @source) = (trial.survey, trial.source)
  @singer.rest_on(trial.sung)
  @replace_glass(trial.piece, is_resting: true)
}

// Every new glass comes by way of this, which clears the stage for it.
fn World.replace_glass(edit self, take piece: Piece, is_resting: Bool) {
  claim @has_new_glass(old self) and identical(@glass.piece, piece)
  claim @glass.damage.breaks.is_empty()

  (@glass, @is_resting) = (Glass.new(piece), is_resting)
  (@replay, @glitter) = (Replay.new(), Glitter.new())
  @glass_number = @glass_number +% 1
  (@tool, @heat) = (:voice, 1)
  @shelve_drawing()
  @release()
}

pub fn World.step(edit self) {
  claim never panics
  claim terminates
  claim @glass_number == old @glass_number and identical(@glass.piece, old @glass.piece)

  // No amount of waiting starts her, or stops her.
  claim @is_resting == old @is_resting

  // A glass waits while it's out of sight. Otherwise each step brings gathered shards nearer home.
  claim identical(@sketch, old @sketch)
  claim if old @sketch is not none { identical(@glass, old @glass) }
  claim every steps in 0..=200 {
    if old @sketch is none and old @glass.is_mended_within(steps) {
      @glass.is_mended_within(max(steps - 1, 0))
    }
  }

  @time += step_seconds
  @singer.step(@loudness(), step_seconds)
  if @sketch is none and not @is_resting { @step_glass() }
  @camera.follow(@subject(), step_seconds)
  @heat = max(@heat - step_seconds / 1.5, 0)
  if @is_hunting() { @survey.listen(@singer.voice, step_seconds) }
  if @is_mended() { @replay.step(@glass.damage.breaks.size, step_seconds) }
  @chart_shown = mix(@chart_shown, if @is_hunting() { 1 } else { 0 }, 0.1)
}

fn World.step_glass(edit self) {
  proved require not @is_resting

  known = @glass.damage.breaks.size
  @glass.step(@singer.voice, step_seconds)
  for failure in @glass.damage.breaks[known..] {
    @glitter.burst(@glass.place_of(failure.bond), failure.bond)
  }

  pace = if @glass.phase is :shattered(shards) { shards.pace() } else { slowest_pace }
  @glitter.step(pace * step_seconds)
}

// The camera leans in to watch the first cracks.
fn World.subject(self) -> Vec2? {
  :cracking(cracking) = @glass.phase else return none
  if @sketch is none and cracking.progress() < 0.3 { @glass.origin() } else { none }
}

pub fn World.is_hunting(self) -> Bool { @sketch is none and @glass.phase is :ringing(_) }

pub fn World.is_mended(self) -> Bool {
  claim result == @glass.is_mended_within(0)

  // A glass that's shown as mended has its own outline back, and an origin to mark.
  claim if result {
    @glass.origin() is not none and every offset in @glass.offsets { offset == Vec2.zero() }
  }

  @glass.phase is :shattered(wreck) and wreck.is_whole()
}

fn World.is_leading_singer(self) -> Bool {
  @is_hunting() and (@tool == :voice or @pointer.y > keyboard_top)
}

// She's also silent while the glass is being worked on, so that it holds still.
fn World.loudness(self) -> F32 {
  if @is_resting or not @is_leading_singer() { return 0 }
  if @is_pressed or @is_singing_out { 1 } else { humming }
}
