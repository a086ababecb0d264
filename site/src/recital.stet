// With nobody to lead her, the singer works through the shelf by herself. She uses only the inputs
// that a person could.
import shading { clamp }
import ./rules/shapes { Shape }
import ./world { Input, World, step_seconds }

// She hums this many of a glass's milder notes before she turns to the strongest.
const warm_up_notes = 3

// How many seconds she holds a note, and how long she looks at the shards and at the cracks.
const hum_seconds: F32 = 2.5
const shard_seconds: F32 = 10
const crack_seconds: F32 = 11

// She gives up on a glass that bears her full voice for this long.
const patience: F32 = 9

pub type Recital { notes_sung: Size = 0, waited: F32 = 0, glasses_done: Size = 0 }

pub fn Recital.new() -> Recital { Recital {} }

// Call this once for each of the world's steps.
pub fn Recital.next_input(edit self, world: World) -> Input? {
  if world.sketch is not none { return :stop_drawing }
  if world.tool != :voice or world.is_resting { return :use(:voice) }
  match world.glass.phase {
    :ringing(_) => @hunt(world)
    :cracking(_) => {
      @waited = 0
      none
    }
    :shattered(wreck) if wreck.is_whole() => @move_on_after(crack_seconds)
    :shattered(wreck) => if wreck.age > shard_seconds { :gather } else { none }
  }
}

fn Recital.hunt(edit self, world: World) -> Input? {
  pitches = program_for(world)
  goal = pitches.get(@notes_sung) else return @move_on_after(hum_seconds)
  gap = goal - world.singer.wanted_pitch
  if gap.abs() > 0.05 { return :slide(clamp(gap * 3, -12, 12) * step_seconds) }

  if @notes_sung == pitches.size - 1 {
    return @move_on_after(patience) else :sing_out(@waited > hum_seconds)
  }

  @waited += step_seconds
  if @waited > hum_seconds { (@notes_sung, @waited) = (@notes_sung + 1, 0) }
  none
}

fn program_for(world: World) -> List<F32> {
  strongest = world.survey.notes.max_by(note => note.load) else return []
  var pitches = world.survey.notes.filter(note => note != strongest).map(note => note.pitch)
  pitches.truncate(warm_up_notes)
  pitches + [strongest.pitch]
}

fn Recital.move_on_after(edit self, seconds: F32) -> Input? {
  @waited += step_seconds
  if @waited < seconds { return none }
  self = Recital { glasses_done: @glasses_done + 1 }
  :choose(Shape.all[@glasses_done % Shape.all.size])
}

test "in six minutes she breaks and mends every glass on the shelf" {
  set_time_limit(120s)
  var world = World.new(), recital = Recital.new(), mended = Set<Int>()
  for _ in 0..6 * 60 * 60 {
    if recital.next_input(world) is some(input) { world.handle(input) }
    world.step()
    if world.is_mended() { mended.add(world.glass.piece.lattice.bonds.size) }
  }

  expect mended.size == Shape.all.size
}
