import shading { vec2 }
import ./driver { over, run, send }
import ./rules/notes { strongest_mode }
import ./rules/outline { Stroke }

test "the pointer sets the pitch, and pressing it raises the voice" {
  var world = World.new()
  world.handle(:move(vec2(0.25, 0.5)))
  run(edit world, 3)
  expect pitch.name(world.singer.voice.pitch) == "F♯3" and 0.5 < world.singer.voice.loudness <= 0.55

  world.handle(:press(vec2(1.5, 0.5)))
  run(edit world, 3)
  expect pitch.name(world.singer.voice.pitch) == "C8" and world.singer.voice.loudness > 0.99
}

test "the scratcher only cuts while it's pressed, and the singer is silent meanwhile" {
  var world = World.new()
  load_before = world.survey.notes[0].load
  world.handle(:use(:scratcher))
  world.handle(:move(over(world, -9, -22)))
  world.handle(:move(over(world, 9, -22)))
  expect world.glass.piece.nicks.is_empty()

  world.handle(:press(over(world, -9, -10)))
  world.handle(:move(over(world, 9, -10)))
  run(edit world, 1)
  expect world.glass.piece.nicks.size > 4
  expect world.glass.piece.nicks.all(nick => (nick.at.y + 10).abs() < 0.01)
  expect world.singer.voice.loudness == 0 and world.survey.notes[0].load > 1.5 * load_before
}

test "putty moves the notes on the chart, and polishing moves them back" {
  var world = World.new()
  clean = copy world.survey.notes
  world.handle(:use(:putty))
  world.handle(:press(over(world, 17.5, -68)))
  expect world.survey.notes[1].pitch < clean[1].pitch - 1
  world.handle(:polish)
  expect world.survey.notes == clean
}

test "the keyboard leads the singer, whichever tool is in hand" {
  var world = World.new()
  world.handle(:use(:putty))
  world.handle(:move(vec2(0.25, 0.95)))
  world.handle(:move(vec2(0.75, 0.5)))
  expect world.singer.wanted_pitch == 54
}

fn shattered_world() -> World {
  var world = World.new()
  note = strongest_mode(world.glass.piece).pitch
  world.handle(:press(vec2(pitch.share_of(note), 0.5)))
  run(edit world, 20)
  world.handle(:release)
  world
}

test "every shard can be put back by hand" {
  var world = shattered_world()
  while world.glass.offsets.find_where(offset => offset != Vec2.zero()) is some(speck) {
    at = world.glass.piece.lattice.specks[speck].home + world.glass.offsets[speck]
    expect 0 < over(world, at.x, at.y).x < 1
    world.handle(:press(over(world, at.x, at.y)))
    :shattered(wreck) = world.glass.phase else panic("it's in shards")
    center =
      wreck.shards.first_where(it => it.state is :held(_))?.body.center else panic("none is held")
    world.handle(:move(over(world, center.x, center.y)))
    run(edit world, 1)
    world.handle(:release)
  }

  expect world.is_mended()
}

test "only a reassembled glass can be melted, and the notes that were found stay found" {
  var world = shattered_world()
  world.handle(:melt)
  expect not world.is_hunting()

  world.handle(:gather)
  run(edit world, 20)
  expect world.replay.front == F32(world.glass.damage.breaks.size)
  world.handle(:melt)
  expect world.is_hunting() and world.glass.origin() is none and world.survey.found().size == 1
}

fn melted_world() -> World {
  var world = shattered_world()
  world.handle(:gather)
  run(edit world, 4)
  world.handle(:melt)
  world
}

test "Scratch, Putty and Polish work while she rests, and a melt keeps what they did" {
  var world = melted_world()
  send(edit world, [:use(:scratcher), :press(over(world, -9, -10)), :move(over(world, 9, -10))])
  send(edit world, [:release, :use(:putty), :press(over(world, 17.5, -68)), :release])
  worked = copy world.glass.piece
  expect world.is_resting and worked.nicks.size > 4 and worked.dabs.size == 1

  note = strongest_mode(world.glass.piece).pitch
  send(edit world, [:use(:voice), :press(vec2(pitch.share_of(note), 0.5))])
  run(edit world, 12)
  world.handle(:gather)
  run(edit world, 4)
  world.handle(:melt)
  expect world.is_resting and world.glass.piece == worked

  world.handle(:polish)
  expect world.is_resting and world.glass.piece.nicks.size + world.glass.piece.dabs.size == 0
}

test "she hums at a glass that's cooled, though she was resting" {
  var world = melted_world()
  send(edit world, [:start_drawing, :press(vec2(0.5, 0.2)), :move(vec2(0.5, 0.7)), :release, :cool])
  run(edit world, 3)
  expect 0.5 < world.singer.voice.loudness <= 0.55
}

test "the camera leans in on the first crack, and then draws back" {
  var world = World.new()
  world.handle(:press(vec2(pitch.share_of(world.survey.notes[2].pitch), 0.5)))
  run(edit world, 3)
  origin = world.glass.origin() else panic("that note breaks it")
  expect world.camera.zoom > 1.8 and world.glitter.glints.size > 30
  expect (over(world, origin.x, origin.y) - 0.5).length() < 0.2
  run(edit world, 12)
  expect world.camera.zoom < 1.01
}

fn lines_of(world: World) -> List<Stroke> { world.sketch?.strokes() else [] }

test "undoing the line that's being drawn leaves the one before it alone" {
  var world = World.new()
  send(edit world, [:start_drawing, :press(vec2(0.4, 0.3)), :move(vec2(0.4, 0.6)), :release])
  finished = lines_of(world)
  send(edit world, [:press(vec2(0.6, 0.3)), :undo, :move(vec2(0.61, 0.3))])
  expect finished.size == 1 and lines_of(world) == finished
}

type Gesture = press(i8, i8) | move(i8, i8) | release | undo | start_drawing | stop_drawing

// What the latest press came down on, for as long as that's there and the pointer is down.
type Target = nothing | glass | line(Size)

test "a drag only changes the line or the glass that it began on" (gestures: List<Gesture>) {
  set_time_limit(300s)
  var world = World.new(), target = Target.nothing
  send(edit world, [:use(:scratcher), :start_drawing, :press(vec2(0.4, 0.3)), :release])
  for gesture in gestures {
    (lines, nicks) = (lines_of(world), world.glass.piece.nicks.size)
    match gesture {
      :press(x, y) => {
        world.handle(:press(over(world, F32(x) / 8, F32(y) / 8 - 30)))
        target = if world.sketch is none { :glass } else { :line(lines.size) }
      }
      :move(x, y) => {
        world.handle(:move(over(world, F32(x) / 8, F32(y) / 8 - 30)))
        expect target == :glass or world.glass.piece.nicks.size == nicks
        expect lines_of(world).size == lines.size
        for i, line in lines_of(world) { expect target == :line(i) or line == lines[i] }
      }
      :release => {
        world.handle(:release)
        target = :nothing
      }
      :undo => world.handle(:undo)
      :start_drawing => world.handle(:start_drawing)
      :stop_drawing => world.handle(:stop_drawing)
    }

    if target is :line(i) and i >= lines_of(world).size { target = :nothing }
  }
}
