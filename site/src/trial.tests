import shading { vec2 }
import ./driver { over, run, send }
import ./rules/notes { strongest_mode }
import ./rules/pitch { hertz }
import ./world { Input }

// Runs the world, and returns what the notebook would be given meanwhile.
fn observe(edit world: World, seconds: Int) -> List<Finding> {
  var findings = List<Finding>()
  for _ in 0..60 * seconds {
    if step_and_observe(edit world, Names.new()) is some(finding) { findings.push(finding) }
  }

  findings
}

fn settle_on(edit world: World, note: F32) {
  world.handle(:slide(note - world.singer.wanted_pitch))
  expect observe(edit world, 2).is_empty()
}

fn sing_out(edit world: World) -> Frozen<Trial> {
  world.handle(:sing_out(true))
  [:cracked(trial)] = observe(edit world, 5) else panic("it cracks once within five seconds")
  trial
}

fn break_on_strongest_note(edit world: World) -> Frozen<Trial> {
  note = strongest_mode(world.glass.piece).pitch
  settle_on(edit world, note)
  sing_out(edit world)
}

fn puttied_goblet() -> World {
  var world = World.new()
  world.handle(:use(:putty))
  for _ in 0..3 { send(edit world, [:press(over(world, 16, -62)), :release]) }
  world.handle(:use(:voice))
  world
}

test "a break gives a trial, and then the count of its shards" {
  var world = World.new()
  settle_on(edit world, 76)
  trial = sing_out(edit world)
  expect trial.name == "Goblet" and hertz(trial.sung) == 659
  expect hertz(trial.own_note) == 651 and (trial.origin - vec2(17, -44)).length() < 1.5

  findings = observe(edit world, 8)
  :shattered(wreck) = world.glass.phase else panic("it has fallen apart")
  expect findings == [:fell_apart(trial.glass_number, wreck.shards.size)]
}

test "a puttied goblet that's set up again breaks just as it did, however long she has rested" {
  var world = puttied_goblet()
  settle_on(edit world, 75)
  trial = sing_out(edit world)
  expect hertz(trial.sung) == 622 and hertz(trial.own_note) == 616
  expect (trial.origin - vec2(-17, -46)).length() < 1.5

  send(edit world, [:choose(:swan), :slide(-20), :set_up(trial)])
  expect observe(edit world, each(0, 3)).is_empty()
  again = sing_out(edit world)
  expect again.source == trial.source and again.piece == trial.piece
  expect hertz(again.sung) == 622 and again.own_note == trial.own_note
  expect again.origin == trial.origin
}

test "a trial that's set up while she's singing out has only the notes that it had found" {
  var world = World.new()
  send(edit world, [:slide(14), :sing_out(true)])
  trial = sing_out(edit world)
  send(edit world, [:choose(:swan), :slide(-24), :sing_out(true)])
  expect observe(edit world, 2).is_empty() and world.singer.voice.loudness > 0.9

  world.handle(:set_up(trial))
  expect observe(edit world, 3).is_empty() and world.survey == trial.survey
}

test "a drawn glass is named for its place on the shelf, through a melt too" {
  var world = World.new()
  stem = [Input.press(over(world, 0, -2)), :move(over(world, 0, -60)), :release]
  arm = [Input.press(over(world, 0, -40)), :move(over(world, 25, -55)), :release]
  send(edit world, [Input.start_drawing] + stem + [:cool])
  first = break_on_strongest_note(edit world)
  send(edit world, [Input.reopen(0)] + arm + [:cool])
  second = break_on_strongest_note(edit world)
  expect first.name == "Drawing 1" and second.name == "Drawing 2"

  send(edit world, [:reopen(0), :cool])
  expect break_on_strongest_note(edit world).source == first.source

  world.handle(:set_up(second))
  _ = sing_out(edit world)
  run(edit world, 8)
  world.handle(:gather)
  run(edit world, 4)
  world.handle(:melt)
  expect sing_out(edit world).source == second.source
}
