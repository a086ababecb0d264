import shading { vec2 }
import ./driver { run, send }
import ./keys { commands }
import ./rules/shapes { Shape }

test "the advice leads toward a note, and then says what that can do" {
  (mild, deadly) = (Note { pitch: 70, load: 0.9 }, Note { pitch: 70, load: 1.1 })
  expect advice_for(mild, 60, 0.1).starts_with("Slide")
  expect advice_for(mild, 68, 0.3).ends_with("higher.")
    and advice_for(mild, 71, 0.5).ends_with("lower.")
  expect advice_for(mild, 70, 0.9).starts_with("It rings")
  expect advice_for(deadly, 70, 1.1).starts_with("This is a note that breaks it.")
  expect advice_for(deadly, 70.3, 0.98).ends_with("lower.")
  expect advice_for(none, 70, 0).starts_with("This glass has no note")
}

test "of two notes that are close together, the stronger is labeled" {
  notes = [
    Note { pitch: 54, load: 0.6 },
    Note { pitch: 71, load: 0.7 },
    Note { pitch: 72, load: 1.2 },
  ]
  expect labels_for(notes) == [
    Label { name: "C5", percent: 50.0, breaks_it: true },
    Label { name: "F♯3", percent: 25.0, breaks_it: false },
  ]
}

expect percent(40_000) == "4.00%" and percent(40_001) == "4.01%"

const promise = "This is a note that breaks it."

// She has glided to this pitch, but hasn't yet begun to sing.
fn led_to(take world: World, sung: F32) -> World {
  world.handle(:move(vec2(pitch.share_of(sung), 0.5)))
  world.handle(:use(:putty))
  run(edit world, 1)
  world.handle(:use(:voice))
  world
}

fn breaks_when_she_sings_out(take world: World) -> Bool {
  world.handle(:sing_out(true))
  for _ in 0..600 {
    world.step()
    if not world.is_hunting() { return true }
  }

  false
}

fn world_with(shape: Shape) -> World {
  var world = World.new()
  world.handle(:choose(shape))
  world
}

test "the heart isn't said to bear a note that breaks it" {
  world = led_to(world_with(:heart), 72.86)
  expect breaks_when_she_sings_out(copy world)
  expect Status.of(world).advice.starts_with(promise)
}

test "a pitch that's too flat to break the swan isn't said to" {
  world = led_to(world_with(:swan), 71.57)
  expect not breaks_when_she_sings_out(copy world)
  expect Status.of(world).advice.ends_with("Try a little higher.")
}

fn scratched_world(shape: Shape, scratch_height: u8?) -> World {
  var world = world_with(shape)
  if scratch_height is some(height) {
    y = 0.2 + F32(height) / 500
    send(edit world, [:use(:scratcher), :press(vec2(0, y)), :move(vec2(0.5, y)), :release])
    world.handle(:use(:voice))
  }

  world
}

type Cents = Int where -45 <= it <= 45

test "what the page says a note will do is what it does" (
  shape: Shape,
  scratch_height: u8?,
  cents: Cents,
) {
  set_time_limit(10m)
  world = scratched_world(shape, scratch_height)

  // The mildest notes are far from breaking anything, and slow to try.
  for note in world.survey.notes.filter(it => it.load > 0.8) {
    near = led_to(copy world, note.pitch + F32(cents) / 100)
    advice = Status.of(near).advice
    if advice.starts_with(promise) { expect breaks_when_she_sings_out(copy near) }
    if advice.starts_with("It rings") { expect not breaks_when_she_sings_out(copy near) }

    // This is the height of its peak on the chart, and what colors its label.
    expect (note.load > 1) == breaks_when_she_sings_out(led_to(copy world, note.pitch))
  }
}

// Leads her toward a pitch by the smallest step that Help lists. Returns where she is before and
// after the press that gets there or passes it.
fn either_side_by_keys(take world: World, goal: F32) -> List<F32> {
  side: F32 = if goal < world.singer.wanted_pitch { -1 } else { 1 }
  steps = commands.filter_map(key => if key.id is :send(:slide(step)) { some(step) } else { none })
  smallest = steps.filter(step => step * side > 0).min_by(step => step.abs())
    else panic("Help lists keys for both ways")
  loop {
    before = world.singer.wanted_pitch
    world.handle(:slide(smallest))
    after = world.singer.wanted_pitch
    if (goal - after) * side <= 0 { return [before, after] }
  }
}

fn expect_keys_to_reach_notes(take world: World, start: u8) {
  world.handle(:move(vec2(F32(start) / 255, 0.5)))
  for note in world.survey.notes.filter(it => it.load > 1.01) {
    expect either_side_by_keys(copy world, note.pitch).any(sung => {
      near = led_to(copy world, sung)

      // On the flank of a stronger note, the advice leads on to that one.
      (Status.of(near).advice.starts_with(promise) or near.survey.answer_to(sung) != note)
        and breaks_when_she_sings_out(copy near)
    })
  }
}

test "the keys reach a note that's on the flank of a stronger one" {
  expect_keys_to_reach_notes(world_with(:snowflake), 1)
}

test "from any pitch, the keys reach each note that breaks a glass with 1% to spare" (
  shape: Shape,
  scratch_height: u8?,
  start: u8,
) {
  set_time_limit(10m)
  expect_keys_to_reach_notes(scratched_world(shape, scratch_height), start)
}
