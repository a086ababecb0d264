import shading { vec2 }

fn run(edit world: World, seconds: Int) {
  for _ in 0..60 * seconds { world.step() }
}

test "the pointer sets the pitch, and pressing it raises the voice" {
  var world = World.new()
  world.handle(:move(vec2(0.25, 0.5)))
  run(edit world, 3)
  expect pitch.name(world.singer.voice.pitch) == "F♯3" and 0.5 < world.singer.voice.loudness <= 0.55

  world.handle(:press(vec2(1.5, 0.5)))
  run(edit world, 3)
  expect pitch.name(world.singer.voice.pitch) == "C8" and world.singer.voice.loudness > 0.99
}
