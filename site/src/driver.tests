// How the tests work the world without the page.
import shading { Vec2, vec2 }
import ./world { Input, World }

pub fn send(edit world: World, inputs: [Input]) {
  for input in inputs { world.handle(input) }
}

pub fn run(edit world: World, seconds: Int) {
  for _ in 0..60 * seconds { world.step() }
}

// The pointer's place when it's over this point on the stage.
pub fn over(world: World, x: F32, y: F32) -> Vec2 { world.camera.place_of(vec2(x, y)) }
