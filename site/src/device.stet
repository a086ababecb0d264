// The GPU. A browser may take it away, as after a long sleep, and then have none for a while.
import gpu
import ./draw/painter { Painter }
import ./inputs
import ./world { World }

// It's none until the browser has answered.
pub var has_gpu: Bool? = none

var gpus_lost = 0

task find_gpu {
  loop {
    @has_gpu = await gpu.start()
    if @has_gpu == true {
      inputs.resume()
      await gpu.lost()
      @has_gpu = none
      @gpus_lost += 1
      inputs.pause()
    }

    await sleep(2s)
  }
}

// A painter, and how many GPUs had been lost before the one that it uses.
pub type Easel { painter: Painter? = none, losses_seen: Int = 0 }

pub fn Easel.new() -> Easel { Easel {} }

// The world outlasts a lost GPU, so only its painter has to be made again. This goes by the count,
// since the GPU may have gone and come back between two frames.
pub fn painter_on(edit easel: Easel, world: World) -> edit Painter {
  if easel.losses_seen != @gpus_lost { easel = Easel { losses_seen: @gpus_lost } }
  if easel.painter is none { easel.painter = Painter.new(world) }
  easel.painter else panic("it has just been made")
}
