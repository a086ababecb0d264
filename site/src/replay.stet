// Once a glass is back together, its cracks are traced again in the order that they ran.

// The first few breaks are the ones to watch, so the trace starts this slowly, in bonds a second.
const starting_pace: F32 = 4

// `front` is how many of the breaks have been traced.
pub type Replay { pub readonly front: F32 = 1, is_running: Bool = true }

pub fn Replay.new() -> Replay { Replay {} }

pub fn Replay.step(edit self, break_count: Size, seconds: F32) {
  if @is_running { @front += (starting_pace + min(@front * 0.6, 70)) * seconds }
  @front = min(@front, F32(break_count))
}

pub fn Replay.stop_at(edit self, count: Int) { (@front, @is_running) = (F32(max(count, 1)), false) }
