// One shard of a broken glass, from its fall to its return.
import shading { Vec2, smoothstep }
import ./body { Body }

// A shard flies home in this many steps. It may have to wait its turn for as long again.
pub const flight_steps = 100
pub const longest_return = 2 * flight_steps

// A shard that's held this near to its place slips into it.
const snap_distance: F32 = 3.5
const snap_steps = 15

pub type Steps = Int where 1 <= it <= longest_return

// A held shard follows the hand toward a shift.
pub type State = loose | held(shift: Vec2) | returning(Steps) | home

// `bend` is how much it still has of the flex that it broke with.
pub data Shard { body: Body, state: State, bend: F32 = 1 }

// How many more steps it takes to get home, if it's on its way or already there.
pub fn Shard.steps_left(self) -> Int? {
  match @state {
    :home => 0
    :returning(steps) => steps
    else => none
  }
}

pub fn Shard.step(edit self, seconds: F32) {
  claim if old @steps_left() is some(steps) { @steps_left() == max(steps - 1, 0) }

  @bend *= 0.93
  match @state {
    :loose => @body.fall(seconds)
    :held(shift) => {
      @body.ease_toward(shift, 0.25)
      if @body.shift.length() < snap_distance { @state = :returning(snap_steps) }
    }
    :returning(steps) => {
      @body.ease_toward(Vec2.zero(), 1 - way_left(steps - 1) / way_left(steps))
      @state = if steps == 1 { :home } else { :returning(steps - 1) }
    }
    :home => {}
  }
}

fn way_left(steps: Int) -> F32 { smoothstep(0, F32(flight_steps), F32(steps)) }

// `lateness` is from 0 for the first to leave, to 1 for the last.
pub fn Shard.send_home(edit self, lateness: F32) {
  claim @steps_left() is some(steps) and steps <= longest_return

  if @steps_left() is none {
    wait = (lateness * F32(flight_steps)).to_int_clamped(0, flight_steps)
    @state = :returning(flight_steps + wait)
  }
}
