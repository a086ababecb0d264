// Turns frames, which come at any rate, into the world's steps, which are all the same length.
import ./world { step_seconds }

// Frames are often one step or half a step apart. If they fell just as a step came due, the least
// jitter would give one frame two steps and the next none. So they start a quarter step past that.
const head_start = step_seconds / 4.0

// A hidden tab gets no frames, and a slow one too few. No frame makes up more steps than this.
const most_steps = 6.0

// `last_frame` is in milliseconds, and `unspent` is in seconds.
pub type Metronome { last_frame: F64, unspent: F64 = head_start }

pub fn Metronome.new(first_frame: F64) -> Metronome { Metronome { last_frame: first_frame } }

pub fn Metronome.advance_to(edit self, frame: F64) {
  @unspent = min(@unspent + (frame - @last_frame) / 1000.0, most_steps * step_seconds + head_start)
  @last_frame = frame
}

// Returns false if no step is due.
pub fn Metronome.take_step(edit self) -> Bool {
  is_due = @unspent >= step_seconds
  if is_due { @unspent -= step_seconds }
  is_due
}
