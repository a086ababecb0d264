// Who is leading her, and the inputs that are on their way from them to the world.
import ./recital { Recital }
import ./world { Input, World }

// The page opens with a recital that any input ends. One that was asked for carries on while the
// pointer only moves.
pub type Lead = opening | recital | person

pub var lead = Lead.opening

var recital: Recital? = none
var waiting: List<Input> = []

// The world stands still while there's no GPU to show it.
var is_paused = true

pub fn send(input: Input) {
  // A trial can be set up at any time, so that waits out a pause.
  if @is_paused and input is not :set_up(_) { return }
  if @lead == :recital and input is :move(_) { return }
  @lead = :person
  @waiting.push(input)
}

pub fn toggle_recital() {
  @lead = if @lead == :person { :recital } else { :person }
}

// The pointer isn't heard until the pause is over, so whatever it holds is let go now.
pub fn pause() {
  @is_paused = true
  @waiting.push(:release)
}

pub fn resume() { @is_paused = false }

// Call this once a frame, to give the world what a person has done.
pub fn deliver(edit world: World) {
  hand_over(edit world)
  for input in replace(edit @waiting, []) { world.handle(input) }
}

// When a person takes over, she drops back to a hum, so that the glass is still theirs to break.
fn hand_over(edit world: World) {
  if @lead != :person {
    if @recital is none { @recital = Recital.new() }
  } else if @recital is not none {
    @recital = none
    world.handle(:sing_out(false))
  }
}

// Call this before each step, so that she can lead herself.
pub fn recite(edit world: World) {
  if edit @recital is some(show) and show.next_input(world) is some(input) { world.handle(input) }
}
