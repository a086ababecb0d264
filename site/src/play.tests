// Plays the world by generated inputs, and checks the spec's rules from outside as it goes. That
// also covers what the claims leave open, such as a speck that's lost to a NaN.
import shading { Vec2, vec2 }
import ./names { Names }
import ./notebook { Notebook }
import ./rules/glass { Glass }
import ./rules/notes { strongest_mode }
import ./rules/piece { Piece }
import ./rules/pitch
import ./rules/shapes { Shape }
import ./status { Status }
import ./survey { Note }
import ./trial { step_and_observe }
import ./world { Input, Source, Tool, World }

// A pointer that's held down can leave the window, so these reach a little way beyond it.
type Spot = (i8, i8)
type Spots = List<Spot> where 1 <= it.size <= 5

type Action =
  | press(Spot)
  | press_on_speck(u16)
  | move(Spot)
  | release
  | stroke(Spots)
  | slide(i8)
  | sing_out(Bool)
  | sing_strongest_note
  | use(Tool)
  | polish
  | choose(Shape)
  | gather
  | trace(Int)
  | melt
  | set_up(u8)
  | compare(u8?)
  | remove(u8)
  | change_lead
  | rename(u8)
  | start_drawing
  | reopen(u8)
  | mirror
  | undo
  | cool
  | stop_drawing
  | draw_and_cool(Spots)
  | resize(width: u8)
  | wait(steps: u8)

// Each action is followed by a short pause.
type Pause = Int where 0 <= it <= 30
type Actions = List<(Action, Pause)> where it.size <= 24

type Start = drawing | whole | cracking | falling | returning | mended | melted

// What a student would write down by hand, on seeing a glass crack.
data Jotting {
  number: Int,
  name: Text,
  piece: Piece,
  found: List<Note>,
  sung: F32,
  bond: Size,
  shards: Size? = none,
}

// `first` is the first bond that was seen to be broken in this glass. `should_rest` is whether
// it came from a melt or a trial, and she hasn't been asked to sing since. `jottings` and
// `compared` are what the notebook should have, and `awaited` is this glass's number in it.
// `stickers` has the names that drawings have been given.
type Play {
  world: World,
  first: Size? = none,
  should_rest: Bool = false,
  is_led_by_person: Bool = true,
  notebook: Notebook = Notebook.new(),
  jottings: List<Jotting> = [],
  jotted: Int = 0,
  awaited: Int? = none,
  compared: Int? = none,
  names: Names = Names.new(),
  stickers: Map<Source, Text> = Map(),
}

fn Play.from(start: Start) -> Play {
  var play = Play { world: World.new() }
  if start == :drawing { play.send(:start_drawing) }
  if start is :drawing | :whole { return play }

  // This cuts the stem so deeply that a hum breaks it.
  if start == :melted {
    play.send(:use(:scratcher))
    play.act(:stroke([(-12, 40), (12, 40), (-12, 40), (12, 40)]))
  }

  play.act(:sing_strongest_note)
  if start != :cracking { play.wait(400) }
  if start is :returning | :mended | :melted { play.send(:gather) }
  play.wait(if start is :mended | :melted { 200 } else { 50 })
  if start == :melted { play.send(:melt) }
  play
}

fn place_of(spot: Spot) -> Vec2 { vec2(F32(spot.0), F32(spot.1)) / 220 + 0.5 }

fn Play.act(edit self, action: Action) {
  match action {
    :press(spot) => @send(:press(place_of(spot)))
    :press_on_speck(pick) => {
      speck = Int(pick) % @world.glass.offsets.size
      at = @world.glass.piece.lattice.specks[speck].home + @world.glass.offsets[speck]
      @send(:press(@world.camera.place_of(at)))
    }
    :move(spot) => @send(:move(place_of(spot)))
    :release => @send(:release)
    :stroke(spots) => {
      @send(:press(place_of(spots[0])))
      for spot in spots { @send(:move(place_of(spot))) }
      @send(:release)
    }
    :slide(halves) => @send(:slide(F32(halves) / 2))
    :sing_out(is_loud) => @send(:sing_out(is_loud))
    :sing_strongest_note => {
      if @world.glass.piece.modes.is_empty() { return }
      strongest = strongest_mode(@world.glass.piece).pitch
      @send(:press(vec2(pitch.share_of(strongest), 0.9)))
      @wait(180)
    }
    :use(tool) => @send(:use(tool))
    :polish => @send(:polish)
    :choose(shape) => @send(:choose(shape))
    :gather => @send(:gather)
    :trace(count) => @send(:trace(count))
    :melt => @send(:melt)
    :set_up(pick) => {
      jotting = copy (@jottings.get(Int(pick) % max(@jottings.size, 1)) else return)
      @send(:set_up(@notebook.get(jotting.number)?.trial else panic("it's in the notebook")))
      expect @world.is_hunting() and @world.glass.piece == jotting.piece
      expect @world.survey.found() == jotting.found and @world.singer.voice.pitch == jotting.sung
    }
    :compare(pick) => {
      number = pick.map(it => Int(it) % (@jotted + 2))
      @notebook.compare(number)
      if number is none or @jottings.any(it => it.number == number) { @compared = number }
    }
    :remove(pick) => {
      number = Int(pick) % (@jotted + 2)
      @notebook.remove(number)
      @jottings.retain(it => it.number != number)
      if @compared == number { @compared = none }
    }
    :change_lead => @is_led_by_person = not @is_led_by_person
    :rename(pick) => if @world.source is :drawing(index) {
      name = "Rod {pick % 4}"
      is_free = @stickers.all((glass, sticker) => glass == @world.source or sticker != name)
      expect (@names.rename(index, name) is none) == is_free
      if is_free { @stickers[@world.source] = name }
    }
    :start_drawing => @send(:start_drawing)
    :reopen(pick) => @send(:reopen(Int(pick) % (@world.drawings.size + 1)))
    :mirror => @send(:mirror)
    :undo => @send(:undo)
    :cool => @send(:cool)
    :stop_drawing => @send(:stop_drawing)
    :draw_and_cool(spots) => for part in [Action.start_drawing, :stroke(spots), :cool] {
      @act(part)
    }
    :resize(width) => @world.camera.aspect = 0.4 + F32(width) / 100
    :wait(steps) => @wait(steps)
  }
}

fn Play.send(edit self, input: Input) {
  (number, broken) = (@world.glass_number, copy @world.glass.damage.is_broken)
  if @world.sketch is none and starts_her(input, @world.tool) { @should_rest = false }
  @world.handle(input)
  if @world.glass_number == number {
    expect @world.glass.damage.is_broken == broken
  } else {
    (@first, @awaited, @should_rest) = (none, none, input is :melt | :set_up(_))
  }
}

fn starts_her(input: Input, in_hand: Tool) -> Bool {
  match input {
    :use(tool) => tool == :voice
    :press(_) => in_hand == :voice
    :slide(_) | :sing_out(_) => true
    else => false
  }
}

fn Play.wait(edit self, steps: Int) {
  for _ in 0..steps {
    if step_and_observe(edit @world, @names) is some(found) {
      @notebook.take_down(found, @is_led_by_person)
    }

    if @first is none and @world.glass.damage.is_broken.find(true) is some(bond) {
      expect @world.glass.damage.is_broken.count(it => it) == 1
      expect stretch_of(@world.glass, bond) * 1e6 > F64(@world.glass.piece.strengths[bond])
      @first = bond
      if @is_led_by_person { @jot_down(bond) }
    }

    if @world.glass.phase is :shattered(_) and @awaited.take() is some(number) {
      for edit jotting in @jottings {
        if jotting.number == number { jotting.shards = flooded_shards(@world.glass).size }
      }
    }
  }
}

fn Play.jot_down(edit self, bond: Size) {
  @jotted += 1
  @awaited = @jotted
  (found, sung) = (@world.survey.found(), @world.singer.voice.pitch)
  name = @stickers.get(@world.source) else match @world.source {
    :shape(shape) => Text(shape.label)
    :drawing(index) => "Drawing {index + 1}"
  }

  @jottings.push(Jotting { number: @jotted, name, piece: @world.glass.piece, found, sung, bond })

  // Rounding may settle a near tie either way.
  own_note = @notebook.get(@jotted)?.trial.own_note
  stretches = stretches_by_note(@world.glass, bond)
  (_, blamed) = stretches.first_where(((note, _)) => note == own_note) else panic("it's a note")
  expect stretches.all(((_, stretch)) => stretch < blamed + 1e-5)
}

// Works out how far each note is stretching a bond from the specks' offsets alone. That can be done
// because the modes are at right angles to each other, once they're weighted by mass.
fn stretches_by_note(glass: Glass, bond: Size) -> List<(F32, F64)> {
  masses = glass.piece.masses()
  glass.piece.modes.map(mode => {
    var along = 0.0, whole = 0.0
    for speck, swing in mode.shape {
      along += F64(masses[speck] * swing.dot(glass.offsets[speck]))
      whole += F64(masses[speck] * swing.dot(swing))
    }

    (mode.pitch, along / whole * F64(glass.piece.lattice.bonds[bond].stretch(mode.shape)))
  })
}

fn Play.expect_the_trials(self) {
  expect @notebook.compared_entry()?.number == @compared
  expect @notebook.entries().map(entry => entry.number) == @jottings.map(it => it.number)
  for i, entry in @notebook.entries() {
    (trial, jotting) = (entry.trial, @jottings[i])
    expect trial.piece.strengths == jotting.piece.strengths
      and trial.piece.dabs == jotting.piece.dabs
    expect trial.survey.found() == jotting.found and trial.sung == jotting.sung
    expect trial.origin == jotting.piece.lattice.middle_of(jotting.bond)
    expect entry.shards == jotting.shards and trial.name == jotting.name
  }
}

// The share of its length that a bond has gained.
fn stretch_of(glass: Glass, index: Size) -> F64 {
  (bond, specks) = (glass.piece.lattice.bonds[index], glass.piece.lattice.specks)
  span = (specks[bond.b].home - specks[bond.a].home).to_f64()
  (span + glass.offsets[bond.b].to_f64() - glass.offsets[bond.a].to_f64()).length() / span.length()
    - 1.0
}

fn Play.expect_the_rules(self) {
  (glass, lattice) = (@world.glass, @world.glass.piece.lattice)
  expect glass.offsets.all(offset => offset.length() < 200)
  expect glass.origin() == @first.map(bond => {
    (lattice.specks[lattice.bonds[bond].a].home + lattice.specks[lattice.bonds[bond].b].home) / 2
  })

  if glass.phase is :ringing(_) { expect flooded_shards(glass).size == 1 }
  if glass.phase is :shattered(wreck) { expect wreck.partition.members == flooded_shards(glass) }
  if Status.of(@world).act == :mended { expect glass.offsets == lattice.at_rest() }

  @expect_the_trials()
  if @should_rest {
    expect @first is none and glass.offsets == lattice.at_rest()
    expect @world.singer.voice.loudness < 0.001
  }

  if @world.sketch is none {
    expect Status.of(@world).advice.starts_with("She's resting.") == @should_rest
  }
}

// Finds the shards the plain way, by walking along whole bonds from each speck that's left.
fn flooded_shards(glass: Glass) -> List<List<Size>> {
  var neighbors = List.filled(glass.offsets.size, List<Size>())
  for i, bond in glass.piece.lattice.bonds {
    if glass.damage.is_broken[i] { continue }
    neighbors[bond.a].push(bond.b)
    neighbors[bond.b].push(bond.a)
  }

  var shards = List<List<Size>>(), is_found = List.filled(neighbors.size, false)
  for start in 0..neighbors.size {
    var shard = List<Size>(), waiting: List<Size> = [start]
    while waiting.pop() is some(speck) {
      if is_found[speck] { continue }
      is_found[speck] = true
      shard.push(speck)
      waiting.extend(neighbors[speck])
    }

    if not shard.is_empty() { shards.push(shard.sorted()) }
  }

  shards
}

// Whatever has been done, a broken glass comes apart, and can be reassembled and melted whole.
fn Play.expect_to_mend(edit self) {
  @send(:stop_drawing)
  if @first is none { return }
  for _ in 0..400 {
    if @world.glass.phase is :cracking(_) { @wait(1) }
  }

  @expect_the_rules()
  @send(:gather)
  @wait(200)
  shown = Status.of(@world)
  expect shown.act == :mended and 1 <= shown.traced <= shown.break_count
  @expect_the_rules()

  @send(:melt)
  @wait(30)
  expect Status.of(@world).act == :hunting
  @expect_the_rules()
}

test "each start is the part of a glass's life that it's named for" {
  acts = Start.all.map(start => Status.of(Play.from(start).world).act)
  expect acts == [:drawing, :hunting, :cracking, :shattered, :shattered, :mended, :hunting]
}

test "the rules hold through any inputs, and the glass can then be mended" (
  start: Start,
  actions: Actions,
) {
  set_time_limit(10m)
  var play = Play.from(start)
  for (action, pause) in actions {
    play.act(action)
    play.wait(pause)
    play.expect_the_rules()
  }

  play.expect_to_mend()
}

test "a trial keeps the name that it was written with, and a later one has the new name" {
  set_time_limit(2m)
  var play = Play.from(:whole)
  play.act(:draw_and_cool([(0, 45), (0, -70)]))
  for pick in [u8(1), 2] {
    for action in [Action.sing_strongest_note, :rename(pick), :set_up(0)] { play.act(action) }
  }

  play.act(:sing_strongest_note)
  play.expect_the_rules()
  expect play.notebook.entries().map(it => it.trial.name) == ["Drawing 1", "Rod 1", "Rod 2"]
}

type Work = List<(Tool, u16, Spots)> where it.size <= 4

test "the rules hold when a drawing is scratched, puttied and broken" (drawing: Spots, work: Work) {
  set_time_limit(10m)
  var play = Play.from(:whole)
  play.act(:draw_and_cool(drawing))
  for (tool, speck, spots) in work {
    play.act(:use(tool))
    play.act(:press_on_speck(speck))
    for spot in spots { play.act(:move(spot)) }
    play.act(:release)
  }

  play.act(:sing_strongest_note)
  play.expect_the_rules()
  play.expect_to_mend()
}
