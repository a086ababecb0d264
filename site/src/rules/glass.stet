// The life of a glass: it rings, it cracks, it falls apart, and it's put back together.
import shading { Vec2 }
import ./cracking { Cracking }
import ./damage { Damage }
import ./piece { Piece }
import ./ringing { Ringing, Voice }
import ./wreck { Wreck }

pub type Phase = ringing(Ringing) | cracking(Cracking) | shattered(Wreck)

// What a hand can do to a glass.
pub type Touch =
  | scratch(from: Vec2, to: Vec2)
  | dab(Vec2)
  | polish
  | pick_up(Vec2)
  | drag(Vec2)
  | let_go
  | gather

// `offsets` has how far each speck is from its home. `last_pitch` is the last that it heard whole.
pub type Glass {
  pub readonly piece: Piece,
  pub readonly phase: Phase,
  pub readonly damage: Damage,
  pub readonly offsets: List<Vec2>,
  pub readonly last_pitch: F32 = 0,
}

pub fn Glass.new(take piece: Piece) -> Glass {
  claim result.damage.breaks.is_empty()

  Glass {
    phase: :ringing(Ringing.new(piece.modes)),
    damage: Damage.new(piece.lattice.bonds.size),
    offsets: piece.lattice.at_rest(),
    piece,
  }
}

// Where the first bond that failed belongs.
pub fn Glass.origin(self) -> Vec2? { @piece.lattice.middle_of((try @damage.origin()).bond) }

// Where the middle of a bond is now.
pub fn Glass.place_of(self, bond: Size) -> Vec2 {
  ends = @piece.lattice.bonds[bond]
  @piece.lattice.middle_of(bond) + @offsets[ends.a].mix(@offsets[ends.b], 0.5)
}

pub fn Glass.step(edit self, voice: Voice, seconds: F32) {
  claim if old @damage.origin() is some(first) { @damage.origin() == first }
  claim identical(@piece, old @piece)

  // A ringing glass gives way by its own specks' offsets, and its own bonds' strengths.
  claim if old @phase is :ringing(_)
      and old @damage.origin() is none
      and @damage.origin() is some(first) {
    @piece.lattice.bonds[first.bond].strain(@offsets) > @piece.strengths[first.bond]
  }

  match edit @phase {
    :ringing(ringing) => {
      @last_pitch = voice.pitch
      ringing.step(@piece.modes, voice, seconds)
      ringing.displace(@piece.modes, edit @offsets)
      if @damage.inspect(@piece.lattice.bonds, @offsets, @piece.strengths) is not none {
        @phase = :cracking(Cracking.new(@piece))
      }
    }
    :cracking(cracking) => {
      for _ in 0..cracking.ticks_per_step() { cracking.step(@piece, edit @damage, edit @offsets) }
      if cracking.is_over() { @phase = :shattered(@fall_apart(cracking.velocities)) }
    }
    :shattered(wreck) => {
      wreck.step(seconds)
      for speck, home in wreck.homes { @offsets[speck] = wreck.place_of(speck) - home }
    }
  }
}

fn Glass.fall_apart(self, velocities: [Vec2]) -> Wreck {
  origin = @origin() else panic("a glass only cracks once a bond has failed")
  partition = @damage.shards(@piece.lattice.bonds, @offsets.size)
  Wreck.new(@piece.lattice, partition, @offsets, velocities, origin)
}

// Only a whole glass can be worked on, and only shards can be moved.
pub fn Glass.touch(edit self, touch: Touch) {
  // No hand ever breaks a bond, or changes the glass's shape.
  claim identical(@damage, old @damage)
  claim identical(@piece.lattice, old @piece.lattice)

  match edit @phase {
    :ringing(ringing) => {
      work_on(edit @piece, touch)
      if ringing.swings.size != @piece.modes.size { ringing = Ringing.new(@piece.modes) }
    }
    :cracking(_) => {}
    :shattered(wreck) => handle(edit wreck, touch)
  }
}

fn work_on(edit piece: Piece, touch: Touch) {
  match touch {
    :scratch(from, to) => piece.scratch(from, to)
    :dab(at) => _ = piece.add_putty(at)
    :polish => piece.polish()
    else => {}
  }
}

fn handle(edit wreck: Wreck, touch: Touch) {
  match touch {
    :pick_up(at) => wreck.pick_up(at)
    :drag(to) => wreck.drag(to)
    :let_go => wreck.let_go()
    :gather => wreck.gather()
    else => {}
  }
}
