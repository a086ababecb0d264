// A piece of glass as it stands on the bench, with whatever has been done to it.
import shading { Vec2, exp }
import ./damage { Strength, full_strength }
import ./lattice { Lattice }
import ./modes { Mode }
import ./outline { Outline }
import ./ringing { Ringing, Voice }

// At full voice, the most dangerous note loads sound glass this many times past its strength, and
// the mildest loads it to this share of it. But no note swings it further than `widest_swing`.
const worst_load: F32 = 1.3
const mildest_load: F32 = 0.6
const widest_swing: F32 = 13

// Each scratch across a bond leaves it this much of its strength, down to a floor.
const scratched_percent = 45
const least_strength = full_strength / 10

// A dab weighs as much as this area of glass, and more can be pressed onto it.
const dab_area: F32 = 18
const dab_reach: F32 = 2.5
const largest_dab = 6

// A nick is where a scratch crossed a bond. It's carried by `speck`.
pub data Nick { speck: Size, at: Vec2, along: Vec2 }
pub data Dab { speck: Size, amount: Int = 1 }

// How large it looks.
pub fn Dab.radius(self) -> F32 { 1.2 + F32(@amount).sqrt() }

pub type Piece {
  pub readonly outline: Outline,
  pub readonly lattice: Lattice,
  pub readonly strengths: List<Strength>,
  pub readonly modes: List<Mode> = [],
  pub readonly nicks: List<Nick> = [],
  pub readonly dabs: List<Dab> = [],
}
  // However it's scratched, a bond keeps between a tenth of its strength and all of it.
  claim @strengths.size == @lattice.bonds.size
  claim every strength in @strengths { 4000 <= strength <= 40_000 }
  // Glass that shows no scratch bears a stretch of 4%.
  claim if @nicks.is_empty() {
    every strength in @strengths { strength == 40_000 }
  }
  claim every mode in @modes { mode.fits(@lattice) }
  claim every nick in @nicks { nick.speck < @lattice.specks.size }
  claim every dab in @dabs {
    dab.speck < @lattice.specks.size and 1 <= dab.amount <= largest_dab
  }
  // Nothing that's done to it changes its shape.
  claim every method {
    identical(@outline, old @outline) and identical(@lattice, old @lattice)
  }

pub fn Piece.new(take outline: Outline) -> Piece {
  claim identical(result.outline, outline) and identical(result.lattice, Lattice.of(outline))
  claim result.nicks.is_empty() and result.dabs.is_empty()
  claim never panics

  lattice = Lattice.of(outline)
  var piece = Piece { strengths: List.filled(lattice.bonds.size, full_strength), lattice, outline }
  piece.tune()
  piece
}

// Takes off all scratches and putty.
pub fn Piece.polish(edit self) {
  claim @nicks.is_empty() and @dabs.is_empty()

  @strengths = List.filled(@lattice.bonds.size, full_strength)
  @nicks.clear()
  @dabs.clear()
  @tune()
}

// Weakens each bond that the line crosses, but breaks none.
pub fn Piece.scratch(edit self, from: Vec2, to: Vec2) {
  claim every i, strength in @strengths { strength <= old @strengths[i] }
  claim identical(@modes, old @modes)

  for i, bond in @lattice.bonds {
    if @strengths[i] <= least_strength { continue }
    at = crossing(from, to, @lattice.specks[bond.a].home, @lattice.specks[bond.b].home)
      else continue
    @strengths[i] = max(@strengths[i] * scratched_percent / 100, least_strength)
    @nicks.push(Nick { speck: bond.a, at, along: (to - from).normalize_or_zero() })
  }
}

// Where two segments cross. The first one's end is left out, since the next stroke starts there.
fn crossing(from: Vec2, to: Vec2, a: Vec2, b: Vec2) -> Vec2? {
  slant = (to - from).cross(b - a)
  if slant == 0 { return none }
  (along, across) = ((a - from).cross(b - a) / slant, (a - from).cross(to - from) / slant)
  if 0 <= along < 1 and 0 <= across <= 1 { from.mix(to, along) } else { none }
}

// Returns false if there's no glass there, or no room for more putty.
pub fn Piece.add_putty(edit self, at: Vec2) -> Bool {
  claim @strengths == old @strengths

  speck = @specks_near(at).min_by(near => @distance(near, at)) else return false
  if @dabs.find_where(dab => @distance(dab.speck, at) < dab_reach) is some(index) {
    if @dabs[index].amount == largest_dab { return false }
    @dabs[index].amount += 1
  } else {
    @dabs.push(Dab { speck })
  }

  @tune()
  true
}

fn Piece.distance(self, speck: Size, to: Vec2) -> F32 {
  (@lattice.specks[speck].home - to).length()
}

fn Piece.specks_near(self, at: Vec2) -> List<Size> {
  claim every speck in result { speck < @lattice.specks.size }

  var near = List<Size>()
  for speck in 0..@lattice.specks.size {
    if @distance(speck, at) < dab_reach { near.push(speck) }
  }

  near
}

// Each speck's mass, with its share of the putty. A bare speck's is 1.
pub fn Piece.masses(self) -> List<F32> {
  claim result.size == @lattice.specks.size

  var masses = List.filled(@lattice.specks.size, F32(1))
  for dab in @dabs {
    under = @specks_near(@lattice.specks[dab.speck].home)
    mass = F32(dab.amount) * dab_area / @lattice.grid.spacing.powi(2)
    for speck in under { masses[speck] += mass / F32(under.size) }
  }

  masses
}

// The most that a full voice at this pitch strains any bond, as a share of that bond's strength.
// Every mode answers her a little, so it's their swings together that count.
pub fn Piece.load_at(self, pitch: F32) -> F32 {
  held = Ringing.settled(@modes, Voice { pitch, loudness: 1 })
  var load: F32 = 0
  for i, strength in @strengths {
    load = max(load, held.peak_stretch(@modes, i) * 1e6 / F32(strength))
  }

  load
}

// Finds the modes, and scales each to the swing that the singer's full voice gives it.
fn Piece.tune(edit self) {
  @modes = modes.find(@lattice, @masses())
  worst = @modes.map(mode => danger(mode)).max() else return
  for edit mode in @modes {
    load = max(worst_load * (danger(mode) / worst).powi(2), mildest_load)
    mode.scale(min(scale_for(mode, load), widest_swing / mode.widest_swing()))
  }
}

fn scale_for(mode: Mode, load: F32) -> F32 {
  load * F32(full_strength) / 1e6 / mode.worst_stretch()
}

// A mode is dangerous if it gathers its strain in one place, lies where the singer's voice is
// strong, and swings widely enough to catch that voice without needing more room than it has.
fn danger(mode: Mode) -> F32 {
  room = widest_swing / (mode.widest_swing() * scale_for(mode, worst_load))
  mode.worst_stretch() * min(room * room, 1 / room.sqrt()) * exp(-((mode.pitch - 78) / 28).powi(2))
}
