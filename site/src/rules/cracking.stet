// The instant after the first bond fails. The modes no longer describe the glass, so each speck is
// moved by its own springs, and cracks run wherever the strain leads them.
import shading { Vec2 }
import ./damage { Damage, Strength }
import ./lattice { Bond }
import ./piece { Piece }

// Time is counted here in ticks. Sound takes about five of them to cross a bond.
const total_ticks = 1200
const tick: F32 = 0.2

// Friction in the springs calms the finest ripples, which would grind the glass to dust.
const friction: F32 = 0.3

// A real crack's tip is far sharper than a lattice can show, so the bonds just ahead of one are
// given this share of their strength.
const tip_share: F32 = 0.3

// Cracked glass has lost its temper, and its strength sinks to this share.
const shocked_share: F32 = 0.055

// A bond that snaps lets go of the stress that was frozen into it, which throws its specks apart at
// this speed.
const recoil: F32 = 0.006

pub type Cracking { pub readonly velocities: List<Vec2>, masses: List<F32>, ticks: Int = 0 }

// A bond fails near the end of a swing, when the glass is almost still.
pub fn Cracking.new(piece: Piece) -> Cracking {
  Cracking { velocities: piece.lattice.at_rest(), masses: piece.masses() }
}

pub fn Cracking.progress(self) -> F32 { F32(@ticks) / F32(total_ticks) }
pub fn Cracking.is_over(self) -> Bool { @ticks >= total_ticks }

// The first crack is shown more slowly than the rest.
pub fn Cracking.ticks_per_step(self) -> Int { min(1 + @ticks / 60, 4) }

pub fn Cracking.step(edit self, piece: Piece, edit damage: Damage, edit offsets: [Vec2]) {
  @ticks += 1
  @pull(piece, damage, offsets)
  for i, speck in piece.lattice.specks {
    if speck.is_gripped { @velocities[i] = Vec2.zero() }
    offsets[i] += @velocities[i] * tick
  }

  if damage.inspect(piece.lattice.bonds, offsets, @strengths(piece, damage)) is some(failure) {
    bond = piece.lattice.bonds[failure.bond]
    @tug(bond, bond.gauge.normalize_or_zero() * -recoil)
  }
}

fn Cracking.tug(edit self, bond: Bond, impulse: Vec2) {
  @velocities[bond.a] += impulse / @masses[bond.a]
  @velocities[bond.b] -= impulse / @masses[bond.b]
}

fn Cracking.pull(edit self, piece: Piece, damage: Damage, offsets: [Vec2]) {
  for i, bond in piece.lattice.bonds {
    if damage.is_broken[i] { continue }
    tension = bond.stretch(offsets) + bond.stretch(@velocities) * friction
    @tug(bond, bond.gauge * (tension * tick / bond.gauge.length_squared()))
  }
}

fn Cracking.strengths(self, piece: Piece, damage: Damage) -> List<Strength> {
  temper = shocked_share.pow(@progress().pow(0.7))
  var strengths = piece.strengths.map(strength => weakened(strength, temper))
  for triangle in piece.lattice.triangles {
    // A crack has come into this triangle, and hasn't left it.
    if triangle.count(bond => damage.is_broken[bond]) == 1 {
      for bond in triangle {
        strengths[bond] = weakened(piece.strengths[bond], temper * tip_share)
      }
    }
  }

  strengths
}

fn weakened(strength: Strength, share: F32) -> Strength {
  (F32(strength) * share).to_int_clamped(1, 1_000_000)
}
