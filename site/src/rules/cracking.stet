// The instant after the first bond fails. The modes no longer describe the glass, so each speck is
// moved by its own springs, and cracks run wherever the strain leads them.
import shading { Vec2 }
import ./damage { Damage }
import ./lattice { Bond, Lattice }
import ./piece { Piece }
import ./shock

// Time is counted here in ticks. Sound takes about five of them to cross a bond.
const total_ticks = 1200
const tick: F32 = 0.2

// Friction in the springs calms the finest ripples, which would grind the glass to dust.
const friction: F32 = 0.9

// Each speck loses this share of its speed in a tick, so that the shards stay close until they
// fall.
const drag: F32 = 0.002

// The stand holds a speck by a spring that's this stiff, where a bond is 1. Glass that was held
// rigidly couldn't crack, and much of a flat drawing is in the stand.
const grip: F32 = 0.01

// The stress pries a crack open until it's this share of a bond wide.
const widest_gap: F32 = 0.1

// Finding where the stress is takes longer than a tick does, so it's only done this often.
const ticks_per_shock = 10

pub type Cracking {
  pub readonly velocities: List<Vec2>,
  masses: List<F32>,
  is_stressed: List<Bool> = [],
  ticks: Int = 0,
}

// Whether it was made for this lattice, and has ticks left to run.
pub spec fn Cracking.is_running_on(self, lattice: Lattice) -> Bool {
  @velocities.size == lattice.specks.size
    and @masses.size == lattice.specks.size
    and (@ticks == 0 or @is_stressed.size == lattice.bonds.size)
    and 0 <= @ticks < total_ticks
}

// A bond fails near the end of a swing, when the glass is almost still.
pub fn Cracking.new(piece: Piece) -> Cracking {
  Cracking { velocities: piece.lattice.at_rest(), masses: piece.masses() }
}

pub fn Cracking.progress(self) -> F32 { F32(@ticks) / F32(total_ticks) }
pub fn Cracking.is_over(self) -> Bool { @ticks >= total_ticks }

// The first crack is shown more slowly than the rest.
pub fn Cracking.ticks_per_step(self) -> Int { min(1 + @ticks / 60, 4) }

// Whether `after` is what's left when a cracking glass is measured once, at these offsets. If no
// bond breaks, none is over its own strength. Otherwise just one breaks, by the strain that it has
// there, and against a strength that's a share of its own.
pub spec fn is_measured(piece: Piece, offsets: [Vec2], before: Damage, after: Damage) -> Bool {
  bonds = piece.lattice.bonds
  if after.breaks.get(before.breaks.size) is some(failure) {
    after.breaks == before.breaks + [failure]
      and failure.bond < bonds.size
      and failure.strain == bonds[failure.bond].strain(offsets)
      and shock.is_share_of(failure.strength, piece.strengths[failure.bond])
  } else {
    identical(after, before) and every i, bond in bonds {
      before.is_broken.get(i) == true or bond.strain(offsets) <= piece.strengths[i]
    }
  }
}

pub fn Cracking.step(edit self, piece: Piece, edit damage: Damage, edit offsets: [Vec2]) {
  proved require @is_running_on(piece.lattice) and offsets.size == piece.lattice.specks.size
  proved require damage.is_broken.size == piece.lattice.bonds.size
  claim is_measured(piece, offsets, old damage, damage)
  claim if damage.breaks.get(old damage.breaks.size) is some(failure) {
    failure.strength == shock.strengths(piece, old damage, @is_stressed)[failure.bond]
  }

  claim @is_running_on(piece.lattice) or @is_over()
  claim @velocities.size == offsets.size
  claim never panics

  if @ticks % ticks_per_shock == 0 {
    @is_stressed = shock.stressed_bonds(piece.lattice, damage, @progress())
  }

  @ticks += 1
  @pull(piece, damage, offsets)
  for i, speck in piece.lattice.specks {
    if speck.is_gripped { @velocities[i] -= offsets[i] * (grip * tick / @masses[i]) }
    @velocities[i] *= 1 - drag
    offsets[i] += @velocities[i] * tick
  }

  _ = damage.inspect(piece.lattice.bonds, offsets, shock.strengths(piece, damage, @is_stressed))
}

fn Cracking.tug(edit self, bond: Bond, impulse: Vec2) {
  @velocities[bond.a] += impulse / @masses[bond.a]
  @velocities[bond.b] -= impulse / @masses[bond.b]
}

fn Cracking.pull(edit self, piece: Piece, damage: Damage, offsets: [Vec2]) {
  for i, bond in piece.lattice.bonds {
    stretch = bond.stretch(offsets)
    var tension: F32 = 0
    if not damage.is_broken[i] { tension += stretch + bond.stretch(@velocities) * friction }
    if @is_stressed[i] and stretch < widest_gap { tension -= shock.frozen_stretch }
    @tug(bond, bond.gauge * (tension * tick / bond.gauge.length_squared()))
  }
}
