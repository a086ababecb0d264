// The ways in which a glass likes to vibrate, worked out from its own masses and springs.
import shading { Vec2, vec2 }
import ./eigen
import ./lattice { Lattice }
import ./matrix { Matrix }
import ./pitch

// The speed of sound in this glass is chosen so that a goblet's notes suit the singer.
const hertz_per_radian = 130_000.0

// Every speck is tied to its home this weakly, so that even a very floppy glass can be factored.
const tether = 1e-7

pub const most_modes = 8

// `shape` is how far each speck swings, and `stretches` is how far that stretches each bond.
pub data Mode { pitch: F32, shape: List<Vec2>, stretches: List<F32> }

pub spec fn Mode.fits(self, lattice: Lattice) -> Bool {
  @shape.size == lattice.specks.size and @stretches.size == lattice.bonds.size
}

// The lowest modes in the singer's range, which all hold the same energy. `masses` has each speck's
// mass, where that of a bare one is 1.
pub fn find(lattice: Lattice, masses: [F32]) -> List<Mode> {
  proved require masses.size == lattice.specks.size
  claim every mode in result { mode.fits(lattice) }
  claim never panics

  mobilities = List.filled_by(masses.size, i => {
    if lattice.specks[i].is_gripped {
      0.0
    } else {
      1.0 / F64(masses[i].sqrt() * lattice.grid.spacing)
    }
  })

  var modes = List<Mode>()
  system = stiffness(lattice, mobilities).factor()
  for pair in eigen.smallest(system, most_modes, value_at(pitch.lowest), value_at(pitch.highest)) {
    radians = (pair.value - tether).sqrt()
    shape = List.filled_by(masses.size, i => {
      vec2(F32(pair.vector[2 * i]), F32(pair.vector[2 * i + 1])) * F32(mobilities[i] / radians)
    })

    modes.push(Mode {
      pitch: pitch.from_hertz(radians * hertz_per_radian),
      stretches: lattice.bonds.map(bond => bond.stretch(shape)),
      shape,
    })
  }

  modes
}

// The eigenvalue of a mode that has this pitch.
fn value_at(note: F32) -> F64 {
  (pitch.exact_hertz(note) / hertz_per_radian).powi(2) + tether
}

// Rows 2i and 2i + 1 are for speck i's x and y. A speck's mobility is one over the root of its
// mass, and scaling by that makes each eigenvalue the square of a frequency.
fn stiffness(lattice: Lattice, mobilities: [F64]) -> Matrix {
  proved require mobilities.size == lattice.specks.size
  claim result.size() == 2 * lattice.specks.size
  claim never panics

  firsts = first_columns(lattice)
  var system = Matrix.zeros(firsts)
  for row in 0..2 * lattice.specks.size {
    system.add(row, row, if lattice.specks[row / 2].is_gripped { 1.0 } else { tether })
  }

  for bond in lattice.bonds {
    along = bond.gauge.to_f64().normalize_or_zero()
    (pull_a, pull_b) = (along * -mobilities[bond.a], along * mobilities[bond.b])
    rows = [2 * bond.a, 2 * bond.a + 1, 2 * bond.b, 2 * bond.b + 1]
    pulls = [pull_a.x, pull_a.y, pull_b.x, pull_b.y]
    for i in 0..4 {
      for j in 0..4 { system.add(rows[i], rows[j], pulls[i] * pulls[j]) }
    }
  }

  system
}

fn first_columns(lattice: Lattice) -> List<Size> {
  claim result.size == 2 * lattice.specks.size
  claim every row, first in result { first <= row / 2 * 2 }
  claim every bond in lattice.bonds {
    result[2 * bond.b] <= 2 * bond.a and result[2 * bond.b + 1] <= 2 * bond.a
  }

  var earliest: List<Size> = List.filled_by(lattice.specks.size, speck => speck)
  for i, bond in lattice.bonds {
    invariant every done in lattice.bonds[..i] { earliest[done.b] <= done.a }

    earliest[bond.b] = min(earliest[bond.b], bond.a)
  }

  List.filled_by(2 * earliest.size, row => 2 * earliest[row / 2])
}

pub fn Mode.widest_swing(self) -> F32 { @shape.map(offset => offset.length()).max() else 0 }
pub fn Mode.worst_stretch(self) -> F32 { @stretches.map(stretch => stretch.abs()).max() else 0 }

pub fn Mode.scale(edit self, by: F32) {
  for edit offset in @shape { offset *= by }
  for edit stretch in @stretches { stretch *= by }
}
