import ./matrix { add_scaled }
import ./ornaments { comb }
import ./outline { Bead, Outline, Stroke }
import ./pen { cooled }
import ./shapes { Shape }

fn bare(lattice: Lattice) -> List<F32> { List.filled(lattice.specks.size, F32(1)) }

fn post(height: F32) -> Lattice {
  beads: List<Bead> = [Bead { at: vec2(0, 0), radius: 2 }, Bead { at: vec2(0, -height), radius: 2 }]
  Lattice.of(Outline { strokes: [Stroke { beads }] })
}

test "in each mode, the springs pull every speck back just hard enough for its pitch" {
  lattice = Lattice.of(each(Shape.all).outline())
  masses = lattice.specks.map(speck => if speck.home.x > 5 { F32(3) } else { 1 })
  modes = find(lattice, masses)
  expect modes.size >= 6
  for mode in modes {
    var forces = lattice.at_rest()
    for bond in lattice.bonds {
      along = (lattice.specks[bond.b].home - lattice.specks[bond.a].home).normalize_or_zero()
      pull = along * (mode.shape[bond.b] - mode.shape[bond.a]).dot(along)
      forces[bond.a] += pull
      forces[bond.b] -= pull
    }

    radians = 440 * ((mode.pitch - 69) / 12).exp2() / F32(hertz_per_radian)
    rate = (radians * lattice.grid.spacing).powi(2)

    // The shapes are F32s, so a force is only known to about a millionth of the swing.
    slack = mode.widest_swing() * (rate * 0.01 + 1e-6)
    for i, speck in lattice.specks {
      if speck.is_gripped {
        expect mode.shape[i].length() == 0
      } else {
        expect (forces[i] + mode.shape[i] * masses[i] * rate).length() < slack
      }
    }
  }
}

// By the theory of beams, a post's second mode has 6.27 times the frequency of its first, which is
// 31.8 semitones. Halving its height raises it by two octaves.
test "a post rings as the theory of beams says" {
  (tall, short) = (find(post(60), bare(post(60))), find(post(30), bare(post(30))))
  expect (tall[1].pitch - tall[0].pitch - 31.8).abs() < 1
  expect (short[0].pitch - tall[0].pitch - 24).abs() < 1
}

// How many modes are lower than a pitch, without finding any. By Sylvester's law, that's how many
// negative pivots there are when the springs, less the masses times the frequency's square, are
// eliminated. Row r of `band` has the entries from its diagonal rightward.
fn count_below(lattice: Lattice, masses: [F32], note: F32) -> Int {
  radians = 440.0 * ((F64(note) - 69.0) / 12.0).exp2() / hertz_per_radian
  width = 2 * (lattice.bonds.map(bond => bond.b - bond.a).max() else 0) + 2
  var band = List.filled(2 * masses.size, List.filled(width, 0.0))
  for row in 0..band.size {
    band[row][0] = -F64(masses[row / 2]) * (radians * F64(lattice.grid.spacing)).powi(2)
  }

  for bond in lattice.bonds {
    along = (lattice.specks[bond.b].home - lattice.specks[bond.a].home).to_f64().normalize_or_zero()
    pulls = [
      (2 * bond.a, -along.x),
      (2 * bond.a + 1, -along.y),
      (2 * bond.b, along.x),
      (2 * bond.b + 1, along.y),
    ].filter(((row, _)) => not lattice.specks[row / 2].is_gripped)
    for (row, one) in pulls {
      for (column, other) in pulls {
        if column >= row { band[row][column - row] += one * other }
      }
    }
  }

  var count = 0
  for row in 0..band.size {
    if lattice.specks[row / 2].is_gripped { continue }
    pivot = copy band[row]
    if pivot[0] < 0.0 { count += 1 }
    for step in 1..min(width, band.size - row) {
      if pivot[step] == 0.0 { continue }
      add_scaled(edit band[row + step], pivot[step..], -pivot[step] / pivot[0])
    }
  }

  count
}

fn expect_lowest_eight(lattice: Lattice, masses: [F32]) {
  (modes, too_low) = (find(lattice, masses), count_below(lattice, masses, 36))
  expect modes.size == min(count_below(lattice, masses, 108) - too_low, 8)
  for i, mode in modes {
    expect count_below(lattice, masses, mode.pitch - 0.002) <= too_low + i
    expect count_below(lattice, masses, mode.pitch + 0.002) > too_low + i
  }
}

type Rods = Int where 1 <= it <= 6
type Length = Int where 5 <= it <= 65

// Full dabs side by side make a rod about twelve times as heavy, and a few specks heavier still.
type Weight = Int where 1 <= it <= 25
type Weights = List<Weight> where 1 <= it.size <= 7

// Each weight is for a level band of the glass.
fn weighted(lattice: Lattice, weights: Weights) -> List<F32> {
  lattice.specks.map(
    speck => F32(weights[(-speck.home.y / 10).to_int_clamped(0, 9) % weights.size])
  )
}

test "a comb's notes are its lowest eight in her range, however it's weighted" (
  rods: Rods,
  length: Length,
  weights: Weights,
) {
  set_time_limit(10m)
  lattice = Lattice.of(comb(rods, F32(length)))
  expect_lowest_eight(lattice, weighted(lattice, weights))
}

test "a ready-made glass's notes are its lowest eight in her range, however it's weighted" (
  shape: Shape,
  weights: Weights,
) {
  set_time_limit(10m)
  lattice = Lattice.of(shape.outline())
  expect_lowest_eight(lattice, weighted(lattice, weights))
}

test "a post has all the notes that are in her range, though that's few or none" {
  lattice = post(each(F32(4), 12, 30, 60))
  expect_lowest_eight(lattice, bare(lattice))
}

test "the longest wire keeps its notes under the most putty" {
  set_time_limit(120s)
  wire = List.filled_by(24, turn => vec2(F32(turn / 2 * 7 - 42), F32(-4 - (turn + 1) / 2 % 2 * 66)))
  lattice = Lattice.of(cooled([wire]))
  expect_lowest_eight(lattice, weighted(lattice, [25]))
}
