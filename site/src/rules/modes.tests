import ./outline { Bead, Outline, Stroke }
import ./shapes { Shape }

fn bare(lattice: Lattice) -> List<F32> { List.filled(lattice.specks.size, F32(1)) }

fn post(height: F32) -> Lattice {
  beads: List<Bead> = [Bead { at: vec2(0, 0), radius: 2 }, Bead { at: vec2(0, -height), radius: 2 }]
  Lattice.of(Outline { strokes: [Stroke { beads }] })
}

test "in each mode, the springs pull every speck back just hard enough for its pitch" {
  lattice = Lattice.of(each(Shape.all).outline())
  masses = lattice.specks.map(speck => if speck.home.x > 5 { F32(3) } else { 1 })
  modes = find(lattice, masses)
  expect modes.size >= 6
  for mode in modes {
    var forces = lattice.at_rest()
    for bond in lattice.bonds {
      along = (lattice.specks[bond.b].home - lattice.specks[bond.a].home).normalize_or_zero()
      pull = along * (mode.shape[bond.b] - mode.shape[bond.a]).dot(along)
      forces[bond.a] += pull
      forces[bond.b] -= pull
    }

    radians = 440 * ((mode.pitch - 69) / 12).exp2() / F32(hertz_per_radian)
    rate = (radians * lattice.grid.spacing).powi(2)

    // The shapes are F32s, so a force is only known to about a millionth of the swing.
    slack = mode.widest_swing() * (rate * 0.01 + 1e-6)
    for i, speck in lattice.specks {
      if speck.is_gripped {
        expect mode.shape[i].length() == 0
      } else {
        expect (forces[i] + mode.shape[i] * masses[i] * rate).length() < slack
      }
    }
  }
}

// By the theory of beams, a post's second mode has 6.27 times the frequency of its first, which is
// 31.8 semitones. Halving its height raises it by two octaves.
test "a post rings as the theory of beams says" {
  (tall, short) = (find(post(60), bare(post(60))), find(post(30), bare(post(30))))
  expect (tall[1].pitch - tall[0].pitch - 31.8).abs() < 1
  expect (short[0].pitch - tall[0].pitch - 24).abs() < 1
}
