// A note's own strain is mostly spent on the first crack, and would only snap a glass in two. So it
// breaks as if it were tempered: a shock spreads from that crack, and lets loose a stress that was
// frozen into it. This says where that stress is and how weak each bond is, and breaks nothing.
import shading { mix, random }
import ./damage { Damage, Strength }
import ./lattice { Lattice }
import ./piece { Piece }

// The stress stretches glass by this share of its length, and by more around a crack's tip.
pub const frozen_stretch: F32 = 0.0014

// The shock crosses any glass in this share of the slow motion. It reaches the nearest specks
// first, and as many in each moment, so that the cracks come steadily whatever the shape.
const crossing_time: F32 = 0.85

// A shard with no more than this share of the specks has shed its stress, so it's the large ones
// that go on cracking.
const spent_share: F32 = 0.06

// A real crack's tip is far sharper than a lattice can show, so the bonds just ahead of one are
// given a share of their strength. Under stress, that leaves a little more than `frozen_stretch`.
const tip_share: F32 = 0.3
const stressed_tip_share: F32 = 0.038

// Every edge, old or new, has flaws that the stress opens. Each leaves its bond a share of its
// strength between these two. Only the deepest leave less than `frozen_stretch`, and start a crack.
const deepest_flaw: F32 = 0.028
const slightest_flaw: F32 = 0.22

// Whether each bond is under stress, when the slow motion has got so far from 0 to 1. A broken bond
// counts too, until its crack has run right through the shard.
pub fn stressed_bonds(lattice: Lattice, damage: Damage, progress: F32) -> List<Bool> {
  claim result.size == lattice.bonds.size

  // Only the note can start a crack, since there's no stress until a bond has failed.
  claim if damage.breaks.is_empty() { not result.has(true) }

  first = damage.origin() else return lattice.bonds.map(_ => false)
  origin = lattice.middle_of(first.bond)
  distances = lattice.specks.map(speck => (speck.home - origin).length())
  reached = (F32(distances.size) * progress / crossing_time).to_int_clamped(0, distances.size - 1)
  reach = distances.sorted()[reached]
  partition = damage.shards(lattice.bonds, lattice.specks.size)
  lattice.bonds.map(bond => {
    shard = partition.shard_of[bond.a]
    distances[bond.a] <= reach
      and shard == partition.shard_of[bond.b]
      and F32(partition.members[shard].size) > spent_share * F32(lattice.specks.size)
  })
}

// Whether a strength is between a fortieth of the bond's own and all of it.
pub spec fn is_share_of(strength: Int, own: Int) -> Bool { strength <= own <= 40 * strength }

pub fn strengths(piece: Piece, damage: Damage, is_stressed: [Bool]) -> List<Strength> {
  claim result.size == piece.strengths.size
  claim every bond, strength in result { is_share_of(strength, piece.strengths[bond]) }

  // Where neither the stress nor a crack has come, a bond is as strong as it was.
  claim every bond, strength in result {
    strength == piece.strengths[bond]
      or is_stressed.get(bond) == true
      or is_beside_crack(piece.lattice, damage, bond)
  }

  places = places_of(piece.lattice, damage)
  List.filled_by(places.size, bond => {
    share = match places[bond] {
      :tip => if is_stressed[bond] { stressed_tip_share } else { tip_share }
      :edge if is_stressed[bond] => flaw_share(bond)
      else => return piece.strengths[bond]
    }

    weakened(piece.strengths[bond], share)
  })
}

fn flaw_share(bond: Size) -> F32 {
  claim 0.027 <= result <= 0.5

  mix(deepest_flaw, slightest_flaw, random(bond))
}

fn weakened(own: Strength, share: F32) -> Strength {
  proved require own >= 4000 and 0.027 <= share <= 0.5
  claim is_share_of(result, own)

  (F32(own) * share).to_int_clamped(1, 1_000_000)
}

// Where a whole bond lies. A speck's last hold is never weakened, or the glass would shed dust.
type Place = inside | edge | tip | last_hold

spec fn is_beside_crack(lattice: Lattice, damage: Damage, bond: Int) -> Bool {
  any triangle in lattice.triangles {
    (any side in triangle { side == bond })
      and any side in triangle { damage.is_broken.get(side) == true }
  }
}

fn places_of(lattice: Lattice, damage: Damage) -> List<Place> {
  claim result.size == lattice.bonds.size
  claim every bond, place in result { place != :tip or is_beside_crack(lattice, damage, bond) }

  var places = List.filled(lattice.bonds.size, Place.edge)
  var has_whole_triangle = List.filled(lattice.bonds.size, false)
  for triangle in lattice.triangles {
    match triangle.count(bond => damage.is_broken[bond]) {
      // A bond is inside the glass if it has a whole triangle on both sides.
      0 => for bond in triangle {
        if has_whole_triangle[bond] { places[bond] = :inside }
        has_whole_triangle[bond] = true
      }
      // A crack has come into this triangle, and hasn't left it.
      1 => for bond in triangle { places[bond] = :tip }
      else => {}
    }
  }

  var holds = List.filled(lattice.specks.size, 0)
  for i, bond in lattice.bonds {
    if damage.is_broken[i] { continue }
    holds[bond.a] += 1
    holds[bond.b] += 1
  }

  for i, bond in lattice.bonds {
    if holds[bond.a] == 1 or holds[bond.b] == 1 { places[i] = :last_hold }
  }

  places
}
