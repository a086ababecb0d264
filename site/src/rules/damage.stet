// The record of which bonds have broken, and in what order. Other modules can't write it, so the
// only way to break a bond is to have `inspect` measure it.
import shading { Vec2 }
import ./lattice { Bond, Strain }
import ./shards { Link, Shards, has_one_color_each }

// The most strain that a bond can bear.
pub type Strength = Int where 1 <= it <= 1_000_000

// Real glass gives way at a far smaller stretch than this 4%, but nobody could see it flex.
pub const full_strength = 40_000

pub data Break { bond: Size, strain: Strain, strength: Strength }

pub type Damage { pub readonly is_broken: List<Bool>, pub readonly breaks: List<Break> }
  // Each break was from more strain than the bond could bear.
  claim every failure in @breaks { failure.strain > failure.strength }
  // A broken bond is in the record once, and a whole one isn't in it at all.
  claim every failure in @breaks { failure.bond < @is_broken.size }
  claim every bond in 0..@is_broken.size {
    @breaks.count(failure => failure.bond == bond) == Int(@is_broken[bond])
  }

pub fn Damage.new(bond_count: Size) -> Damage {
  claim result.is_broken.size == bond_count and result.origin() is none

  Damage { is_broken: List.filled(bond_count, false), breaks: [] }
}

// Where the cracks began.
pub fn Damage.origin(self) -> Break? { @breaks.first() }

// Whether no whole bond is further past its strength, and none that's earlier in the list is as
// far.
pub spec fn Damage.is_worst(
  self,
  failure: Break,
  bonds: [Bond],
  offsets: [Vec2],
  strengths: [Strength],
) -> Bool {
  require bonds.size <= @is_broken.size and bonds.size <= strengths.size

  worst = failure.strain - failure.strength
  every i, bond in bonds {
    excess = bond.strain(offsets) - strengths[i]
    @is_broken[i] or excess < worst or (excess == worst and i >= failure.bond)
  }
}

// Measures every whole bond, and breaks the one that's furthest past its strength, if any is.
// Breaking one at a time leaves no doubt about which was first.
pub fn Damage.inspect(edit self, bonds: [Bond], offsets: [Vec2], strengths: [Strength]) -> Break? {
  require bonds.size == @is_broken.size and strengths.size == bonds.size
  claim (result is none) == every i in 0..bonds.size {
    old @is_broken[i] or bonds[i].strain(offsets) <= strengths[i]
  }

  claim match result {
    none => identical(self, old self)
    some(failure) => @breaks == old @breaks + [failure]
      and failure.strain == bonds[failure.bond].strain(offsets)
      and failure.strength == strengths[failure.bond]
  }

  // When several are overloaded at once, it's the worst that breaks.
  claim if result is some(failure) { (old self).is_worst(failure, bonds, offsets, strengths) }

  // No bond that can bear its strain breaks, and no broken one heals.
  claim @is_broken.size == bonds.size
  claim every i in 0..bonds.size {
    @is_broken[i] == old @is_broken[i]
      or (@is_broken[i] and bonds[i].strain(offsets) > strengths[i])
  }

  // The first bond to fail becomes the origin, and no later one takes its place.
  claim @origin() == if old @is_broken.has(true) { old @origin() } else { result }

  prove if @origin() is some(first) { @is_broken[first.bond] }
  failure = try @most_overloaded(bonds, offsets, strengths)
  @is_broken[failure.bond] = true
  @breaks.push(failure)
  failure
}

fn Damage.most_overloaded(self, bonds: [Bond], offsets: [Vec2], strengths: [Strength]) -> Break? {
  proved require bonds.size == @is_broken.size and strengths.size == bonds.size

  var worst: Break? = none, worst_excess = 0
  for i, bond in bonds {
    invariant every j in 0..i {
      @is_broken[j] or bonds[j].strain(offsets) - strengths[j] <= worst_excess
    }

    invariant match worst {
      none => worst_excess == 0
      some(found) => worst_excess > 0
        and found.bond < i
        and not @is_broken[found.bond]
        and found.strain == bonds[found.bond].strain(offsets)
        and found.strength == strengths[found.bond]
        and found.strain - found.strength == worst_excess
        and @is_worst(found, bonds[..i], offsets, strengths)
    }

    if @is_broken[i] { continue }
    strain = bond.strain(offsets)
    if strain - strengths[i] > worst_excess {
      worst = Break { bond: i, strain, strength: strengths[i] }
      worst_excess = strain - strengths[i]
    }
  }

  worst
}

// Whether the two specks of every whole bond have the same color.
pub spec fn Damage.respects(self, bonds: [Bond], colors: [Size]) -> Bool {
  bonds.size == @is_broken.size and every i, bond in bonds {
    bond.a < colors.size
      and bond.b < colors.size
      and (@is_broken[i] or colors[bond.a] == colors[bond.b])
  }
}

// Whether two specks share a shard just when a chain of whole bonds joins them. That is, no whole
// bond lies between two shards, and no shard could be divided without cutting one.
pub spec fn Damage.leaves(self, bonds: [Bond], partition: Shards) -> Bool {
  @respects(bonds, partition.shard_of) and every colors: List<Size> {
    if colors.size == partition.shard_of.size and @respects(bonds, colors) {
      has_one_color_each(partition.shard_of, colors)
    }
  }
}

// The shards that the whole bonds hold together.
pub fn Damage.shards(self, bonds: [Bond], speck_count: Size) -> Shards {
  require bonds.size == @is_broken.size
  require bonds.all(bond => bond.a < speck_count and bond.b < speck_count)
  claim result.shard_of.size == speck_count
  claim @leaves(bonds, result)

  // A broken bond only links a speck to itself.
  links = List.filled_by(bonds.size, i => {
    Link { a: bonds[i].a, b: if @is_broken[i] { bonds[i].a } else { bonds[i].b } }
  })

  Shards.new(speck_count, links)
}
