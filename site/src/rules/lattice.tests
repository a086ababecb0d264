import shading { vec2 }
import ./shapes { Shape }

test "each glass on the shelf is one piece, which follows all of its strokes" {
  glass = each(Shape.all).outline()
  lattice = Lattice.of(glass)
  links = lattice.bonds.map(bond => Link { a: bond.a, b: bond.b })
  expect Shards.new(lattice.specks.size, links).members.size == 1
  expect 500 < lattice.specks.size < 1500
  expect 5 < lattice.specks.count(speck => speck.is_gripped) < 100
  expect lattice.specks.all(speck => glass.depth_at(speck.home) >= 0)
  for stroke in glass.strokes {
    for bead in stroke.beads {
      expect lattice.specks.any(speck => (speck.home - bead.at).length() < lattice.grid.spacing)
    }
  }
}

test "a facet that hangs by a corner is left out" {
  expect largest_body([[3, 4, 5], [0, 1, 2], [1, 2, 3]]) == [[0, 1, 2], [1, 2, 3]]
}

test "strain is the change in a bond's length, as a share of that length" {
  lattice = Lattice.of(Shape.swan.outline())
  swollen = lattice.specks.map(speck => speck.home * 0.02)
  shrunk = lattice.specks.map(speck => speck.home * -0.01)
  carried = lattice.specks.map(speck => vec2(3, 4) + speck.home.perpendicular() * 0.01)
  for bond in lattice.bonds {
    expect (bond.strain(swollen) - 20_000).abs() <= 2
    expect (bond.strain(shrunk) + 10_000).abs() <= 2
    expect bond.strain(carried).abs() <= 2
  }
}
