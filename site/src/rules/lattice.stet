// Turns an outline into specks of glass, and the springs that bond them.
import shading { Vec2 }
import ./grid { Facet, Grid, are_among, side_of }
import ./outline { Outline }
import ./shards { Link, Shards }

// A larger glass gets a coarser lattice, so as to have about this many specks.
const wanted_specks: F32 = 1100

// The stand grips the specks that are this near to the bottom, and this far to either side.
const grip_height: F32 = 2.6
const grip_reach: F32 = 16

// A stretch, in millionths of a bond's length. It's negative for a squeeze.
pub type Strain = Int where -1_000_000 <= it <= 1_000_000

pub data Speck { home: Vec2, site: Size, is_gripped: Bool = false }

// `gauge` points from speck a to speck b, and is one over the bond's length.
pub data Bond { a: Size, b: Size, gauge: Vec2 }

// The specks are in rows from the top, so a bond's two are never far apart in the list. Each of the
// `triangles` is three bonds.
pub type Lattice {
  pub readonly grid: Grid,
  pub readonly specks: List<Speck>,
  pub readonly bonds: List<Bond>,
  pub readonly triangles: List<[Size; 3]>,
}
  claim every bond in @bonds { bond.a <= bond.b < @specks.size }
  claim every triangle in @triangles {
    every bond in triangle { bond < @bonds.size }
  }

// The share of its length by which the bond is stretched, when each speck is moved by its offset.
pub fn Bond.stretch(self, offsets: [Vec2]) -> F32 { (offsets[@b] - offsets[@a]).dot(@gauge) }

pub fn Bond.strain(self, offsets: [Vec2]) -> Strain {
  (@stretch(offsets) * 1e6).to_int_clamped(-1_000_000, 1_000_000)
}

// A bond whose specks are at rest, or have moved alike, isn't stretched. So it can't break.
pub proof fn only_parting_strains(bond: Bond, offsets: [Vec2]) {
  require bond.a < offsets.size and bond.b < offsets.size
  require offsets[bond.a] == offsets[bond.b]
  claim bond.strain(offsets) <= 0

  gap = offsets[bond.b] - offsets[bond.a]
  prove not (gap.x > 0 or gap.x < 0 or gap.y > 0 or gap.y < 0)
  prove not (gap.x * bond.gauge.x > 0)
  prove not (gap.y * bond.gauge.y > 0)
  prove not (bond.stretch(offsets) > 0)
  prove not (bond.stretch(offsets) * 1e6 > 0)
}

pub fn Lattice.of(outline: Outline) -> Lattice {
  claim never panics

  net = Grid.over(outline, spacing_for(outline))
  body = largest_body(net.facets.filter(facet => facet.all(site => net.sites[site].depth >= 0)))

  var lattice = Lattice { grid: net, specks: [], bonds: [], triangles: [] }
  speck_at = lattice.add_specks(body)
  lattice.add_bonds(body, speck_at)
  lattice.grip()
  lattice
}

// Even the thinnest rod has to be wide enough for a chain of whole triangles.
fn spacing_for(outline: Outline) -> F32 {
  var spacing = max((Grid.over(outline, 2.5).area() / wanted_specks).sqrt(), 1)
  for stroke in outline.strokes {
    for bead in stroke.beads { spacing = min(spacing, bead.radius / 1.25) }
  }

  spacing
}

// The most facets that are joined side to side. One that only met them at a corner would be a
// hinge.
fn largest_body(facets: [Facet]) -> List<Facet> {
  claim every facet in result { facets.has(facet) }

  var first_with_side = Map<(Size, Size), Size>(), links = List<Link>()
  for index, facet in facets {
    invariant every _, first in first_with_side { first < facets.size }
    invariant every link in links { link.a < facets.size and link.b < facets.size }

    for corner in 0..3 {
      links.push(Link { a: first_with_side.get_or_insert(side_of(facet, corner), index), b: index })
    }
  }

  bodies = Shards.new(facets.size, links)
  largest = bodies.members.max_by(body => body.size) else return []
  largest.map(index => facets[index])
}

// Whether each of the body's sites has a speck, and a later site never has an earlier one.
spec fn numbers_in_order(speck_at: Map<Size, Size>, body: [Facet], speck_count: Int) -> Bool {
  (every facet in body {
    every site in facet { speck_at.has(site) }
  })
    and every site, speck in speck_at {
      speck < speck_count and every later, other in speck_at { later < site or speck <= other }
    }
}

// Returns the speck that it put at each site.
fn Lattice.add_specks(edit self, body: [Facet]) -> Map<Size, Size> {
  proved require @specks.is_empty() and are_among(body, @grid.sites.size)
  claim numbers_in_order(result, body, @specks.size)

  var speck_at = Map<Size, Size>()
  sites = body.flat_map(facet => facet.list()).sorted()
  for at, site in sites {
    invariant every done, _ in speck_at { at > 0 and done <= sites[at - 1] }
    invariant numbers_in_order(speck_at, [], @specks.size)

    if speck_at.has(site) { continue }
    speck_at[site] = @specks.size
    @specks.push(Speck { home: @grid.sites[site].at, site })
  }

  speck_at
}

fn Lattice.add_bonds(edit self, body: [Facet], speck_at: Map<Size, Size>) {
  proved require numbers_in_order(speck_at, body, @specks.size)

  var bond_on = Map<(Size, Size), Size>()
  for facet in body {
    var triangle: [Size; 3] = [0; 3]
    for corner in 0..3 {
      side = side_of(facet, corner)
      if not bond_on.has(side) {
        bond_on[side] = @bonds.size
        @add_bond(speck_at[side.0], speck_at[side.1])
      }

      triangle[corner] = bond_on[side]
    }

    @triangles.push(triangle)
  }
}

fn Lattice.add_bond(edit self, a: Size, b: Size) {
  proved require a <= b < @specks.size

  span = @specks[b].home - @specks[a].home
  @bonds.push(Bond { a, b, gauge: span / span.length_squared() })
}

fn Lattice.grip(edit self) {
  bottom = @specks.map(speck => speck.home.y).max() else return
  low = @specks.map(speck => speck.home).filter(home => home.y > bottom - grip_height)
  middle = low.min_by(home => home.x.abs()) else return
  for edit speck in @specks {
    speck.is_gripped =
      speck.home.y > bottom - grip_height and (speck.home.x - middle.x).abs() < grip_reach
  }
}

// Where a bond's middle is while the glass is at rest.
pub fn Lattice.middle_of(self, bond: Size) -> Vec2 {
  (@specks[@bonds[bond].a].home + @specks[@bonds[bond].b].home) / 2
}

// An offset for each speck, which leaves it at home.
pub fn Lattice.at_rest(self) -> List<Vec2> { List.filled(@specks.size, Vec2.zero()) }
