// A net of triangles that's laid over an outline, and reaches a little way beyond it.
import shading { Vec2, random, vec2 }
import ./outline { Outline }

// The height of a triangle whose sides are 1.
const row_height: F32 = 0.8660254

// Glass isn't a crystal, so each site is moved by up to this share of the spacing.
const disorder: F32 = 0.09

// `depth` is how far the site is inside the outline.
pub data Site { at: Vec2, depth: F32 }

// Three sites.
pub type Facet = [Size; 3]

pub type Grid {
  pub readonly spacing: F32,
  pub readonly sites: List<Site>,
  pub readonly facets: List<Facet>,
}
  claim are_among(@facets, @sites.size)

pub spec fn are_among(facets: [Facet], site_count: Int) -> Bool {
  every facet in facets {
    every site in facet { site < site_count }
  }
}

pub fn Grid.over(outline: Outline, spacing: F32) -> Grid {
  bounds = outline.bounds()
  size = bounds.high - bounds.low
  columns = (size.x / spacing).to_int_clamped(0, 1000) + 5
  rows = (size.y / spacing / row_height).to_int_clamped(0, 1000) + 5

  sites = List.filled_by(columns * rows, index => {
    (column, row) = (index % columns, index / columns)
    regular = vec2(F32(column) + F32(row % 2) / 2, F32(row) * row_height)
    nudge = (vec2(random(2 * index), random(2 * index + 1)) * 2 - 1) * disorder
    at = bounds.low + (regular + nudge - 1.4) * spacing
    Site { at, depth: outline.depth_at(at) }
  })

  Grid { spacing, sites, facets: facets_between(columns, rows) }
}

// Odd rows are shifted to the right by half a space.
fn facets_between(columns: Size, rows: Size) -> List<Facet> {
  proved require columns <= 1005 and rows <= 1005
  claim are_among(result, columns * rows)

  var facets = List<Facet>()
  for row in 0..rows - 1 {
    for column in 0..columns - 1 {
      (upper, lower) = (row * columns + column, (row + 1) * columns + column)
      (left, right) = if row % 2 == 0 { (upper, lower) } else { (lower, upper) }
      facets.push([left, left + 1, right])
      facets.push([right, right + 1, left + 1])
    }
  }

  facets
}

// The area that's inside the outline, roughly.
pub fn Grid.area(self) -> F32 {
  F32(@sites.count(site => site.depth >= 0)) * @spacing * @spacing * row_height
}

// A facet's side runs from one of its corners to the next. The lower site comes first, so that the
// two facets that share a side give the same pair.
pub fn side_of(facet: Facet, corner: Int) -> (Size, Size) {
  proved require 0 <= corner < 3

  (from, to) = (facet[corner], facet[(corner + 1) % 3])
  (min(from, to), max(from, to))
}
