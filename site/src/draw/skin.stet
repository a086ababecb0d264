// The smooth surface that's drawn over the lattice. It's the part of the grid that touches the
// outline, and each of its nodes is carried by a speck, so it flexes and tears as they do.
import shading { Vec2, Vec3, vec2, vec3 }
import ../rules/damage { Damage }
import ../rules/grid { Facet }
import ../rules/lattice { Lattice }
import ../rules/outline { Outline }
import ../rules/piece { Piece }

// `slope` points the way in which the depth grows.
pub data Node { home: Vec2, depth: F32, slope: Vec2, speck: u32 }

// The bonds that hold two neighboring nodes together, or none if no short chain of them does.
type Tie = List<Size>?

// A pane is a triangle of nodes, and has a tie for each side.
pub data Skin { nodes: List<Node> = [], panes: List<Facet> = [], ties: List<List<Tie>> = [] }

// A short stretch of a shard's broken edge. `order` counts the bonds that broke before it.
pub data Seam { from: Vec2, to: Vec2, speck: u32, order: F32 }

pub fn Skin.over(piece: Piece) -> Skin {
  (net, carriers) = (piece.lattice.grid, find_carriers(piece.lattice))
  neighbors = find_neighbors(piece.lattice)
  var skin = Skin {}, node_at = Map<Size, Size>()
  for facet in net.facets {
    if facet.all(site => net.sites[site].depth < -0.5 * net.spacing) { continue }
    specks = facet.filter_map(site => carriers[site])
    if specks.size < 3 { continue }
    for corner, site in facet {
      if node_at.has(site) { continue }
      node_at[site] = skin.nodes.size
      skin.nodes.push(Node.new(piece.outline, net.sites[site], specks[corner]))
    }

    skin.panes.push([node_at[facet[0]], node_at[facet[1]], node_at[facet[2]]])
    skin.ties.push(List.filled_by(3, side => tie(neighbors, specks[side], specks[(side + 1) % 3])))
  }

  skin
}

fn Node.new(outline: Outline, site: grid.Site, speck: Size) -> Node {
  ahead = vec2(outline.depth_at(site.at + vec2(0.05, 0)), outline.depth_at(site.at + vec2(0, 0.05)))
  Node { home: site.at, depth: site.depth, slope: (ahead - site.depth) / 0.05, speck: u32(speck) }
}

// The speck that carries each site. A site that has none of its own takes a neighbor's nearest.
fn find_carriers(lattice: Lattice) -> List<Size?> {
  var carriers: List<Size?> = List.filled(lattice.grid.sites.size, none)
  for i, speck in lattice.specks { carriers[speck.site] = i }
  for _ in 0..3 {
    known = copy carriers
    for facet in lattice.grid.facets {
      for site in facet {
        at = lattice.grid.sites[site].at
        choices = [carriers[site], known[facet[0]], known[facet[1]], known[facet[2]]]
        carriers[site] =
          choices.filter_map(it => it).min_by(speck => (lattice.specks[speck].home - at).length())
      }
    }
  }

  carriers
}

// For each speck, the bond that leads to each of its neighbors.
fn find_neighbors(lattice: Lattice) -> List<Map<Size, Size>> {
  var neighbors = List.filled(lattice.specks.size, Map<Size, Size>())
  for i, bond in lattice.bonds {
    neighbors[bond.a][bond.b] = i
    neighbors[bond.b][bond.a] = i
  }

  neighbors
}

fn tie(neighbors: [Map<Size, Size>], a: Size, b: Size) -> Tie {
  if a == b { return [] }
  for length in 1..=4 {
    if chain(neighbors, a, b, length) is some(bonds) { return bonds }
  }

  none
}

// A chain of just this many bonds that leads from one speck to another.
fn chain(neighbors: [Map<Size, Size>], from: Size, to: Size, length: Int) -> Tie {
  if length <= 1 { return [try neighbors[from].get(to)] }
  for next, bond in neighbors[from] {
    if chain(neighbors, next, to, length - 1) is some(rest) { return rest + [bond] }
  }

  none
}

// Has 1 for each side of each pane that's torn, and 0 for the others.
pub fn Skin.tears(self, damage: Damage) -> List<Vec3> {
  @ties.map(sides => vec3(tear(sides[0], damage), tear(sides[1], damage), tear(sides[2], damage)))
}

fn tear(side: Tie, damage: Damage) -> F32 {
  bonds = side else return 1
  if bonds.any(bond => damage.is_broken[bond]) { 1 } else { 0 }
}

// A pane is split among its three nodes, at a point that's given as a weight for each of them.
// Putting that between the middles of the torn sides makes a crack run straight across.
pub fn split_point(tears: Vec3) -> Vec3 {
  weights = tears + vec3(tears.z, tears.x, tears.y) + 0.02
  weights / (weights.x + weights.y + weights.z)
}

pub fn Skin.seams(self, damage: Damage) -> List<Seam> {
  var order_of = Map<Size, Int>(), seams = List<Seam>()
  for order, failure in damage.breaks { order_of[failure.bond] = order }
  for i, tears in @tears(damage) {
    if tears == Vec3.zero() { continue }
    nodes = @panes[i].map(node => @nodes[node])
    points = nodes.map(node => Vec3.of(node.home, node.depth))
    weights = split_point(tears)
    split = points[0] * weights.x + points[1] * weights.y + points[2] * weights.z
    for side, bonds in @ties[i] {
      order = (bonds else continue).filter_map(bond => order_of.get(bond)).min() else continue
      (from, to) = part_in_glass(points[side].mix(points[(side + 1) % 3], 0.5), split) else continue
      for node in [nodes[side], nodes[(side + 1) % 3]] {
        seams.push(Seam { from, to, speck: node.speck, order: F32(order) })
      }
    }
  }

  seams
}

// Each end's z is its depth.
fn part_in_glass(from: Vec3, to: Vec3) -> (Vec2, Vec2)? {
  (deep, shallow) = if from.z > to.z { (from, to) } else { (to, from) }
  if deep.z <= 0 { return none }
  (deep.xy(), deep.mix(shallow, deep.z / (deep.z - min(shallow.z, 0))).xy())
}
