import shading { random }
import ../rules/shapes { Shape }

fn covers(skin: Skin, pane: Facet, at: Vec2) -> Bool {
  corners = pane.map(node => skin.nodes[node].home - at)
  turns = List.filled_by(3, i => corners[i].cross(corners[(i + 1) % 3]))
  turns.all(turn => turn >= 0) or turns.all(turn => turn <= 0)
}

test "the skin covers all of the outline, with no tear in it" {
  piece = Piece.new(each(Shape.all).outline())
  skin = Skin.over(piece)
  for i in 0..3000 {
    at = vec2(random(2 * i) * 90 - 45, random(2 * i + 1) * -72)
    if piece.outline.depth_at(at) >= 0 { expect skin.panes.any(pane => covers(skin, pane, at)) }
  }

  whole = Damage.new(piece.lattice.bonds.size)
  expect skin.seams(whole).is_empty()
  for i, tears in skin.tears(whole) {
    nodes = skin.panes[i].map(node => skin.nodes[node])
    for side in 0..3 {
      middle = nodes[side].home.mix(nodes[(side + 1) % 3].home, 0.5)
      expect tears.component(side) == 0 or piece.outline.depth_at(middle) < 0
    }
  }
}

test "a cut across a stem leaves seams from one side of it to the other" {
  piece = Piece.new(Shape.fork.outline())
  lifted = piece.lattice.specks.map(speck => vec2(0, if speck.home.y < -15 { -1 } else { 0 }))
  var damage = Damage.new(piece.lattice.bonds.size)
  while damage.inspect(piece.lattice.bonds, lifted, piece.strengths) is not none {}

  ends = Skin.over(piece).seams(damage).flat_map(seam => [seam.from, seam.to])
  expect ends.all(end => (end.y + 15).abs() < 1 and piece.outline.depth_at(end) > -0.05)
  expect ends.any(end => end.x < -2.5) and ends.any(end => end.x > 2.5)
}
