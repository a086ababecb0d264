import ../rules/glass { Glass }
import ../rules/piece { Piece }
import ../rules/ringing { Voice }
import ../rules/shapes { Shape }

test "each part of the skin is drawn where its own shard has carried it" {
  var glass = Glass.new(Piece.new(Shape.goblet.outline()))
  voice = Voice { pitch: glass.piece.modes[2].pitch, loudness: 1 }
  for _ in 0..800 { glass.step(voice, 1.0 / 60.0) }
  :shattered(wreck) = glass.phase else panic("that note breaks it")

  (wrapping, poses) = (Skin.over(glass.piece), pose.poses_of(glass))
  tears = wrapping.tears(glass.damage)
  for i, pane in panes_of(wrapping) {
    for corner in 0..corners_per_pane {
      speck = [pane.a, pane.b, pane.c][corner / 6].speck
      body = wreck.shards[wreck.partition.shard_of[speck]].body
      surface = corner_of(pane, tears[i], corner, poses)
      expect (surface.at - body.carry(surface.home)).length() < 0.01
    }
  }
}

test "once it's reassembled, each part of the skin is drawn where it began" {
  var glass = Glass.new(Piece.new(Shape.goblet.outline()))
  voice = Voice { pitch: glass.piece.modes[2].pitch, loudness: 1 }
  for _ in 0..800 { glass.step(voice, 1.0 / 60.0) }
  expect pose.poses_of(glass).any(posed => posed.turn.x < 0)
  glass.touch(:gather)
  for _ in 0..200 { glass.step(voice, 1.0 / 60.0) }

  (wrapping, poses) = (Skin.over(glass.piece), pose.poses_of(glass))
  tears = wrapping.tears(glass.damage)
  for i, pane in panes_of(wrapping) {
    for corner in 0..corners_per_pane {
      surface = corner_of(pane, tears[i], corner, poses)
      expect (surface.at - surface.home).length() < 0.0001
    }
  }
}
