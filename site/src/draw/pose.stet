// Where each speck is in this frame. All that's drawn on the glass rides on one of them.
import shading { Vec2, direction, smoothstep, vec2 }
import ../rules/damage { full_strength }
import ../rules/glass { Glass }

// `turn` is the cosine and sine of how far the glass around it has turned. `load` is the strain
// there, and is about 1 where sound glass is near to breaking.
pub data Pose { home: Vec2, at: Vec2, turn: Vec2 = vec2(1, 0), load: F32 = 0 }

pub fn Pose.carry(self, home: Vec2) -> Vec2 { @at + (home - @home).rotate(@turn) }

pub fn poses_of(glass: Glass) -> List<Pose> {
  // Every speck is drawn once, at its own offset from its home.
  claim result.size == glass.offsets.size
  claim every i, speck in glass.piece.lattice.specks {
    identical(result[i].home, speck.home) and identical(result[i].at, speck.home + glass.offsets[i])
  }

  claim never panics

  specks = glass.piece.lattice.specks
  var poses = List.filled_by(specks.size, i => {
    Pose { home: specks[i].home, at: specks[i].home + glass.offsets[i] }
  })

  if glass.phase is :shattered(wreck) {
    for speck, shard in wreck.partition.shard_of {
      poses[speck].turn = direction(wreck.shards[shard].body.angle)
    }
  } else {
    add_flex(edit poses, glass)
  }

  poses
}

// A speck's turn and load are the means of its whole bonds'.
fn add_flex(edit poses: [Pose], glass: Glass) {
  var counts = List.filled(poses.size, F32(0))
  for i, bond in glass.piece.lattice.bonds {
    if glass.damage.is_broken[i] { continue }
    turn = bond.gauge.cross(glass.offsets[bond.b] - glass.offsets[bond.a])
    load = shown_stretch(glass, i) * 1e6 / F32(full_strength)
    for speck in [bond.a, bond.b] {
      counts[speck] += 1
      poses[speck].turn.y += turn
      poses[speck].load += 3 * load * load
    }
  }

  for i, count in counts {
    poses[i].turn.y /= max(count, 1)
    poses[i].load = (poses[i].load / max(count, 1)).sqrt()
  }
}

// A ringing glass shows the peak of each swing, so that its colors are steady and don't flash.
fn shown_stretch(glass: Glass, bond: Size) -> F32 {
  match glass.phase {
    :ringing(ringing) => ringing.peak_stretch(glass.piece.modes, bond)
    :cracking(cracking) => {
      // The slight strains that drive the cracks are brightened. What's left of the note's own is
      // far larger, and would glare white.
      stretch = glass.piece.lattice.bonds[bond].stretch(glass.offsets).abs()
      boost = 8 * cracking.progress()
      gain = (1 + boost) / (1 + boost * stretch / 0.018)
      stretch * gain * smoothstep(1, 0.85, cracking.progress())
    }
    :shattered(_) => 0
  }
}
