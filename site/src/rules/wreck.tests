import ./shapes { Shape }
import ./shards { Link }

// A tuning fork that's cut across both tines, which leaves them as shards 0 and 1.
fn fallen_fork() -> Wreck {
  lattice = Lattice.of(Shape.fork.outline())
  links = lattice.bonds
    .filter(bond => (lattice.specks[bond.a].home.y < -50) == (lattice.specks[bond.b].home.y < -50))
    .map(bond => Link { a: bond.a, b: bond.b })
  still = lattice.at_rest()
  var wreck = Wreck.new(lattice, Shards.new(still.size, links), still, still, vec2(0, -50))
  run(edit wreck, 900)
  wreck
}

fn run(edit wreck: Wreck, steps: Int) {
  for _ in 0..steps { wreck.step(1.0 / 60.0) }
}

test "loose shards fall to the piano's lid, and the one in the stand stays" {
  wreck = fallen_fork()
  expect wreck.shards.map(shard => shard.state) == [:loose, :loose, :home]
  for speck, home in wreck.homes {
    if home.y < -50 {
      expect -6 < wreck.place_of(speck).y < 0
    } else {
      expect wreck.place_of(speck) == home
    }
  }
}

test "gathered shards glide home, with no jump at the end" {
  var wreck = fallen_fork()
  wreck.gather()
  for _ in 0..200 {
    before = wreck.place_of(0)
    run(edit wreck, 1)
    expect (wreck.place_of(0) - before).length() < 2
  }

  expect wreck.is_whole()
  for speck, home in wreck.homes { expect wreck.place_of(speck) == home }
}

test "a shard that's dragged to its place stays there, and one that's dropped elsewhere falls" {
  var wreck = fallen_fork()
  for shard, miss in [vec2(1, 1), vec2(20, 0)] {
    wreck.pick_up(wreck.place_of(wreck.partition.members[shard][0]))
    wreck.drag(wreck.shards[shard].body.center + miss)
    run(edit wreck, 20)
    wreck.let_go()
  }

  run(edit wreck, 600)
  expect wreck.shards.map(shard => shard.state) == [:home, :loose, :home]
  expect not wreck.is_whole()
}

test "a hand takes the nearest loose shard, but none that's out of reach or at home" {
  var wreck = fallen_fork()
  for at in [vec2(0, -65), vec2(9, -45)] { wreck.pick_up(at) }
  expect wreck.shards.map(shard => shard.state) == [:loose, :loose, :home]

  taken = each(0, 1)
  wreck.pick_up(wreck.place_of(wreck.partition.members[taken][0]))
  for i, shard in wreck.shards { expect (shard.state is :held(_)) == (i == taken) }
}
