// Sorts specks into shards, by the links that still hold them together.

pub data Link { a: Size, b: Size }

// `members` has the specks of each shard, and `shard_of` has the shard of each speck.
pub type Shards { pub readonly members: List<List<Size>>, pub readonly shard_of: List<Size> }
  // Every speck is listed once by its own shard, and by no other.
  claim every shard in @shard_of { shard < @members.size }
  claim every shard, specks in @members {
    every speck in 0..@shard_of.size {
      specks.count(it => it == speck) == Int(@shard_of[speck] == shard)
    }
  }
  // No shard is empty, or has a speck that was never in the glass.
  claim every specks in @members { specks.size > 0 }
  claim every specks in @members {
    every speck in specks { speck < @shard_of.size }
  }

// Whether every link joins two specks that have the same color.
spec fn respects(colors: [Size], links: [Link]) -> Bool {
  every link in links {
    link.a < colors.size and link.b < colors.size and colors[link.a] == colors[link.b]
  }
}

// Whether the specks of each group all have one color.
pub spec fn has_one_color_each(groups: [Size], colors: [Size]) -> Bool {
  colors.size == groups.size and every a in 0..groups.size {
    every b in 0..groups.size { groups[a] != groups[b] or colors[a] == colors[b] }
  }
}

pub fn Shards.new(speck_count: Size, links: [Link]) -> Shards {
  proved require links.all(link => link.a < speck_count and link.b < speck_count)
  claim result.shard_of.size == speck_count
  claim respects(result.shard_of, links)

  // Specks that no chain of links joins are in different shards. They could be given different
  // colors with no link between two colors, and no such coloring ever divides a shard.
  claim every colors: List<Size> {
    if colors.size == speck_count and respects(colors, links) {
      has_one_color_each(result.shard_of, colors)
    }
  }

  group(find_leaders(speck_count, links))
}

// Whether a chain of links joins each speck to its leader.
spec fn is_joined_to_each(leaders: [Size], links: [Link]) -> Bool {
  every colors: List<Size> {
    if colors.size == leaders.size and respects(colors, links) {
      every speck, leader in leaders { leader < colors.size and colors[leader] == colors[speck] }
    }
  }
}

// Gives each speck a leader, which is the same for all the specks that a chain of links joins.
fn find_leaders(speck_count: Size, links: [Link]) -> List<Size> {
  proved require links.all(link => link.a < speck_count and link.b < speck_count)
  claim result.size == speck_count and respects(result, links)
  claim is_joined_to_each(result, links)
  claim terminates

  var leaders: List<Size> = List.filled_by(speck_count, speck => speck)
  while links.any(link => leaders[link.a] != leaders[link.b]) {
    // A speck only ever follows one that it's joined to, and each pass lowers some speck's leader.
    invariant is_joined_to_each(leaders, links)
    invariant every speck, leader in leaders { leader <= speck and leaders[leader] == leader }
    decreases leaders.sum()

    spec before = leaders

    // Of two leaders that are linked, the later follows the earlier, and then so do its specks.
    for i, link in links {
      invariant leaders.sum() < before.sum()
        or (leaders == before and respects(leaders, links[..i]))

      (a, b) = (leaders[link.a], leaders[link.b])
      leaders[max(a, b)] = min(leaders[a], leaders[b])
    }

    for speck in 0..speck_count {
      invariant every other, leader in leaders {
        leader <= other and (other >= speck or leaders[leader] == leader)
      }

      invariant leaders.sum() < before.sum()

      leaders[speck] = leaders[leaders[speck]]
    }
  }

  leaders
}

fn group(leaders: [Size]) -> Shards {
  claim result.shard_of.size == leaders.size
  claim every a in 0..leaders.size {
    every b in 0..leaders.size {
      (leaders[a] == leaders[b]) == (result.shard_of[a] == result.shard_of[b])
    }
  }

  var shards = Shards { members: [], shard_of: [] }, seen = List<Size>()
  for speck, leader in leaders {
    invariant shards.shard_of.size == speck and seen.size == shards.members.size
    invariant every done in 0..speck { seen[shards.shard_of[done]] == leaders[done] }
    invariant every later in 0..seen.size {
      every earlier in 0..later { seen[earlier] != seen[later] }
    }

    shard = seen.find(leader) else seen.size
    if shard == seen.size { seen.push(leader) }
    shards.add_speck(shard)
  }

  shards
}

// The next speck joins this shard, which may be a new one.
fn Shards.add_speck(edit self, shard: Size) {
  require shard <= @members.size
  claim @shard_of == old @shard_of + [shard]
  claim @members.size == max(old @members.size, shard + 1)

  speck = @shard_of.size
  if shard == @members.size { @members.push([speck]) } else { @members[shard].push(speck) }
  @shard_of.push(shard)
}
