type Few = Int where 0 <= it < 12

// The slow way to find a shard: keep adding whatever is linked to it.
fn reached_from(start: Int, links: [Link]) -> Set<Int> {
  var reached = Set.of([start])
  for _ in links {
    for link in links {
      if reached.has(link.a) or reached.has(link.b) {
        reached.add(link.a)
        reached.add(link.b)
      }
    }
  }

  reached
}

test "two specks share a shard just when a chain of links joins them" (pairs: List<(Few, Few)>) {
  links = pairs.map(((a, b)) => Link { a, b })
  shards = Shards.new(12, links)
  for a in 0..12 {
    reached = reached_from(a, links)
    for b in 0..12 {
      expect reached.has(b) == (shards.shard_of[a] == shards.shard_of[b])
    }
  }
}

test "a speck with no links is a shard by itself" {
  shards = Shards.new(4, [Link { a: 3, b: 0 }, Link { a: 2, b: 3 }])
  expect shards.members == [[0, 2, 3], [1]]
  expect shards.shard_of == [0, 1, 0, 0]
}
