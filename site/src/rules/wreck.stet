// A glass that has come apart. Its shards tumble away, and can be put back.
import shading { Vec2, mix, random, smoothstep, vec2 }
import ./body { Body }
import ./lattice { Lattice }
import ./shard { Shard, longest_return }
import ./shards { Shards }

// Turns a speck's speed while the glass cracked into its speed as it tumbles.
const speedup: F32 = 900

pub const slowest_pace: F32 = 0.12

// A hand picks up a shard from this far away.
const hand_reach: F32 = 4

// `bends` has how far each speck was from where its rigid shard would put it.
pub type Wreck {
  pub readonly partition: Shards,
  pub readonly shards: List<Shard>,
  pub readonly homes: List<Vec2>,
  bends: List<Vec2>,
  pub readonly age: F32 = 0,
}
  claim @shards.size == @partition.members.size and @homes.size == @partition.shard_of.size
  claim @bends.size == @homes.size
  // Nothing moves a speck to another shard, or changes where it belongs.
  claim every method {
    identical(@homes, old @homes) and identical(@partition, old @partition)
  }
  // A shard that's home stays there, and one that's on its way is never held up.
  claim every method {
    every i, shard in old @shards {
      if shard.steps_left() is some(steps) {
        @shards[i].steps_left() is some(left) and left <= steps
      }
    }
  }
  // Only time brings a shard home.
  claim every method except [step] { @is_whole() == old @is_whole() }

pub fn Wreck.new(
  lattice: Lattice,
  take partition: Shards,
  offsets: [Vec2],
  velocities: [Vec2],
  origin: Vec2,
) -> Wreck {
  require partition.shard_of.size == lattice.specks.size
  claim identical(result.partition, partition)
  claim every shard in result.shards { shard.state is not :home }
  claim identical(result.homes, lattice.specks.map(speck => speck.home))

  homes = lattice.specks.map(speck => speck.home)
  shards = partition.members.map(specks => {
    body = Body.fit(
      specks.map(speck => homes[speck]),
      specks.map(speck => offsets[speck]),
      specks.map(speck => velocities[speck] * speedup),
    )
    if specks.any(speck => lattice.specks[speck].is_gripped) {
      Shard { body, state: :returning(60) }
    } else {
      Shard { body: thrown(body, origin, specks[0]), state: :loose }
    }
  })

  bends = List.filled_by(homes.size, speck => {
    homes[speck] + offsets[speck] - shards[partition.shard_of[speck]].body.carry(homes[speck])
  })

  Wreck { partition, shards, homes, bends }
}

// For show, each shard also gets a toss away from the first crack.
fn thrown(take body: Body, origin: Vec2, seed: Size) -> Body {
  away = (body.center - origin).normalize_or_zero()
  body.velocity += away * mix(4, 16, random(2 * seed)) + vec2(2, -12)
  body.velocity *= min(1, 32 / max(body.velocity.length(), 1))
  body.spin += (random(2 * seed + 1) - 0.5) * 14 / (1 + body.inertia.sqrt())
  body
}

// Whether every shard will be home after this many more steps.
pub fn Wreck.is_whole_within(self, steps: Int) -> Bool {
  @shards.all(shard => shard.steps_left() is some(left) and left <= steps)
}

pub fn Wreck.is_whole(self) -> Bool { @is_whole_within(0) }

pub fn Wreck.place_of(self, speck: Size) -> Vec2 {
  // Reassembly restores the outline exactly.
  claim if @is_whole() { identical(result, @homes[speck]) }

  shard = @shards[@partition.shard_of[speck]]
  if shard.state is :home { return @homes[speck] }
  shard.body.carry(@homes[speck]) + @bends[speck] * shard.bend
}

// How far a speck is from its home.
pub fn Wreck.offset_of(self, speck: Size) -> Vec2 {
  claim if @is_whole() { result == Vec2.zero() }

  if @shards[@partition.shard_of[speck]].state is :home { return Vec2.zero() }
  @place_of(speck) - @homes[speck]
}

// The slow motion wears off as the shards fall.
pub fn Wreck.pace(self) -> F32 { mix(slowest_pace, 0.7, smoothstep(0, 6, @age)) }

pub fn Wreck.step(edit self, seconds: F32) {
  claim every steps in 0..=longest_return {
    if old @is_whole_within(steps) { @is_whole_within(max(steps - 1, 0)) }
  }

  @age += seconds
  pace = @pace() * smoothstep(0, 0.4, @age)
  for edit shard in @shards { shard.step(seconds * pace) }
}

// Sends every shard home, and the lowest first.
pub fn Wreck.gather(edit self) {
  claim @is_whole_within(longest_return)

  for edit shard in @shards { shard.send_home(shard.body.center.y / -70) }
}

pub fn Wreck.pick_up(edit self, at: Vec2) {
  // A hand takes only a loose shard, where it lies, and only one.
  claim every i, shard in old @shards {
    identical(@shards[i], shard)
      or (shard.state is :loose
        and identical(@shards[i], Shard { ..shard, state: :held(shard.body.shift) }))
  }

  claim every later in 0..@shards.size {
    every earlier in 0..later {
      identical(@shards[earlier], old @shards[earlier])
        or identical(@shards[later], old @shards[later])
    }
  }

  var nearest: Size? = none, least = hand_reach
  for speck, shard in @partition.shard_of {
    distance = (@place_of(speck) - at).length()
    if @shards[shard].state is :loose and distance < least { (nearest, least) = (shard, distance) }
  }

  if nearest is some(shard) { @shards[shard].state = :held(@shards[shard].body.shift) }
}

pub fn Wreck.drag(edit self, to: Vec2) {
  // A held shard makes for the hand, and the others are left alone.
  claim every i, shard in old @shards {
    identical(
      @shards[i],
      if shard.state is :held(_) {
        Shard { ..shard, state: :held(to - shard.body.center) }
      } else {
        shard
      },
    )
  }

  for edit shard in @shards {
    if shard.state is :held(_) { shard.state = :held(to - shard.body.center) }
  }
}

pub fn Wreck.let_go(edit self) {
  // A held shard drops from where it is, and the others are left alone.
  claim every i, shard in old @shards {
    identical(
      @shards[i],
      if shard.state is :held(_) { Shard { ..shard, state: :loose } } else { shard },
    )
  }

  for edit shard in @shards {
    if shard.state is :held(_) { shard.state = :loose }
  }
}
