// The life of a glass: it rings, it cracks, it falls apart, and it's put back together.
import shading { Vec2 }
import ./cracking { Cracking, is_measured }
import ./damage { Damage }
import ./lattice { Lattice, only_parting_strains }
import ./piece { Piece }
import ./ringing { Ringing, Voice }
import ./shard { longest_return }
import ./shock { is_share_of }
import ./wreck { Wreck }

// To see which of several bonds gave way first, a step is gone through again in this many parts.
const moments_per_step = 64

pub type Phase = ringing(Ringing) | cracking(Cracking) | shattered(Wreck)

// What a hand can do to a glass.
pub type Touch =
  | scratch(from: Vec2, to: Vec2)
  | dab(Vec2)
  | polish
  | pick_up(Vec2)
  | drag(Vec2)
  | let_go
  | gather

// `offsets` has how far each speck is from its home. `last_pitch` is the last that it heard whole.
// `own_note` is the pitch of the mode that was stretching its first broken bond most, as that
// failed.
pub type Glass {
  pub readonly piece: Piece,
  pub readonly phase: Phase,
  pub readonly damage: Damage,
  pub readonly offsets: List<Vec2>,
  pub readonly last_pitch: F32 = 0,
  pub readonly own_note: F32? = none,
}
  claim @offsets.size == @piece.lattice.specks.size
  claim @damage.is_broken.size == @piece.lattice.bonds.size
  claim if @phase is :ringing(ringing) { ringing.swings.size == @piece.modes.size }
  claim if @phase is :cracking(cracking) { cracking.is_running_on(@piece.lattice) }
  // It rings for just as long as no bond has failed.
  claim (@phase is :ringing(_)) == @damage.breaks.is_empty()
  claim (@own_note is none) == @damage.breaks.is_empty()
  // The first bond to fail had all of its own strength, and each later one had a share of it.
  claim if @damage.origin() is some(first) { first.strength == @piece.strengths[first.bond] }
  claim every failure in @damage.breaks {
    is_share_of(failure.strength, @piece.strengths[failure.bond])
  }
  // Its shards are made of its own specks, and are just what its own broken bonds leave.
  claim if @phase is :shattered(wreck) {
    identical(wreck.homes, @piece.lattice.specks.map(speck => speck.home))
      and @damage.leaves(@piece.lattice.bonds, wreck.partition)
  }
  // Once it's reassembled, every speck is exactly where it began.
  claim if @phase is :shattered(wreck) and wreck.is_whole() {
    every offset in @offsets { offset == Vec2.zero() }
  }
  claim every method { @follows(old self) }
  // Only her voice sets a mode swinging, so new modes never inherit the swings of old ones.
  claim every method {
    if @phase is :ringing(ringing) and not identical(@piece.modes, old @piece.modes) {
      every swing in ringing.swings { swing == Vec2.zero() }
    }
  }
  // A bond only breaks by its strain at this glass's own offsets. A step is one or more ticks.
  claim every method except [step] {
    identical(@damage, old @damage) or is_measured(@piece, @offsets, old @damage, @damage)
  }

// Whether it has the earlier glass's shape, and the record of its breaks has only been added to.
pub spec fn Glass.follows(self, earlier: Glass) -> Bool {
  identical(@piece.outline, earlier.piece.outline)
    and identical(@piece.lattice, earlier.piece.lattice)
    and earlier.damage.breaks.is_prefix_of(@damage.breaks)
}

pub fn Glass.new(take piece: Piece) -> Glass {
  claim result.damage.breaks.is_empty()
  claim identical(result.piece, piece)
  claim every offset in result.offsets { offset == Vec2.zero() }

  Glass {
    phase: :ringing(Ringing.new(piece.modes)),
    damage: Damage.new(piece.lattice.bonds.size),
    offsets: piece.lattice.at_rest(),
    piece,
  }
}

// Where the first bond that failed belongs.
pub fn Glass.origin(self) -> Vec2? {
  claim (result is none) == not @damage.is_broken.has(true)
  claim if result is some(at) {
    (first, specks) = (@piece.lattice.bonds[@damage.breaks[0].bond], @piece.lattice.specks)
    identical(at, (specks[first.a].home + specks[first.b].home) / 2)
  }

  prove if @damage.origin() is some(first) { @damage.is_broken[first.bond] }
  @piece.lattice.middle_of((try @damage.origin()).bond)
}

// Where the middle of a bond is now.
pub fn Glass.place_of(self, bond: Size) -> Vec2 {
  ends = @piece.lattice.bonds[bond]
  @piece.lattice.middle_of(bond) + @offsets[ends.a].mix(@offsets[ends.b], 0.5)
}

// Whether it's in shards, and all of them will be home after this many more steps.
pub spec fn Glass.is_mended_within(self, steps: Int) -> Bool {
  @phase is :shattered(wreck) and wreck.is_whole_within(steps)
}

// Whether the origin is the worst of the bonds that are over their own strengths at its specks'
// offsets, or there's no origin and no such bond.
spec fn Glass.has_fair_origin(self) -> Bool {
  (bonds, strengths) = (@piece.lattice.bonds, @piece.strengths)
  match @damage.origin() {
    none => every i, bond in bonds { bond.strain(@offsets) <= strengths[i] }
    some(first) => @damage.breaks.size == 1
      and first.strain == bonds[first.bond].strain(@offsets)
      and @damage.is_worst(first, bonds, @offsets, strengths)
  }
}

pub fn Glass.step(edit self, voice: Voice, seconds: F32) {
  claim identical(@piece, old @piece)

  // A ringing glass gives way by its own specks' offsets, and its own bonds' strengths.
  claim if old @phase is :ringing(_) { @has_fair_origin() }
  claim never uses Damage.inspect except [Glass.tick]
  claim every steps in 0..=longest_return {
    if old @is_mended_within(steps) { @is_mended_within(max(steps - 1, 0)) }
  }

  ticks = if @phase is :cracking(cracking) { cracking.ticks_per_step() } else { 1 }
  for _ in 0..ticks { @tick(voice, seconds) }
}

// Moves the specks once, and then measures the bonds unless it's already in shards.
fn Glass.tick(edit self, voice: Voice, seconds: F32) {
  claim never panics
  claim identical(@piece, old @piece)
  claim match old @phase {
    :ringing(_) => @has_fair_origin()
    :cracking(_) => is_measured(@piece, @offsets, old @damage, @damage)
    :shattered(_) => identical(@damage, old @damage)
  }

  claim every steps in 0..=longest_return {
    if old @is_mended_within(steps) { @is_mended_within(max(steps - 1, 0)) }
  }

  match edit @phase {
    :ringing(ringing) => {
      @last_pitch = voice.pitch
      ring(edit ringing, @piece, voice, seconds, edit @offsets)
      if @damage.inspect(@piece.lattice.bonds, @offsets, @piece.strengths) is some(first) {
        // A glass with no modes is still, so one that breaks has a note to blame.
        proof if @piece.modes.is_empty() {
          only_parting_strains(@piece.lattice.bonds[first.bond], @offsets)
        }

        @own_note =
          ringing.most_stretching(@piece.modes, first.bond).map(i => @piece.modes[i].pitch)
        @phase = :cracking(Cracking.new(@piece))
      }
    }
    :cracking(cracking) => {
      cracking.step(@piece, edit @damage, edit @offsets)
      if cracking.is_over() {
        @phase = :shattered(fall_apart(@piece.lattice, @damage, @offsets, cracking.velocities))
      }
    }
    :shattered(wreck) => {
      wreck.step(seconds)
      for speck in 0..@offsets.size { @offsets[speck] = wreck.offset_of(speck) }
    }
  }
}

// If ringing for this long would overload several bonds, it only goes as far as the first of them.
fn ring(edit ringing: Ringing, piece: Piece, voice: Voice, seconds: F32, edit offsets: [Vec2]) {
  proved require ringing.swings.size == piece.modes.size
  proved require offsets.size == piece.lattice.specks.size
  claim ringing.swings.size == piece.modes.size
  claim if piece.modes.is_empty() {
    every offset in offsets { offset == Vec2.zero() }
  }

  claim never panics

  start = copy ringing
  ringing.step(piece.modes, voice, seconds)
  ringing.displace(piece.modes, edit offsets)
  if count_overloaded(piece, offsets) <= 1 { return }

  ringing = start
  for _ in 0..moments_per_step {
    ringing.step(piece.modes, voice, seconds / F32(moments_per_step))
    ringing.displace(piece.modes, edit offsets)
    if count_overloaded(piece, offsets) > 0 { return }
  }
}

fn count_overloaded(piece: Piece, offsets: [Vec2]) -> Int {
  var count = 0
  for i, bond in piece.lattice.bonds {
    if bond.strain(offsets) > piece.strengths[i] { count += 1 }
  }

  count
}

fn fall_apart(lattice: Lattice, damage: Damage, offsets: [Vec2], velocities: [Vec2]) -> Wreck {
  first = damage.origin() else panic("a glass only cracks once a bond has failed")
  partition = damage.shards(lattice.bonds, offsets.size)
  Wreck.new(lattice, partition, offsets, velocities, lattice.middle_of(first.bond))
}

// Only a whole glass can be worked on, and only shards can be moved.
pub fn Glass.touch(edit self, touch: Touch) {
  claim never panics

  // No hand ever breaks a bond, or works on a glass that has cracked.
  claim identical(@damage, old @damage)
  claim old @phase is :ringing(_) or identical(@piece, old @piece)

  // Gathering starts the reassembly, and no touch holds that up.
  claim if touch is :gather and old @phase is :shattered(_) { @is_mended_within(200) }
  claim every steps in 0..=longest_return {
    if old @is_mended_within(steps) { @is_mended_within(steps) }
  }

  match edit @phase {
    :ringing(ringing) => if work_on(edit @piece, touch) { ringing = Ringing.new(@piece.modes) }
    :cracking(_) => {}
    :shattered(wreck) => handle(edit wreck, touch)
  }
}

// Returns whether that gave the piece new modes.
fn work_on(edit piece: Piece, touch: Touch) -> Bool {
  match touch {
    :scratch(from, to) => piece.scratch(from, to)
    :dab(at) => return piece.add_putty(at)
    :polish => piece.polish()
    else => {}
  }

  touch is :polish
}

fn handle(edit wreck: Wreck, touch: Touch) {
  match touch {
    :pick_up(at) => wreck.pick_up(at)
    :drag(to) => wreck.drag(to)
    :let_go => wreck.let_go()
    :gather => wreck.gather()
    else => {}
  }
}
