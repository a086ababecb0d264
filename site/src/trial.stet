// What's known of a break at the moment when its first bond fails.
import shading { Vec2 }
import ./names { Names }
import ./rules/damage { Break }
import ./rules/piece { Piece }
import ./survey { Survey }
import ./world { Source, World }

// `name` is what the glass was called at that moment, whatever it's called later. `sung` and
// `own_note` are pitches. `origin` is where the bond that failed `first` belongs.
pub data Trial {
  glass_number: Int,
  source: Source,
  name: Text,
  piece: Piece,
  survey: Survey,
  sung: F32,
  own_note: F32,
  first: Break,
  origin: Vec2,
}

// What a step can give the notebook to write down.
pub type Finding = cracked(Frozen<Trial>) | fell_apart(glass_number: Int, shards: Size)

pub fn Trial.is_scratched(self) -> Bool { not @piece.nicks.is_empty() }

pub fn Trial.putty_presses(self) -> Int { @piece.dabs.sum(dab => dab.amount) }

// Whether it's the glass on the stage, with the first bond that failed in it.
spec fn Trial.is_of(self, world: World) -> Bool {
  @glass_number == world.glass_number
    and @source == world.source
    and identical(@piece, world.glass.piece)
    and identical(@survey, world.survey)
    and identical(@sung, world.glass.last_pitch)
    and identical(some(@own_note), world.glass.own_note)
    and world.glass.damage.breaks.first() == @first
    and identical(some(@origin), world.glass.origin())
}

// Steps the world, and says what became of its glass.
pub fn step_and_observe(edit world: World, names: Names) -> Finding? {
  claim never panics

  // There's a trial just when the first bond fails, and it has the piece as it was before that.
  claim (result is some(:cracked(_)))
    == (old world.glass.damage.breaks.is_empty() and not world.glass.damage.breaks.is_empty())
  claim if result is some(:cracked(trial)) {
    trial.is_of(world) and identical(trial.piece, old world.glass.piece)
  }

  claim if result is some(:cracked(trial)) { trial.name == names.of(world.source) }

  // The shards are counted just when the cracks stop running.
  claim (result is some(:fell_apart(_, _)))
    == (old world.glass.phase is :cracking(_) and world.glass.phase is :shattered(_))
  claim if result is some(:fell_apart(glass_number, shards)) {
    glass_number == world.glass_number
      and world.glass.phase is :shattered(wreck)
      and shards == wreck.partition.members.size
  }

  was_whole = world.glass.phase is :ringing(_)
  was_cracking = world.glass.phase is :cracking(_)
  world.step()
  if was_whole { return :cracked(Frozen.of(try trial_of(world, names))) }
  :shattered(wreck) = world.glass.phase else return none
  if was_cracking { :fell_apart(world.glass_number, wreck.shards.size) } else { none }
}

// It's none while the glass is whole.
fn trial_of(world: World, names: Names) -> Trial? {
  glass = world.glass
  (first, origin, own_note) = (try glass.damage.origin(), try glass.origin(), try glass.own_note)
  Trial {
    glass_number: world.glass_number,
    source: world.source,
    name: names.of(world.source),
    piece: glass.piece,
    survey: world.survey,
    sung: glass.last_pitch,
    own_note,
    first,
    origin,
  }
}
