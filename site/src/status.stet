// What the page says about the world, in words.
import ./rules/damage { Break, full_strength }
import ./rules/pitch
import ./rules/sketch { Sketch }
import ./survey { Note }
import ./world { Tool, World }

pub type Act = drawing | hunting | cracking | shattered | mended

// A found note's name, and how far along the keyboard it is.
pub data Label { name: Text, percent: F64, breaks_it: Bool }

// `cooled_drawing` is the place on the shelf of the glass that's in sight, if that's a drawing.
pub data Status {
  act: Act = :hunting,
  tool: Tool = :voice,
  headline: Text = "",
  advice: Text = "",
  labels: List<Label> = [],
  can_polish: Bool = false,
  is_mirrored: Bool = false,
  can_cool: Bool = false,
  traced: Int = 0,
  break_count: Int = 0,
  drawing_count: Size = 0,
  cooled_drawing: Size? = none,
}

pub fn Status.of(world: World) -> Status {
  claim never panics

  Status {
    ..of_act(world),
    drawing_count: world.drawings.size,
    cooled_drawing: if world.sketch is none and world.source is :drawing(at) { at } else { none },
  }
}

fn of_act(world: World) -> Status {
  if world.sketch is some(drawing) { return of_drawing(drawing) }
  match world.glass.phase {
    :ringing(_) => of_hunt(world)
    :cracking(_) => Status {
      act: :cracking,
      headline: "{note_text(world.glass.last_pitch)} breaks it",
      advice: "Slow motion: {world.glass.damage.breaks.size.with_noun("bond", "bonds")} broken so far.",
    }
    :shattered(wreck) if wreck.is_whole() => of_inquest(world)
    :shattered(wreck) => Status {
      act: :shattered,
      headline: "{wreck.homes.size.with_commas()} specks in {wreck.shards.size.with_noun("shard", "shards")}",
      advice: "Drag the shards back to their places, or have them all fly home.",
    }
  }
}

fn of_drawing(drawing: Sketch) -> Status {
  Status {
    act: :drawing,
    headline: if drawing.is_full() {
      "That's all the glass there is"
    } else {
      "Draw in molten glass"
    },
    advice: "A line becomes a rod, or is filled in if it ends where it began. Slender shapes flex the most.",
    is_mirrored: drawing.is_mirrored,
    can_cool: drawing.can_cool(),
  }
}

fn of_inquest(world: World) -> Status {
  first = world.glass.damage.origin() else panic("a glass only shatters once a bond has failed")
  Status {
    act: :mended,
    headline: "The first crack began {scratch_text(first)}, on {note_text(world.glass.last_pitch)}",
    advice: "The marked bond was stretched by {percent(first.strain)}, and could bear {percent(first.strength)}.",
    traced: world.replay.front.to_int_clamped(),
    break_count: world.glass.damage.breaks.size,
  }
}

// It rounds up, so that a strain that's only just past a strength doesn't read as equal to it.
fn percent(strain: Int) -> Text { "{(F64(strain.ceil_div(100)) / 100.0).to_fixed(2)}%" }

// Whether the first crack began at a scratch.
pub fn scratch_text(first: Break) -> Str {
  if first.strength < full_strength { "at a scratch" } else { "in unscratched glass" }
}

pub fn note_text(note: F32) -> Text { "{pitch.name(note)} · {pitch.hertz(note)} Hz" }

fn of_hunt(world: World) -> Status {
  (found, piece, sung) = (world.survey.found(), world.glass.piece, world.singer.voice.pitch)
  advice = match world.tool {
    :voice if world.is_resting => "Or slide to a note, and press the stage."
    :voice => advice_for(world.survey.answer_to(sung), sung, piece.load_at(sung))
    :scratcher =>
      "Drag across the glass to weaken it. A scratch does most where the colors were brightest."
    :putty => "Press putty onto the glass. Its weight lowers the notes that swing that part."
  }

  Status {
    tool: world.tool,
    headline: "{note_text(sung)} · {found.size} of {world.survey.notes.size} notes found",
    advice: if world.is_resting {
      "She's resting. Press Sing to start her. {advice}"
    } else {
      advice
    },
    labels: labels_for(found),
    can_polish: piece.nicks.size + piece.dabs.size > 0,
  }
}

// `load` is what singing out would put on the glass, at just the pitch that's sung.
fn advice_for(answer: Note?, sung: F32, load: F32) -> Str {
  note = answer else return "This glass has no note in her range. Try another shape."
  off = note.pitch - sung
  if off.abs() > 3 {
    return "Slide left and right to change her pitch, and watch for the glass to answer."
  }

  if off.abs() > 0.4 or load <= 1 < note.load {
    return if off > 0 {
      "It's trembling. Try a little higher."
    } else {
      "It's trembling. Try a little lower."
    }
  }

  if load > 1 {
    return "This is a note that breaks it. Press and hold, and she'll sing out."
  }

  "It rings, but it can bear this note. Hunt on, or give it a scratch."
}

// Where two labels would overlap, only the stronger note gets one.
fn labels_for(found: [Note]) -> List<Label> {
  var kept = List<Note>()
  for note in found.sorted_by(it => -it.load) {
    if kept.all(other => (other.pitch - note.pitch).abs() > 2.5) { kept.push(note) }
  }

  kept.map(note => {
    Label {
      name: pitch.name(note.pitch),
      percent: F64(pitch.share_of(note.pitch)) * 100.0,
      breaks_it: note.load > 1,
    }
  })
}
