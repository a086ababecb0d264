// What the hunt has found so far. A glass's notes stay hidden until the singer lingers near them.
import shading { smoothstep }
import ./rules/piece { Piece }
import ./rules/pitch
import ./rules/ringing { Voice, resonance_width }

// There are four to a semitone.
pub const sample_count = 289

// `load` is how hard a full voice on this note loads the weakest bond, which breaks if it's over 1.
pub data Note { pitch: F32, load: F32 }

// `heard` says how well each part of the singer's range is known, from 0 to 1.
pub type Survey { pub readonly notes: List<Note> = [], pub readonly heard: List<F32> }
  claim @heard.size == sample_count

pub fn Survey.new(piece: Piece) -> Survey {
  var survey = Survey { heard: List.filled(sample_count, F32(0)) }
  survey.follow(piece)
  survey
}

// Call this whenever the piece has been worked on.
pub fn Survey.follow(edit self, piece: Piece) {
  @notes = piece.modes.map(mode => Note { pitch: mode.pitch, load: piece.load_at(mode.pitch) })
}

pub fn pitch_of(sample: Int) -> F32 { pitch.at_share(F32(sample) / F32(sample_count - 1)) }

pub fn Survey.listen(edit self, voice: Voice, seconds: F32) {
  for sample in 0..sample_count {
    nearness = smoothstep(2.2, 0.5, (pitch_of(sample) - voice.pitch).abs())
    @heard[sample] = min(@heard[sample] + nearness * voice.loudness * 4 * seconds, 1)
  }
}

pub fn Survey.found(self) -> List<Note> {
  @notes.filter(note => {
    sample = (pitch.share_of(note.pitch) * F32(sample_count - 1)).round()
    @heard[sample.to_int_clamped(0, sample_count - 1)] == 1
  })
}

// Roughly how hard a full voice at some pitch loads the glass, by way of this note.
pub fn Note.load_at(self, sung: F32) -> F32 {
  @load / (1 + ((sung - @pitch) / resonance_width).powi(2)).sqrt()
}

// The note that answers a pitch most strongly.
pub fn Survey.answer_to(self, sung: F32) -> Note? { @notes.max_by(note => note.load_at(sung)) }
