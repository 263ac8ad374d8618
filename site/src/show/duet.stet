// Composes the duet. Each bar is one turn of the quarrel, with both phrases bent to fit a chord.
import ../rules/phrase { Millis, Phrase, Pitch, top_pitch }
import ../rules/quarrel { Turn }
import ./part { Part, held_note }

// These are semitones above G, with each chord's root first: G, E minor, C, G, A minor and D.
const chords: List<List<Pitch>> = [
  [0, 4, 7],
  [9, 0, 4],
  [5, 9, 0],
  [0, 4, 7],
  [2, 5, 9],
  [7, 11, 2],
]

const pentatonic: List<Pitch> = [0, 2, 4, 7, 9]

// It's a waltz, and the trumpet swings its first two beats.
const beat_millis = 510
const bar_millis = 3 * beat_millis
const lilt: List<Millis> = [340, 170, 340, 170, 510]

pub fn compose(turns: [Turn], start: Int) -> List<Part> {
  var parts = List<Part>()
  latest = turns[max(turns.size - chords.size, 0)..]
  for bar, turn in latest {
    // A short quarrel skips the first chords, so that it still leads home.
    chord = chords[chords.size - latest.size + bar]
    parts += melody(turn.remark.phrase, chord, start + bar * bar_millis)
    parts += bass(turn.reply, chord, start + bar * bar_millis)
  }

  close = start + latest.size * bar_millis
  parts.push(held_note(:trumpet, close, 12, 2200))
  parts.push(held_note(:trombone, close, 16, 2200))
  parts
}

fn melody(said: Phrase, chord: [Pitch], start: Int) -> List<Part> {
  var parts = List<Part>(), offset = 0
  for i, millis in lilt {
    wanted = said.pitch_at(F64(i) / F64(lilt.size - 1))
    pitch = if offset % beat_millis == 0 {
      nearest(chord, wanted)
    } else {
      nearest(pentatonic, wanted)
    }

    parts.push(held_note(:trumpet, start + offset, pitch, millis))
    offset += millis
  }

  parts
}

fn bass(reply: Phrase, chord: [Pitch], start: Int) -> List<Part> {
  pitches = [chord[0], nearest(chord, reply.pitch_at(0.5)), nearest(chord, reply.pitch_at(1.0))]
  List.filled_by(
    3,
    beat => held_note(:trombone, start + beat * beat_millis, pitches[beat], beat_millis),
  )
}

// The closest pitch that's one of these notes, in any octave.
fn nearest(notes: [Pitch], wanted: F64) -> Pitch {
  var best = notes[0]
  for pitch in 0..=top_pitch {
    is_closer = (F64(pitch) - wanted).abs() < (F64(best) - wanted).abs()
    if is_closer and notes.has(pitch % 12) { best = pitch }
  }

  best
}
