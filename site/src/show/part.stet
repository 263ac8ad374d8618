// How an instrument performs a phrase. The sound and the picture both follow this.
import math { tau }
import ../rules/phrase { Millis, Phrase, Pitch, through }

pub type Player = trumpet | trombone

// `bite` is how brassy it is, from 0 to 1, `vibrato` is in semitones, and `syllables` is how many
// times a second the mute opens.
pub table Manner | bite: F64 | vibrato: F64 | syllables: F64 {
  talking        | 0.5       | 0.08         | 4.0
  snapping       | 0.8       | 0.0          | 5.0
  roaring        | 1.0       | 0.15         | 5.5
  sighing        | 0.25      | 0.2          | 2.0
  sobbing        | 0.3       | 0.55         | 1.6
  laughing       | 0.55      | 0.1          | 7.0
  singing        | 0.45      | 0.16         | 0.0
}

// `start` is in milliseconds from the beginning of the scene.
pub data Part { player: Player, start: Int, shape: Phrase, manner: Manner }

// One instant of playing. The loudness and the mute's openness run from 0 to 1.
pub data Breath { pitch: F64, loudness: F64, openness: F64 }

const attack_millis = 30.0
const release_millis = 60.0
const vibrato_hertz = 5.5

pub fn held_note(player: Player, start: Int, pitch: Pitch, millis: Millis) -> Part {
  Part { player, start, shape: through([pitch, pitch], millis), manner: :singing }
}

pub fn Part.end(self) -> Int { @start + @shape.millis }

pub fn Part.is_sounding(self, millis: F64) -> Bool { F64(@start) <= millis < F64(@end()) }

// How much of it has been played by this time in the scene, from 0 to 1.
pub fn Part.share_played(self, millis: F64) -> F64 {
  ((millis - F64(@start)) / F64(@shape.millis)).clamp(0.0, 1.0)
}

pub fn Part.breath_at(self, share: F64) -> Breath {
  length = F64(@shape.millis)
  millis = share * length
  syllables = max((@manner.syllables * length / 1000.0).round(), 1.0)
  openness = wah(share * syllables)
  envelope = min(millis / attack_millis, (length - millis) / release_millis).clamp(0.0, 1.0)
  waver = @manner.vibrato * share * (tau * vibrato_hertz * millis / 1000.0).sin()
  Breath { pitch: @shape.pitch_at(share) + waver, loudness: envelope * swell(openness), openness }
}

// The trumpet's voice while a line is still being drawn, when nobody knows how long it will be.
pub fn improvised(pitch: F64, millis: F64) -> Breath {
  openness = wah(Manner.talking.syllables * millis / 1000.0)
  Breath { pitch, loudness: swell(openness), openness }
}

// In each syllable the mute opens quickly and closes slowly, which is what makes it say "wah".
fn wah(syllables: F64) -> F64 {
  (1.0 - (tau * syllables.floor_mod(1.0).pow(0.7)).cos()) / 2.0
}

fn swell(openness: F64) -> F64 { 0.45 + 0.55 * openness }
