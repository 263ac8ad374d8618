// A phrase is one wordless remark: a line of pitches, and the time that it takes to play.

pub const top_pitch = 24
pub const note_count = 25
pub const shortest_millis = 100
pub const breath_millis = 4000

// A smaller rise or fall than this is taken for an unsteady hand.
const least_swing = 3

// Semitones above the bottom of an instrument's range, which is two octaves wide.
pub type Pitch = Int where 0 <= it <= top_pitch
pub type Millis = Int where shortest_millis <= it <= breath_millis

// The notes are evenly spaced, and the instrument slides from each to the next.
pub data Phrase { notes: List<Pitch>, millis: Millis } where notes.size == note_count

// Makes a phrase that slides through evenly spaced pitches.
pub fn through(pitches: [Pitch], millis: Millis) -> Phrase {
  require pitches.size >= 2

  notes: List<Pitch> = List.filled_by(note_count, i => {
    place = F64(i * (pitches.size - 1)) / F64(note_count - 1)
    leg = place.floor().to_int_clamped(0, pitches.size - 2)
    rise = F64(pitches[leg + 1] - pitches[leg])
    nearest_pitch(F64(pitches[leg]) + rise * (place - F64(leg)))
  })

  Phrase { notes, millis }
}

pub fn nearest_pitch(pitch: F64) -> Pitch { pitch.round().to_int_clamped(0, top_pitch) }

// The pitch at a share of the way through, from 0 to 1. It slides smoothly, as a player's lips
// would, along a cubic that passes through every note and never overshoots one.
pub fn Phrase.pitch_at(self, share: F64) -> F64 {
  place = share.clamp(0.0, 1.0) * F64(note_count - 1)
  index = place.floor().to_int_clamped(0, note_count - 1)
  past = place - F64(index)
  left = 1.0 - past
  leaving = @note_near(index) * (1.0 + 2.0 * past) + @slope_at(index) * past
  arriving = @note_near(index + 1) * (1.0 + 2.0 * left) - @slope_at(index + 1) * left
  leaving * left.powi(2) + arriving * past.powi(2)
}

// The slide is level where it turns, and otherwise favors the smaller interval beside the note.
fn Phrase.slope_at(self, index: Int) -> F64 {
  before = @note_near(index) - @note_near(index - 1)
  after = @note_near(index + 1) - @note_near(index)
  if before * after > 0.0 { 2.0 * before * after / (before + after) } else { 0.0 }
}

fn Phrase.note_near(self, index: Int) -> F64 { F64(@notes[index.clamp(0, note_count - 1)]) }

// The semitones from each note to the next.
pub fn Phrase.intervals(self) -> List<Int> {
  claim result.size == note_count - 1
  claim every i, interval in result { @notes[i] + interval == @notes[i + 1] }

  List.filled_by(note_count - 1, i => @notes[i + 1] - @notes[i])
}

pub spec fn same_intervals(a: Phrase, b: Phrase) -> Bool {
  every i in 1..note_count { a.notes[i] - a.notes[i - 1] == b.notes[i] - b.notes[i - 1] }
}

// Moves the whole phrase up or down. If it wouldn't fit in the range, the whole phrase moves less
// far, since clipping a single note would change its intervals.
pub fn Phrase.transposed(self, semitones: Int) -> Phrase {
  claim same_intervals(result, self) and result.millis == @millis

  lowest = @notes.min() else panic("a phrase has notes")
  highest = @notes.max() else panic("a phrase has notes")
  shift = semitones.clamp(-lowest, top_pitch - highest)
  Phrase { notes: @notes.map(note => Pitch(note + shift)), millis: @millis }
}

// The outline that a listener hears: each rise and fall in semitones, such as [7, -4, 9].
pub fn Phrase.swings(self) -> List<Int> { swings_of(@intervals()) }

fn swings_of(intervals: [Int]) -> List<Int> {
  corners = corners_of(intervals)
  var swings = List<Int>()
  for i in 1..corners.size { swings.push(corners[i].pitch - corners[i - 1].pitch) }
  swings
}

// A point of a line, after `index` intervals that add up to `pitch`.
pub data Point { index: Int = 0, pitch: Int = 0 }

// The points where the first swing begins, and where each one ends.
pub fn corners_of(intervals: [Int]) -> List<Point> {
  var corners = List<Point>(), here = Point {}, is_rising = false

  // These are the extremes since the latest corner.
  var lowest = here, highest = here
  for i, interval in intervals {
    here = Point { index: i + 1, pitch: here.pitch + interval }
    if here.pitch < lowest.pitch { lowest = here }
    if here.pitch > highest.pitch { highest = here }
    farthest = if is_rising { highest } else { lowest }
    if not corners.is_empty() and here.pitch == farthest.pitch {
      corners[corners.size - 1] = here
    } else if highest.pitch - lowest.pitch >= least_swing {
      is_rising = here == highest
      if corners.is_empty() {
        corners.push(if is_rising { lowest } else { highest })
      }

      corners.push(here)
    } else {
      continue
    }

    (lowest, highest) = (here, here)
  }

  corners
}
