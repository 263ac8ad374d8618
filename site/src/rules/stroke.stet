// Turns the line that someone draws into a phrase.
import ./pace { Pace }
import ./phrase { Phrase, Pitch, corners_of, nearest_pitch, note_count, top_pitch }

// Going up or down counts for a little of a line's length, so that a vertical line has a shape too.
const weight_of_a_semitone = 0.001

// A pointer often lands halfway between two semitones, or two notes. This settles the tie, which
// would otherwise be left to a float's last digit.
const tie_breaker = 0.000000001

// `across` runs from 0 at the left of the stave to 1 at its right.
pub data Dot { across: F64, pitch: F64 }

pub type Stroke { pub readonly dots: List<Dot> } where dots.size >= 1

pub fn Stroke.new(first: Dot) -> Stroke { Stroke { dots: [on_the_stave(first)] } }

pub fn Stroke.add(edit self, dot: Dot) { @dots.push(on_the_stave(dot)) }

pub fn Stroke.tip(self) -> Dot { @dots[@dots.size - 1] }

// A stray click isn't a line, even if the hand slips a little.
pub fn Stroke.is_a_line(self) -> Bool {
  first = @dots[0]
  @dots.any(
    dot => (dot.across - first.across).abs() >= 0.02 or (dot.pitch - first.pitch).abs() >= 2.0
  )
}

fn on_the_stave(dot: Dot) -> Dot {
  Dot { across: dot.across.clamp(0.0, 1.0), pitch: dot.pitch.clamp(0.0, F64(top_pitch)) }
}

// The notes are spaced along the line and not by the clock. So a phrase looks like what was drawn,
// and a hand that hesitates changes only how long it is. They're rounded from the line's lowest
// point, so that its height on the stave can't change an interval.
pub fn Stroke.as_phrase(self, millis: F64, pace: Pace = :usual) -> Phrase {
  claim result.millis == pace.phrase_millis(millis.round().to_int_clamped())

  distances = @distances()
  bottom = @dots.map(dot => dot.pitch).min() else panic("a line has a dot")
  corners = @corners(bottom).map(index => distances[index])
  places = places_for_notes(corners, distances[distances.size - 1])
  shape = Phrase {
    notes: places.map(place => semitones_above(bottom, @pitch_at(place, distances))),
    millis: pace.phrase_millis(millis.round().to_int_clamped()),
  }

  shape.transposed(nearest_pitch(bottom))
}

// Neither the pace nor the time that a line takes can change a note of it.
pub proof fn pace_changes_no_note(line: Stroke, millis: F64, other_millis: F64) {
  claim line.as_phrase(millis, pace: :more_time).notes == line.as_phrase(other_millis).notes
}

fn semitones_above(bottom: F64, pitch: F64) -> Pitch { nearest_pitch(pitch - bottom + tie_breaker) }

// Which dots, apart from its two ends, are the line's corners. A phrase has only so many notes, so
// a long scribble loses its last ones.
fn Stroke.corners(self, bottom: F64) -> List<Int> {
  heights = @dots.map(dot => semitones_above(bottom, dot.pitch))
  intervals: List<Int> = List.filled_by(heights.size - 1, i => heights[i + 1] - heights[i])
  var inner = corners_of(intervals).map(corner => corner.index)
  inner.retain(index => 0 < index < intervals.size)
  inner.truncate(note_count - 2)
  inner
}

// How far along the line each note is. They're as evenly spaced as they can be with one on every
// corner, since a corner that fell between two notes would be cut off.
fn places_for_notes(corners: [F64], length: F64) -> List<F64> {
  last_note = note_count - 1
  var places: List<F64> = [0.0]
  for i, corner in corners {
    nearest = (corner / length * F64(last_note) + tie_breaker).round()
    note = nearest.to_int_clamped(places.size, last_note - (corners.size - i))
    spread_to(edit places, note, corner)
  }

  spread_to(edit places, last_note, length)
  places
}

// Adds evenly spaced places, so that this note comes at `end`.
fn spread_to(edit places: List<F64>, note: Int, end: F64) {
  latest = places.size - 1
  (start, steps) = (places[latest], note - latest)
  for step in 1..=steps { places.push(start + (end - start) * F64(step) / F64(steps)) }
}

// How far along the line each dot is.
fn Stroke.distances(self) -> List<F64> {
  var distances: List<F64> = [0.0]
  for i in 1..@dots.size {
    (from, to) = (@dots[i - 1], @dots[i])
    step = (to.across - from.across).abs() + (to.pitch - from.pitch).abs() * weight_of_a_semitone
    distances.push(distances[i - 1] + step)
  }

  distances
}

fn Stroke.pitch_at(self, distance: F64, distances: [F64]) -> F64 {
  next = distances.find_where(reached => reached >= distance) else return @tip().pitch
  if next == 0 { return @dots[0].pitch }
  share = (distance - distances[next - 1]) / (distances[next] - distances[next - 1])
  @dots[next - 1].pitch + (@dots[next].pitch - @dots[next - 1].pitch) * share
}
