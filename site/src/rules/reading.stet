// How a phrase is heard. That depends on nothing but the phrase and the one that it answers.
import ./phrase { Phrase, same_intervals }

pub type Reading = question | protest | plea | joke | imitation

// What a listener noticed about a phrase. The page shows it as the reason for the reading.
pub table Feature | reading: Reading | reason: Str {
  copies          | :imitation       | "it follows his rises and falls"
  wiggles         | :joke            | "it's a quick wiggle"
  wails           | :plea            | "it's a long, wavering wail"
  rises           | :question        | "it ends on the way up"
  snaps           | :protest         | "it's short and sharp"
  lingers         | :plea            | "it's slow, and doesn't lift at the end"
}

const least_swings_in_a_winding_line = 3
const least_swings_in_a_wiggle = 4
const longest_wiggle_millis = 2500
const longest_snap_millis = 900

// The claims are README.md's list. They spell out its numbers, so that they judge the constants
// too.
pub fn feature_of(said: Phrase, answering: Phrase) -> Feature {
  spec outline = said.swings()
  spec is_copy = imitates(said, answering)
  spec wavers = not is_copy and outline.size >= 4
  spec is_plain = not is_copy and outline.size < 4
  spec ends_up = outline.size > 0 and outline[outline.size - 1] > 0
  claim if is_copy { result == :copies and result.reading == :imitation }
  claim if wavers and said.millis <= 2500 { result == :wiggles and result.reading == :joke }
  claim if wavers and said.millis > 2500 { result == :wails and result.reading == :plea }
  claim if is_plain and ends_up { result == :rises and result.reading == :question }
  claim if is_plain and not ends_up and said.millis <= 900 {
    result == :snaps and result.reading == :protest
  }

  claim if is_plain and not ends_up and said.millis > 900 {
    result == :lingers and result.reading == :plea
  }

  swings = said.swings()
  if are_alike(swings, answering.swings()) and keeps_pace(swings.size, said, answering) {
    return :copies
  }

  feature_alone(said)
}

// How a phrase would be heard if it weren't a copy.
pub fn feature_alone(said: Phrase) -> Feature {
  swings = said.swings()
  if swings.size >= least_swings_in_a_wiggle {
    return if said.millis <= longest_wiggle_millis { :wiggles } else { :wails }
  }

  if swings.last() is some(last) and last > 0 { return :rises }
  if is_quick(said) { :snaps } else { :lingers }
}

spec fn imitates(said: Phrase, answering: Phrase) -> Bool {
  (mine, his) = (said.swings(), answering.swings())
  is_in_time = if mine.size >= 3 {
    3 * said.millis >= answering.millis
  } else {
    (said.millis <= 900) == (answering.millis <= 900)
  }

  is_in_time and mine.size == his.size and every i in 0..mine.size {
    (mine[i] > 0) == (his[i] > 0) and his[i].abs() <= 2 * mine[i].abs() <= 4 * his[i].abs()
  }
}

// A winding line takes time to trace, so its copy may be as slow as it likes. But a plain fall has
// only its speed to go by, and a sigh mustn't be taken for a copy of a snap.
fn keeps_pace(swing_count: Int, said: Phrase, answering: Phrase) -> Bool {
  if swing_count >= least_swings_in_a_winding_line { return said.millis * 3 >= answering.millis }
  is_quick(said) == is_quick(answering)
}

fn is_quick(said: Phrase) -> Bool { said.millis <= longest_snap_millis }

fn are_alike(mine: [Int], his: [Int]) -> Bool {
  if mine.size != his.size { return false }
  for i, swing in mine {
    if not is_near(swing, his[i]) { return false }
  }

  true
}

// Two swings are near if they go the same way, and neither is more than twice the other.
fn is_near(a: Int, b: Int) -> Bool {
  (a > 0) == (b > 0) and a.abs() <= 2 * b.abs() and b.abs() <= 2 * a.abs()
}

// The same curve is read the same way, however high or low either player puts it.
pub proof fn only_shape_and_timing_count(a: Phrase, b: Phrase, before_a: Phrase, before_b: Phrase) {
  require same_intervals(a, b) and a.millis == b.millis
  require same_intervals(before_a, before_b) and before_a.millis == before_b.millis
  claim feature_of(a, before_a) == feature_of(b, before_b)
}

// Someone who plays his phrase back exactly is never told that it was something else.
pub proof fn a_true_copy_is_an_imitation(said: Phrase, answering: Phrase) {
  require same_intervals(said, answering) and said.millis >= answering.millis
  require said.millis == answering.millis or answering.swings().size >= 3
  claim feature_of(said, answering).reading == :imitation
}
