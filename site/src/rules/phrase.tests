import ./helpers { plain_swings }

// Makes a phrase of any shape from a test's generated pitches.
fn any_phrase(pitches: [Pitch], millis: Millis) -> Phrase {
  through(if pitches.size < 2 { [12, 12] } else { pitches }, millis)
}

expect through([0, 24], 500).notes == List.filled_by(25, i => i)
expect through([5, 12, 8, 17], 500).swings() == [7, -4, 9]
expect through([0, 24], 500).pitch_at(0.4).is_near(9.6, 0.001)

test "an unsteady hand makes no swings of its own" {
  expect through([10, 12, 10, 12, 10], 500).swings() == []
  expect through([2, 10, 8, 16, 14], 500).swings() == [14]
  expect through([10, 12, 4], 500).swings() == [-8]
  expect through([2, 10, 7], 500).swings() == [8, -3]
}

test "a phrase moves as far as it's asked to, or as far as it fits" {
  arch = through([4, 20, 8], 500)
  expect arch.transposed(3) == through([7, 23, 11], 500)
  expect arch.transposed(9) == through([8, 24, 12], 500)
  expect arch.transposed(-9) == through([0, 16, 4], 500)
}

test "swings go up and down by turns" (pitches: List<Pitch>) {
  swings = any_phrase(pitches, 500).swings()
  expect swings.all(swing => 3 <= swing.abs() <= 24)
  for i in 1..swings.size { expect swings[i - 1] * swings[i] < 0 }
}

test "a leaping line has the swings that a plain search finds" (notes: [Pitch; 25]) {
  expect through(notes, 500).swings() == plain_swings(notes)
}

test "so has every line of five small steps, wherever in the phrase they come" {
  for code in 0..7.pow(5) {
    var notes: List<Pitch> = List.filled(1 + code % 20, 12)
    for place in 0..5 {
      step = code / 7.pow(place) % 7 - 3
      notes.push((notes[notes.size - 1] + step).clamp(0, 24))
    }

    notes.grow_by(25 - notes.size, notes[notes.size - 1])
    expect Phrase { notes, millis: 500 }.swings() == plain_swings(notes)
  }
}

test "a slide goes steadily from each note to the next, and no farther" (notes: [Pitch; 25]) {
  said = through(notes, 500)
  for i, interval in said.intervals() {
    pitches = List.filled_by(11, tenth => said.pitch_at(F64(10 * i + tenth) / 240.0))
    steps = List.filled_by(10, tenth => (pitches[tenth + 1] - pitches[tenth]).abs())
    size = F64(interval.abs())
    expect steps.sum().is_near(size, 0.001) and steps.all(step => step <= size / 4.0 + 0.001)
  }
}
