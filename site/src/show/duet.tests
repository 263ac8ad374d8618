import ../rules/helpers { played }
import ../rules/phrase { through }
import ../rules/reading { Reading }

test "a bar of the melody follows the line that was drawn" {
  notes = melody(through([4, 20], 900), chords[0], 0).map(one => Int(one.shape.notes[0]))
  expect notes[0] == 4 and notes[1] is 7 | 9 and notes[2..] == [12, 16, 19]
}

test "they're in harmony on every beat, whatever was said" (kinds: List<Reading>) {
  parts = compose(played(:solo, kinds).turns, 0)
  for low in parts.filter(one => one.player == :trombone) {
    high = parts.first_where(one => one.player == :trumpet and one.start == low.start)
      else panic("the trumpet missed a beat")
    expect (high.shape.notes[0] - low.shape.notes[0]).floor_mod(12) is 0 | 3 | 4 | 5 | 7 | 8 | 9
  }
}
