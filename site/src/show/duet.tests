import ../rules/helpers { played }
import ../rules/phrase { through }
import ../rules/reading { Reading }
import ./scenes { scenes_of }

test "a bar of the melody follows the line that was drawn" {
  notes = melody(through([4, 20], 900), chords[0], 0).map(one => Int(one.shape.notes[0]))
  expect notes[0] == 4 and notes[1] is 7 | 9 and notes[2..] == [12, 16, 19]
}

test "they're in harmony on every beat, whatever was said" (kinds: List<Reading>) {
  parts = compose(played(:solo, kinds).turns, 0)
  for low in parts.filter(one => one.player == :trombone) {
    high = parts.first_where(one => one.player == :trumpet and one.start == low.start)
      else panic("the trumpet missed a beat")
    expect (high.shape.notes[0] - low.shape.notes[0]).floor_mod(12) is 0 | 3 | 4 | 5 | 7 | 8 | 9
  }
}

test "the duet's bars are the last six turns of the quarrel, in order" {
  whole = played(:solo, [:imitation, :plea, :imitation, :joke, :question, :joke, :plea])
  expect whole.ending == :duet
  parts = scenes_of(whole)[15].parts
  expect parts.size == 6 * 8 + 2
  for bar, turn in whole.turns[1..] {
    start = 1100 + 1530 * bar
    expect parts[8 * bar..8 * bar + 8]
      == melody(turn.remark.phrase, chords[bar], start) + bass(turn.reply, chords[bar], start)
  }
}
