import ../rules/advice { advice_on }
import ../rules/helpers { Move, dragged_out }
import ../rules/phrase { through }
import ../rules/quarrel { Quarrel, Remark }
import ../rules/reading { Reading }
import ../rules/topics { Topic }

// What someone would draw who took these words as they stand, and knew nothing of the switch. Each
// line has its shape, and the milliseconds that they'd spend on it.
fn lines_asked_for(words: Str, his: Phrase) -> List<(Phrase, Int)> {
  seconds = words.cut_text("over ").1?.cut(' ').0.to_float() else 0.9
  slow = (seconds * 1000.0).round().to_int_clamped() + 1
  plea = through(if words.contains("rise") { [10, 19, 8] } else { [18, 6] }, 1000)
  var lines: List<(Phrase, Int)> = [(plea, slow), (plea, 2 * slow)]
  if words.contains("or copy him") {
    lines.push((his, his.millis * (if words.contains("half his speed") { 2 } else { 1 })))
  }

  lines
}

test "doing just what the advice says mends any throwback, at either pace" (
  topic: Topic,
  moves: [Move; 8],
  pace: Pace,
) {
  var so_far = Quarrel(topic)
  for made in moves {
    so_far.say(made.remark_in(so_far))
    told = how_to_mend(advice_on(so_far) else continue, pace)
    for (shape, millis) in lines_asked_for(told, so_far.his_phrase()) {
      var next = copy so_far
      next.say(Remark { phrase: Phrase { ..shape, millis: pace.phrase_millis(millis) } })
      expect next.turns.last()?.mends == so_far.raised_sore()
    }
  }
}

test "any late ending's words agree with the gauges and the sore subjects" (
  topic: Topic,
  kinds: [Reading; 12],
) {
  whole = dragged_out(topic, kinds)
  ending = whole.ending else panic("it's over by midnight")
  is_midnight = ending == :sulk and whole.feelings().hurt < 12
  shortfall = 12 - whole.feelings().warmth
  told = story_of(ending, whole).replace(",", "")
  for i in 0..12 {
    expect told.contains("no. {i + 1} ") == (is_midnight and whole.sores.has(:turn(i)))
  }

  expect told.contains("warmth") == (is_midnight and shortfall > 0)
  expect told.contains("warmth") == told.contains("warmth was {shortfall} short")
  expect (told.contains("warmth") or told.contains("still sore")) == is_midnight
  expect told.starts_with("That hurt too much.") == (ending == :sulk and not is_midnight)
}
