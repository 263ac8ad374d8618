import ../rules/advice { advice_on }
import ../rules/helpers { Move }
import ../rules/phrase { through }
import ../rules/quarrel { Quarrel, Remark }
import ../rules/topics { Topic }

// What someone would draw who took these words as they stand, and knew nothing of the switch. Each
// line has its shape, and the milliseconds that they'd spend on it.
fn lines_asked_for(words: Str, his: Phrase) -> List<(Phrase, Int)> {
  seconds = words.cut_text("over ").1?.cut(' ').0.to_float() else 0.9
  slow = (seconds * 1000.0).round().to_int_clamped() + 1
  plea = through(if words.contains("rise") { [10, 19, 8] } else { [18, 6] }, 1000)
  var lines: List<(Phrase, Int)> = [(plea, slow), (plea, 2 * slow)]
  if words.contains("or copy him") {
    lines.push((his, his.millis * (if words.contains("half his speed") { 2 } else { 1 })))
  }

  lines
}

test "doing just what the advice says mends any throwback, at either pace" (
  topic: Topic,
  moves: [Move; 8],
  pace: Pace,
) {
  var so_far = Quarrel(topic)
  for made in moves {
    so_far.say(made.remark_in(so_far))
    told = how_to_mend(advice_on(so_far) else continue, pace)
    for (shape, millis) in lines_asked_for(told, so_far.his_phrase()) {
      var next = copy so_far
      next.say(Remark { phrase: Phrase { ..shape, millis: pace.phrase_millis(millis) } })
      expect next.turns.last()?.mends == so_far.raised_sore()
    }
  }
}
