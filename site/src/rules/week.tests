import ./baggage { Baggage, Grudge }
import ./examples { example_of }
import ./feelings { Feelings, Sense }
import ./helpers { button, good_week, way_to_a_duet, week_of }
import ./phrase { through }
import ./quarrel { Ending, Hearing }

fn levels(felt: Feelings) -> Text { "{felt.temper} {felt.hurt} {felt.warmth}" }

// His feelings, sore subjects and worn tones, what he has just thrown back, and any ending.
fn state(week: Week) -> Text {
  night = week.tonight()
  var parts: List<Text> = [levels(night.feelings())]
  parts += night.oldest_sores_first().map(sore => sore.title())
  parts += night.baggage.worn.map(tone => "{tone.name} worn")
  if night.raised_sore() is some(sore) { parts.push("throws {sore.title()}") }
  if night.ending is some(ending) { parts.push(ending.name) }
  parts.join(", ")
}

fn after(presses: Str) -> Text { state(week_of(presses)) }

test "in a good week, what won him over wears out, and a third tone frees the oldest" {
  expect after("") == "4 2 0"
  expect after("QIJPIQ ") == "1 7 2, question worn"
  expect after("QIJPIQ IIJIP ") == "8 1 2, question worn, sympathy worn"
  expect after("QIJPIQ IIJIP P").starts_with("7 1 3")
    and after("QIJPIQ IIJIP PQ").starts_with("4 2 3")
  expect after("QIJPIQ IIJIP PQPJPJ ") == "7 7 2, sympathy worn, plea worn"
  expect after("QIJPIQ IIJIP PQPJPJ QIIQ") == "1 5 4, no. 1, sympathy worn, plea worn, throws no. 1"
  expect after("QIJPIQ IIJIP PQPJPJ QIIQI") == "1 3 5, sympathy worn, plea worn"
  expect week_of(good_week).nights.all(night => night.ending == :duet)
}

test "three duets renew the lease, but only once Friday is over" {
  expect week_of(good_week).outcome() == :renews_the_lease
  expect week_of("QIJPIQ IIJIP PQPJPJ XX").outcome() is none
  expect after("QIJPIQ IIJIP PQPJPJ XXX").ends_with("slam")
  expect week_of("QIJPIQ IIJIP PQPJPJ XXX").outcome() == :renews_the_lease
  expect after("QIJPIQ IIJIP XX ").starts_with("9 7 0")
  expect after("QIJPIQ IIJIP XX XX").ends_with("slam")
  expect week_of("QIJPIQ IIJIP XX XX").outcome() == :moves_in_with_the_tuba
}

test "there's no next night until this one has ended, or after Friday" {
  expect week_of("QI ") == week_of("QI") and week_of("{good_week} ") == week_of(good_week)
}

test "only a duet wears a tone out" {
  expect after("QIJJPJ II") == "1 3 5, joke worn" and after("QIJJPJ IIJ") == "0 3 5, joke worn"
  expect after("QIJJPJ IIJJPJJJJJJJ") == "0 2 8, joke worn, sulk"
  expect after("QIJJPJ IIJJPJJJJJJJ ") == "8 3 0, joke worn"
}

test "a drawn line comes back on a later night, and a grudge that isn't mended blocks the duet" {
  var week = Week()
  week.say(Remark { phrase: through([22, 4], 500) })
  for press in "XXX".chars {
    week.say(Remark { phrase: example_of(button(press), week.tonight()) })
  }

  expect state(week) == "12 2 0, no. 1, no. 2, no. 3, no. 4, slam"
  week.begin_next_night()
  var states: List<Text> = [state(week)]
  for press in "IPIJJJJJJJJJ".chars {
    week.say(Remark { phrase: example_of(button(press), week.tonight()) })
    states.push(state(week))
  }

  expect states[0] == "3 7 0, Tuesday's no. 1, Tuesday's no. 2"
  expect states[2] == "3 4 3, Tuesday's no. 1, Tuesday's no. 2, throws Tuesday's no. 1"
  expect week.tonight().turns[1].reply == through([19, 1], 500)
  expect states[4].ends_with(", Tuesday's no. 2, throws Tuesday's no. 2")
  expect states[12] == "0 2 12, Tuesday's no. 2, sulk"
  week.begin_next_night()
  expect state(week) == "8 3 0, Tuesday's no. 2"
}

test "he keeps the two oldest sore subjects of the week, unless they're mended" {
  expect after("XXXX JJ").ends_with("Tuesday's no. 1, Tuesday's no. 2, no. 1, no. 2, sulk")
  expect after("XXXX JJ ") == "8 3 0, Tuesday's no. 1, Tuesday's no. 2"
  mended = week_of("XXXX IIPIPJ").tonight()
  expect mended.turns.map(turn => turn.mends?.title() else "")
    == ["", "", "Tuesday's no. 1", "", "Tuesday's no. 2", ""]
  expect mended.turns.all(turn => turn.recalls != :turn(0)) and mended.ending == :duet
  expect after("XXXX IIPIPJ ") == "8 1 2, sympathy worn"
}

test "grudges from different nights are kept in the order that they were said" {
  expect after("XXXX IIPXXXXX ") == "10 1 0, Tuesday's no. 2, Wednesday's no. 4"
}

// Each button is heard as its label says, whatever he has played, so a grudge's notes don't matter.
// Nor does the order of the worn tones. That leaves these starts, some of which no week gets to.
test "however a night starts, the buttons alone can reach a duet" {
  set_time_limit(120s)
  night = each(Night.all)
  last_night = each(Ending.all)
  tones: List<Sense> = [:question, :plea, :joke, :sympathy]
  var wears: List<List<Sense>> = [[]]
  for i, tone in tones {
    wears.push([tone])
    for other in tones[..i] { wears.push([other, tone]) }
  }

  heard = Hearing { feature: :lingers, sense: :plea }
  for worn in wears {
    for count in 0..=(if last_night == :duet { 0 } else { 2 }) {
      grudges: List<Grudge> = List.filled_by(count, turn => Grudge {
        night: :tuesday,
        turn,
        phrase: through([19, 7], 1800),
        heard,
      })

      expect way_to_a_duet(Quarrel(night.topic, baggage: Baggage { last_night, grudges, worn }))
        is not none
    }
  }
}
