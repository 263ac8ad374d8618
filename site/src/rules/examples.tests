import ./helpers { played }
import ./phrase { Millis, Pitch }
import ./quarrel { Remark }
import ./topics { Topic }

test "an example is always heard as what it's an example of" (topic: Topic, kinds: List<Reading>) {
  for i, turn in played(topic, kinds).turns { expect turn.heard.feature.reading == kinds[i] }
}

// He throws back the first reply, whatever it was, by the fourth. A button would panic if all of
// its choices resembled that.
fn expect_examples_after_throwing_back(said: Phrase) {
  var so_far = Quarrel(:dishes)
  so_far.say(Remark { phrase: said })
  for _ in 0..3 {
    if so_far.raised_sore() is none { so_far.say(Remark { phrase: example_of(:plea, so_far) }) }
  }

  expect so_far.raised_sore() == :turn(0)
  for kind in Reading.all {
    expect so_far.hear(example_of(kind, so_far)).feature.reading == kind
  }
}

test "every button has a reply to any line that's thrown back" (
  pitches: [Pitch; 9],
  millis: Millis,
) {
  for size in 2..=9 {
    expect_examples_after_throwing_back(through(pitches[..size], millis))
  }
}

test "and to each of the ready-made ones" {
  for kind in Reading.all {
    for choice in choices_for(kind, topics.grievance(:dishes)) {
      expect_examples_after_throwing_back(choice)
    }
  }
}
