import ./examples { example_of }
import ./quarrel { Quarrel, Remark }
import ./reading { Reading }
import ./topics { Topic }

// Plays a ready-made phrase of each of these kinds in turn.
pub fn played(topic: Topic, readings: [Reading]) -> Quarrel {
  var so_far = Quarrel(topic)
  for wanted in readings { so_far.say(Remark { phrase: example_of(wanted, so_far) }) }
  so_far
}
