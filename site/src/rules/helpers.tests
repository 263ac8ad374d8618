import ./examples { example_of }
import ./phrase { Millis, Pitch, through }
import ./quarrel { Quarrel, Remark }
import ./reading { Reading }
import ./topics { Topic }

// Plays a ready-made phrase of each of these kinds in turn.
pub fn played(topic: Topic, readings: [Reading]) -> Quarrel {
  var so_far = Quarrel(topic)
  for wanted in readings { so_far.say(Remark { phrase: example_of(wanted, so_far) }) }
  so_far
}

// Lines drawn at random seldom imitate him or last long, so a game mixes in ready-made ones.
pub type Line = ready_made(Reading) | drawn([Pitch; 6], Millis)
pub data Move { line: Line, cuts_in: Bool }

pub fn Move.remark_in(self, so_far: Quarrel) -> Remark {
  said = match @line {
    :ready_made(wanted) => example_of(wanted, so_far)
    :drawn(pitches, millis) => through(pitches, millis)
  }

  Remark { phrase: said, cuts_in: @cuts_in }
}
