import ./baggage { Baggage }
import ./examples { example_of }
import ./phrase { Millis, Pitch, through }
import ./quarrel { Quarrel, Remark }
import ./reading { Reading }
import ./topics { Topic }

// Plays a ready-made phrase of each of these kinds in turn.
pub fn played(topic: Topic, readings: [Reading], baggage: Baggage = Baggage {}) -> Quarrel {
  var so_far = Quarrel(topic, baggage: baggage)
  for wanted in readings { so_far.say(Remark { phrase: example_of(wanted, so_far) }) }
  so_far
}

// The same, but a reply that would end it before midnight is swapped for one that doesn't, if any.
pub fn dragged_out(topic: Topic, readings: [Reading; 12]) -> Quarrel {
  var kept = List<Reading>()
  for wanted in readings {
    choices: List<Reading> = [wanted, :plea, :question, :imitation]
    kept.push(choices.first_where(kind => played(topic, kept + [kind]).ending is none) else wanted)
  }

  played(topic, kept)
}

// Lines drawn at random seldom imitate him or last long, so a game mixes in ready-made ones.
pub type Line = ready_made(Reading) | drawn([Pitch; 6], Millis)
pub data Move { line: Line, cuts_in: Bool }

pub fn Move.remark_in(self, so_far: Quarrel) -> Remark {
  said = match @line {
    :ready_made(wanted) => example_of(wanted, so_far)
    :drawn(pitches, millis) => through(pitches, millis)
  }

  Remark { phrase: said, cuts_in: @cuts_in }
}

// Finds the outline another way: from each corner, it looks ahead for the farthest note that the
// line reaches before it comes back by three semitones.
pub fn plain_swings(notes: [Pitch]) -> List<Int> {
  var next = 1
  while next < notes.size and notes[..next].all(note => (notes[next] - note).abs() < 3) {
    next += 1
  }

  if next == notes.size { return [] }
  var corner = notes[..next].max_by(note => (notes[next] - note).abs()) else panic("no notes")
  var direction = if notes[next] > corner { 1 } else { -1 }
  var found = List<Int>()
  while next < notes.size {
    var farthest = notes[next]
    while next < notes.size and (farthest - notes[next]) * direction < 3 {
      if (notes[next] - farthest) * direction > 0 { farthest = notes[next] }
      next += 1
    }

    found.push(farthest - corner)
    corner = farthest
    direction = -direction
  }

  found
}
