import ./baggage { Baggage }
import ./examples { example_of }
import ./phrase { Millis, Pitch, through }
import ./quarrel { Quarrel, Remark }
import ./reading { Reading }
import ./topics { Topic }
import ./week { Week }

// Plays a ready-made phrase of each of these kinds in turn.
pub fn played(topic: Topic, readings: [Reading], baggage: Baggage = Baggage {}) -> Quarrel {
  var so_far = Quarrel(topic, baggage: baggage)
  for wanted in readings { so_far.say(Remark { phrase: example_of(wanted, so_far) }) }
  so_far
}

// Plays as `played` does, but a reply that would end the quarrel before midnight is swapped for one
// that doesn't, if there's any.
pub fn dragged_out(topic: Topic, readings: [Reading; 12]) -> Quarrel {
  var kept = List<Reading>()
  for wanted in readings {
    choices: List<Reading> = [wanted, :plea, :question, :imitation]
    kept.push(choices.first_where(kind => played(topic, kept + [kind]).ending is none) else wanted)
  }

  played(topic, kept)
}

// Plays a week with the buttons, which go by their first letters, except that X is Protest. A space
// is "Next night".
pub fn week_of(presses: Str) -> Week {
  var week = Week()
  for press in presses.chars {
    if press == ' ' {
      week.begin_next_night()
    } else {
      week.say(Remark { phrase: example_of(button(press), week.tonight()) })
    }
  }

  week
}

pub table button(letter: Char) -> Reading {
  'Q'  => :question
  'X'  => :protest
  'P'  => :plea
  'J'  => :joke
  else => :imitation
}

// Four duets.
pub const good_week = "QIJPIQ IIJIP PQPJPJ QIIQIJQJ"

// Lines drawn at random seldom imitate him or last long, so a game mixes in ready-made ones.
pub type Line = ready_made(Reading) | drawn([Pitch; 6], Millis)
pub data Move { line: Line, cuts_in: Bool }

pub fn Move.remark_in(self, so_far: Quarrel) -> Remark {
  said = match @line {
    :ready_made(wanted) => example_of(wanted, so_far)
    :drawn(pitches, millis) => through(pitches, millis)
  }

  Remark { phrase: said, cuts_in: @cuts_in }
}

// Finds the outline another way: from each corner, it looks ahead for the farthest note that the
// line reaches before it comes back by three semitones.
pub fn plain_swings(notes: [Pitch]) -> List<Int> {
  var next = 1
  while next < notes.size and notes[..next].all(note => (notes[next] - note).abs() < 3) {
    next += 1
  }

  if next == notes.size { return [] }
  var corner = notes[..next].max_by(note => (notes[next] - note).abs()) else panic("no notes")
  var direction = if notes[next] > corner { 1 } else { -1 }
  var found = List<Int>()
  while next < notes.size {
    var farthest = notes[next]
    while next < notes.size and (farthest - notes[next]) * direction < 3 {
      if (notes[next] - farthest) * direction > 0 { farthest = notes[next] }
      next += 1
    }

    found.push(farthest - corner)
    corner = farthest
    direction = -direction
  }

  found
}

// A week that's played with these moves, and then with pleas until each night is over. A night that
// `makes_up` is played to a duet instead, since random moves seldom get to one.
pub data Evening { moves: [Move; 5], makes_up: Bool }

// The week as it stands at the start, after each reply, and as each later night begins.
pub fn stages_of(evenings: [Evening; 4]) -> List<Week> {
  var week = Week(), stages = List<Week>()
  for evening in evenings {
    week.begin_next_night()
    stages.push(week)
    moves: List<Move> = if evening.makes_up {
      way_to_a_duet(week.tonight()) else panic("there's no way to a duet")
    } else {
      evening.moves
    }

    while week.tonight().ending is none {
      made = moves.get(week.tonight().turns.size)
        else Move { line: :ready_made(:plea), cuts_in: false }
      week.say(made.remark_in(week.tonight()))
      stages.push(week)
    }
  }

  stages
}

// Searches with the buttons alone, and widens the search until it finds a way or gives up.
pub fn way_to_a_duet(start: Quarrel) -> List<Move>? {
  for width in [2, 20, 200] {
    var hopefuls: List<Quarrel> = [start]
    while not hopefuls.is_empty() {
      var next = List<Quarrel>()
      for so_far in hopefuls {
        for kind in Reading.all {
          var longer = copy so_far
          longer.say(Remark { phrase: example_of(kind, so_far) })
          if longer.ending == :duet {
            return longer.turns.map(turn => Move {
              line: :ready_made(turn.heard.feature.reading),
              cuts_in: false,
            })
          }

          if longer.ending is none { next.push(longer) }
        }
      }

      next.sort_by(distance_from_a_duet)
      next.truncate(width)
      hopefuls = next
    }
  }

  none
}

fn distance_from_a_duet(so_far: Quarrel) -> Int {
  felt = so_far.feelings()
  max(felt.temper, felt.hurt) + so_far.sores.size - 2 * felt.warmth
}
