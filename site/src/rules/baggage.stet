// What the trombone brings to a night from the earlier ones. He brings nothing to a single quarrel.
import ./feelings { Sense, Shift }
import ./phrase { Phrase }
import ./quarrel { Ending, Hearing, Quarrel }
import ./topics { Night }

const most_grudges = 2
const most_worn_tones = 2

// A reply from an earlier night that he's still sore about. `turn` counts from 0 in that night.
pub data Grudge { night: Night, turn: Size, phrase: Phrase, heard: Hearing }

// `worn` has the tones that no longer warm him. In both lists the oldest comes first.
pub data Baggage { last_night: Ending? = none, grudges: List<Grudge> = [], worn: List<Sense> = [] }

// What a night's ending adds to the feelings that he starts the next one with.
pub table hangover(last_night: Ending?) -> Shift {
  some(:duet) => Shift { warmth: 2 }
  some(:slam) => Shift { temper: 2 }
  some(:sulk) => Shift { hurt: 2 }
  none        => Shift {}
}

// What he takes from a night that has ended to the next one.
pub fn baggage_after(night: Night, whole: Quarrel) -> Baggage {
  Baggage {
    last_night: whole.ending,
    grudges: grudges_after(night, whole),
    worn: worn_after(whole),
  }
}

// He keeps the oldest of his sore subjects, and sleeps off the rest.
fn grudges_after(night: Night, whole: Quarrel) -> List<Grudge> {
  var kept = whole.oldest_sores_first()
  kept.truncate(most_grudges)
  kept.map(sore => match sore {
    :grudge(grudge) => grudge
    :turn(turn) => Grudge {
      night,
      turn,
      phrase: whole.turns[turn].remark.phrase,
      heard: whole.turns[turn].heard,
    }
  })
}

// What won him over stops working.
fn worn_after(whole: Quarrel) -> List<Sense> {
  var worn = whole.baggage.worn
  if whole.ending == :duet and most_heard_fresh_tone(whole) is some(tone) {
    worn.push(tone)
    if worn.size > most_worn_tones { worn.remove(0) }
  }

  worn
}

// A tie goes to the one that he heard latest.
fn most_heard_fresh_tone(whole: Quarrel) -> Sense? {
  var leader: Sense? = none, most = 0
  for turn in whole.turns {
    tone = turn.heard.sense
    times = whole.turns.count(other => other.heard.sense == tone)
    if can_wear_out(tone) and not whole.baggage.worn.has(tone) and times >= most {
      leader = tone
      most = times
    }
  }

  leader
}

fn can_wear_out(tone: Sense) -> Bool { tone is :question | :plea | :joke | :sympathy }
