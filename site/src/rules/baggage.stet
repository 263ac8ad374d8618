// What the trombone brings to a night from the earlier ones. He brings nothing to a single quarrel.
import ./feelings { Sense, Shift }
import ./phrase { Phrase }
import ./quarrel { Ending, Hearing, Quarrel, Sore }
import ./topics { Night }

const most_grudges = 2
const most_worn_tones = 2

// A reply from an earlier night that he's still sore about. `turn` counts from 0 in that night.
pub data Grudge { night: Night, turn: Size, phrase: Phrase, heard: Hearing }

// `worn` has the tones that no longer warm him. In both lists the oldest comes first.
pub data Baggage { last_night: Ending? = none, grudges: List<Grudge> = [], worn: List<Sense> = [] }

// What a night's ending adds to the feelings that he starts the next one with.
pub table hangover(last_night: Ending?) -> Shift {
  some(:duet) => Shift { warmth: 2 }
  some(:slam) => Shift { temper: 2 }
  some(:sulk) => Shift { hurt: 2 }
  none        => Shift {}
}

// What he takes from a night that has ended to the next one.
pub fn baggage_after(night: Night, whole: Quarrel) -> Baggage {
  claim result.last_night == whole.ending
  claim result.grudges == grudges_after(night, whole) and result.worn == worn_after(whole)

  Baggage {
    last_night: whole.ending,
    grudges: grudges_after(night, whole),
    worn: worn_after(whole),
  }
}

spec fn place_of(sore: Sore, tonight: Night) -> (Int, Int) {
  match sore {
    :grudge(grudge) => (Int(grudge.night), grudge.turn)
    :turn(index) => (Int(tonight), index)
  }
}

// He keeps the oldest of his sore subjects, and sleeps off the rest.
fn grudges_after(night: Night, whole: Quarrel) -> List<Grudge> {
  require every grudge in whole.baggage.grudges { Int(grudge.night) < Int(night) }
  claim result.size == min(whole.sores.size, 2)
  claim every grudge in result {
    whole.sores.has(:grudge(grudge))
      or (grudge.night == night
        and whole.sores.has(:turn(grudge.turn))
        and grudge.phrase == whole.turns[grudge.turn].remark.phrase)
  }

  // The older comes first, and nothing that he sleeps off was said before one that he keeps.
  claim if result.size == 2 {
    place_of(:grudge(result[0]), night) <= place_of(:grudge(result[1]), night)
  }

  claim every sore in whole.sores {
    place_of(sore, night) == place_of(:grudge(result[0]), night)
      or (result.size == 2 and place_of(sore, night) >= place_of(:grudge(result[1]), night))
  }

  var kept = whole.oldest_sores_first()
  kept.truncate(most_grudges)
  kept.map(sore => match sore {
    :grudge(grudge) => grudge
    :turn(turn) => Grudge {
      night,
      turn,
      phrase: whole.turns[turn].remark.phrase,
      heard: whole.turns[turn].heard,
    }
  })
}

// What won him over stops working.
fn worn_after(whole: Quarrel) -> List<Sense> {
  spec before = whole.baggage.worn
  claim if whole.ending == :duet and most_heard_fresh_tone(whole) is some(tone) {
    result == (if before.size < 2 { before } else { before[1..] }) + [tone]
  } else {
    result == before
  }

  var worn = whole.baggage.worn
  if whole.ending == :duet and most_heard_fresh_tone(whole) is some(tone) {
    worn.push(tone)
    if worn.size > most_worn_tones { worn.remove(0) }
  }

  worn
}

// A tie goes to the one that he heard latest.
fn most_heard_fresh_tone(whole: Quarrel) -> Sense? {
  claim (result is none) == every turn in whole.turns { not is_fresh(whole, turn.heard.sense) }
  claim if result is some(tone) {
    any latest, winner in whole.turns {
      winner.heard.sense == tone and leads(whole, latest, whole.turns.size)
    }
  }

  var leader: Size? = none, most = 0
  for i, turn in whole.turns {
    invariant match leader {
      none => most == 0 and every j in 0..i { not is_fresh(whole, whole.turns[j].heard.sense) }
      some(latest) => latest < i
        and most == times_heard(whole, whole.turns[latest].heard.sense)
        and leads(whole, latest, i)
    }

    tone = turn.heard.sense
    times = whole.turns.count(other => other.heard.sense == tone)
    if can_wear_out(tone) and not whole.baggage.worn.has(tone) and times >= most {
      leader = i
      most = times
    }
  }

  whole.turns[try leader].heard.sense
}

fn can_wear_out(tone: Sense) -> Bool { tone is :question | :plea | :joke | :sympathy }

spec fn is_fresh(whole: Quarrel, tone: Sense) -> Bool {
  tone != :protest and tone != :mockery and not whole.baggage.worn.has(tone)
}

spec fn times_heard(whole: Quarrel, tone: Sense) -> Int {
  whole.turns.count(turn => turn.heard.sense == tone)
}

// This turn's tone is fresh, and no fresh one before `end` was heard more, or as much and later.
spec fn leads(whole: Quarrel, latest: Int, end: Int) -> Bool {
  most = times_heard(whole, whole.turns[latest].heard.sense)
  is_fresh(whole, whole.turns[latest].heard.sense) and every i in 0..end {
    times = times_heard(whole, whole.turns[i].heard.sense)
    if is_fresh(whole, whole.turns[i].heard.sense) {
      times < most or (times == most and i <= latest)
    }
  }
}
