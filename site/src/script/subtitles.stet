// Puts a quarrel into words. The same quarrel always gets the same ones.
import ../rules/baggage { Grudge }
import ../rules/feelings { Sense }
import ../rules/phrase { Phrase, note_count }
import ../rules/quarrel { Ending, Quarrel, Sore, Turn, what_was_said }
import ../rules/topics { Topic }
import ../show/part { Player }
import ./trombone_lines
import ./trumpet_lines { Register }

// `direction` says how it's delivered, and `gist` is the part of it that can be quoted later. The
// last subtitle describes the ending, and has no speaker.
pub data Subtitle { speaker: Player?, direction: Text, text: Text, gist: Text }

// There's one subtitle for each of the quarrel's scenes, in the same order. In a week, a grudge is
// quoted from the script of one of the `earlier_nights`.
pub fn subtitles_of(whole: Quarrel, earlier_nights: [Quarrel] = []) -> List<Subtitle> {
  complaint = trombone_lines.complaint(whole.topic)
  direction = whole.first_feelings().mood().name
  var script: List<Subtitle> = [
    Subtitle { speaker: :trombone, direction, text: complaint, gist: complaint },
  ]
  for i, turn in whole.turns {
    script.push(remark(whole, i, script[2 * i].gist))
    if turn.recalls is some(sore) {
      gist = match sore {
        :grudge(grudge) => gist_of(grudge, earlier_nights)
        :turn(index) => script[2 * index + 1].gist
      }

      script.push(throwback(whole, i, sore, gist))
    } else {
      script.push(answer(whole, i))
    }
  }

  if whole.ending is some(ending) {
    script.push(Subtitle { speaker: none, direction: "", text: closing(ending), gist: "" })
  }

  script
}

fn gist_of(grudge: Grudge, nights: [Quarrel]) -> Text {
  night = Int(grudge.night)
  subtitles_of(nights[night], earlier_nights: nights[..night])[2 * grudge.turn + 1].gist
}

fn remark(whole: Quarrel, index: Size, his_gist: Str) -> Subtitle {
  turn = whole.turns[index]
  sense = turn.heard.sense
  times_before = whole.turns[..index].count(earlier => earlier.heard.sense == sense)
  line = in_rotation(lines_for(sense, whole.topic), times_before)
  is_echo = turn.heard.feature == :copies
  opener = if turn.remark.cuts_in {
    "No, let me speak."
  } else {
    trumpet_lines.opener(sense, register_of(turn.remark.phrase))
  }

  Subtitle {
    speaker: :trumpet,
    direction: direction_for(sense),
    text: sentences([opener, if is_echo { quoted(his_gist) } else { "" }, line]),
    gist: if is_echo { his_gist } else { line },
  }
}

fn answer(whole: Quarrel, index: Size) -> Subtitle {
  turn = whole.turns[index]
  is_last = index == whole.turns.size - 1
  direction = if is_last and whole.ending == :sulk { "sulking" } else { turn.after.mood().name }
  if is_last and whole.ending is some(ending) {
    gist = trombone_lines.last_word(ending, whole.topic)
    return Subtitle {
      speaker: :trombone,
      direction,
      text: sentences([weariness(turn), gist]),
      gist,
    }
  }

  strongest = turn.after.mood().feeling
  times_before = whole.turns[..index].count(
    earlier => earlier.recalls is none and earlier.after.mood().feeling == strongest
  )
  gist = in_rotation(trombone_lines.thoughts(whole.topic, strongest), times_before)
  reaction = if turn.mends is not none {
    "All right. That's forgiven."
  } else if turn.is_worn {
    ""
  } else {
    trombone_lines.reaction(turn.before.mood().feeling, turn.heard.sense)
  }

  Subtitle {
    speaker: :trombone,
    direction,
    text: sentences([weariness(turn), reaction, gist]),
    gist,
  }
}

fn throwback(whole: Quarrel, index: Size, sore: Sore, gist: Str) -> Subtitle {
  mood = whole.turns[index].after.mood()
  times_before = whole.turns[..index].count(earlier => earlier.recalls is not none)
  (_, heard) = what_was_said(sore, whole.turns)
  reproaches = trombone_lines.reproaches(mood.feeling, heard.feature == :copies)
  Subtitle {
    speaker: :trombone,
    direction: "throwing back {sore.title()}",
    text: sentences([
      weariness(whole.turns[index]),
      quoted(gist),
      in_rotation(reproaches, times_before),
    ]),
    gist,
  }
}

fn weariness(turn: Turn) -> Text {
  if turn.is_worn { trombone_lines.heard_before(turn.heard.sense) } else { "" }
}

table lines_for(sense: Sense, topic: Topic) -> List<Text> {
  :question | _ => trumpet_lines.questions(topic)
  :protest  | _ => trumpet_lines.protests(topic)
  :plea     | _ => trumpet_lines.pleas(topic)
  :joke     | _ => trumpet_lines.jokes(topic)
  :sympathy | _ => trumpet_lines.comforts
  :mockery  | _ => trumpet_lines.jeers
}

table direction_for(sense: Sense) -> Str {
  :question => "asking"
  :protest  => "protesting"
  :plea     => "pleading"
  :joke     => "joking"
  :sympathy => "in sympathy"
  :mockery  => "mocking"
}

table closing(ending: Ending) -> Str {
  :duet => "[They play. The neighbors bang on the wall, in time.]"
  :slam => "[Footsteps. A door, fortissimo.]"
  :sulk => "[It is not fine.]"
}

fn register_of(said: Phrase) -> Register {
  average = said.notes.sum(note => Int(note)) / note_count
  if average <= 9 { :low } else if average >= 15 { :high } else { :middle }
}

fn in_rotation(lines: [Text], times_before: Size) -> Text { lines[times_before % lines.size] }

fn quoted(gist: Str) -> Text { "“{gist}”" }

fn sentences(parts: List<Text>) -> Text { parts.filter(one => not one.is_empty()).join(" ") }
