// The words with which the page describes a quarrel, its ending and a week.
import ../rules/advice { Advice, Contour }
import ../rules/feelings { Feeling, Sense, full }
import ../rules/pace { Pace }
import ../rules/phrase { Phrase }
import ../rules/quarrel { Ending, Hearing, Quarrel, Turn }
import ../rules/topics
import ../rules/week { Outcome }

pub table name_of(sense: Sense) -> Str {
  :question => "A question"
  :protest  => "A protest"
  :plea     => "A plea"
  :joke     => "A joke"
  :sympathy => "Imitation, as sympathy"
  :mockery  => "Imitation, as mockery"
}

pub fn reason_for(heard: Hearing) -> Text {
  match heard.sense {
    :sympathy => "{heard.feature.reason} while he isn't angry"
    :mockery => "{heard.feature.reason} while he's angry"
    else => heard.feature.reason
  }
}

// It recommends no tone that's worn without saying that it won't warm him.
pub fn hint_for(strongest: Feeling, worn: [Sense]) -> Text {
  wish = match strongest {
    :temper if worn.has(:question) => "A question still calms him, but won't warm him."
    :temper => "He wants to be asked what's wrong."
    :hurt if worn.has(:plea) => "A plea still soothes him, but won't warm him. No jokes."
    :hurt if worn.has(:sympathy) => "He wants to hear that you're sorry, and no jokes."
    :hurt => "He wants company, and no jokes."
    :warmth if worn.has(:joke) => "He's softening, but he has heard all your jokes."
    :warmth => "He might even laugh."
  }

  copying = match strongest {
    :temper => "mockery"
    _ if worn.has(:sympathy) => "sympathy, which won't warm him"
    else => "sympathy"
  }

  "{wish} Copy him now, and it's {copying}."
}

// More time slows the player and not him, so his phrase is no guide to how long a line should take.
pub fn how_to_mend(advice: Advice, pace: Pace) -> Text {
  (copy_speed, plea_time) = match pace {
    :usual => ("", "")
    :more_time => (" at half his speed", " A plea needs over 1.8 seconds.")
  }

  plead = "To mend it, plead, and don't copy him."
  remedy: Text = match advice {
    :plead_or_copy => "To mend it, plead, or copy him{copy_speed}."
    :plead_without_copying => plead
    :plead_with_another(contour) => {
      "{plead} The same plea again is mockery, so try a slow {shape_of(contour)}."
    }
  }

  remedy + plea_time
}

pub table shape_of(contour: Contour) -> Str {
  :fall           => "fall"
  :rise_then_fall => "rise, then a fall"
}

// What a turn did to him, and anything about it that he took specially.
pub fn consequences(turn: Turn) -> Text {
  var parts = List<Text>()
  for feeling in Feeling.all {
    change = turn.after.level(feeling) - turn.before.level(feeling)
    if change != 0 { parts.push("{feeling.name} {signed(change)}") }
  }

  if parts.is_empty() { parts.push("no change") }
  if turn.remark.cuts_in { parts.push("you cut in") }
  if turn.is_stale { parts.push("same tone again") }
  if turn.is_worn { parts.push("worn tone") }
  if turn.mends is some(mended) { parts.push("mended {mended.title()}") }
  parts.join(", ")
}

pub table tone_name(sense: Sense) -> Str {
  :question => "questions"
  :protest  => "protests"
  :plea     => "pleas"
  :joke     => "jokes"
  :sympathy => "sympathy"
  :mockery  => "mockery"
}

// A phrase's rises and falls, as in "+7 −4".
pub fn outline(shape: Phrase) -> Text {
  swings = shape.swings()
  if swings.is_empty() { "level" } else { swings.map(signed).join(" ") }
}

fn signed(number: Int) -> Text {
  if number < 0 { "−{-number}" } else { "+{number}" }
}

pub table title_of(ending: Ending) -> Str {
  :duet => "A duet"
  :slam => "A slammed door"
  :sulk => "A sulk"
}

pub fn story_of(ending: Ending, whole: Quarrel) -> Text {
  match ending {
    :duet => "They've made up, and the tune is made of what you said to each other."
    :slam => "His temper boiled over. He's staying with the tuba tonight."
    :sulk => why_he_sulks(whole)
  }
}

fn why_he_sulks(whole: Quarrel) -> Text {
  felt = whole.feelings()
  if felt.hurt == full {
    return "That hurt too much. He'll be facing the wall until further notice."
  }

  var missing = List<Text>()
  if felt.warmth < full {
    missing.push("his warmth was {full - felt.warmth} short of a duet")
  }

  var sores = whole.oldest_sores_first().map(sore => sore.title())
  if sores.pop() is some(last) {
    subject = if sores.is_empty() { "{last} was" } else { "{sores.join(", ")} and {last} were" }
    missing.push("{subject} still sore")
  }

  "Midnight came, and {missing.join(", and ")}. He says that it's fine."
}

pub fn what_he_brings(next: Quarrel, worn_before: [Sense]) -> List<Text> {
  var items = List<Text>()
  for feeling in Feeling.all {
    extra = next.first_feelings().level(feeling) - topics.first_feelings(next.topic).level(feeling)
    if extra > 0 { items.push("{extra} more {feeling.name}") }
  }

  for grudge in next.sores { items.push("A grudge: {grudge.title()}") }
  for tone in next.baggage.worn { items.push("Worn out: {tone_name(tone)}") }
  for tone in worn_before {
    if not next.baggage.worn.has(tone) { items.push("Fresh again: {tone_name(tone)}") }
  }

  items
}

pub table headline(outcome: Outcome) -> Str {
  :renews_the_lease       => "He renews the lease"
  :moves_in_with_the_tuba => "He moves in with the tuba"
}
