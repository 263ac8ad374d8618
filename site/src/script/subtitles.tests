import ../rules/baggage { Baggage }
import ../rules/helpers { Evening, dragged_out, played, stages_of }
import ../rules/phrase { through }
import ../rules/quarrel { Remark }
import ../rules/reading { Reading }
import ../show/scenes { scenes_of }

test "a whole quarrel reads as a conversation, with quotations where phrases came back" {
  script = subtitles_of(played(:dishes, [:protest, :joke, :plea, :imitation, :protest]))
  expect script.map(line => line.text) == [
    "Would you care to explain the sink?",
    "Oh, come ON. They're SOAKING!",
    "Don't you blare at me. I ate my cereal out of a cymbal.",
    "You always said this place needed more culture.",
    "“They're SOAKING!” Your words. Your EXACT notes.",
    "I'll wash every one. Even the whisk.",
    "All right. That's forgiven. Something in that pan waved at me.",
    "“Something in that pan waved at me.” That's you. That's how you sound.",
    "“You always said this place needed more culture.” I'm having that engraved.",
    "Oh, come ON. One of those forks is yours!",
    "I'm going to Tuba's. He owns a SPONGE.",
    "[Footsteps. A door, fortissimo.]",
  ]
}

test "how a line was drawn changes how its subtitle begins" {
  low = through([9, 1], 1500)
  var mumbled = Quarrel(:solo), blurted = Quarrel(:solo)
  mumbled.say(Remark { phrase: low })
  blurted.say(Remark { phrase: low, cuts_in: true })
  expect subtitles_of(mumbled)[1].text == "Look. I should have been there."
  expect subtitles_of(blurted)[1].text == "No, let me speak. I should have been there."
}

test "every scene has a subtitle, for whoever is playing" (topic: Topic, kinds: List<Reading>) {
  whole = played(topic, kinds)
  script = subtitles_of(whole)
  expect script.size == scenes_of(whole).size
  for i, scene in scenes_of(whole) {
    expect scene.position() == i
    if scene.event is not :ending(_) { expect script[i].speaker == scene.parts[0].player }
    expect not script[i].text.is_blank() and not script[i].text.contains("““")
  }
}

test "he quotes the very reply that he throws back" (topic: Topic, kinds: [Reading; 12]) {
  whole = played(topic, kinds)
  script = subtitles_of(whole)
  for i, turn in whole.turns {
    some(:turn(sore)) = turn.recalls else continue
    quotation = script[2 * i + 2].text.cut_text("”").0.strip_prefix("“")
    expect quotation is some(words) and script[2 * sore + 1].text.contains(words)
  }
}

test "his last line before any sulk is said sulking, and no other is" (
  topic: Topic,
  kinds: [Reading; 12],
) {
  for whole in [played(topic, kinds), dragged_out(topic, kinds)] {
    script = subtitles_of(whole)
    for i, line in script {
      expect (line.direction == "sulking") == (whole.ending == :sulk and i == script.size - 2)
    }
  }
}

test "he says that he's heard a worn tone before, even as he throws back, forgives or ends it" (
  topic: Topic,
  worn: [Sense; 2],
  kinds: [Reading; 12],
) {
  whole = played(topic, kinds, baggage: Baggage { worn })
  script = subtitles_of(whole)
  for i, turn in whole.turns {
    answer = script[2 * i + 2].text
    expect (answer.starts_with("I've heard") and answer.contains(" before. "))
      == worn.has(turn.heard.sense)
    if worn.has(:joke) { expect not answer.starts_with("Ha!") }
  }
}

test "his complaint is made in the mood that last night left him in" {
  expect subtitles_of(Quarrel(:solo, baggage: Baggage { last_night: :sulk }))[0].direction
    == "wounded"
}

test "he quotes a grudge from the script of the night when it was said" (evenings: [Evening; 4]) {
  nights = (stages_of(evenings).last() else panic("no week")).nights
  scripts = List.filled_by(4, i => subtitles_of(nights[i], earlier_nights: nights[..i]))
  for night, whole in nights {
    for i, turn in whole.turns {
      some(:grudge(grudge)) = turn.recalls else continue
      line = scripts[night][2 * i + 2]
      expect line.direction == "throwing back {grudge.night.title}'s no. {grudge.turn + 1}"
      words = line.text.cut_text("”").0.cut_text("“").1 else panic("there's no quotation")
      expect scripts[Int(grudge.night)][2 * grudge.turn + 1].text.contains(words)
    }
  }
}
