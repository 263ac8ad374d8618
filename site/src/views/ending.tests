import test_tabs { BrowserTab, becomes_true, css, open_tab }
import ../helpers { address_of, gauges, mood, open_quarrel, reply, stave }
import ../rules/helpers as quarrels { played }
import ../rules/quarrel { Quarrel }
import ../rules/reading { Reading }

with test_tabs

test "listening and apologizing ends in a duet" {
  set_time_limit(120s)
  tab = open_quarrel("The Solo")
  reply(tab, ["Imitation", "Plea", "Imitation", "Joke", "Plea", "Joke"])
  expect tab.texts(css(".curtain :is(small, h2)")).map(text => text.lower_ascii())
    == ["after 6 replies, it ends in", "a duet"]
  expect tab.name_of(css("#stage")) == "Trumpet and Trombone dance as they play."
  expect mood(tab) == "Trombone is fond" and gauges(tab) == "0 1 12"
  tab.click("Read the script")
  lines = tab.texts(css(".script .line p"))
  expect lines.size == 14
  expect tab.texts(css(".script small"))[8].lower_ascii() == "trombone (throwing back no. 1)"
  expect lines[8] == "“I saved you a seat, you know.” You did my voice. Is that really how I sound?"
}

test "his last line in a Saxophone duet names no day, since it has to suit a Friday too" {
  set_time_limit(120s)
  tab = open_quarrel("The Saxophone")
  reply(tab, ["Question", "Imitation", "Plea", "Imitation", "Plea", "Joke"])
  expect tab.is_visible("A duet")
  tab.click("Read the script")
  expect tab.texts(css(".script [data-speaker=trombone] p")).last()
    == "Well, no saxophone can slide like me. Count us in."
}

test "a slammed door takes the stave away, until the quarrel is tried again" {
  tab = open_quarrel("The Plunger")
  reply(tab, ["Protest", "Imitation"])
  expect tab.is_visible("A slammed door") and tab.count(css(".slam")) == 1
  expect tab.count(stave) == 0 and mood(tab) == "Trombone is furious"
  tab.click("Try it again")
  tab.click("Start over")
  expect tab.count(stave) == 1 and tab.count(css(".slam, #record li, #sores li")) == 0
}

test "a sulk is put down to hurt, if that's what caused it" {
  tab = open_quarrel("The Solo")
  reply(tab, ["Joke", "Joke"])
  expect tab.is_visible("A sulk") and tab.has_text(css(".curtain"), "That hurt too much.")
}

test "a sulk is put down to midnight, if time ran out" {
  set_time_limit(120s)
  tab = open_quarrel("The Plunger")
  reply(tab, ["Plea"; 12])
  expect tab.is_visible("A sulk") and tab.has_text(css(".curtain"), "Midnight came")
}

fn story(tab: BrowserTab) -> Text { tab.texts(css(".curtain p")).join("") }

test "if all was mended by midnight, he's sulking for want of warmth" {
  set_time_limit(120s)
  tab = open_quarrel("The Dishes")
  reply(tab, ["Plea"; 12])
  expect mood(tab) == "Trombone is sulking" and gauges(tab) == "0 0 9"
  expect story(tab)
    == "Midnight came, and his warmth was 3 short of a duet. He says that it's fine."
  tab.click("Read the script")
  expect tab.texts(css(".script small")).last()?.lower_ascii() == "trombone (sulking)"
}

test "if he had warmed fully by midnight, only the sore subject is blamed" {
  set_time_limit(120s)
  tab = open_quarrel("The Solo")
  reply(tab, ["Imitation", "Plea", "Imitation"])
  reply(tab, ["Joke"; 9])
  expect mood(tab) == "Trombone is sulking" and gauges(tab).ends_with(" 12")
  expect story(tab) == "Midnight came, and no. 1 was still sore. He says that it's fine."
}

fn at_the_ending_of(whole: Quarrel) -> BrowserTab {
  tab = open_tab(address_of(whole))
  tab.click("Watch with subtitles")
  tab.click("Stop")
  tab
}

test "midnight can blame both warmth and several sore subjects" {
  set_time_limit(120s)
  kinds: List<Reading> = [:protest, :protest, :question, :question, :protest, :plea]
  stalling: List<Reading> = [:question, :plea, :question, :plea, :question, :plea]
  expect story(at_the_ending_of(played(:dishes, kinds + stalling)))
    .contains("his warmth was 8 short of a duet, and no. 1, no. 2 and no. 5 were still sore.")
}

test "full hurt on the twelfth reply is put down to hurt, and not to midnight" {
  set_time_limit(120s)
  pleas: List<Reading> = [:plea, :plea, :plea]
  tab = at_the_ending_of(played(:solo, pleas + [Reading.question; 7] + [Reading.plea, :joke]))
  expect tab.count(css("#record li")) == 12 and mood(tab) == "Trombone is sulking"
  expect story(tab) == "That hurt too much. He'll be facing the wall until further notice."
}

test "he isn't called sulking until the sulk is shown, by the ending or by a subtitle" {
  set_time_limit(120s)
  tab = open_quarrel("The Solo")
  reply(tab, ["Joke"])
  tab.click("Joke")
  expect becomes_true(5s, () => tab.count(css("#record li")) == 2)
  expect mood(tab) == "Trombone is wounded"
  expect becomes_true(5s, () => tab.is_visible("A sulk"))
  expect mood(tab) == "Trombone is sulking"

  tab.click("Replay with subtitles")
  for _ in 0..3 { tab.click("Next line") }
  expect mood(tab) == "Trombone is wounded"
  tab.click("Next line")
  expect tab.has_text(css(".subtitle small"), "(sulking)") and mood(tab) == "Trombone is sulking"
  expect tab.name_of(css("#stage")).ends_with("Trombone is sulking.")

  tab.click("Stop")
  tab.click("Try it again")
  tab.click("Start over")
  expect mood(tab) == "Trombone is glum"
}
