import test_tabs { BrowserTab, css }
import ../helpers { gauges, open_quarrel, reply, stave }

with test_tabs

test "listening and apologizing ends in a duet" {
  tab = open_quarrel("The Solo")
  reply(tab, ["Imitation", "Plea", "Imitation", "Joke", "Plea", "Joke"])
  expect tab.texts(css(".curtain :is(small, h2)")).map(text => text.lower_ascii())
    == ["after 6 replies, it ends in", "a duet"]
  expect tab.name_of(css("#stage")) == "Trumpet and Trombone dance as they play."
}

test "a slammed door takes the stave away, until the quarrel is tried again" {
  tab = open_quarrel("The Plunger")
  reply(tab, ["Protest", "Imitation"])
  expect tab.is_visible("A slammed door") and tab.count(css(".slam")) == 1
  expect tab.count(stave) == 0
  tab.click("Try it again")
  expect tab.count(stave) == 1 and tab.count(css(".slam, #record li, #sores li")) == 0
}

test "a sulk is put down to hurt, if that's what caused it" {
  tab = open_quarrel("The Solo")
  reply(tab, ["Joke", "Joke"])
  expect tab.is_visible("A sulk") and tab.has_text(css(".curtain"), "That hurt too much.")
}

test "a sulk is put down to midnight, if time ran out" {
  set_time_limit(120s)
  tab = open_quarrel("The Plunger")
  reply(tab, ["Plea"; 12])
  expect tab.is_visible("A sulk") and tab.has_text(css(".curtain"), "Midnight came")
}

fn mood(tab: BrowserTab) -> Text { tab.texts(css("#mood h2")).join("") }

fn story(tab: BrowserTab) -> Text { tab.texts(css(".curtain p")).join("") }

test "if all was mended by midnight, he's sulking for want of warmth" {
  set_time_limit(120s)
  tab = open_quarrel("The Dishes")
  reply(tab, ["Plea"; 12])
  expect mood(tab) == "Trombone is sulking" and gauges(tab) == "0 0 9"
  expect story(tab)
    == "Midnight came, and his warmth was 3 short of a duet. He says that it's fine."
  tab.click("Read the script")
  expect tab.texts(css(".script small")).last()?.lower_ascii() == "trombone (sulking)"
}
