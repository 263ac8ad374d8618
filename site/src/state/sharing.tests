import test_tabs { css, open_tab }
import ../helpers { draw, gauges, open_quarrel, reply, solo_link }

with test_tabs

test "a friend who opens the link gets the same quarrel, and can then start their own" {
  set_time_limit(120s)
  mine = open_quarrel("The Solo")
  draw(mine, [10, 21, 7], 400ms)
  reply(mine, ["Question", "Joke"])
  mine.click("Copy a link")
  copied = mine.copied() else panic("nothing was copied")

  theirs = open_tab("/#{copied.cut('#').1 else ""}", browser: "friend")
  expect theirs.texts(css(".curtain h2")) == ["The Solo"]
  theirs.click("Watch with subtitles")
  expect theirs.is_visible("I saved you a seat, you know.")
  theirs.click("Stop")
  expect theirs.texts(css(".curtain h2")) == ["A sulk"] and theirs.count(css("#record li")) == 3
  expect theirs.texts(css("#record li")) == mine.texts(css("#record li"))

  theirs.click("New quarrel")
  theirs.reload()
  expect theirs.is_visible("What is it this time?")
}

test "a link that has been sent still replays as it did" {
  set_time_limit(120s)
  tab = open_tab(solo_link)
  tab.set_frame_rate(10)
  tab.click("Watch with subtitles")
  for levels in ["1 5 2", "2 4 3", "2 2 5", "1 2 8", "1 1 11", "0 1 12"] {
    for _ in 0..2 { tab.click("Next line") }
    expect gauges(tab) == levels
  }

  tab.click("Stop")
  expect tab.is_visible("A duet")
  expect tab.texts(css("#record li :is(b, small, i)")) == [
    "6. A joke",
    "temper −1, warmth +1",
    "5. A plea",
    "hurt −1, warmth +3, mended no. 1",
    "4. A joke",
    "temper −1, warmth +3",
    "He threw back no. 1 (−10 +7 −12)",
    "3. Imitation, as sympathy",
    "hurt −2, warmth +2",
    "2. A plea",
    "temper +1, hurt −1, warmth +1, you cut in",
    "1. Imitation, as sympathy",
    "hurt −2, warmth +2",
  ]
}

test "a broken link says so, and offers the usual choice" {
  tab = open_tab("/#solo-400_abc")
  expect tab.is_visible("That link doesn't hold a whole quarrel. It may have been cut short.")
  expect tab.is_visible("What is it this time?")
}
