import test_tabs { becomes_true, css, open_tab }
import ../helpers {
  address_of_week, copy_the_link, diary, draw, gauges, night, open_page, open_quarrel, open_week,
  reply, solo_link,
}
import ../rules/helpers as quarrels { good_week }

with test_tabs

test "a friend who opens the link gets the same quarrel, and can then start their own" {
  set_time_limit(120s)
  mine = open_quarrel("The Solo")
  draw(mine, [10, 21, 7], 400ms)
  reply(mine, ["Question", "Joke"])

  theirs = open_tab(copy_the_link(mine), browser: "friend")
  expect theirs.texts(css(".curtain h2")) == ["The Solo"]
  theirs.click("Watch with subtitles")
  expect theirs.is_visible("I saved you a seat, you know.")
  theirs.click("Stop")
  expect theirs.texts(css(".curtain h2")) == ["A sulk"] and theirs.count(css("#record li")) == 3
  expect theirs.texts(css("#record li")) == mine.texts(css("#record li"))

  theirs.click("New quarrel")
  theirs.reload()
  expect theirs.is_visible("What is it this time?")
}

test "a link that has been sent still replays as it did" {
  set_time_limit(120s)
  tab = open_page(address: solo_link)
  tab.click("Watch with subtitles")
  for levels in ["1 5 2", "2 4 3", "2 2 5", "1 2 8", "1 1 11", "0 1 12"] {
    for _ in 0..2 { tab.click("Next line") }
    expect gauges(tab) == levels
  }

  tab.click("Stop")
  expect tab.is_visible("A duet")
  expect tab.texts(css("#record li :is(b, small, i)")) == [
    "6. A joke",
    "temper −1, warmth +1",
    "5. A plea",
    "hurt −1, warmth +3, mended no. 1",
    "4. A joke",
    "temper −1, warmth +3",
    "He threw back no. 1 (−10 +7 −12)",
    "3. Imitation, as sympathy",
    "hurt −2, warmth +2",
    "2. A plea",
    "temper +1, hurt −1, warmth +1, you cut in",
    "1. Imitation, as sympathy",
    "hurt −2, warmth +2",
  ]
}

test "a broken link says so, and offers the usual choice" {
  tab = open_tab("/#solo-400_abc")
  expect tab.is_visible("That link doesn't hold a whole quarrel. It may have been cut short.")
  expect tab.is_visible("What is it this time?")
}

test "a friend watches the finished nights in order, and their own week is untouched" {
  set_time_limit(5m)
  mine = open_week("QIJPIQ IIJIP")
  address = copy_the_link(mine)
  theirs = open_week("XXXX IP", browser: "friend")
  their_save = theirs.stored(:local, "week")
  theirs.visit(address)
  expect theirs.texts(css(".curtain h2")) == ["A week in the flat"] and diary(theirs) == []
  theirs.click("Watch with subtitles")
  expect night(theirs) == "Tuesday: The Dishes"
    and gauges(theirs) == "4 2 0"
    and diary(theirs) == []
  expect becomes_true(90s, () => theirs.is_visible("Next night"))
  expect diary(theirs) == ["A duet"]
  theirs.click("Next night")
  expect night(theirs) == "Wednesday: The Solo" and gauges(theirs) == "1 7 2"
  expect diary(theirs) == ["A duet"]
  theirs.click("Stop")
  expect theirs.texts(css(".notebook, #diary")) == mine.texts(css(".notebook, #diary"))
  expect theirs.texts(css(".curtain h2")) == ["A duet"] and not theirs.is_visible("Next night")
  expect theirs.is_visible("That's as far as this link goes.") and copy_the_link(theirs) == address

  theirs.click("New quarrel")
  reply(theirs, ["Continue the week"])
  expect gauges(theirs) == "3 4 3" and theirs.stored(:local, "week") == their_save
  theirs.visit(address.first_bytes(address.size - 5))
  expect theirs.is_visible("That link doesn't hold a whole quarrel. It may have been cut short.")
  expect gauges(theirs) == "3 4 3"
}

test "until a sent night's ending is shown, nothing on the page depends on how the week went" {
  set_time_limit(120s)
  good = open_page(address: address_of_week(good_week), frame_rate: 4)
  bad = open_page(address: address_of_week("QIJPIQ IIJIP XX XX"), frame_rate: 4)
  for control in [
    "Watch with subtitles",
    "Stop",
    "Next night",
    "Stop",
    "Replay Tuesday",
    "Stop",
    "Next night",
    "Stop",
    "Next night",
  ] {
    expect good.texts(css("main")) == bad.texts(css("main"))
    for tab in [good, bad] { tab.click(control) }
  }

  expect night(bad) == "Thursday: The Plunger" and diary(bad) == ["A duet", "A duet"]
  for control in ["Stop", "Next night", "Stop"] {
    for tab in [good, bad] { tab.click(control) }
  }

  expect good.is_visible("He renews the lease") and bad.is_visible("He moves in with the tuba")
  expect good.stored_keys(:local) == []
}

const two_jokes = "#solo-1100_kmoqsqomkmoqsqomkmoqsqomk-1300_vtrprsurpmopromjlmoljgijl"

test "copying a quarrel's link says so, and whoever opens it is invited to watch" {
  set_time_limit(120s)
  mine = open_quarrel("The Solo")
  reply(mine, ["Joke", "Joke"])
  address = copy_the_link(mine)
  expect address == "/{two_jokes}"
  expect mine.is_visible("Copied. Whoever opens the link can watch this quarrel.")
  theirs = open_tab(address)
  expect theirs.is_visible("Someone has sent you a quarrel") and theirs.is_visible("The Solo")
}

test "copying a week's link says so, and its invitation counts the nights" {
  set_time_limit(120s)
  mine = open_week("QIJPIQ IIJIP")
  address = copy_the_link(mine)
  expect mine.is_visible("Copied. Whoever opens the link can watch the finished nights.")
  theirs = open_tab(address, browser: "friend")
  expect theirs.is_visible("Someone has sent you 2 nights of")
  expect theirs.is_visible("A week in the flat")
}
