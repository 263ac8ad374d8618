import test_tabs { css, open_tab }
import ../helpers { draw, open_quarrel, reply }

with test_tabs

test "a friend who opens the link gets the same quarrel, and can then start their own" {
  set_time_limit(120s)
  mine = open_quarrel("The Solo")
  draw(mine, [10, 21, 7], 400ms)
  reply(mine, ["Question", "Joke"])
  mine.click("Copy a link")
  copied = mine.copied() else panic("nothing was copied")

  theirs = open_tab("/#{copied.cut('#').1 else ""}", browser: "friend")
  expect theirs.texts(css(".curtain h2")) == ["The Solo"]
  theirs.click("Watch with subtitles")
  expect theirs.is_visible("I saved you a seat, you know.")
  theirs.click("Stop")
  expect theirs.texts(css(".curtain h2")) == ["A sulk"] and theirs.count(css("#record li")) == 3
  expect theirs.texts(css("#record li")) == mine.texts(css("#record li"))

  theirs.click("New quarrel")
  theirs.reload()
  expect theirs.is_visible("What is it this time?")
}

test "a broken link says so, and offers the usual choice" {
  tab = open_tab("/#solo-400_abc")
  expect tab.is_visible("That link doesn't hold a whole quarrel. It may have been cut short.")
  expect tab.is_visible("What is it this time?")
}
