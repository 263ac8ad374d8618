import test_tabs { BrowserTab, becomes_true, css, wait }
import ../helpers { open_quarrel, reply }

with test_tabs

const lines: List<Text> = [
  "Is that OUR PLUNGER on your FACE?",
  "Oh, come ON. It's part of my SOUND!",
  "Don't you blare at me. The cellos downstairs are WARPING.",
  "You did say you liked the Water Music.",
  "I hope you RUST.",
  "[Footsteps. A door, fortissimo.]",
]

fn after_a_slam() -> BrowserTab {
  tab = open_quarrel("The Plunger")
  reply(tab, ["Protest", "Joke"])
  tab
}

fn subtitle(tab: BrowserTab) -> Text { tab.texts(css(".subtitle p")).join("") }

test "the replay shows each subtitle in turn, and comes back to the ending" {
  tab = after_a_slam()
  tab.click("Replay with subtitles")
  expect tab.count(css("#record li, .slam")) == 0
  for line in lines { expect becomes_true(5s, () => subtitle(tab) == line) }
  wait(6s)
  expect tab.is_visible("A slammed door") and tab.count(css("#record li")) == 2
}

test "the replay can be paused, stepped through and stopped" {
  tab = after_a_slam()
  tab.click("Replay with subtitles")
  tab.click("Previous line")
  tab.click("Next line")
  tab.click("Pause")
  wait(20s)
  expect subtitle(tab) == lines[1] and tab.texts(css(".position")) == ["2 of 6"]
  tab.click("Play")
  wait(4s)
  expect subtitle(tab) == lines[2]
  tab.click("Stop")
  expect tab.is_visible("A slammed door") and tab.count(css(".slam")) == 1
}

test "pausing the ending doesn't leave the replay" {
  tab = after_a_slam()
  tab.click("Replay with subtitles")
  for _ in 0..5 { tab.click("Next line") }
  tab.click("Pause")
  expect subtitle(tab) == lines[5] and tab.is_visible("Play")
}

test "on any line, Pause holds the picture as it is, and Play goes on from that line" {
  set_time_limit(120s)
  tab = after_a_slam()
  tab.set_reduced_motion(true)
  curves_and_cast = css("#stage :is(polyline, g[opacity])")
  tab.click("Replay with subtitles")
  for line in lines {
    expect becomes_true(8s, () => subtitle(tab) == line)
    wait(800ms)
    picture = tab.bounding_boxes(curves_and_cast)
    tab.click("Pause")
    wait(10s)
    expect subtitle(tab) == line
    expect tab.bounding_boxes(curves_and_cast) == picture
    tab.click("Play")
    expect subtitle(tab) == line
  }

  expect becomes_true(8s, () => tab.is_visible("A slammed door"))
}

test "leaving during a replay starts afresh" {
  tab = after_a_slam()
  tab.click("Replay with subtitles")
  tab.click("New quarrel")
  wait(30s)
  expect tab.is_visible("What is it this time?") and tab.count(css(".slam, .balloon")) == 0
}

test "the whole script can be read at once" {
  tab = after_a_slam()
  tab.click("Read the script")
  expect tab.texts(css(".script p")) == lines
  tab.click("Close")
  expect tab.count(css(".script")) == 0
}
