// The "More time" switch, as a player meets it.
import test_tabs { BrowserTab, css, open_tab, wait }
import ./helpers {
  Silence, copy_the_link, draw, effects, gauges, let_him_finish, night, open_page, open_quarrel,
  open_week, press, record, reply, sketch, stave, verdict,
}
import ./sound/speaker { Speaker }

with test_tabs, Speaker = Silence {}

const more_time = "More time"
const protest = "A protest because it's short and sharp."
const plea = "A plea because it's slow, and doesn't lift at the end."

fn breath_left(tab: BrowserTab) -> F64 {
  tab.bounding_box(css(".breath")).width / tab.bounding_box(stave).width
}

test "with more time, a fall is still a protest after a second and a half" {
  set_time_limit(120s)
  (is_on, time, heard, levels) = each(
    (true, 1500ms, protest, "6 2 0"),
    (true, 2100ms, plea, "3 2 1"),
    (false, 1500ms, plea, "3 2 1"),
    (false, 2100ms, plea, "3 2 1"),
  )
  tab = open_quarrel("The Dishes", more_time: is_on)
  draw(tab, [18, 6], time)
  expect verdict(tab) == "He heard {heard}" and gauges(tab) == levels
}

test "with more time, a wiggle is a joke for five seconds" {
  set_time_limit(120s)
  (time, heard, levels) = each(
    (4500ms, "A joke because it's a quick wiggle.", "1 10 0"),
    (5500ms, "A plea because it's a long, wavering wail.", "1 6 1"),
  )
  tab = open_quarrel("The Solo", more_time: true)
  draw(tab, [10, 18, 10, 18, 10, 18, 10], time)
  expect verdict(tab) == "He heard {heard}" and gauges(tab) == levels
}

test "with more time, the reading as it's drawn, the breath bar and the breath all take twice as long" {
  set_time_limit(120s)
  tab = open_quarrel("The Dishes", more_time: true)
  sketch(tab, [18, 6], 1500ms)
  expect verdict(tab) == "So far {protest}"
  wait(600ms)
  expect verdict(tab) == "So far {plea}"
  wait(1900ms)
  expect breath_left(tab).is_near(0.5, 0.02)
  wait(3500ms)
  expect verdict(tab) == "So far {plea}" and record(tab) == []
  wait(1s)
  expect verdict(tab) == "He heard {plea}" and record(tab) == ["1. A plea"]
}

test "without it, half of the breath bar is left after two seconds" {
  set_time_limit(120s)
  tab = open_quarrel("The Dishes")
  sketch(tab, [18, 6], 2s)
  expect breath_left(tab).is_near(0.5, 0.03)
}

test "his complaint takes as long as ever, and with more time its copy has to take longer" {
  set_time_limit(120s)
  (is_on, time, heard, levels) = each(
    (true, 1300ms, "1. Imitation, as mockery", "7 2 0"),
    (true, 800ms, "1. A question", "1 3 1"),
    (false, 1300ms, "1. Imitation, as mockery", "7 2 0"),
    (false, 800ms, "1. Imitation, as mockery", "7 2 0"),
  )
  tab = open_quarrel("The Dishes", more_time: is_on)
  expect Speaker.play.calls[0].args.scene.parts[0].shape.millis == 1600
  draw(tab, [7, 18, 7, 19], time)
  expect record(tab) == [heard] and gauges(tab) == levels
}

test "with more time, a quick throwback is copied within 1.8 seconds, and pleaded with after that" {
  set_time_limit(120s)
  (time, heard, levels) =
    each((1500ms, "3. Imitation, as sympathy", "2 6 4"), (2100ms, "3. A plea", "2 7 2"))
  tab = open_quarrel("The Solo", more_time: true)
  draw(tab, [22, 4], 500ms)
  draw(tab, [10, 19, 8], 2500ms)
  expect record(tab) == ["2. A plea", "1. A protest"] and gauges(tab) == "2 8 1"
  expect tab.is_visible("That was your own no. 1, thrown back at you.")
  draw(tab, [22, 4], time)
  expect record(tab)[0] == heard and gauges(tab) == levels
  expect effects(tab)[0].ends_with("mended no. 1")
}

test "on a phone, a key flips the switch and drops the line, and it stays on for a week" {
  set_time_limit(120s)
  tab = open_page()
  tab.resize(320, 600)
  reply(tab, ["The Dishes"])
  expect not tab.is_checked(more_time) and not tab.overflows_horizontally(css("html, .masthead"))
  place = tab.bounding_box(stave)
  sketch(tab, [18, 6], 500ms)
  expect tab.count(css(".ink")) == 1
  tab.press_in(more_time, each("space", "enter"))
  expect tab.is_checked(more_time) and tab.count(css(".ink")) == 0
  expect Speaker.release.calls.size == 1
  wait(9s)
  tab.pointer_up()
  expect record(tab) == [] and tab.bounding_box(stave) == place
  reply(tab, ["New quarrel", "Start a new week"])
  expect tab.is_checked(more_time) and night(tab) == "Tuesday: The Dishes"
  draw(tab, [18, 6], 1500ms)
  expect record(tab) == ["1. A protest"]
  press(tab, "XXX ")
  expect tab.is_checked(more_time) and night(tab) == "Wednesday: The Solo"
  draw(tab, [18, 6], 1500ms)
  expect record(tab) == ["1. A protest"]
}

test "in any window a finger can flip the switch, which takes no room from the stage or the stave" {
  set_time_limit(120s)
  tab = open_page(phone: (320, 600))
  reply(tab, ["The Dishes"])
  for width in [320, 360, 479, 480, 600, 720, 960, 1920] {
    tab.resize(width, 600)
    place = tab.bounding_box(stave)
    target = tab.bounding_box(css(".more-time"))
    expect target.width >= 44.0 and target.height >= 44.0
    for is_on in [true, false] {
      tab.tap(css(".more-time"))
      expect tab.is_checked(more_time) == is_on and tab.bounding_box(stave) == place
      expect tab.bounding_box(css("#stage")).y == 60.0
      expect not tab.overflows_horizontally(css("html, .masthead, h1"))
    }
  }
}

test "turning it off drops a line too, and changes the next line and no earlier one" {
  set_time_limit(120s)
  tab = open_quarrel("The Solo", more_time: true)
  draw(tab, [18, 6], 1500ms)
  sketch(tab, [18, 6], 5s)
  tab.press_in(more_time, "space")
  let_him_finish()
  tab.pointer_up()
  expect record(tab) == ["1. A protest"]
  draw(tab, [18, 6], 1500ms)
  expect record(tab) == ["2. A plea", "1. A protest"]
}

test "with more time, he minds being cut in on as much as ever" {
  set_time_limit(120s)
  tab = open_page()
  tab.click(more_time)
  tab.click("The Dishes")
  wait(1s)
  draw(tab, [18, 6], 1500ms)
  expect effects(tab) == ["temper +3, you cut in"]
}

test "the buttons play the same week with the switch on" {
  set_time_limit(120s)
  (usual, unhurried) = (open_week("", browser: "other"), open_week(""))
  unhurried.click(more_time)
  for tab in [usual, unhurried] { press(tab, "QIJPIQ XP") }
  expect unhurried.stored(:local, "week") == usual.stored(:local, "week")
}

test "a week that's drawn at both paces plays the same in another tab, reloaded and from its link" {
  set_time_limit(120s)
  tab = open_page()
  tab.click(more_time)
  reply(tab, ["Start a new week"])
  other = open_page(frame_rate: 4)
  reply(other, ["Continue the week"])
  draw(tab, [18, 6], 1500ms)
  draw(tab, [6, 18], 9s)
  tab.click(more_time)
  draw(tab, [10, 19, 8], 1500ms)
  tab.click(more_time)
  while not tab.is_visible("Next night") { draw(tab, [12, 12], 1500ms) }
  expect record(tab).reversed()[..4]
    == ["1. A protest", "2. A question", "3. A plea", "4. A protest"]
  played = tab.texts(css(".notebook"))
  expect not other.is_checked(more_time) and other.texts(css(".notebook")) == played

  friend = open_tab(copy_the_link(tab), browser: "friend")
  if each(false, true) { friend.click(more_time) }
  friend.click("Watch with subtitles")
  friend.click("Stop")
  expect friend.texts(css(".notebook")) == played

  tab.reload()
  tab.click("Continue the week")
  expect not tab.is_checked(more_time) and tab.texts(css(".notebook")) == played
  expect tab.stored_keys(:local) == ["week"]
}
