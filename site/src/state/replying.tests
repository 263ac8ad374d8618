// How each reply is heard, and when one can be given.
import test_tabs { css, wait }
import ../helpers {
  draw, effects, mood, nothing_said, open_quarrel, record, reply, sketch, verdict,
}

with test_tabs

test "each shape that the page describes is heard as it says, with the reason" {
  set_time_limit(120s)
  tab = open_quarrel("The Dishes")
  draw(tab, [6, 18], 500ms)
  expect verdict(tab) == "He heard A question because it ends on the way up."
  draw(tab, [18, 6], 1500ms)
  expect verdict(tab) == "He heard A plea because it's slow, and doesn't lift at the end."
  draw(tab, [18, 6], 500ms)
  expect verdict(tab) == "He heard A protest because it's short and sharp."
  draw(tab, [8, 16, 8, 16, 8, 16], 1s)
  expect verdict(tab) == "He heard A joke because it's a quick wiggle."
}

test "tracing his line is mockery or sympathy, by his mood" {
  set_time_limit(120s)
  angry = open_quarrel("The Dishes")
  draw(angry, [7, 18, 7, 19], 2s)
  expect angry.texts(css(".verdict strong")) == ["Imitation, as mockery"]
  expect verdict(angry).ends_with("because it follows his rises and falls while he's angry.")
  glum = open_quarrel("The Solo")
  draw(glum, [19, 9, 17, 4], 2s)
  expect glum.texts(css(".verdict strong")) == ["Imitation, as sympathy"]
  expect verdict(glum).ends_with("because it follows his rises and falls while he isn't angry.")
}

test "the reading that shows as a line is drawn is the one that he hears, and that's recorded" {
  set_time_limit(120s)
  tab = open_quarrel("The Plunger")
  sketch(tab, [1, 9, 1, 9, 1], 3200ms)
  expect verdict(tab) == "So far A plea because it's a long, wavering wail."
  tab.pointer_up()
  expect verdict(tab) == "He heard A plea because it's a long, wavering wail."
  expect record(tab) == ["1. A plea"]
}

test "a line that cuts in is read against the mood and the phrase that it interrupts" {
  set_time_limit(120s)
  tab = open_quarrel("The Dishes")
  tab.click("Question")
  wait(2200ms)
  expect mood(tab) == "Trombone is glum"
  sketch(tab, [16, 8, 15, 4], 800ms)
  expect tab.texts(css(".verdict strong")) == ["Imitation, as sympathy"]
  tab.pointer_up()
  expect record(tab) == ["2. Imitation, as sympathy", "1. A question"]
  expect effects(tab)[0] == "temper +1, hurt −2, warmth +2, you cut in"
}

test "a button that's pressed in the middle of a line can't change that line's context" {
  set_time_limit(120s)
  tab = open_quarrel("The Dishes")
  sketch(tab, [7, 18, 7, 19], 1s)
  tab.press_in("Question", "enter")
  wait(2500ms)
  tab.pointer_up()
  expect record(tab) == ["1. Imitation, as mockery"]
}

test "the reading shows while the line is drawn, and changes as time passes" {
  tab = open_quarrel("The Dishes")
  sketch(tab, [18, 6], 500ms)
  expect verdict(tab) == "So far A protest because it's short and sharp."
  expect tab.texts(css(".lit b")) == ["Protest"]
  expect tab.attribute(css(".ink"), "points") == "200.0,80.0 800.0,200.0"
  wait(1s)
  expect tab.texts(css(".lit b")) == ["Plea"]
}

test "a ready-made reply is heard like a drawn one, and a new quarrel forgets it" {
  tab = open_quarrel("The Dishes")
  reply(tab, ["Joke"])
  expect verdict(tab) == "He heard A joke because it's a quick wiggle."
  tab.click("New quarrel")
  tab.click("Start a new one")
  tab.click("The Solo")
  expect verdict(tab) == nothing_said
}

test "a line that's begun while he's playing cuts in, even if he finishes first" {
  tab = open_quarrel("The Solo")
  tab.click("Protest")
  wait(1800ms)
  expect tab.is_visible("He's still playing. You can cut in, but he won't like it.")
  draw(tab, [6, 18], 3s)
  reply(tab, ["Plea"])
  expect effects(tab).map(line => line.contains("you cut in")) == [false, true, false]
}

test "nothing more can be said until he has begun to answer" {
  tab = open_quarrel("The Dishes")
  tab.double_click("Plea")
  expect tab.is_visible("Listen…") and tab.count(css("#record li")) == 0
  draw(tab, [6, 18], 300ms)
  expect record(tab) == ["1. A plea"]
}
