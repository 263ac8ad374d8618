import test_tabs { BrowserTab, css, open_tab, wait }
import ../helpers {
  copy_the_link, gauges, let_him_finish, open_page, open_quarrel, press, record, reply, sketch,
  solo_link,
}

with test_tabs

const first_screen = "What is it this time?"
const damaged = "That link doesn't hold a whole quarrel. It may have been cut short."

fn is_asking(tab: BrowserTab) -> Bool { tab.is_visible("Leave this quarrel?") }

test "New quarrel asks once there's a reply, and Escape keeps the quarrel" {
  tab = open_quarrel("The Solo")
  reply(tab, ["Plea"])
  tab.click("New quarrel")
  expect is_asking(tab)
  tab.press("escape")
  expect not is_asking(tab) and record(tab) == ["1. A plea"]
  reply(tab, ["Imitation"])
  expect record(tab) == ["2. Imitation, as sympathy", "1. A plea"]

  tab.click("New quarrel")
  tab.click("Start a new one")
  expect tab.is_visible(first_screen)
  reply(tab, ["The Dishes"])
  tab.click("New quarrel")
  expect not is_asking(tab) and tab.is_visible(first_screen)
}

test "a good link asks each time that it's opened, and a damaged one only gets its message" {
  tab = open_quarrel("The Dishes")
  reply(tab, ["Question"])
  tab.visit(solo_link)
  expect is_asking(tab)
  tab.click("Keep this quarrel")
  expect record(tab) == ["1. A question"] and gauges(tab) == "1 3 1"
  tab.visit(solo_link)
  tab.click("Keep this quarrel")

  tab.visit("/#solo-400_abc")
  expect tab.is_visible(damaged) and not is_asking(tab)
  expect record(tab) == ["1. A question"] and gauges(tab) == "1 3 1"

  tab.visit(solo_link)
  tab.click("Open the link")
  expect tab.texts(css(".curtain h2")) == ["The Solo"] and tab.is_visible("Watch with subtitles")
}

type Exit = button | link

fn try_to_leave(tab: BrowserTab, exit: Exit) {
  if exit == :button { tab.click("New quarrel") } else { tab.visit(solo_link) }
}

test "keeping is the default, and leaves the page as it was" {
  tab = open_quarrel("The Dishes")
  reply(tab, ["Protest", "Plea"])
  before = tab.texts(css("main"))
  for exit in Exit.all {
    for key in ["enter", "escape"] {
      try_to_leave(tab, exit)
      expect tab.is_focused("Keep this quarrel")
      tab.press(key)
      expect not is_asking(tab) and tab.texts(css("main")) == before
    }
  }
}

test "keeping a quarrel from a link doesn't scroll the page, and a reload still ends it" {
  tab = open_quarrel("The Dishes")
  tab.resize(360, 400)
  reply(tab, ["Question"])
  place = tab.bounding_box(css("#stage"))
  expect place.y < 0.0
  tab.visit(solo_link)
  tab.press("escape")
  expect tab.bounding_box(css("#stage")) == place
  tab.reload()
  expect tab.is_visible(first_screen)
}

test "it asks from the first note of the first reply, until the ending is shown" {
  set_time_limit(120s)
  exit = each(Exit.button, Exit.link)
  tab = open_quarrel("The Plunger")
  for kind in ["Protest", "Joke"] {
    tab.click(kind)
    while tab.count(css(".prompt")) == 1 and not tab.has_text(css(".prompt"), "Your turn") {
      try_to_leave(tab, exit)
      tab.click("Keep this quarrel")
      wait(500ms)
    }
  }

  expect tab.is_visible("A slammed door")
  try_to_leave(tab, exit)
  expect not is_asking(tab) and not tab.is_visible("A slammed door")
}

test "a quarrel that's tried again is guarded too, but leaving its replay asks nothing" {
  set_time_limit(120s)
  exit = each(Exit.button, Exit.link)
  tab = open_quarrel("The Plunger")
  reply(tab, ["Protest", "Joke", "Try it again", "Start over", "Protest"])
  try_to_leave(tab, exit)
  tab.click("Keep this quarrel")
  reply(tab, ["Joke", "Replay with subtitles"])
  expect record(tab) == ["1. A protest"]
  try_to_leave(tab, exit)
  expect not is_asking(tab) and tab.count(css(".cinema")) == 0
}

test "a quarrel that was sent is left without asking, since its link still holds it" {
  tab = open_tab(solo_link)
  tab.click("New quarrel")
  expect tab.is_visible(first_screen)
}

test "a line that the question interrupts is dropped, and not said" {
  tab = open_quarrel("The Dishes")
  reply(tab, ["Question"])
  sketch(tab, [18, 6], 300ms)
  tab.visit(solo_link)
  let_him_finish()
  tab.pointer_up()
  tab.click("Keep this quarrel")
  expect record(tab) == ["1. A question"]
}

test "a link that's opened during the question takes its place" {
  set_time_limit(120s)
  tab = open_quarrel("The Dishes")
  reply(tab, ["Question"])
  try_to_leave(tab, each(Exit.button, Exit.link))
  tab.visit("/#plunger-400_yxwvutsrqponmlkjihgfedcba-900~aeiaeiaeiaeiaeiaeiaeiaeia")
  tab.click("Open the link")
  expect not is_asking(tab) and tab.texts(css(".curtain h2")) == ["The Plunger"]
}

test "Back withdraws a link's question, and keeps the quarrel" {
  tab = open_quarrel("The Dishes")
  reply(tab, ["Question"])
  tab.visit(solo_link)
  tab.back()
  expect not is_asking(tab) and record(tab) == ["1. A question"]
}

test "an ending that comes during the question is still there after keeping the quarrel" {
  tab = open_quarrel("The Plunger")
  reply(tab, ["Protest"])
  tab.click("Joke")
  reply(tab, ["New quarrel"])
  tab.click("Keep this quarrel")
  expect tab.is_visible("A slammed door")
}

fn script_and_link(tab: BrowserTab) -> (List<Text>, Text?) {
  reply(tab, ["Copy a link", "Read the script"])
  script = tab.texts(css(".script p"))
  reply(tab, ["Close"])
  (script, tab.copied())
}

test "a tap that's meant for Next line, or a double tap, doesn't erase a finished quarrel" {
  set_time_limit(120s)
  tab = open_page(phone: (390, 664))
  reply(tab, ["The Solo", "Joke", "Joke"])
  before = script_and_link(tab)
  tab.click("Replay with subtitles")
  for _ in 0..5 { tab.tap("Next line") }
  next_line = tab.bounding_box("Next line")
  let_him_finish()

  page = tab.bounding_box(css("html"))
  lower_edge = next_line.y + next_line.height - 1.0
  tab.finger_down(css("html"), next_line.x + next_line.width / 2.0, lower_edge - page.y)
  tab.finger_up()
  tab.press("escape")
  expect tab.is_visible("A sulk") and record(tab).size == 2 and script_and_link(tab) == before

  tab.double_click("Try it again")
  expect tab.is_visible("Try this quarrel again?") and record(tab).size == 2
  let_him_finish()
  reply(tab, ["Start over"])
  expect gauges(tab) == "1 7 0" and record(tab) == []
}

test "Try it again asks at each ending of the player's own, and keeping is the default" {
  set_time_limit(120s)
  (topic, presses) = each(("The Plunger", "XJ"), ("The Solo", "JJ"), ("The Solo", "IPIJPJ"))
  tab = open_quarrel(topic)
  press(tab, presses)
  wait(10s)
  before = tab.texts(css("main"))
  for key in ["enter", "escape"] {
    tab.click("Try it again")
    expect tab.is_focused("Keep this quarrel")
    tab.press(key)
    expect tab.count(css("dialog")) == 0 and tab.texts(css("main")) == before
  }

  tab.click("New quarrel")
  expect tab.is_visible(first_screen)
}

test "a quarrel that was sent is tried again without asking, and then it's the player's own" {
  set_time_limit(120s)
  tab = open_page(address: solo_link)
  reply(tab, ["Watch with subtitles", "Stop", "Try it again"])
  expect gauges(tab) == "1 7 0" and record(tab) == []
  reply(tab, ["Joke", "Joke", "Try it again"])
  expect tab.is_visible("Try this quarrel again?")
}

test "opening the link to one's own quarrel leaves it one's own" {
  set_time_limit(120s)
  tab = open_quarrel("The Solo")
  reply(tab, ["Joke", "Joke"])
  tab.visit(copy_the_link(tab))
  tab.click("Try it again")
  expect tab.is_visible("Try this quarrel again?")
}

test "a link that's opened while Try it again is asking withdraws the question" {
  set_time_limit(120s)
  tab = open_quarrel("The Plunger")
  reply(tab, ["Protest", "Joke", "Try it again"])
  tab.visit(solo_link)
  expect tab.count(css("dialog")) == 0 and tab.texts(css(".curtain h2")) == ["The Solo"]
  reply(tab, ["Watch with subtitles", "Stop", "Try it again"])
  expect gauges(tab) == "1 7 0"
}
