import test_tabs { BrowserTab, css, open_blank_tab, open_tab, role, wait }
import ../helpers {
  Silence, address_of_week, copy_the_link, diary, gauges, let_him_finish, night, open_page,
  open_week, press, record, reply, save_of, sketch, solo_link, stave,
}
import ../rules/helpers as quarrels { week_of }
import ../sound/speaker { Speaker }

with test_tabs, Speaker = Silence {}

const topics = "What is it this time?"
const unsaved = "This week isn't being saved."
const unreadable = "The saved week can't be read. You can start a new one."

fn reload_and_continue(tab: BrowserTab) {
  tab.reload()
  tab.set_frame_rate(4)
  reply(tab, ["Continue the week"])
}

test "a reload can't take back a reply, and the week outlasts a single quarrel and a no" {
  set_time_limit(120s)
  tab = open_week("XXXX I")
  tab.click("Plea")
  reload_and_continue(tab)
  expect record(tab).size == 2 and gauges(tab) == "3 4 3" and diary(tab) == ["A slammed door"]
  expect tab.is_visible("That was Tuesday's no. 1, thrown back at you.")
  expect Speaker.play.calls.last()?.args.scene.parts[0].shape.swings() == [-16]
  place = tab.texts(css("main"))

  tab.click("New quarrel")
  reply(tab, ["The Plunger"])
  expect gauges(tab) == "8 1 0" and night(tab) == "" and diary(tab) == []
  press(tab, "XI")
  expect tab.is_visible("A slammed door") and tab.is_visible("Try it again")
  tab.click("New quarrel")
  for answer in ["escape", "enter"] {
    tab.click("Start a new week")
    expect tab.is_visible("Start another week?") and tab.is_focused("Keep that week")
    tab.press(answer)
  }

  reply(tab, ["Continue the week"])
  expect tab.texts(css("main")) == place and tab.browser_messages() == []
}

test "a reload just after a night's last reply continues to its ending" {
  tab = open_week("XXX")
  tab.click("Protest")
  tab.reload()
  tab.click("Continue the week")
  expect tab.is_visible("A slammed door") and tab.is_visible("Next night")
}

test "a week that's reloaded after every step shows just what one that's played through does" {
  set_time_limit(5m)
  presses = each("QIJPIQ IIJIP PQPJPJ QIIQIJQJ", "XXXX IIPXXXXX X XX")
  straight = open_week("", browser: "other")
  reloaded = open_week("")
  for i in 0..presses.size {
    press(straight, presses[i..i + 1])
    press(reloaded, presses[i..i + 1])
    reload_and_continue(reloaded)
    expect reloaded.texts(css("main")) == straight.texts(css("main"))
  }
}

test "starting another week asks only over one with a reply" {
  set_time_limit(120s)
  (presses, asks) =
    each(("", false), ("Q", true), ("XXXX", true), ("XXXX ", true), ("XXXX JJ XX XX", true))
  tab = open_week(presses)
  tab.click("New quarrel")
  tab.click("Start a new week")
  expect tab.is_visible("Start another week?") == asks
  if asks { tab.click("Start another") }
  reload_and_continue(tab)
  expect night(tab) == "Tuesday: The Dishes" and record(tab) == [] and diary(tab) == []
  expect tab.stored_keys(:local) == ["week"]
}

test "a finished week whose ending hasn't been seen is replaced only once that's agreed" {
  set_time_limit(120s)
  tab = open_week("XXXX JJ XX X")
  tab.click("Protest")
  tab.reload()
  tab.set_frame_rate(4)
  tab.click("Start a new week")
  expect tab.is_visible("Start another week?") and tab.is_focused("Keep that week")
  tab.press("escape")
  reply(tab, ["Continue the week"])
  expect tab.texts(css(".curtain h2")) == ["A slammed door", "He moves in with the tuba"]
  expect diary(tab).size == 4

  reply(tab, ["New quarrel", "Start a new week", "Start another"])
  expect night(tab) == "Tuesday: The Dishes" and gauges(tab) == "4 2 0"
  reply(tab, ["New quarrel", "Start a new week"])
  expect not tab.is_visible("Start another week?") and night(tab) == "Tuesday: The Dishes"
}

test "the question is the same however far the saved week got, and however it ended" {
  presses = each("Q", "XXXX", "XXXX ", "XXXX JJ XX X", "XXXX JJ XX XX", quarrels.good_week)
  tab = open_tab("/")
  tab.store(:local, "week", save_of(presses))
  tab.double_click("Start a new week")
  expect tab.texts(role(:dialog)) == [
    "Start another week? A new one will replace the one that's saved. Keep that week Start another",
  ]
  tab.press("enter")
  expect tab.is_visible(topics) and tab.stored(:local, "week") == save_of(presses)
}

test "a single quarrel saves nothing, and a link leaves a saved week without asking" {
  tab = open_tab("/")
  reply(tab, ["The Dishes", "Question"])
  tab.reload()
  expect tab.stored_keys(:local) == [] and not tab.is_visible("Continue the week")
  reply(tab, ["Start a new week", "Question"])
  tab.visit(solo_link)
  expect tab.is_visible("Watch with subtitles") and night(tab) == ""
}

test "two tabs take turns at one week" {
  first = open_week("")
  second = open_week("")
  press(first, "Q")
  expect record(second) == ["1. A question"]
  press(second, "I")
  for tab in [first, second] {
    expect record(tab) == ["2. Imitation, as sympathy", "1. A question"] and gauges(tab) == "1 1 3"
  }

  reload_and_continue(first)
  expect record(first).size == 2 and gauges(first) == "1 1 3"
  press(first, "JPIQ")
  press(second, " ")
  expect night(first) == "Wednesday: The Solo" and diary(first) == ["A duet"]
}

test "a tab that missed another's replies catches up when it's used, and undoes none" {
  (mine, theirs, control) = each(("", "QI", "Protest"), ("XXXX", "XXXX IP", "Next night"))
  tab = open_week(mine)
  tab.store(:local, "week", save_of(theirs), is_heard: false)
  reply(tab, [control])
  expect record(tab).size == 2 and tab.stored(:local, "week") == save_of(theirs)
  expect not tab.is_visible(unsaved)
}

test "a first screen that missed another tab's reply still asks before replacing it" {
  tab = open_tab("/")
  tab.store(:local, "week", save_of("Q"), is_heard: false)
  tab.click("Start a new week")
  tab.press("escape")
  expect tab.stored(:local, "week") == save_of("Q")
}

test "catching up drops a line that's being drawn, which answered an older phrase" {
  tab = open_week("")
  sketch(tab, [6, 18], 500ms)
  tab.store(:local, "week", save_of("X"))
  let_him_finish()
  tab.pointer_up()
  expect record(tab) == ["1. A protest"]
}

test "another tab's week doesn't disturb a single quarrel, but a new week replaces the old" {
  single = open_tab("/")
  reply(single, ["The Solo", "Plea"])
  old_week = open_week("XXXX")
  old_week.click("Read Tuesday")
  other = open_tab("/")
  reply(other, ["Start a new week", "Start another", "Question"])
  expect record(single) == ["1. A plea"]
  expect record(old_week) == ["1. A question"] and diary(old_week) == []
}

// Its layout takes this to Chromium. The simulated browser declines any question that a link asks.
test "with storage full it says so, plays on and asks before leaving, until a reply can be saved" {
  set_time_limit(120s)
  tab = open_week("Q")
  tab.resize(320, 700)
  place = tab.bounding_box(stave)
  expect not tab.is_visible(unsaved)
  tab.set_storage_full(true)
  press(tab, "I")
  expect gauges(tab) == "1 1 3" and tab.is_visible(unsaved)
  expect tab.bounding_box(stave) == place and not tab.overflows_horizontally(css("html, .marquee"))
  tab.click("New quarrel")
  expect tab.is_visible("Leave this week?") and tab.is_focused("Keep this week")
  tab.press("escape")
  tab.visit(solo_link)
  tab.click("Keep this week")

  tab.set_storage_full(false)
  press(tab, "J")
  expect not tab.is_visible(unsaved) and tab.stored(:local, "week") == save_of("QIJ")
  tab.click("New quarrel")
  expect tab.is_visible(topics)
}

test "a week that was never saved is guarded at an ending, in a replay and at a reload" {
  tab = open_page(frame_rate: 4)
  tab.set_storage_full(true)
  reply(tab, ["Start a new week"])
  expect tab.is_visible(unsaved)
  press(tab, "XXXX")
  for control in ["Next night", "Replay Tuesday"] {
    tab.click("New quarrel")
    tab.click("Keep this week")
    tab.click(control)
  }

  tab.click("New quarrel")
  tab.click("Keep this week")
  tab.reload()
  expect tab.browser_messages() == ["Leave site?"] and not tab.is_visible("Continue the week")
}

test "a new week that couldn't be saved at first replaces the old one when it can" {
  tab = open_week("XX")
  tab.click("New quarrel")
  tab.set_storage_full(true)
  reply(tab, ["Start a new week", "Start another", "Question"])
  expect record(tab) == ["1. A question"]
  tab.set_storage_full(false)
  press(tab, "I")
  expect tab.stored(:local, "week") == save_of("QI")
}

test "if another tab goes a different way while this one can't save, neither loses a reply" {
  tab = open_week("Q")
  tab.set_storage_full(true)
  press(tab, "I")
  tab.set_storage_full(false)
  tab.store(:local, "week", save_of("QX"), is_heard: each(true, false))
  press(tab, "J")
  expect record(tab).size == 3 and tab.is_visible(unsaved)
  expect tab.stored(:local, "week") == save_of("QX")
}

test "a save that's erased or spoiled during a night is written again at the next reply" {
  tab = open_week("Q")
  tab.store(:local, "week", each(none, some("nonsense")))
  wait(1s)
  expect tab.is_visible(unsaved)
  press(tab, "I")
  expect tab.stored(:local, "week") == save_of("QI") and not tab.is_visible(unsaved)
}

test "a save that can't be read gets a message, and blocks nothing" {
  tab = open_blank_tab()
  tab.store(:local, "week", each("nonsense", "", "week1.1.dishes-400_abc", "week2.1.dishes-"))
  tab.visit("/")
  expect tab.is_visible(unreadable) and not tab.is_visible("Continue the week")
  tab.click("Start a new week")
  expect gauges(tab) == "4 2 0" and not tab.is_visible(unsaved)
  tab.click("New quarrel")
  expect not tab.is_visible(unreadable)
}

test "a week that was saved by an earlier version of the page still continues" {
  tab = open_blank_tab()
  fall = "450_wwwwvvvvvvuuutsrponmlkihg"
  tab.store(
    :local,
    "week",
    "week1.2.dishes-{fall}-1450_wwwwvvvvvvuuutsrponmlkihg-{fall}-{fall}-{fall}.solo-",
  )
  tab.visit("/")
  tab.click("Continue the week")
  expect night(tab) == "Wednesday: The Solo" and gauges(tab) == "3 7 0"
}

test "the longest week is saved, continued and sent whole" {
  set_time_limit(120s)
  night_of_pleas = "P".repeat(12)
  longest = [night_of_pleas; 4].join(" ")
  expect week_of(longest).nights.sum(one => one.turns.size) == 48
  tab = open_week(longest)
  reload_and_continue(tab)
  expect diary(tab) == ["A sulk"; 4] and tab.is_visible("He moves in with the tuba")
  expect copy_the_link(tab) == address_of_week(longest)
}

test "clicking about at random in a week breaks nothing" {
  set_time_limit(120s)
  open_week(each("XXXX", "XXXX JJ XX X")).run_random_steps(80)
}
