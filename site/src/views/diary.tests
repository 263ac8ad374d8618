import test_tabs { becomes_true, css, wait }
import ../helpers {
  Silence, diary, gauges, let_him_finish, night, open_week, press, record, sketch, sores,
}
import ../sound/speaker { Speaker }

with test_tabs, Speaker = Silence {}

test "a night goes into the diary when its ending is shown, and no sooner" {
  tab = open_week("XXX")
  tab.click("Protest")
  wait(1s)
  expect tab.count(css("#diary")) == 0
  let_him_finish()
  expect diary(tab) == ["A slammed door"]
  press(tab, " J")
  tab.click("Joke")
  wait(2s)
  expect diary(tab) == ["A slammed door"]
  let_him_finish()
  expect tab.texts(css("#diary :is(small, b)"))
    == ["Tuesday", "A slammed door", "Wednesday", "A sulk"]
}

test "any finished night can be read, and a grudge quotes the script of its own night" {
  tab = open_week("XXXX IPIIPJ ")
  tab.click("Read Tuesday")
  expect tab.texts(css("dialog h2")) == ["The Dishes"]
  expect tab.texts(css(".script p"))[1] == "Oh, come ON. They're SOAKING!"
  tab.click("Close")
  tab.click("Read Wednesday")
  expect tab.texts(css(".script p"))[4].starts_with("“They're SOAKING!”")
}

test "a replay of an earlier night says which it is, and then tonight goes on where it was" {
  is_stopped = each(true, false)
  tab = open_week("XXXX IP")
  tonight = tab.texts(css("main"))
  tab.click("Replay Tuesday")
  expect night(tab) == "Tuesday: The Dishes" and gauges(tab) == "4 2 0"
  expect tab.is_visible("Would you care to explain the sink?")
  if is_stopped { tab.click("Stop") }
  expect becomes_true(60s, () => night(tab) == "Wednesday: The Solo")
  let_him_finish()
  expect tab.texts(css("main")) == tonight
  press(tab, "I")
  expect sores(tab) == ["Tuesday's no. 2"]
}

test "a replay that's begun at a later ending returns to that ending" {
  tab = open_week("XXXX JJ")
  tab.click("Replay Tuesday")
  tab.click("Stop")
  expect tab.texts(css(".curtain h2")) == ["A sulk"] and diary(tab).size == 2
}

test "a week fits on a phone" {
  set_time_limit(120s)
  tab = open_week("XXXX JJ XX")
  tab.resize(320, 560)
  expect not tab.overflows_horizontally(css("html, .curtain, #diary li"))
  press(tab, " ")
  expect tab.bounding_box(css("#stage")).y >= 0.0
  press(tab, "XX")
  expect diary(tab).size == 4 and not tab.overflows_horizontally(css("html, .curtain, #diary li"))
  tab.click("Replay Thursday")
  expect tab.bounding_box(css("#stage")).y >= 0.0
}

test "in a short window, grudges and worn tones leave room for the record, above the diary" {
  set_time_limit(120s)
  tab = open_week("QIJPIQ XXX QXQXQPXPX")
  expect tab.count(css("#sores li")) == 6 and tab.count(css("#worn")) == 1 and diary(tab).size == 2
  for width in [960, 1366] {
    tab.resize(width, 600)
    list = tab.bounding_box(css("#record ol"))
    expect list.height > 100.0 and not list.overlaps(tab.bounding_box(css("#diary")))
  }
}

test "reading or replaying an earlier night drops the line that's being drawn" {
  set_time_limit(120s)
  (control, way_back) = each(("Read Tuesday", "Close"), ("Replay Tuesday", "Stop"))
  tab = open_week("XXXX I")
  sketch(tab, [18, 6], 300ms)
  expect tab.count(css(".ink")) == 1
  tab.press_in(control, "enter")
  wait(6s)
  tab.pointer_up()
  tab.click(way_back)
  let_him_finish()
  expect record(tab) == ["1. Imitation, as sympathy"] and gauges(tab) == "3 5 2"
}
