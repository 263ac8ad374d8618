import test_tabs { BrowserTab, becomes_true, css, wait }
import ../helpers {
  draw, effects, gauges, heights, mood, open_page, open_quarrel, open_week, record, reply, sketch,
  sores, stave, verdict,
}

with test_tabs

const plead_only = "To mend it, plead, and don't copy him."
const warning = "{plead_only} The same plea again is mockery, so try"

fn advice(tab: BrowserTab) -> Text { tab.texts(css(".advice")).join("") }

fn caption(tab: BrowserTab, button: Str) -> Text {
  tab.texts(css("[aria-label={button}] small")).join("")
}

fn expect_mended_by(tab: BrowserTab, latest: Str) {
  expect record(tab)[0] == latest
  expect effects(tab)[0].ends_with("mended no. 1")
}

fn after_four_pleas(topic: Str) -> BrowserTab {
  tab = open_quarrel(topic)
  reply(tab, ["Plea"; 4])
  tab
}

test "when he angrily throws back a slow fall, the page names another plea, which mends it" {
  set_time_limit(120s)
  tab = after_four_pleas("The Plunger")
  expect caption(tab, "Plea") == "a slow rise, then a fall"
  expect advice(tab) == "{warning} a slow rise, then a fall."
  draw(tab, [10, 19, 8], 1500ms)
  expect_mended_by(tab, "5. A plea")
}

test "the same plea again is still mockery, and a tie in his feelings gets the same warning" {
  set_time_limit(120s)
  tab = after_four_pleas(each("The Plunger", "The Dishes"))
  expect mood(tab) == "Trombone is cross"
  expect advice(tab) == "{warning} a slow rise, then a fall."
  draw(tab, [18, 6], 1500ms)
  expect record(tab)[0] == "5. Imitation, as mockery"
  expect sores(tab) == ["no. 1", "no. 5"] and advice(tab) == ""
}

test "if he isn't angry, the advice is to plead or copy him" {
  set_time_limit(120s)
  tab = after_four_pleas("The Solo")
  expect mood(tab) == "Trombone is glum"
  expect advice(tab) == "To mend it, plead, or copy him."
  draw(tab, [18, 6], 1500ms)
  expect_mended_by(tab, "5. Imitation, as sympathy")
}

test "if he angrily throws back a quick fall, there's no warning, and a slow one mends it" {
  set_time_limit(120s)
  tab = open_quarrel("The Dishes")
  reply(tab, ["Protest", "Plea"])
  expect mood(tab) == "Trombone is cross" and advice(tab) == plead_only
  draw(tab, [18, 6], 1500ms)
  expect_mended_by(tab, "3. A plea")
}

test "the advice shows from when he begins the throwback, through a line, until it's answered" {
  set_time_limit(120s)
  tab = open_quarrel("The Dishes")
  reply(tab, ["Protest"])
  tab.click("Plea")
  expect becomes_true(5s, () => tab.count(css("#stave .thrown")) == 1)
  expect advice(tab) == plead_only
  sketch(tab, [18, 6], 1500ms)
  expect advice(tab) == plead_only
  tab.pointer_up()
  expect advice(tab) == ""
  expect_mended_by(tab, "3. A plea")
}

const slow_plea = "A plea needs over 1.8 seconds."

test "with more time, the advice gives a plea's time and a copy's speed, and follows the switch" {
  set_time_limit(120s)
  (time, heard, levels) =
    each((2200ms, "5. Imitation, as sympathy", "1 1 4"), (1100ms, "5. A protest", "2 5 0"))
  tab = open_quarrel("The Solo")
  tab.click("More time")
  draw(tab, [18, 6], 2200ms)
  reply(tab, ["Plea"; 3])
  expect gauges(tab) == "1 3 1" and tab.texts(css(".raised")) == ["no. 1"]
  with_more_time = "To mend it, plead, or copy him at half his speed. {slow_plea}"
  expect advice(tab) == with_more_time
  tab.click("More time")
  expect advice(tab) == "To mend it, plead, or copy him."
  tab.click("More time")
  expect advice(tab) == with_more_time
  draw(tab, [18, 6], time)
  expect record(tab)[0] == heard and gauges(tab) == levels
  expect tab.has_text(css("#record"), "mended no. 1") == (time == 2200ms)
}

test "with more time, the plea that's named on a phone is given its time, and mends" {
  set_time_limit(120s)
  tab = open_page(phone: (320, 800))
  reply(tab, ["The Plunger"])
  tab.click("More time")
  place = tab.bounding_box(stave)
  reply(tab, ["Plea"; 4])
  expect gauges(tab) == "4 1 1" and tab.bounding_box(stave) == place
  expect advice(tab) == "{warning} a slow rise, then a fall. {slow_plea}"
  draw(tab, [10, 19, 8], 2200ms)
  expect_mended_by(tab, "5. A plea")
  expect gauges(tab) == "3 1 2"
}

// Where the stave and the buttons are below the stage, in windows from a phone's to a desktop's.
// In each, the words above the stave and on it have to fit.
fn layouts(tab: BrowserTab) -> List<(Int, F64, F64)> {
  var found = List<(Int, F64, F64)>()
  for width in [320, 360, 480, 719, 720, 959, 960, 1100, 1280, 1366, 1920] {
    for height in [600, 1000] {
      tab.resize(width, height)
      top = tab.bounding_box(css("#stage")).y
      found += tab.bounding_boxes(css("#stave, .examples"))
        .map(box => (width, box.y - top, box.height))
      paper = tab.bounding_box(stave)
      expect tab.bounding_boxes(css(".verdict *")).all(part => not part.overlaps(paper))
      words = tab.bounding_box(css(".margin"))
      expect words.y > paper.y + paper.height / 2.0
        and words.y + words.height < paper.y + paper.height
      expect not tab.overflows_horizontally(css("html, .margin, .examples button"))
    }
  }

  found
}

test "in any window, neither a short reading nor the longest moves the stave" {
  set_time_limit(120s)
  tab = open_quarrel("The Solo")
  at_first = layouts(tab)
  for kind in ["Joke", "Imitation"] {
    reply(tab, [kind])
    expect layouts(tab) == at_first
  }
}

test "in any window, the longest advice fits on the stave, and neither it nor a caption moves anything" {
  set_time_limit(120s)
  tab = open_quarrel("The Plunger")
  at_first = layouts(tab)
  reply(tab, ["Plea"; 4])
  expect advice(tab) == "{warning} a slow rise, then a fall."
  expect caption(tab, "Protest") == "a quick rise, then a fall"
  expect layouts(tab) == at_first
  tab.click("More time")
  expect advice(tab).ends_with(slow_plea) and layouts(tab) == at_first
}

// There's a first reply of each kind here, and a plea with each outline that one can have.
const first_replies: List<(List<Int>, Duration)> = [
  ([12, 12], 1500ms),
  ([14, 10], 1500ms),
  ([20, 4], 1500ms),
  ([10, 14, 10], 1500ms),
  ([10, 19, 8], 1500ms),
  ([18, 8, 16, 6], 1500ms),
  ([8, 16, 8, 16, 8, 16], 3s),
  ([18, 6], 500ms),
  ([6, 18], 1500ms),
  ([8, 16, 8, 16, 8], 1s),
  ([5, 21, 10, 22], 1500ms),
]

fn line_called(words: Str, size: Int) -> List<Int> {
  match words {
    "a slow fall" => [2 + size, 2]
    "a slow rise, then a fall" => [2, 2 + size, 2]
    else => panic("nobody could draw {words}")
  }
}

test "whatever he throws back in anger, the plea that the page names mends it, at any size" {
  set_time_limit(5m)
  (first, time) = first_replies[each(0..first_replies.size)]
  tab = open_quarrel("The Plunger")
  draw(tab, first, time)
  while tab.count(css(".raised")) == 0 { reply(tab, ["Plea"]) }
  named = advice(tab).replace(".", "").cut_text("so try ").1 else caption(tab, "Plea")
  for size in [4, 20] {
    sketch(tab, line_called(named, size), 1500ms)
    expect tab.texts(css(".verdict strong")) == ["A plea"]
    tab.press("escape")
    tab.pointer_up()
  }

  draw(tab, line_called(named, 10), 1500ms)
  expect tab.count(css("#sores li")) == 0
}

test "at every turn, a Plea or a Protest plays what its caption said" {
  set_time_limit(120s)
  (button, pace) = each(("Plea", "slow"), ("Protest", "quick"))
  tab = open_quarrel("The Dishes")
  for _ in 0..4 {
    promised = caption(tab, button)
    reply(tab, [button])
    curve = heights(tab, "#record li:first-child")
    rises = curve.any(depth => depth < curve[0])
    expect promised == if rises { "a {pace} rise, then a fall" } else { "a {pace} fall" }
  }
}

// All that the desk says and draws, from the fourth reply until he begins to throw back the first.
fn desk_before_throwing_back(first: [Int]) -> List<(List<Text>, List<F64>)> {
  tab = open_quarrel("The Plunger")
  draw(tab, first, 1500ms)
  reply(tab, ["Plea", "Plea"])
  tab.click("Plea")
  var glimpses = List<(List<Text>, List<F64>)>()
  while tab.is_visible("Listen…") {
    expect advice(tab) == ""
    glimpses.push((tab.texts(css(".desk")), heights(tab, "[aria-label=Plea]")))
    wait(200ms)
  }

  glimpses
}

test "until he plays, no advice, caption or thumbnail depends on what he'll throw back" {
  set_time_limit(120s)
  before_a_fall = desk_before_throwing_back([18, 6])
  expect before_a_fall.size > 10
  expect before_a_fall == desk_before_throwing_back([10, 19, 8])
}

test "a worn tone is marked on its button, as it's drawn and in the record, and a fresh one isn't" {
  set_time_limit(120s)
  tab = open_week("QIJPIQ IIJIP P")
  expect tab.texts(css(".examples button:has(mark) :is(b, mark)"))
    == ["Question", "worn", "Imitation", "sympathy worn"]
  expect tab.texts(css("#worn b")) == ["Worn out: questions and sympathy."]
  expect gauges(tab) == "7 1 3" and tab.texts(css(".verdict strong")) == ["A plea"]
  sketch(tab, [6, 18], 500ms)
  expect verdict(tab) == "So far A question (worn) because it ends on the way up."
  tab.pointer_up()
  expect gauges(tab) == "4 2 3"
  expect effects(tab) == ["temper −3, hurt +1, worn tone", "temper −1, warmth +1"]
}

test "in any window, the marks of worn tones fit, and move nothing" {
  set_time_limit(120s)
  at_first = layouts(open_week("", browser: "other"))
  tab = open_week("QIJPIQ IIJIP QQQQI")
  expect tab.texts(css(".verdict strong")) == ["Imitation, as sympathy (worn)"]
  expect layouts(tab) == at_first
  for width in [320, 360, 480, 719, 720, 959, 960, 1100] {
    tab.resize(width, 800)
    expect tab.bounding_boxes(css(".verdict *, mark"))
      .all(words => not words.overlaps(tab.bounding_box(stave)))
  }
}
