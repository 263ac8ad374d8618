import test_tabs { BrowserTab, css, wait }
import ./helpers {
  address_of, address_of_week, draw, effects, gauges, mood, open_page, open_quarrel, record, reply,
  save_of, sketch, stave, verdict,
}
import ./rules/helpers as quarrels { played }

with test_tabs

const nothing_said = "Draw the trumpet's reply on the stave, or pick a ready-made one below."

test "each shape that the page describes is heard as it says, with the reason" {
  set_time_limit(120s)
  tab = open_quarrel("The Dishes")
  draw(tab, [6, 18], 500ms)
  expect verdict(tab) == "He heard A question because it ends on the way up."
  draw(tab, [18, 6], 1500ms)
  expect verdict(tab) == "He heard A plea because it's slow, and doesn't lift at the end."
  draw(tab, [18, 6], 500ms)
  expect verdict(tab) == "He heard A protest because it's short and sharp."
  draw(tab, [8, 16, 8, 16, 8, 16], 1s)
  expect verdict(tab) == "He heard A joke because it's a quick wiggle."
}

test "tracing his line is mockery or sympathy, by his mood" {
  set_time_limit(120s)
  angry = open_quarrel("The Dishes")
  draw(angry, [7, 18, 7, 19], 2s)
  expect angry.texts(css(".verdict strong")) == ["Imitation, as mockery"]
  expect verdict(angry).ends_with("because it follows his rises and falls while he's angry.")
  glum = open_quarrel("The Solo")
  draw(glum, [19, 9, 17, 4], 2s)
  expect glum.texts(css(".verdict strong")) == ["Imitation, as sympathy"]
  expect verdict(glum).ends_with("because it follows his rises and falls while he isn't angry.")
}

test "the reading that shows as a line is drawn is the one that he hears, and that's recorded" {
  set_time_limit(120s)
  tab = open_quarrel("The Plunger")
  sketch(tab, [1, 9, 1, 9, 1], 3200ms)
  expect verdict(tab) == "So far A plea because it's a long, wavering wail."
  tab.pointer_up()
  expect verdict(tab) == "He heard A plea because it's a long, wavering wail."
  expect record(tab) == ["1. A plea"]
}

test "a line that cuts in is read against the mood and the phrase that it interrupts" {
  set_time_limit(120s)
  tab = open_quarrel("The Dishes")
  tab.click("Question")
  wait(2200ms)
  expect mood(tab) == "Trombone is glum"
  sketch(tab, [16, 8, 15, 4], 800ms)
  expect tab.texts(css(".verdict strong")) == ["Imitation, as sympathy"]
  tab.pointer_up()
  expect record(tab) == ["2. Imitation, as sympathy", "1. A question"]
  expect effects(tab)[0] == "temper +1, hurt −2, warmth +2, you cut in"
}

test "a button that's pressed in the middle of a line can't change that line's context" {
  set_time_limit(120s)
  tab = open_quarrel("The Dishes")
  sketch(tab, [7, 18, 7, 19], 1s)
  tab.press_in("Question", "enter")
  wait(2500ms)
  tab.pointer_up()
  expect record(tab) == ["1. Imitation, as mockery"]
}

test "the reading shows while the line is drawn, and changes as time passes" {
  tab = open_quarrel("The Dishes")
  sketch(tab, [18, 6], 500ms)
  expect verdict(tab) == "So far A protest because it's short and sharp."
  expect tab.texts(css(".lit b")) == ["Protest"]
  expect tab.attribute(css(".ink"), "points") == "200.0,80.0 800.0,200.0"
  wait(1s)
  expect tab.texts(css(".lit b")) == ["Plea"]
}

test "a line ends when the trumpet runs out of breath" {
  tab = open_quarrel("The Dishes")
  sketch(tab, [6, 18], 4200ms)
  expect verdict(tab) == "He heard A question because it ends on the way up."
  expect tab.count(css(".ink")) == 0
}

test "a stray click says nothing, and nor does a line that's dropped with Escape" {
  tab = open_quarrel("The Dishes")
  tab.click(stave)
  expect verdict(tab) == nothing_said
  sketch(tab, [18, 6], 300ms)
  tab.press("escape")
  tab.pointer_up()
  expect verdict(tab) == nothing_said
}

test "a line is dropped when the window loses the focus" {
  tab = open_quarrel("The Dishes")
  sketch(tab, [18, 6], 300ms)
  expect tab.count(css(".ink")) == 1
  tab.hide()
  tab.show()
  wait(5s)
  tab.pointer_up()
  expect verdict(tab) == nothing_said and gauges(tab) == "4 2 0"
}

test "a second finger doesn't disturb the line, and an interrupted touch says nothing" {
  tab = open_quarrel("The Dishes")
  tab.finger_down(stave, 200.0, 200.0)
  tab.finger_move(stave, 500.0, 60.0)
  tab.finger_down(stave, 600.0, 60.0, finger: 2)
  tab.finger_move(stave, 800.0, 220.0, finger: 2)
  tab.finger_up(finger: 2)
  expect verdict(tab) == "So far A question because it ends on the way up."
  tab.cancel_touch()
  expect verdict(tab) == nothing_said
}

test "a palm that the screen rejects doesn't drop the line" {
  tab = open_quarrel("The Dishes")
  sketch(tab, [6, 18], 300ms)
  tab.finger_down(stave, 600.0, 60.0)
  tab.cancel_touch()
  expect verdict(tab) == "So far A question because it ends on the way up."
}

type Touch = press | slide | lift | cancel

test "nothing that another pointer does changes the line, or ends it" {
  set_time_limit(120s)
  tab = open_quarrel("The Dishes")
  sketch(tab, [6, 18], 300ms)
  ink = tab.attribute(css(".ink"), "points")
  touches: List<Touch> = [:press, :lift, :press, :slide, :lift, :press, :slide, :cancel]
  for touch in touches {
    match touch {
      :press => tab.finger_down(stave, 600.0, 60.0)
      :slide => tab.finger_move(stave, 800.0, 220.0)
      :lift => tab.finger_up()
      :cancel => tab.cancel_touch()
    }

    expect tab.count(css(".ink")) == 1 and tab.attribute(css(".ink"), "points") == ink
  }

  tab.pointer_up()
  expect record(tab) == ["1. A question"]
}

test "a ready-made reply is heard like a drawn one, and a new quarrel forgets it" {
  tab = open_quarrel("The Dishes")
  reply(tab, ["Joke"])
  expect verdict(tab) == "He heard A joke because it's a quick wiggle."
  tab.click("New quarrel")
  tab.click("Start a new one")
  tab.click("The Solo")
  expect verdict(tab) == nothing_said
}

test "a line that's begun while he's playing cuts in, even if he finishes first" {
  tab = open_quarrel("The Solo")
  tab.click("Protest")
  wait(1800ms)
  expect tab.is_visible("He's still playing. You can cut in, but he won't like it.")
  draw(tab, [6, 18], 3s)
  reply(tab, ["Plea"])
  expect effects(tab).map(line => line.contains("you cut in")) == [false, true, false]
}

test "nothing more can be said until he has begun to answer" {
  tab = open_quarrel("The Dishes")
  tab.double_click("Plea")
  expect tab.is_visible("Listen…") and tab.count(css("#record li")) == 0
  draw(tab, [6, 18], 300ms)
  expect record(tab) == ["1. A plea"]
}

test "the Imitation button doesn't show his answer before he plays it" {
  tab = open_quarrel("The Dishes")
  curve = css("[aria-label=Imitation] polyline")
  tab.click("Plea")
  wait(1s)
  expect tab.count(curve) == 0
  wait(8s)
  expect tab.count(curve) == 1
}

// The size of every curve on the page, as a question is played and he draws breath to answer.
fn curves_before_the_answer(topic: Str) -> List<(F64, F64)> {
  tab = open_quarrel(topic)
  tab.click("Question")
  var sizes = List<(F64, F64)>()
  for _ in 0..7 {
    wait(200ms)
    sizes += tab.bounding_boxes(css(".curve")).map(box => (box.width.round(), box.height.round()))
  }

  sizes
}

test "until he plays, no curve on the page depends on what he'll answer" {
  set_time_limit(120s)
  before_a_glum_answer = curves_before_the_answer("The Dishes")
  before_a_wounded_one = curves_before_the_answer("The Solo")
  expect before_a_glum_answer == before_a_wounded_one
}

test "on a phone the page fits, the stage is in view, and the stave holds still" {
  tab = open_page()
  tab.resize(360, 560)
  expect not tab.overflows_horizontally(css("html"))
  reply(tab, ["The Saxophone"])
  expect tab.bounding_box(css("#stage")).y >= 0.0
  place = tab.bounding_box(stave)
  sketch(tab, [16, 6, 20, 9], 1s)
  expect tab.is_visible("Imitation, as mockery") and tab.bounding_box(stave) == place
  expect not tab.overflows_horizontally(css("html, .examples button"))
}

test "the stave holds still in a window that's half of a desktop's width" {
  tab = open_quarrel("The Solo")
  tab.resize(960, 1000)
  place = tab.bounding_box(stave)
  sketch(tab, [19, 9, 17, 4], 1s)
  expect tab.is_visible("Imitation, as sympathy") and tab.bounding_box(stave) == place
}

test "clicking about at random breaks nothing" {
  set_time_limit(120s)
  tab = open_quarrel("The Plunger")
  tab.run_random_steps(40)
}

fn is_in_view(tab: BrowserTab, parts: Str, width: Int, height: Int) -> Bool {
  boxes = tab.bounding_boxes(css(parts))
  boxes.all(box => box.x >= 0.0 and box.x + box.width <= F64(width))
    and boxes.all(box => box.y >= 0.0 and box.y + box.height <= F64(height))
}

test "on a phone held sideways, the picture shares the screen with the stave or the subtitle" {
  set_time_limit(120s)
  (width, height) = each((844, 340), (667, 320))
  tab = open_page(phone: (width, height))
  reply(tab, ["The Dishes"])
  expect is_in_view(tab, "#stage, #stave", width, height)
  draw(tab, [18, 6], 500ms)
  expect tab.is_visible("A protest") and gauges(tab) == "6 2 0"
  expect is_in_view(tab, "#stage, .verdict *, #stave", width, height)

  friend = open_page(address: address_of(played(:solo, [:joke, :joke])), phone: (width, height))
  friend.click("Watch with subtitles")
  expect is_in_view(friend, "#stage, .subtitle *", width, height)
}

// Presses each of these, from as far down the page as it can be seen.
fn press_from_below(tab: BrowserTab, controls: [Str]) {
  for control in controls {
    if tab.count(css("dialog")) == 0 { tab.scroll_by(control, 0.0, tab.bounding_box(control).y) }

    tab.click(control)
    wait(1s)
  }
}

test "held sideways, every way to begin a quarrel, a night or a replay brings it into view" {
  set_time_limit(5m)
  (width, height) = each((667, 320), (932, 320), (667, 430), (932, 430))
  (desk, cinema) = ("#stage, .verdict, .verdict *, #stave", "#stage, .subtitle, .subtitle *")
  tab = open_page(phone: (width, height))
  tab.store(:local, "week", save_of("XXXX JJ"))
  ways: List<(List<Str>, Str)> = [
    (["Continue the week", "Replay with subtitles"], cinema),
    (["Stop", "Next night"], desk),
    (["Replay Wednesday"], cinema),
    (["New quarrel", "Continue the week"], desk),
    (["New quarrel", "Start a new week", "Start another"], desk),
    (["New quarrel", "Start a new week"], desk),
    (["New quarrel", "The Plunger"], desk),
  ]
  for (controls, parts) in ways {
    press_from_below(tab, controls)
    expect is_in_view(tab, parts, width, height)
  }

  reply(tab, ["Protest", "Joke"])
  press_from_below(tab, ["Try it again", "Start over"])
  expect is_in_view(tab, desk, width, height)

  tab.visit(address_of_week("XXXX JJ"))
  press_from_below(tab, ["Watch with subtitles"])
  expect is_in_view(tab, cinema, width, height)
  press_from_below(tab, ["Stop", "Next night"])
  expect is_in_view(tab, cinema, width, height)

  // Here it's another tab that begins the night.
  tab.store(:local, "week", save_of("XXXX"))
  press_from_below(tab, ["New quarrel", "Continue the week", "Read Tuesday", "Close"])
  tab.store(:local, "week", save_of("XXXX "))
  wait(1s)
  expect is_in_view(tab, desk, width, height)
}
