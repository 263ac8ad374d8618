// What the pointer does to a line, and what ends or drops one.
import test_tabs { css, wait }
import ../helpers { gauges, nothing_said, open_quarrel, record, sketch, stave, verdict }

with test_tabs

test "a line ends when the trumpet runs out of breath" {
  tab = open_quarrel("The Dishes")
  sketch(tab, [6, 18], 4200ms)
  expect verdict(tab) == "He heard A question because it ends on the way up."
  expect tab.count(css(".ink")) == 0
}

test "a stray click says nothing, and nor does a line that's dropped with Escape" {
  tab = open_quarrel("The Dishes")
  tab.click(stave)
  expect verdict(tab) == nothing_said
  sketch(tab, [18, 6], 300ms)
  tab.press("escape")
  tab.pointer_up()
  expect verdict(tab) == nothing_said
}

test "a line is dropped when the window loses the focus" {
  tab = open_quarrel("The Dishes")
  sketch(tab, [18, 6], 300ms)
  expect tab.count(css(".ink")) == 1
  tab.hide()
  tab.show()
  wait(5s)
  tab.pointer_up()
  expect verdict(tab) == nothing_said and gauges(tab) == "4 2 0"
}

test "a second finger doesn't disturb the line, and an interrupted touch says nothing" {
  tab = open_quarrel("The Dishes")
  tab.finger_down(stave, 200.0, 200.0)
  tab.finger_move(stave, 500.0, 60.0)
  tab.finger_down(stave, 600.0, 60.0, finger: 2)
  tab.finger_move(stave, 800.0, 220.0, finger: 2)
  tab.finger_up(finger: 2)
  expect verdict(tab) == "So far A question because it ends on the way up."
  tab.cancel_touch()
  expect verdict(tab) == nothing_said
}

test "a palm that the screen rejects doesn't drop the line" {
  tab = open_quarrel("The Dishes")
  sketch(tab, [6, 18], 300ms)
  tab.finger_down(stave, 600.0, 60.0)
  tab.cancel_touch()
  expect verdict(tab) == "So far A question because it ends on the way up."
}

type Touch = press | slide | lift | cancel

test "nothing that another pointer does changes the line, or ends it" {
  set_time_limit(120s)
  tab = open_quarrel("The Dishes")
  sketch(tab, [6, 18], 300ms)
  ink = tab.attribute(css(".ink"), "points")
  touches: List<Touch> = [:press, :lift, :press, :slide, :lift, :press, :slide, :cancel]
  for touch in touches {
    match touch {
      :press => tab.finger_down(stave, 600.0, 60.0)
      :slide => tab.finger_move(stave, 800.0, 220.0)
      :lift => tab.finger_up()
      :cancel => tab.cancel_touch()
    }

    expect tab.count(css(".ink")) == 1 and tab.attribute(css(".ink"), "points") == ink
  }

  tab.pointer_up()
  expect record(tab) == ["1. A question"]
}
