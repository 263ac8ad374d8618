import test_tabs { css }
import ../helpers { draw, heights, let_him_finish, open_quarrel, record, reply, sketch }

with test_tabs

test "a phrase that's thrown back is drawn in the shape that it had, only lower" {
  tab = open_quarrel("The Solo")
  draw(tab, [10, 21, 7], 400ms)
  mine = heights(tab, "#trumpet-balloon")
  reply(tab, ["Question"])
  his = heights(tab, "#trombone-balloon")

  // He's wounded, so it's five semitones down. A balloon has 68 units for 24 semitones.
  expect mine.size == 73 and his.size == 73
  for i, height in his { expect (height - mine[i]).is_near(5.0 * 68.0 / 24.0, 0.11) }

  // On the stave, that's 5, 16 and 2, at ten units a semitone.
  traced = heights(tab, "#stave .his")
  expect traced[0].is_near(210.0, 0.1) and traced[36].is_near(100.0, 0.1)
  expect traced[72].is_near(240.0, 0.1)
}

test "at every turn, tracing the curve on the stave shows as an imitation, and is recorded so" {
  set_time_limit(120s)
  tab = open_quarrel("The Solo")
  reply(tab, ["Joke"])
  for number in 2..=6 {
    curve = heights(tab, "#stave .his")
    notes = List.filled_by(25, i => ((260.0 - curve[3 * i]) / 10.0).round().to_int_clamped(0, 24))
    sketch(tab, notes, 1500ms)
    expect tab.texts(css(".verdict strong")) == ["Imitation, as sympathy"]
    tab.pointer_up()
    expect record(tab)[0] == "{number}. Imitation, as sympathy"
    let_him_finish()
  }
}

test "the clock gains five minutes with each reply, and the picture says how he looks" {
  tab = open_quarrel("The Dishes")
  reply(tab, ["Protest", "Protest", "Protest"])
  expect tab.attribute(css("#minute-hand"), "transform") == "rotate(90)"
  expect tab.name_of(css("#stage")).ends_with("Trombone looks furious.")
}
