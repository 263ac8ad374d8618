import test_tabs { BrowserTab, css }
import ../helpers { draw, open_quarrel, reply }

with test_tabs

// How far down each point of a curve is drawn.
fn heights(tab: BrowserTab, within: Str) -> List<F64> {
  points = tab.attribute(css("{within} polyline"), "points") else ""
  points.split(' ').list().filter_map(point => (try point.cut(',').1).to_float())
}

test "a phrase that's thrown back is drawn in the shape that it had, only lower" {
  tab = open_quarrel("The Solo")
  draw(tab, [10, 21, 7], 400ms)
  mine = heights(tab, "#trumpet-balloon")
  reply(tab, ["Question"])
  his = heights(tab, "#trombone-balloon")

  // He's wounded, so it's five semitones down. A balloon has 68 units for 24 semitones.
  expect mine.size == 73 and his.size == 73
  for i, height in his { expect (height - mine[i]).is_near(5.0 * 68.0 / 24.0, 0.11) }

  // On the stave, that's 5, 16 and 2, at ten units a semitone.
  traced = heights(tab, "#stave .his")
  expect traced[0].is_near(210.0, 0.1) and traced[36].is_near(100.0, 0.1)
  expect traced[72].is_near(240.0, 0.1)
}

test "the clock gains five minutes with each reply, and the picture says how he looks" {
  tab = open_quarrel("The Dishes")
  reply(tab, ["Protest", "Protest", "Protest"])
  expect tab.attribute(css("#minute-hand"), "transform") == "rotate(90)"
  expect tab.name_of(css("#stage")).ends_with("Trombone looks furious.")
}
