// The desk's and the notes' own tests check that those give nothing away either.
import test_tabs { css, wait }
import ../helpers { open_quarrel }

with test_tabs

test "the Imitation button doesn't show his answer before he plays it" {
  tab = open_quarrel("The Dishes")
  curve = css("[aria-label=Imitation] polyline")
  tab.click("Plea")
  wait(1s)
  expect tab.count(curve) == 0
  wait(8s)
  expect tab.count(curve) == 1
}

// The size of every curve on the page, as a question is played and he draws breath to answer.
fn curves_before_the_answer(topic: Str) -> List<(F64, F64)> {
  tab = open_quarrel(topic)
  tab.click("Question")
  var sizes = List<(F64, F64)>()
  for _ in 0..7 {
    wait(200ms)
    sizes += tab.bounding_boxes(css(".curve")).map(box => (box.width.round(), box.height.round()))
  }

  sizes
}

test "until he plays, no curve on the page depends on what he'll answer" {
  set_time_limit(120s)
  before_a_glum_answer = curves_before_the_answer("The Dishes")
  before_a_wounded_one = curves_before_the_answer("The Solo")
  expect before_a_glum_answer == before_a_wounded_one
}
