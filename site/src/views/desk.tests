import test_tabs { BrowserTab, css }
import ../helpers { draw, open_quarrel, reply }

with test_tabs

const plead_only = "To mend it, plead, and don't copy him."
const warning = "{plead_only} The same plea again is mockery, so try"

fn advice(tab: BrowserTab) -> Text { tab.texts(css(".advice")).join("") }

fn caption(tab: BrowserTab, button: Str) -> Text {
  tab.texts(css("[aria-label={button}] small")).join("")
}

fn expect_mended_by(tab: BrowserTab, latest: Str) {
  expect tab.texts(css("#record b"))[0] == latest
  expect tab.texts(css("#record li small"))[0].ends_with("mended no. 1")
}

fn after_four_pleas(topic: Str) -> BrowserTab {
  tab = open_quarrel(topic)
  reply(tab, ["Plea"; 4])
  tab
}

test "when he angrily throws back a slow fall, the page names another plea, which mends it" {
  set_time_limit(120s)
  tab = after_four_pleas("The Plunger")
  expect caption(tab, "Plea") == "a slow rise, then a fall"
  expect advice(tab) == "{warning} a slow rise, then a fall."
  draw(tab, [10, 19, 8], 1500ms)
  expect_mended_by(tab, "5. A plea")
}
