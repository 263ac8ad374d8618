import test_tabs { BrowserTab, css, wait }
import ../helpers { Silence, draw, effects, gauges, night, open_week, press, sores }
import ../sound/speaker { Speaker }

with test_tabs, Speaker = Silence {}

fn forecast(tab: BrowserTab) -> List<Text> { tab.texts(css("#forecast li")) }

fn picture(tab: BrowserTab) -> Text { tab.name_of(css("#stage")) }

test "each night of a good week says which it is, and starts as the last one's ending said" {
  set_time_limit(120s)
  tab = open_week("")
  expect night(tab) == "Tuesday: The Dishes" and gauges(tab) == "4 2 0"
  press(tab, "QIJPIQ")
  expect tab.is_visible("A duet") and not tab.is_visible("Try it again")
  expect tab.texts(css("#forecast small"))[0].lower_ascii() == "what he'll bring to wednesday"
  expect forecast(tab) == ["2 more warmth", "Worn out: questions"]
  press(tab, " ")
  expect night(tab) == "Wednesday: The Solo" and gauges(tab) == "1 7 2"
  press(tab, "IIJIP")
  expect forecast(tab) == ["2 more warmth", "Worn out: questions", "Worn out: sympathy"]
  press(tab, " ")
  expect night(tab) == "Thursday: The Plunger" and gauges(tab) == "8 1 2"
  press(tab, "PQPJPJ")
  expect forecast(tab)
    == ["2 more warmth", "Worn out: sympathy", "Worn out: pleas", "Fresh again: questions"]
  press(tab, " ")
  expect night(tab) == "Friday: The Saxophone" and gauges(tab) == "7 7 2"
  press(tab, "QIIQIJQJ")
  expect tab.is_visible("A duet") and not tab.is_visible("Next night") and forecast(tab) == []
  expect tab.is_visible("He renews the lease") and picture(tab).contains("dance")
  wait(12s)
  expect night(tab) == "Saturday morning" and picture(tab).contains("signed the lease")
}

test "a slam on Friday still leaves three duets, and the lease" {
  set_time_limit(120s)
  tab = open_week("QIJPIQ IIJIP PQPJPJ XX")
  tab.click("Protest")
  wait(1s)
  expect tab.count(css("#epilogue")) == 0
  wait(10s)
  expect tab.texts(css(".curtain h2")) == ["A slammed door", "He renews the lease"]
  expect tab.texts(css("#epilogue p"))
    == ["“Another year, then. From the top. And I'm having this LAMINATED.”"]
}

test "with two duets he moves in with the tuba, and a replay of Friday stays on Friday" {
  set_time_limit(120s)
  tab = open_week("QIJPIQ IIJIP XX ")
  expect gauges(tab) == "9 7 0"
  press(tab, "XX")
  wait(5s)
  expect tab.texts(css(".curtain h2")) == ["A slammed door", "He moves in with the tuba"]
  expect tab.has_text(css("#epilogue p"), "Keep the plunger.") and picture(tab).contains("Tuba")
  tab.click("Replay with subtitles")
  wait(3s)
  expect night(tab) == "Friday: The Saxophone"
  tab.click("Stop")
  expect night(tab) == "Saturday morning"
}

test "a grudge is named by its night wherever it shows, and is played as it was drawn" {
  set_time_limit(120s)
  tab = open_week("")
  draw(tab, [22, 4], 500ms)
  press(tab, "XXX")
  expect tab.is_visible("A slammed door") and sores(tab).size == 4
  expect forecast(tab)
    == ["2 more temper", "A grudge: Tuesday's no. 1", "A grudge: Tuesday's no. 2"]
  press(tab, " ")
  expect gauges(tab) == "3 7 0" and sores(tab) == ["Tuesday's no. 1", "Tuesday's no. 2"]
  press(tab, "IP")
  expect gauges(tab) == "3 4 3" and tab.texts(css(".raised")) == ["Tuesday's no. 1"]
  expect tab.is_visible("That was Tuesday's no. 1, thrown back at you.")
  expect tab.texts(css("#record i")) == ["He threw back Tuesday's no. 1 (−18)"]
  thrown = (Speaker.play.calls.last() else panic("silence")).args.scene.parts[0].shape
  expect thrown.swings() == [-18] and 250 <= thrown.millis <= 500
  press(tab, "I")
  expect effects(tab)[0].ends_with("mended Tuesday's no. 1")
  press(tab, "JJJJJJJJJ")
  expect gauges(tab) == "0 2 12"
  expect tab.is_visible(
    "Midnight came, and Tuesday's no. 2 was still sore. He says that it's fine."
  )
  expect forecast(tab) == ["2 more hurt", "A grudge: Tuesday's no. 2"]
  tab.click("Read the script")
  expect tab.texts(css(".script small"))[4].lower_ascii()
    == "trombone (throwing back tuesday's no. 1)"
  expect tab.texts(css(".script p"))[4].starts_with("“They're SOAKING!”")
}
