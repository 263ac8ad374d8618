import test_tabs { BrowserTab, css, open_blank_tab, wait }
import ./rules/helpers as quarrels { button, week_of }
import ./rules/link
import ./rules/quarrel { Quarrel }
import ./show/part { Breath }
import ./show/scenes { Scene }
import ./sound/speaker { Speaker }

pub data Silence {}

pub Silence is Speaker {
  fn play(self, _scene: Scene) {}
  fn hush(self) {}
  fn hold(self, _breath: Breath) {}
  fn release(self) {}
  fn set_muted(self, _is_muted: Bool) {}
}

pub const stave = css("#stave")

pub const nothing_said = "Draw the trumpet's reply on the stave, or pick a ready-made one below."

pub const solo_link = "/#solo-2100_trpnmkkkjjklnpqqponlkihfe-2000~kmoqsttttttsrqponmlkkjjii"
  + "-1900_gijlmoponnmlkjihgfefgijkl-1100_kmoqsqomkmoqsqomkmoqsqomk"
  + "-2000_kmoqsttttttsrqponmlkkjjii-1000_gikmonlkilnqsqpnlortwusqo"

pub fn address_of(whole: Quarrel) -> Text { "/#{link.encode(whole)}" }

pub fn address_of_week(presses: Str) -> Text { "/#{save_of(presses)}" }

// What a tab that made these presses would have saved.
pub fn save_of(presses: Str) -> Text { link.encode_week(week_of(presses).nights) }

// Every frame has to run, so a test that plays for long asks for few. A week has fewer still.
pub fn open_page(
  address: Str = "/",
  browser: Str = "tab",
  frame_rate: Int = 10,
  phone: (Int, Int)? = none,
) -> BrowserTab {
  tab = open_blank_tab(browser: browser)
  if phone is some((width, height)) {
    tab.add_touch_screen()
    tab.resize(width, height)
  }

  tab.visit(address)
  tab.set_frame_rate(frame_rate)
  tab
}

pub fn open_quarrel(topic: Str, more_time: Bool = false) -> BrowserTab {
  tab = open_page()
  if more_time { tab.click("More time") }
  reply(tab, [topic])
  tab
}

// Starts a week, and goes on as `press` does.
pub fn open_week(presses: Str, browser: Str = "tab") -> BrowserTab {
  tab = open_page(browser: browser, frame_rate: 4)
  reply(tab, ["Start a new week"])
  press(tab, presses)
  tab
}

pub fn let_him_finish() { wait(8s) }

pub fn point_at_pitch(tab: BrowserTab, x: F64, pitch: Int) {
  tab.point_at(stave, x, 260.0 - 10.0 * F64(pitch))
}

// Draws through evenly spaced pitches, and leaves the pointer down.
pub fn sketch(tab: BrowserTab, pitches: [Int], time: Duration) {
  for i, pitch in pitches {
    point_at_pitch(tab, 200.0 + 600.0 * F64(i) / F64(pitches.size - 1), pitch)
    if i == 0 { tab.pointer_down() }
  }

  wait(time)
}

pub fn draw(tab: BrowserTab, pitches: [Int], time: Duration) {
  sketch(tab, pitches, time)
  tab.pointer_up()
  let_him_finish()
}

// Presses each of these ready-made replies in turn.
pub fn reply(tab: BrowserTab, kinds: [Str]) {
  for kind in kinds {
    tab.click(kind)
    let_him_finish()
  }
}

// The buttons go by their first letters, except that X is Protest. A space is "Next night".
pub fn press(tab: BrowserTab, presses: Str) {
  for letter in presses.chars {
    tab.click(
      if letter == ' ' { "Next night" } else { css(".examples [data-tone={button(letter).name}]") }
    )
    let_him_finish()
  }
}

// Gives the address at which a friend would open it.
pub fn copy_the_link(tab: BrowserTab) -> Text {
  tab.click("Copy a link")
  copied = tab.copied() else panic("nothing was copied")
  "/#{copied.cut('#').1 else ""}"
}

// The latest reply comes first, here and in `effects`.
pub fn record(tab: BrowserTab) -> List<Text> { tab.texts(css("#record b")) }

pub fn effects(tab: BrowserTab) -> List<Text> { tab.texts(css("#record li small")) }

pub fn sores(tab: BrowserTab) -> List<Text> { tab.texts(css("#sores li")) }

pub fn mood(tab: BrowserTab) -> Text { tab.texts(css("#mood h2")).join("") }

pub fn night(tab: BrowserTab) -> Text { tab.texts(css("#night")).join("") }

pub fn diary(tab: BrowserTab) -> List<Text> { tab.texts(css("#diary b")) }

pub fn verdict(tab: BrowserTab) -> Text { tab.texts(css(".verdict")).join("") }

// How far down each point of a curve is drawn.
pub fn heights(tab: BrowserTab, within: Str) -> List<F64> {
  points = tab.attribute(css("{within} polyline"), "points") else ""
  points.split(' ').list().filter_map(point => (try point.cut(',').1).to_float())
}

pub fn gauges(tab: BrowserTab) -> Text {
  levels = ["temper", "hurt", "warmth"].filter_map(name => {
    tab.attribute(css("[role=meter][aria-label={name}]"), "aria-valuenow")
  })

  levels.join(" ")
}
