// The whole page in small windows. test/fit.py tries it with enlarged text.
import test_tabs { BrowserTab, css, wait }
import ./helpers {
  address_of, address_of_week, draw, gauges, open_page, open_quarrel, reply, save_of, sketch, stave,
}
import ./rules/helpers as quarrels { played }

with test_tabs

test "on a phone the page fits, the stage is in view, and the stave holds still" {
  tab = open_page()
  tab.resize(360, 560)
  expect not tab.overflows_horizontally(css("html"))
  reply(tab, ["The Saxophone"])
  expect tab.bounding_box(css("#stage")).y >= 0.0
  place = tab.bounding_box(stave)
  sketch(tab, [16, 6, 20, 9], 1s)
  expect tab.is_visible("Imitation, as mockery") and tab.bounding_box(stave) == place
  expect not tab.overflows_horizontally(css("html, .examples button"))
}

test "the stave holds still in a window that's half of a desktop's width" {
  tab = open_quarrel("The Solo")
  tab.resize(960, 1000)
  place = tab.bounding_box(stave)
  sketch(tab, [19, 9, 17, 4], 1s)
  expect tab.is_visible("Imitation, as sympathy") and tab.bounding_box(stave) == place
}

fn is_in_view(tab: BrowserTab, parts: Str, width: Int, height: Int) -> Bool {
  boxes = tab.bounding_boxes(css(parts))
  boxes.all(box => box.x >= 0.0 and box.x + box.width <= F64(width))
    and boxes.all(box => box.y >= 0.0 and box.y + box.height <= F64(height))
}

test "on a phone held sideways, the picture shares the screen with the stave or the subtitle" {
  set_time_limit(120s)
  (width, height) = each((844, 340), (667, 320))
  tab = open_page(phone: (width, height))
  reply(tab, ["The Dishes"])
  expect is_in_view(tab, "#stage, #stave", width, height)
  draw(tab, [18, 6], 500ms)
  expect tab.is_visible("A protest") and gauges(tab) == "6 2 0"
  expect is_in_view(tab, "#stage, .verdict *, #stave", width, height)

  friend = open_page(address: address_of(played(:solo, [:joke, :joke])), phone: (width, height))
  friend.click("Watch with subtitles")
  expect is_in_view(friend, "#stage, .subtitle *", width, height)
}

// Presses each of these, from as far down the page as it can be seen.
fn press_from_below(tab: BrowserTab, controls: [Str]) {
  for control in controls {
    if tab.count(css("dialog")) == 0 { tab.scroll_by(control, 0.0, tab.bounding_box(control).y) }

    tab.click(control)
    wait(1s)
  }
}

test "held sideways, every way to begin a quarrel, a night or a replay brings it into view" {
  set_time_limit(5m)
  (width, height) = each((667, 320), (932, 320), (667, 430), (932, 430))
  (desk, cinema) = ("#stage, .verdict, .verdict *, #stave", "#stage, .subtitle, .subtitle *")
  tab = open_page(phone: (width, height))
  tab.store(:local, "week", save_of("XXXX JJ"))
  ways: List<(List<Str>, Str)> = [
    (["Continue the week", "Replay with subtitles"], cinema),
    (["Stop", "Next night"], desk),
    (["Replay Wednesday"], cinema),
    (["New quarrel", "Continue the week"], desk),
    (["New quarrel", "Start a new week", "Start another"], desk),
    (["New quarrel", "Start a new week"], desk),
    (["New quarrel", "The Plunger"], desk),
  ]
  for (controls, parts) in ways {
    press_from_below(tab, controls)
    expect is_in_view(tab, parts, width, height)
  }

  reply(tab, ["Protest", "Joke"])
  press_from_below(tab, ["Try it again", "Start over"])
  expect is_in_view(tab, desk, width, height)

  tab.visit(address_of_week("XXXX JJ"))
  press_from_below(tab, ["Watch with subtitles"])
  expect is_in_view(tab, cinema, width, height)
  press_from_below(tab, ["Stop", "Next night"])
  expect is_in_view(tab, cinema, width, height)

  // Here it's another tab that begins the night.
  tab.store(:local, "week", save_of("XXXX"))
  press_from_below(tab, ["New quarrel", "Continue the week", "Read Tuesday", "Close"])
  tab.store(:local, "week", save_of("XXXX "))
  wait(1s)
  expect is_in_view(tab, desk, width, height)
}
