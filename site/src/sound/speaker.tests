import test_tabs { css, wait }
import ../helpers { Silence, draw, open_quarrel, reply, sketch }

with test_tabs, Speaker = Silence {}

test "a drawn line sounds as it's drawn, and the trombone later plays its intervals" {
  tab = open_quarrel("The Solo")
  draw(tab, [22, 10], 400ms)
  expect Speaker.hold.calls.last() is some(call) and call.args.breath.pitch.is_near(10.0, 0.2)
  reply(tab, ["Question"])
  parts = Speaker.play.calls.flat_map(call => call.args.scene.parts)
  expect parts.map(one => one.player) == [:trombone, :trombone, :trumpet, :trombone]
  expect parts[3].shape.swings() == [-12] and parts[3].shape.notes[0] == 17
}

test "the replay plays every phrase again, the drawn one too, and then the ending" {
  set_time_limit(120s)
  tab = open_quarrel("The Solo")
  draw(tab, [10, 21, 7], 400ms)
  reply(tab, ["Question", "Joke"])
  first_time = Speaker.play.calls.map(call => call.args.scene.parts)
  tab.click("Replay with subtitles")
  wait(50s)
  var again = Speaker.play.calls[first_time.size..].map(call => call.args.scene.parts)
  expect again.size == 8
  expect again[1][0].player == :trumpet and again[1][0].shape.swings() == [11, -14]
  expect again[4][0].player == :trombone
  expect again[4][0].shape.intervals() == again[1][0].shape.intervals()
  again.remove(1)
  expect again == first_time
}

test "the trumpet falls silent when a line is dropped, and both do when the quarrel is left" {
  tab = open_quarrel("The Solo")
  sketch(tab, [22, 10], 400ms)
  expect Speaker.release.calls.size == 0
  tab.press("escape")
  expect Speaker.release.calls.size == 1
  tab.pointer_up()
  hushes = Speaker.hush.calls.size
  tab.click("New quarrel")
  expect Speaker.hush.calls.size == hushes + 1
}

test "the sound can be turned off and on" {
  tab = open_quarrel("The Solo")
  tab.click("Sound")
  expect tab.attribute(css("[aria-label=Sound]"), "aria-pressed") == "false"
  tab.click("Sound")
  expect Speaker.set_muted.calls.map(call => call.args.is_muted) == [true, false]
}
