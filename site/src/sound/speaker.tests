import test_tabs { css }
import ../helpers { draw, open_quarrel, reply, sketch }

data Silence {}

Silence is Speaker {
  fn play(self, _scene: Scene) {}
  fn hush(self) {}
  fn hold(self, _breath: Breath) {}
  fn release(self) {}
  fn set_muted(self, _is_muted: Bool) {}
}

with test_tabs, Speaker = Silence {}

test "a drawn line sounds as it's drawn, and the trombone later plays its intervals" {
  tab = open_quarrel("The Solo")
  draw(tab, [22, 10], 400ms)
  expect Speaker.hold.calls.last() is some(call) and call.args.breath.pitch.is_near(10.0, 0.2)
  reply(tab, ["Question"])
  parts = Speaker.play.calls.flat_map(call => call.args.scene.parts)
  expect parts.map(one => one.player) == [:trombone, :trombone, :trumpet, :trombone]
  expect parts[3].shape.swings() == [-12] and parts[3].shape.notes[0] == 17
}

test "the trumpet falls silent when a line is dropped, and both do when the quarrel is left" {
  tab = open_quarrel("The Solo")
  sketch(tab, [22, 10], 400ms)
  expect Speaker.release.calls.size == 0
  tab.press("escape")
  expect Speaker.release.calls.size == 1
  tab.pointer_up()
  hushes = Speaker.hush.calls.size
  tab.click("New quarrel")
  expect Speaker.hush.calls.size == hushes + 1
}

test "the sound can be turned off and on" {
  tab = open_quarrel("The Solo")
  tab.click("Sound")
  expect tab.attribute(css("[aria-label=Sound]"), "aria-pressed") == "false"
  tab.click("Sound")
  expect Speaker.set_muted.calls.map(call => call.args.is_muted) == [true, false]
}
