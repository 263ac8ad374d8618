#!/usr/bin/env python3
"""Opens the built page on small touch screens with enlarged text, and checks that it fits.

A page test can't set the browser's font size, so this drives Chromium by its DevTools protocol.
"""
import contextlib
import functools
import http.server
import json
import os
import signal
import subprocess
import sys
import tempfile
import threading
import time

from chromium import chromium_command

# Each screen has a width, a height and a font size, in pixels.
WIDTHS = [320, 340, 360, 390, 430, 479, 480, 520, 560, 600, 667, 720, 959, 960, 1280]
SCREENS = [(width, 560, font) for width in WIDTHS for font in (16, 18, 20, 22, 24)]
SCREENS += [(width, 560, 16) for width in range(240, 320, 10)]
SCREENS += [(width, 320, font) for width in (568, 667, 932) for font in (16, 24)]

HELPERS = """
const find = selector => document.querySelector(selector);
const box = selector => find(selector).getBoundingClientRect().toJSON();
const button = label => [...document.querySelectorAll("button")]
  .find(one => (one.ariaLabel ?? one.textContent) === label);

function wordBox(selector, word) {
  const text = [...find(selector).childNodes].find(node => node.data?.includes(word));
  const range = new Range();
  range.setStart(text, text.data.indexOf(word));
  range.setEnd(text, text.data.indexOf(word) + word.length);
  return range.getBoundingClientRect().toJSON();
}

// The boxes of an element and of all that it holds, since its words may spill out of it.
function boxesOf(element) {
  const range = new Range();
  range.selectNodeContents(element);
  return [element.getBoundingClientRect(), ...range.getClientRects()];
}

const overlap = (a, b) =>
  Math.min(a.right, b.right) - Math.max(a.left, b.left) > 0.5 &&
  Math.min(a.bottom, b.bottom) - Math.max(a.top, b.top) > 0.5;

function* mastheadFaults(width) {
  const parts = [...document.querySelectorAll(".masthead :is(h1, button, label)")];
  const name = part => part.ariaLabel ?? part.textContent;
  if (document.documentElement.scrollWidth > width) yield "the page scrolls sideways";
  const controls = parts.slice(1).map(part => part.getBoundingClientRect());
  if (controls.some(one => one.top >= controls[0].bottom)) yield "the controls take a third row";
  for (const [i, part] of parts.entries()) {
    if (boxesOf(part).some(one => one.left < 0 || one.right > width)) yield `${name(part)} is cut off`;
    for (const other of [...parts.slice(i + 1), find("main")]) {
      const touches = boxesOf(part).some(one => boxesOf(other).some(two => overlap(one, two)));
      if (touches) yield `${name(part)} overlaps ${name(other).slice(0, 20)}`;
    }
  }
}
"""


class Handler(http.server.SimpleHTTPRequestHandler):
    def log_message(self, *_):
        pass


class Phone:
    def __init__(self, commands, answers, address):
        self.commands = commands
        self.answers = answers
        self.address = address
        self.last_id = 0
        self.session = {}
        target = self.call("Target.createTarget", url="about:blank")
        self.session = self.call("Target.attachToTarget", flatten=True, **target)
        self.call("Page.enable")
        self.call("Page.addScriptToEvaluateOnNewDocument", source=HELPERS)
        self.call("Emulation.setTouchEmulationEnabled", enabled=True)

    def call(self, method, **params):
        self.last_id += 1
        request = {"id": self.last_id, "method": method, "params": params, **self.session}
        self.commands.write(json.dumps(request).encode() + b"\0")
        self.commands.flush()
        return self.wait_for("id", self.last_id)["result"]

    def wait_for(self, key, value):
        """Skips to one of Chromium's messages, each of which ends in a zero byte."""
        while True:
            message = json.loads(b"".join(iter(lambda: self.answers.read(1).strip(b"\0"), b"")))
            if "error" in message:
                sys.exit(message["error"])
            if message.get(key) == value:
                return message

    def ask(self, expression):
        answer = self.call("Runtime.evaluate", expression=expression, returnByValue=True, awaitPromise=True)
        if "exceptionDetails" in answer:
            sys.exit(f"{expression}: {answer['result']['description']}")
        return answer["result"].get("value")

    def until(self, condition):
        deadline = time.monotonic() + 60
        while not self.ask(f"Boolean({condition})"):
            if time.monotonic() > deadline:
                sys.exit(f"This never came true: {condition}")
            time.sleep(0.02)

    def settle(self):
        self.ask("new Promise(done => requestAnimationFrame(() => requestAnimationFrame(done)))")

    def set_screen(self, width, height, font):
        self.call("Page.setFontSizes", fontSizes={"standard": font})
        self.call("Emulation.setDeviceMetricsOverride", width=width, height=height, deviceScaleFactor=1, mobile=True)
        self.settle()

    def visit(self):
        self.call("Page.navigate", url=self.address)
        self.wait_for("method", "Page.frameNavigated")
        self.until("document.querySelector('.topics')")

    def press(self, label):
        """A reply waits for him to finish."""
        self.until(f"button({label!r})")
        if self.ask(f"button({label!r}).matches('.examples *')"):
            self.until("/Your turn|thrown back/.test(find('.prompt').textContent)")
        self.ask(f"button({label!r}).click()")
        self.settle()

    def tap(self, box):
        middle = {"x": box["x"] + box["width"] / 2, "y": box["y"] + box["height"] / 2}
        self.ask("window.wasTapped = false; addEventListener('click', () => wasTapped = true, true)")
        self.call("Input.dispatchTouchEvent", type="touchStart", touchPoints=[middle])
        self.call("Input.dispatchTouchEvent", type="touchEnd", touchPoints=[])
        self.until("wasTapped")
        self.settle()


@contextlib.contextmanager
def open_phone():
    handler = functools.partial(Handler, directory=os.environ["SITE"])
    server = http.server.ThreadingHTTPServer(("127.0.0.1", 0), handler)
    threading.Thread(target=server.serve_forever, daemon=True).start()
    with tempfile.TemporaryDirectory(ignore_cleanup_errors=True) as profile:
        options = [f"--user-data-dir={profile}", "--disable-background-networking", "--remote-debugging-pipe"]

        # Chromium reads its commands from descriptor 3, and answers on 4.
        browser = subprocess.Popen(
            ["sh", "-c", 'exec "$@" 3<&0 4>&1 </dev/null >/dev/null 2>&1', "sh", *chromium_command(), *options],
            stdin=subprocess.PIPE,
            stdout=subprocess.PIPE,
            start_new_session=True,
        )
        try:
            yield Phone(browser.stdin, browser.stdout, f"http://127.0.0.1:{server.server_port}/")
        finally:
            os.killpg(browser.pid, signal.SIGKILL)
            browser.wait()


def tapping_the_word_time(phone):
    for width, font in [(360, 24), (320, 20), (320, 24), (240, 16)]:
        phone.set_screen(width, 640, font)
        phone.visit()
        phone.press("The Dishes")
        place = phone.ask("box('#stave')")
        phone.tap(phone.ask("wordBox('.more-time', 'time')"))
        faults = {
            "the switch stayed off": not phone.ask("find('[role=switch]').checked"),
            "the sound went off": phone.ask("button('Sound').ariaPressed") != "true",
            "the stave moved": phone.ask("box('#stave')") != place,
        }
        yield from (f"{width} wide, font {font}: {fault}" for fault, is_so in faults.items() if is_so)


def the_top_of_each_screen(phone):
    phone.visit()
    for presses in [[], ["Start a new week"], ["Protest"] * 4 + ["Replay with subtitles", "Pause"], ["Stop"]]:
        for label in presses:
            phone.press(label)
        for width, height, font in SCREENS:
            phone.set_screen(width, height, font)
            for fault in phone.ask(f"[...mastheadFaults({width})]"):
                yield f"{width} by {height}, font {font}, after {presses[-1:]}: {fault}"


def the_longest_advice(phone):
    phone.visit()
    phone.ask("find('[role=switch]').click()")
    for label in ["The Plunger"] + ["Plea"] * 4:
        phone.press(label)
    phone.until("/thrown back/.test(find('.prompt').textContent)")
    for width, height, font in SCREENS:
        phone.set_screen(width, height, font)
        if phone.ask("box('.margin').top < box('#stave').top"):
            yield f"{width} by {height}, font {font}: it's cut off"
        if height == 320 and width >= 667 and phone.ask("box('#stave').bottom + scrollY") > height:
            yield f"{width} by {height}, font {font}: the stave is out of view"


def main():
    signal.signal(signal.SIGALRM, lambda *_: sys.exit("Chromium has stopped answering."))
    signal.alarm(400)
    faults = []
    with open_phone() as phone:
        for check in [tapping_the_word_time, the_top_of_each_screen, the_longest_advice]:
            found = list(check(phone))
            print(f"{'FAILED' if found else 'ok'}: {check.__name__}", *found, sep="\n  ")
            faults += found
    return 1 if faults else 0


if __name__ == "__main__":
    sys.exit(main())
