#!/usr/bin/env python3
"""Opens the built page on small touch screens with enlarged text, and checks that it fits.

A page test can't set the browser's font size, which is why this is a script.
"""
import sys

from chromium import open_tab

# Each screen has a width, a height and a font size, in pixels.
WIDTHS = [320, 340, 360, 390, 430, 479, 480, 520, 560, 600, 667, 720, 959, 960, 1280]
SCREENS = [(width, 560, font) for width in WIDTHS for font in (16, 18, 20, 22, 24)]
SCREENS += [(width, 560, 16) for width in range(240, 320, 10)]
SCREENS += [(width, 320, font) for width in (568, 667, 932) for font in (16, 24)]

HELPERS = """
const box = selector => find(selector).getBoundingClientRect().toJSON();

function wordBox(selector, word) {
  const text = [...find(selector).childNodes].find(node => node.data?.includes(word));
  const range = new Range();
  range.setStart(text, text.data.indexOf(word));
  range.setEnd(text, text.data.indexOf(word) + word.length);
  return range.getBoundingClientRect().toJSON();
}

// The boxes of an element and of all that it holds, since its words may spill out of it.
function boxesOf(element) {
  const range = new Range();
  range.selectNodeContents(element);
  return [element.getBoundingClientRect(), ...range.getClientRects()];
}

const overlap = (a, b) =>
  Math.min(a.right, b.right) - Math.max(a.left, b.left) > 0.5 &&
  Math.min(a.bottom, b.bottom) - Math.max(a.top, b.top) > 0.5;

function* mastheadFaults(width) {
  const parts = [...document.querySelectorAll(".masthead :is(h1, button, label)")];
  const name = part => part.ariaLabel ?? part.textContent;
  if (document.documentElement.scrollWidth > width) yield "the page scrolls sideways";
  const controls = parts.slice(1).map(part => part.getBoundingClientRect());
  if (controls.some(one => one.top >= controls[0].bottom)) yield "the controls take a third row";
  for (const [i, part] of parts.entries()) {
    if (boxesOf(part).some(one => one.left < 0 || one.right > width)) yield `${name(part)} is cut off`;
    for (const other of [...parts.slice(i + 1), find("main")]) {
      const touches = boxesOf(part).some(one => boxesOf(other).some(two => overlap(one, two)));
      if (touches) yield `${name(part)} overlaps ${name(other).slice(0, 20)}`;
    }
  }
}
"""


def set_screen(phone, width, height, font):
    phone.call("Page.setFontSizes", fontSizes={"standard": font})
    phone.call("Emulation.setDeviceMetricsOverride", width=width, height=height, deviceScaleFactor=1, mobile=True)
    phone.settle()


def tap(phone, box):
    middle = {"x": box["x"] + box["width"] / 2, "y": box["y"] + box["height"] / 2}
    phone.ask("window.wasTapped = false; addEventListener('click', () => wasTapped = true, true)")
    phone.call("Input.dispatchTouchEvent", type="touchStart", touchPoints=[middle])
    phone.call("Input.dispatchTouchEvent", type="touchEnd", touchPoints=[])
    phone.until("wasTapped")
    phone.settle()


def tapping_the_word_time(phone):
    for width, font in [(360, 24), (320, 20), (320, 24), (240, 16)]:
        set_screen(phone, width, 640, font)
        phone.visit()
        phone.press("The Dishes")
        place = phone.ask("box('#stave')")
        tap(phone, phone.ask("wordBox('.more-time', 'time')"))
        faults = {
            "the switch stayed off": not phone.ask("find('[role=switch]').checked"),
            "the sound went off": phone.ask("button('Sound').ariaPressed") != "true",
            "the stave moved": phone.ask("box('#stave')") != place,
        }
        yield from (f"{width} wide, font {font}: {fault}" for fault, is_so in faults.items() if is_so)


def the_top_of_each_screen(phone):
    phone.visit()
    for presses in [[], ["Start a new week"], ["Protest"] * 4 + ["Replay with subtitles", "Pause"], ["Stop"]]:
        phone.press(*presses)
        for width, height, font in SCREENS:
            set_screen(phone, width, height, font)
            for fault in phone.ask(f"[...mastheadFaults({width})]"):
                yield f"{width} by {height}, font {font}, after {presses[-1:]}: {fault}"


def the_longest_advice(phone):
    phone.visit()
    phone.ask("find('[role=switch]').click()")
    phone.press("The Plunger", "Plea", "Plea", "Plea", "Plea")
    phone.until("heHasFinished() && find('#stave .thrown')")
    for width, height, font in SCREENS:
        set_screen(phone, width, height, font)
        if phone.ask("box('.margin').top < box('#stave').top"):
            yield f"{width} by {height}, font {font}: it's cut off"
        if height == 320 and width >= 667 and phone.ask("box('#stave').bottom + scrollY") > height:
            yield f"{width} by {height}, font {font}: the stave is out of view"


def main():
    faults = []
    with open_tab(HELPERS) as phone:
        phone.call("Emulation.setTouchEmulationEnabled", enabled=True)
        for check in [tapping_the_word_time, the_top_of_each_screen, the_longest_advice]:
            found = list(check(phone))
            print(f"{'FAILED' if found else 'ok'}: {check.__name__}", *found, sep="\n  ")
            faults += found
    return 1 if faults else 0


if __name__ == "__main__":
    sys.exit(main())
