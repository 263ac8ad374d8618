#!/usr/bin/env python3
"""Plays to each ending on the built page in Chromium, and measures the sound that Web Audio makes.

A page test can't hear past the Speaker port. listen.js does the playing and the recording.
"""
import array
import base64
import cmath
import json
import math
import pathlib
import statistics
import sys

from chromium import open_tab

# This is a joke, which stings. Backward or upside down, it would have other intervals.
PITCHES = [6, 15, 10, 20, 3]
STEP_MILLIS = 400

# With "More time", five of these take nearly all of a breath.
SLOW_STEP_MILLIS = 1580


def record():
    line = {"pitches": PITCHES, "stepMillis": STEP_MILLIS, "slowStepMillis": SLOW_STEP_MILLIS}
    with open_tab(pathlib.Path(__file__).with_suffix(".js").read_text()) as tab:
        tab.visit()
        report = tab.ask(f"record({json.dumps(line)})")
    channels = [array.array("f", base64.b64decode(channel)) for channel in report["channels"]]
    return Recording(channels, report["sampleRate"]), report["times"]


class Recording:
    def __init__(self, channels, rate):
        self.channels = channels
        self.rate = rate

    def clip(self, start, seconds):
        first = round(start * self.rate)
        return [channel[first : first + round(seconds * self.rate)] for channel in self.channels]

    def peak(self, start, seconds):
        return max(max(map(abs, channel)) for channel in self.clip(start, seconds))

    def hertz_at(self, time):
        """Finds the shortest delay after which the wave repeats, for notes of 80 to 1000 Hz."""
        wave = [left + right for left, right in zip(*self.clip(time - 0.02, 0.05))]
        window = wave[: round(0.03 * self.rate)]

        def likeness(delay):
            later = wave[delay : delay + len(window)]
            scale = math.hypot(*window) * math.hypot(*later)
            return sum(a * b for a, b in zip(window, later)) / scale if scale > 0 else 0

        scores = [likeness(delay) for delay in range(self.rate // 80)]
        delays = range(self.rate // 1000, len(scores) - 1)
        crests = [delay for delay in delays if scores[delay - 1] < scores[delay] >= scores[delay + 1]]
        if not crests:
            return math.nan
        best = max(scores[delay] for delay in crests)
        return self.rate / min(delay for delay in crests if scores[delay] >= best - 0.05)

    def steady_hertz_at(self, time):
        """The mute bends the wave as it opens and shuts, so this listens all through a syllable."""
        return statistics.median(self.hertz_at(time + millis / 1000) for millis in range(-80, 81, 20))

    def pitch_at(self, time, bottom_hertz):
        """This is in semitones above the bottom note."""
        return round(12 * math.log2(self.steady_hertz_at(time) / bottom_hertz), 2)

    def steps_from(self, start, bottom_hertz, step_millis=STEP_MILLIS):
        """The pitch in the middle of each step of the line."""
        middles = [start + (i + 0.5) * step_millis / 1000 for i in range(len(PITCHES))]
        return [self.pitch_at(time, bottom_hertz) for time in middles]

    def has_note(self, start, hertz):
        """Picks a note out of a chord, by how far it stands above the semitones beside it."""
        wave = [left + right for left, right in zip(*self.clip(start, 0.5))]

        def strength(semitones):
            step = math.tau * hertz * 2 ** (semitones / 12) / self.rate
            return abs(sum(cmath.rect(sample, step * i) for i, sample in enumerate(wave)))

        return strength(0) > 5 * max(strength(-1), strength(1))


def main():
    sound, times = record()
    outcomes = []

    def expect(what, measured, is_right):
        outcomes.append(is_right(measured))
        print(f"{'ok' if outcomes[-1] else 'FAILED'}: {what}: {measured}")

    def raised_by(semitones):
        return lambda heard: all(abs(a - b - semitones) < 0.3 for a, b in zip(heard, PITCHES))

    expect("the trumpet follows the pen", sound.steps_from(times["drawn"], 196), raised_by(0))
    expect(
        "he throws back the same intervals, two semitones up since he's cross",
        sound.steps_from(times["thrown_back"], 98),
        raised_by(2),
    )
    expect("the trumpet is audible", sound.peak(times["drawn"] + 1, 1), lambda peak: peak > 0.1)
    expect(
        "with more time, it follows the pen for a whole breath",
        sound.steps_from(times["unhurried"], 196, SLOW_STEP_MILLIS),
        raised_by(0),
    )
    expect("it's audible to the end", sound.peak(times["unhurried"] + 7.6, 0.3), lambda peak: peak > 0.1)
    expect("the trombone is audible", sound.peak(times["left"] - 0.1, 0.1), lambda peak: peak > 0.1)
    expect("the door is audible", sound.peak(times["slammed"], 0.2), lambda peak: peak > 0.1)
    expect(
        "the sulk sinks by semitones",
        [round(sound.pitch_at(times["sulk"] + delay, 98)) for delay in (1.55, 2.17, 2.79, 4)],
        lambda heard: heard == [10, 9, 8, 7],
    )
    expect(
        "every beat of the duet is audible",
        min(sound.peak(times["duet"] + 1.3 + 0.51 * beat, 0.2) for beat in range(18)),
        lambda peak: peak > 0.1,
    )
    expect("it closes on G and B", [sound.has_note(times["duet"] + 10.8, hz) for hz in (392, 247)], all)
    expect("leaving cuts him off", sound.peak(times["left"] + 0.9, 0.4), lambda peak: peak < 0.001)
    expect("muted, it's silent", sound.peak(times["muted"], 3), lambda peak: peak < 0.001)
    expect("nothing clips", sound.peak(0, times["muted"]), lambda peak: peak < 1)
    return 0 if all(outcomes) else 1


sys.exit(main())
