#!/usr/bin/env python3
"""Listens to the built page in Chromium, and compares the pitches heard with the colors woven.

A page test's Speaker is a fake, so only this hears what speaker.stet really plays.
"""
import cmath
import math
import sys
from pathlib import Path

import built_page

RECORDER = Path(__file__).with_name("recorder.js").read_text()
RATE = 44100

# The page plays a row this many seconds after it's asked to.
LEAD = 0.08

# These are from a tuning table, and not from the page.
MIDDLE_OCTAVE = dict(C=261.63, D=293.66, E=329.63, F=349.23, G=392.00, A=440.00, B=493.88)
HERTZ = {
    f"{letter}{octave}": hertz * 2 ** (octave - 4)
    for octave in (3, 4, 5)
    for letter, hertz in MIDDLE_OCTAVE.items()
}

# A resting card's soft pluck is stronger than this, and the echo of a damped string is weaker.
RINGING = 0.004

# These have all 21 yarns among them.
SIX_CARDS = "c3d3e3f3s1-a3b3g3a3z1-d4e4f4g4s1-b4c4a4d4z2-f5g5c5b5s2-d5c5a5e5z3"

# No yarn here is an overtone of another, and the first three rows have none in common.
TWO_CARDS = "c5f4a4d5s1-c5e5g4b4z1"

# A string is stronger than this as it's plucked, and a neighboring pitch is weaker.
PLUCKED = 0.015


class Recording:
    """What the page wove and played for presses `gap` seconds apart. None presses nothing."""

    def __init__(self, design, presses, gap):
        recorded = built_page.run(RECORDER, design, dict(presses=presses, gap=gap, rate=RATE))
        self.samples = recorded["samples"]

        # The belt's newest row after each press, named by the basket's yarns of the same colors.
        basket = dict(recorded["basket"])
        self.rows = [
            [basket[f"rgb{tuple(bytes.fromhex(color[1:]))}"] for color in row]
            for row in recorded["colors"]
        ]

    def levels(self, start, seconds):
        """How strong each yarn's pitch is in this stretch of the sound."""
        # Every fourth sample is plenty for these pitches. The ends are faded to keep them apart.
        wave = self.samples[round(start * RATE) : round((start + seconds) * RATE) : 4]
        faded = [sample * math.sin(math.pi * at / len(wave)) ** 2 for at, sample in enumerate(wave)]

        def level(hertz):
            turn = 2j * math.pi * hertz * 4 / RATE
            return abs(sum(x * cmath.exp(turn * at) for at, x in enumerate(faded))) * 4 / len(wave)

        return {yarn: level(hertz) for yarn, hertz in HERTZ.items()}

    def plucked(self):
        """The yarns that were plucked at any time."""
        starts = range(len(self.samples) * 20 // RATE - 4)
        stretches = [self.levels(start / 20, 0.2) for start in starts]
        return {yarn for levels in stretches for yarn in HERTZ if levels[yarn] > PLUCKED}


def is_overtone(yarn, of):
    ratio = HERTZ[yarn] / HERTZ[of]
    return ratio > 1.5 and abs(ratio / round(ratio) - 1) < 0.02


def expect(is_true, complaint):
    if not is_true:
        sys.exit(complaint)


def expect_chord(recording, woven, start):
    heard = {yarn for yarn, level in recording.levels(start, 0.4).items() if level > RINGING}
    overtones = {yarn for yarn in HERTZ if any(is_overtone(yarn, of) for of in woven)}
    expect(
        len(woven) == 6 and set(woven) <= heard <= set(woven) | overtones,
        f"At {start:.1f} s the row was {woven}, but {sorted(heard)} rang.",
    )


def each_yarn_in_the_basket_sounds_its_own_pitch():
    gap = 0.6
    recording = Recording("", [f"Yarn {yarn}" for yarn in HERTZ], gap)
    for at, yarn in enumerate(HERTZ):
        levels = recording.levels(at * gap + 0.1, 0.4)
        loudest = max(levels, key=levels.get)
        expect(loudest == yarn and levels[yarn] > RINGING, f"{yarn} was tried, but didn't ring.")


def a_card_that_is_turned_by_hand_sounds_its_new_top_thread_alone():
    gap = 0.8
    turns = {"Turn card 1 forward": "F4", "Turn card 2 back": "B4", "Turn card 1 back": "C5"}
    recording = Recording(f"{TWO_CARDS}.f-f-f-f.24.80.roll", ["New belt", *turns], gap)
    for at, (press, top) in enumerate(turns.items(), 1):
        levels = recording.levels(at * gap + 0.3, 0.4)
        heard = {yarn for yarn in HERTZ if levels[yarn] > RINGING and not is_overtone(yarn, top)}
        expect(heard == {top}, f"{press} brought up {top}, but {sorted(heard)} rang.")


def each_row_rings_as_the_chord_of_its_colors():
    # This has a pass of the plan, its unwinding with a rethreading on the way, and another pass.
    # A yarn sounds as it's threaded, and no row damps that, so it's given time to die away.
    rethreading = ["Card 1, hole 1: C3", None, None]
    presses = ["New belt"] + ["One row"] * 6 + rethreading + ["One row"] * 7
    gap = 0.8
    recording = Recording(f"{SIX_CARDS}.ffff-ffff-frfr-rrrr.4.200.strum", presses, gap)
    for at, woven in enumerate(recording.rows):
        if presses[at] == "One row":
            expect_chord(recording, woven, at * gap + LEAD + 0.2)


def each_card_sounds_its_own_color_as_the_hand_reaches_it():
    gap = 2.0
    slot = gap / 6

    # A pluck is told by which pitch rises, so no card rests here. That would repeat its pitch.
    recording = Recording(f"{SIX_CARDS}.f-f-b-r.24.30.harp", ["New belt"] + ["One row"] * 4, gap)
    for row in range(1, 5):
        for place, card in enumerate(range(6) if row % 2 == 1 else reversed(range(6))):
            time = row * gap + LEAD + place * slot
            before, after = recording.levels(time - slot, slot), recording.levels(time, slot)
            plucked = max(HERTZ, key=lambda yarn: after[yarn] - before[yarn])
            woven = recording.rows[row][card]
            expect(plucked == woven, f"Row {row}, card {card + 1} wove {woven}, played {plucked}.")


def calls_leave_no_trace_in_the_sound():
    gap = 0.8
    calls = [["One row"], ["Yarn B3"] + ["One row"] * 5, ["Yarn F5", "One row"], ["One row"] * 9]
    presses = [press for call in calls for press in ["A call starts", *call, "The call ends"]]
    recording = Recording(f"{SIX_CARDS}.f-f-f-f.24.200.strum", ["New belt"] + presses, gap)
    newest = [row for press, row in zip(presses, recording.rows[1:]) if press == "The call ends"]
    for at, woven in enumerate(newest, 1):
        expect_chord(recording, woven, at * gap + LEAD + 0.2)


def after_a_call_only_the_newest_row_rings():
    gap = 3.0
    presses = ["One row", "A call starts"] + ["One row"] * 12 + ["The call ends"]
    recording = Recording(f"{SIX_CARDS}.f-f-f-f.24.200.strum", presses, gap)
    expect_chord(recording, recording.rows[-1], gap + LEAD)


def at_any_pace_each_stitch_is_plucked_and_then_damped():
    for count, gap in [(3, 0.1), (3, 0.3), (2, 0.2), (2, 0.9), (3, 1.1)]:
        presses = ["New belt"] + ["One row"] * count + [None] * math.ceil(1.5 / gap)
        recording = Recording(f"{TWO_CARDS}.f-f-f-f.24.30.harp", presses, gap)
        rows = recording.rows[1 : count + 1]
        unheard = {yarn for row in rows for yarn in row} - recording.plucked()

        # The last strum begins on this card, so the card's earlier notes end there.
        card = 0 if count % 2 == 1 else 1
        levels = recording.levels(count * gap + LEAD + 0.2, 0.4)
        undamped = [row[card] for row in rows[:-1] if levels[row[card]] > RINGING]
        expect(
            not unheard and not undamped,
            f"With rows {gap} s apart, {sorted(unheard)} weren't heard, and {undamped} rang on.",
        )


def a_row_is_heard_though_the_next_comes_early():
    presses = ["New belt", "One row", "One row", None, None]
    plucked = Recording(f"{TWO_CARDS}.f-f-f-f.24.30.harp", presses, 0.5).plucked()
    expect("E5" in plucked, f"E5 was woven, but only {sorted(plucked)} were plucked.")


each_yarn_in_the_basket_sounds_its_own_pitch()
a_card_that_is_turned_by_hand_sounds_its_new_top_thread_alone()
each_row_rings_as_the_chord_of_its_colors()
each_card_sounds_its_own_color_as_the_hand_reaches_it()
calls_leave_no_trace_in_the_sound()
after_a_call_only_the_newest_row_rings()
at_any_pace_each_stitch_is_plucked_and_then_damped()
a_row_is_heard_though_the_next_comes_early()
