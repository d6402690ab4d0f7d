#!/usr/bin/env -S python3 -B
"""Listens to the samples that the built page sends out through Chromium's Web Audio."""
import pathlib
import unittest
import urllib.parse

import chromium
import hearing

# This plays seeds 0, 55, 110 … 385. They're three and a half beats apart, which is two seconds.
SLOW_ARM = {"arms": "sky.harp.1.55", "tempo": 105}


def recording(tab):
    return hearing.Recording(**tab.run("studio.recording()"))


class RealSpeaker(chromium.PageTest):
    def open_piece(self, script, **piece):
        source = pathlib.Path(__file__).with_name(script).read_text()
        return self.open(f"/?{urllib.parse.urlencode(piece)}", source)

    def assert_times(self, notes, seconds):
        """Checks how long after the first note each one starts, to within 2 ms."""
        for note, expected in zip(notes, seconds, strict=True):
            self.assertAlmostEqual(note.at - notes[0].at, expected, delta=0.002)

    def test_play_makes_a_live_sound_at_the_planted_pitch(self):
        tab = self.open_piece("microphone.js", melody="A", **SLOW_ARM)
        tab.click(".play")
        self.assertEqual(hearing.pitch_of(**tab.wait_for("ringingNote()")), 69)

    def test_an_arm_is_heard_in_tune_and_in_time_to_the_rim_and_round_again(self):
        tab = self.open_piece("studio.js", melody="C D E F# - A Bb3 G5 B", **SLOW_ARM)
        tab.run("studio.seconds = 19")
        tab.click(".play")
        tab.run("studio.wait(19000)")
        notes = recording(tab).notes()
        self.assertEqual([note.pitch for note in notes], [60, 62, 64, 66, 69, 58, 79, 60, 62])
        self.assert_times(notes, [0, 2, 4, 6, 10, 12, 14, 16, 18])

        # The first seed lights 60 ms after the click, and the compressor delays its sound by 6 ms.
        self.assertAlmostEqual(notes[0].at, 0.066, delta=0.002)

    def test_each_instrument_sounds_the_same_note_in_its_own_octave(self):
        tab = self.open_piece("studio.js", melody="A", **SLOW_ARM)
        tab.click(".play")
        for instrument in ["bass", "guitar", "mandolin", "koto"]:
            tab.run("studio.wait(1000)")
            tab.choose(".part select", instrument)
            tab.run("studio.wait(1000)")
        self.assertEqual([note.pitch for note in recording(tab).notes()], [69, 57, 69, 81, 69])

    def test_a_note_comes_from_its_seeds_side_of_the_flower(self):
        for arm, side in [("sky.harp.1.55", "right"), ("sky.harp.2.55", "left")]:
            tab = self.open_piece("studio.js", melody="A", arms=arm, tempo=105)
            tab.click(".play")
            tab.run("studio.wait(9000)")
            self.assertEqual(recording(tab).notes()[-1].side, side)

    def test_a_piano_key_sounds_at_once(self):
        tab = self.open_piece("studio.js")
        tab.click("[aria-label='Add F♯4']")
        tab.run("studio.wait(100)")
        [note] = recording(tab).notes()
        self.assertEqual(note.pitch, 66)
        self.assertLess(note.at, 0.01)

    def test_after_a_stall_the_music_carries_on_without_rushing(self):
        tab = self.open_piece("studio.js", melody="C D E F G A", **SLOW_ARM)
        tab.click(".play")
        for step in ["wait(1000)", "stall(5000)", "wait(6000)"]:
            tab.run(f"studio.{step}")
        notes = recording(tab).notes()
        self.assertEqual([note.pitch for note in notes], [60, 62, 64, 65])
        self.assert_times(notes[1:], [0, 2, 4])

    def test_notes_that_fall_in_an_interruption_are_dropped_and_the_rest_keep_time(self):
        tab = self.open_piece("studio.js", melody="C D E F G A", **SLOW_ARM)
        tab.click(".play")
        for step in ["wait(1500)", "interrupt(3500)", "wait(4000)"]:
            tab.run(f"studio.{step}")
        notes = recording(tab).notes()
        self.assertEqual([note.pitch for note in notes], [60, 65, 67])

        # The recording leaves out the three and a half seconds for which the device was stopped.
        # The page can only tell how long that was to within a block of the audio clock.
        self.assertAlmostEqual(notes[1].at - notes[0].at, 2.5, delta=512 / 44100)
        self.assert_times(notes[1:], [0, 2])

    def test_six_players_in_unison_at_full_speed_dont_clip(self):
        seats = ["sky", "mint", "rose", "violet", "lime", "snow"]

        # These all used to clip. The spokes at 180° and 45° put every note on the same side.
        cases = [("guitar", 137.508), ("koto", 137.508), ("bass", 137.508)]
        cases += [("harp", 180), ("bass", 180), ("mandolin", 45)]
        for instrument, angle in cases:
            with self.subTest(instrument=instrument, angle=angle):
                arms = "_".join(f"{seat}.{instrument}.1.8" for seat in seats)
                rhythm, lap = ("free", 23) if angle == 180 else ("steady", 8)
                tab = self.open_piece("studio.js", arms=arms, angle=angle, rhythm=rhythm, tempo=200)
                tab.run(f"studio.seconds = {lap}")
                tab.click(".play")
                tab.run(f"studio.wait({lap * 1000})")
                peak = recording(tab).peak()
                self.assertTrue(0.3 < peak < 1, peak)


if __name__ == "__main__":
    unittest.main()
