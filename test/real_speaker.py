#!/usr/bin/env -S python3 -B
"""Listens to the samples that the built page sends out through Chromium's Web Audio."""
import os
import pathlib
import unittest
import urllib.parse

import chromium
import hearing


class RealSpeaker(unittest.TestCase):
    @classmethod
    def setUpClass(cls):
        cls.browser = cls.enterClassContext(chromium.browsing(os.environ["SITE"]))

    def open(self, script, **piece):
        query = urllib.parse.urlencode(piece)
        source = pathlib.Path(__file__).with_name(script).read_text()
        tab = chromium.Tab(self.browser, f"/?{query}", source)
        self.addCleanup(tab.close)
        return tab

    def test_play_makes_a_live_sound_at_the_planted_pitch(self):
        tab = self.open("microphone.js", melody="A", arms="sky.harp.1.55", tempo=100)
        tab.click(".play")
        self.assertEqual(hearing.pitch_of(**tab.wait_for("ringingNote()")), 69)


if __name__ == "__main__":
    unittest.main()
