#!/usr/bin/env -S python3 -B
"""Goes Back and Forward to pages that Chromium has kept alive, where a page test loads afresh."""
import os
import unittest

import chromium

MEADOW = "A3 C D E G A G E – D C"
SCALE, TWINKLE = ".melody .choices button:nth-child(4)", ".melody .choices button:nth-child(3)"

# This says how the page last came to be shown. The delay lets the page hear of it first.
ARRIVAL = """addEventListener("pageshow", event => setTimeout(() => {
    window.arrival = event.persisted ? "kept" : "loaded"
}))"""


class Tab(chromium.Tab):
    def __init__(self, browser):
        super().__init__(browser, "/", ARRIVAL)
        self.wait_for("window.arrival")

    def leave(self, method, **params):
        self.run("delete window.arrival")
        self.call(method, **params)
        return self.wait_for("document.querySelector('main') && window.arrival")

    def visit(self, address):
        self.leave("Page.navigate", url=self.browser.origin + address)

    def reload(self):
        self.leave("Page.reload")

    def go(self, steps):
        """Goes Back or Forward, and says how the page arrived, or None if there's none there."""
        history = self.call("Page.getNavigationHistory")
        index = history["currentIndex"] + steps

        # The first entry is the blank page that the tab began with.
        if 1 <= index < len(history["entries"]):
            return self.leave("Page.navigateToHistoryEntry", entryId=history["entries"][index]["id"])

    def paste(self, text):
        self.click("textarea")
        self.run("document.querySelector('textarea').select()")
        self.call("Input.insertText", text=text)

    def texts(self, selector):
        return self.run(f"[...document.querySelectorAll('{selector}')].map(it => it.textContent)")

    def field(self):
        return self.run("document.querySelector('textarea').value")

    def planted(self):
        return " ".join(self.texts(".melody .notes li"))

    def melodies(self):
        return self.texts(".earlier button")


class RealHistory(unittest.TestCase):
    @classmethod
    def setUpClass(cls):
        cls.browser = cls.enterClassContext(chromium.browsing(os.environ["SITE"]))

    def open(self):
        tab = Tab(self.browser)
        self.addCleanup(tab.close)
        return tab

    def test_your_melodies_stay_listed_through_back_forward_and_reloads(self):
        tab = self.open()
        tab.visit("/?melody=C+D")
        tab.paste("G F# Bb3 - E5")
        tab.click(SCALE)
        self.assertEqual(tab.go(-1), "kept")
        self.assertEqual(tab.melodies(), ["G F# Bb3 - E5"])
        tab.paste("A B")
        tab.click(TWINKLE)
        for step in (tab.reload, lambda: tab.go(1), tab.reload):
            step()
            self.assertEqual(tab.melodies(), ["G F# Bb3 - E5", "A B"])

    def test_a_reload_after_back_keeps_the_text_that_was_showing(self):
        tab = self.open()
        tab.paste("C D | E H G A")
        tab.visit("/?melody=C+D")
        self.assertEqual(tab.go(-1), "kept")
        tab.reload()
        self.assertEqual((tab.field(), tab.planted()), ("C D | E H G A", MEADOW))
        self.assertIn("“H” isn't a note.", tab.texts("#melody-advice")[0])
        tab.go(1)
        tab.reload()
        self.assertEqual(tab.field(), "C D")


if __name__ == "__main__":
    unittest.main()
