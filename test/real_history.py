#!/usr/bin/env -S python3 -B
"""Goes Back and Forward to pages that Chromium has kept alive, where a page test loads afresh."""
import random
import unittest

import chromium

MEADOW = "A3 C D E G A G E – D C"
SCALE, TWINKLE = ".melody .choices button:nth-child(4)", ".melody .choices button:nth-child(3)"

# This says how the page last came to be shown. The delay lets the page hear of it first.
ARRIVAL = """addEventListener("pageshow", event => setTimeout(() => {
    window.arrival = event.persisted ? "kept" : "loaded"
}))"""


class Tab(chromium.Tab):
    def __init__(self, browser, address, script):
        super().__init__(browser, address, script + ARRIVAL)
        self.wait_for("window.arrival")

    def leave(self, method, **params):
        self.run("delete window.arrival")
        self.call(method, **params)
        for _ in range(3):
            try:
                return self.wait_for("document.querySelector('main') && window.arrival")
            except RuntimeError as error:
                # The old page may go before it has answered.
                if "navigated or closed" not in str(error):
                    raise
        raise RuntimeError("The tab has closed.")

    def visit(self, address):
        self.leave("Page.navigate", url=self.browser.origin + address)

    def reload(self):
        self.leave("Page.reload")

    def go(self, steps):
        """Goes Back or Forward, and says how the page arrived."""
        history = self.call("Page.getNavigationHistory")
        entry = history["entries"][history["currentIndex"] + steps]
        return self.leave("Page.navigateToHistoryEntry", entryId=entry["id"])

    def paste(self, text):
        self.click("textarea")
        self.run("document.querySelector('textarea').select()")
        self.call("Input.insertText", text=text)

    def texts(self, selector):
        return self.run(f"[...document.querySelectorAll('{selector}')].map(it => it.textContent)")

    def field(self):
        return self.run("document.querySelector('textarea').value")

    def planted(self):
        return " ".join(self.texts(".melody .notes li"))

    def piece(self):
        values = self.run("[...document.querySelectorAll('input, select')].map(it => it.value)")
        return self.field(), self.planted(), values

    def melodies(self):
        return self.texts(".earlier button")


class RealHistory(chromium.PageTest):
    tab_class = Tab

    def test_your_melodies_stay_listed_through_back_forward_and_reloads(self):
        tab = self.open()
        tab.visit("/?melody=C+D")
        tab.paste("G F# Bb3 - E5")
        tab.click(SCALE)
        self.assertEqual(tab.go(-1), "kept")
        self.assertEqual(tab.melodies(), ["G F# Bb3 - E5"])
        tab.paste("A B")
        tab.click(TWINKLE)
        for step in (tab.reload, lambda: tab.go(1), tab.reload):
            step()
            self.assertEqual(tab.melodies(), ["G F# Bb3 - E5", "A B"])

    def test_a_reload_after_back_keeps_the_text_that_was_showing(self):
        tab = self.open()
        tab.paste("C D | E H G A")

        # Chromium won't keep a page whose address changes just as it's left.
        tab.wait_for("location.search")
        tab.visit("/?melody=C+D")
        self.assertEqual(tab.go(-1), "kept")
        tab.reload()
        self.assertEqual((tab.field(), tab.planted()), ("C D | E H G A", MEADOW))
        self.assertIn("“H” isn't a note.", tab.texts("#melody-advice")[0])
        tab.go(1)
        tab.reload()
        self.assertEqual(tab.field(), "C D")

    def test_a_reload_keeps_the_piece_though_the_address_changes_while_it_loads(self):
        tab = self.open()
        tab.call("Network.enable")
        speeds = {"downloadThroughput": -1, "uploadThroughput": -1}
        tab.call("Network.emulateNetworkConditions", offline=False, latency=1000, **speeds)
        tab.paste("G A")
        tab.reload()
        self.assertEqual(tab.field(), "G A")

    def test_a_link_that_takes_a_pages_place_in_the_history_shows_its_own_piece(self):
        tab = self.open()
        tab.visit("/?melody=C+D")
        tab.leave("Runtime.evaluate", expression="location.replace('/')")
        self.assertEqual(tab.planted(), MEADOW)
        tab.reload()
        self.assertEqual(tab.planted(), MEADOW)

    def test_any_walk_keeps_every_melody_and_each_page_as_it_was_left(self):
        forgetful = self.enterContext(chromium.browsing("--disable-features=BackForwardCache"))
        for browser, arrival in ((self.browser, "kept"), (forgetful, "loaded")):
            arrivals = set()
            for seed in range(3):
                with self.subTest(arrival=arrival, seed=seed):
                    arrivals |= self.walk(self.open(browser=browser), random.Random(seed))
            self.assertIn(arrival, arrivals)

    def walk(self, tab, dice):
        """Changes the piece and moves through the history by turns. Says how pages came back."""
        melodies, pages, at, arrivals = [], [None], 0, set()
        for turn in range(12):
            # The text is new at each turn, and has a mistake at about half of them.
            text = "C " * turn + dice.choice(["G", "H"])
            change = dice.choice(["nothing", "paste", "set aside", "nudge"])
            if change in ("paste", "set aside"):
                tab.paste(text)
            if change == "set aside":
                tab.click(SCALE)
                melodies.append(text)
            if change == "nudge":
                tab.click(".nudges button")
            pages[at] = tab.piece()

            steps = dice.choice([0, "link", *(n for n in (-2, -1, 1) if 0 <= at + n < len(pages))])
            if steps == "link":
                tab.visit(f"/?melody=D&tempo={100 + turn}")
                self.assertEqual(tab.field(), "D")
                pages[at + 1 :], at = [tab.piece()], at + 1
            elif steps == 0:
                tab.reload()
            else:
                arrivals.add(tab.go(steps))
                at += steps
            self.assertEqual((tab.melodies(), tab.piece()), (melodies, pages[at]), f"turn {turn}")
        return arrivals


if __name__ == "__main__":
    unittest.main()
