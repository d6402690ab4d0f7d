#!/usr/bin/env -S python3 -B
"""Sends the built page what a page test can't: a pen, and a mouse whose release never arrives."""
import unittest

import chromium

# These are places on the flower, as fractions of its width and height.
RIGHT, BOTTOM, LEFT = (0.85, 0.5), (0.5, 0.85), (0.15, 0.5)


def mouse(tab, kind, place, button="none", buttons=0):
    box = tab.run("document.querySelector('.head').getBoundingClientRect().toJSON()")
    x, y = box["x"] + place[0] * box["width"], box["y"] + place[1] * box["height"]
    tab.call("Input.dispatchMouseEvent", type=kind, x=x, y=y, button=button, buttons=buttons)
    tab.run("new Promise(requestAnimationFrame)")


def angle(tab):
    return tab.run("document.querySelector('[aria-label=\"Angle in degrees\"]').value")


class RealMouse(chromium.PageTest):
    def open_and_press(self):
        tab = self.open()
        mouse(tab, "mousePressed", RIGHT, "left", buttons=1)
        return tab

    def test_a_click_that_opens_a_menu_doesnt_start_a_drag(self):
        tab = self.open_and_press()
        mouse(tab, "mousePressed", RIGHT, "right", buttons=3)
        mouse(tab, "mouseMoved", BOTTOM)
        self.assertEqual(angle(tab), "137.508°")

    def test_however_a_press_ends_the_flower_turns_only_while_the_button_is_down(self):
        endings = {
            "released": ("mouseReleased", BOTTOM, "left"),
            "released outside": ("mouseReleased", (0.5, -0.05), "left"),
            "taken by a menu": ("mousePressed", BOTTOM, "right", 3),
            "never reported": ("mouseMoved", BOTTOM),
        }
        for name, ending in endings.items():
            with self.subTest(ending=name):
                tab = self.open_and_press()
                mouse(tab, "mouseMoved", BOTTOM, "left", buttons=1)
                dragged_to = angle(tab)
                self.assertTrue(dragged_to.startswith("137.9"), dragged_to)
                mouse(tab, *ending)
                mouse(tab, "mouseMoved", LEFT)
                self.assertEqual(angle(tab), dragged_to)

    def test_a_pen_sets_a_slider_by_a_tap_but_not_by_a_swipe_even_if_nothing_scrolls(self):
        tab = self.open()
        box = tab.run("document.querySelector('.tempo input').getBoundingClientRect().toJSON()")
        pen = {"pointerType": "pen", "button": "left", "x": box["right"] - 1}
        for rise, tempo in ((80, "104"), (0, "200")):
            for kind, up in (("mousePressed", 0), ("mouseMoved", rise), ("mouseReleased", rise)):
                y = box["y"] + box["height"] / 2 - up
                tab.call("Input.dispatchMouseEvent", type=kind, y=y, clickCount=1, **pen)
            shown = tab.run("document.querySelector('.tempo span').textContent")
            self.assertEqual(shown, f"{tempo} beats a minute")


if __name__ == "__main__":
    unittest.main()
