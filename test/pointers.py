#!/usr/bin/env python3
"""Works the built page's controls in Chromium with a mouse, a finger and two kinds of stylus.

A page test has no stylus, so this sends presses by Chromium's own protocol. That can't send a stylus
that also sends touches, as a tablet's does, so the stand-in is a touch whose pointer says it's a pen.
"""
import time
import unittest

from chromium import open_tab

DROP, CALL, PULL, BACK = "Drop stake", "Call farmers", "Pull up the last stake", "Put the stake back"

PAGE = """
// A stylus's touch is told from a finger's by its pressure.
const real_type = Object.getOwnPropertyDescriptor(PointerEvent.prototype, "pointerType").get
const styluses = new Set()
Object.defineProperty(PointerEvent.prototype, "pointerType", {
  get() {
    if (this.pressure == 0.25) styluses.add(this.pointerId)
    return styluses.has(this.pointerId) ? "pen" : real_type.call(this)
  },
})

async function load() {
  while (!all(".friendly").length) await play(1)
}

function middle_of(label) {
  const box = all(`[aria-label="${label}"]`)[0].getBoundingClientRect()
  return [box.x + box.width / 2, box.y + box.height / 2]
}

function pixel_at(x, y) {
  const point = new DOMPoint(x, y).matrixTransform(all("#map")[0].getScreenCTM())
  return [point.x, point.y]
}

async function look() {
  await settle()
  if (all(".findings").length) return "verdict"
  const locked = all(".knot[aria-pressed=true]")[0]
  const rope = locked ? `locked at ${locked.textContent}` : all(".rope").length ? "running" : "no rope"
  return `${all(".post").length - 4} in, ${rope}`
}
"""


class Mouse:
    """A mouse, or a pen that acts as one and sends no touches."""

    def __init__(self, name):
        self.name = name

    def send(self, kind, **details):
        x, y = self.place
        tab.send("Input.dispatchMouseEvent", type=kind, x=x, y=y, pointerType=self.name, **details)

    def down(self, place):
        self.place = place
        self.send("mouseMoved")
        self.send("mousePressed", button="left", buttons=1, clickCount=1)

    def move(self, place):
        self.place = place
        self.send("mouseMoved", button="left", buttons=1)

    def up(self):
        self.send("mouseReleased", button="left", clickCount=1)


class Touch:
    def __init__(self, name, number, pressure):
        self.name, self.point = name, {"id": number, "force": pressure}

    def send(self, kind, place):
        self.place = place
        tab.send("Input.dispatchTouchEvent", type=kind, touchPoints=[{**self.point, "x": place[0], "y": place[1]}])

    def down(self, place):
        self.send("touchStart", place)

    def move(self, place):
        self.send("touchMove", place)

    def up(self):
        self.send("touchEnd", self.place)


MOUSE, PEN = Mouse("mouse"), Mouse("pen")
FINGER, STYLUS = Touch("finger", 1, 0.5), Touch("stylus", 2, 0.25)
POINTERS = [MOUSE, PEN, FINGER, STYLUS]


def setUpModule():
    global tab, address
    tab, address = open_tab(PAGE)
    tab.send("Emulation.setTouchEmulationEnabled", enabled=True, maxTouchPoints=5)


def begin(width=820, height=1180):
    tab.send("Emulation.setDeviceMetricsOverride", width=width, height=height, deviceScaleFactor=1, mobile=True)
    tab.send("Page.navigate", url=f"{address}?flood=abu-3")
    tab.run("load()")


def middle_of(label):
    return tab.run(f'middle_of("{label}")')


def look():
    return tab.run("look()")


def tap(pointer, label):
    pointer.down(middle_of(label))
    pointer.up()
    return look()


def run_to(pointer, x, y):
    pointer.down(tab.run(f"pixel_at({x}, {y})"))
    tab.run("play(30)")
    pointer.up()


class Pointers(unittest.TestCase):
    def test_each_pointer_finishes_a_survey(self):
        for pointer in POINTERS:
            with self.subTest(pointer.name):
                begin()
                for label, expected in [
                    (DROP, "1 in, no rope"), ("Hook", "1 in, running"), ("Lock at knot 5", "1 in, locked at 5"),
                    (PULL, "0 in, no rope"), (BACK, "1 in, locked at 5"), ("Let go", "1 in, no rope"),
                ]:
                    self.assertEqual(tap(pointer, label), expected)
                run_to(pointer, 13.0, 12.6)
                self.assertEqual(tap(pointer, DROP), "2 in, no rope")
                time.sleep(1)
                self.assertEqual(tap(pointer, CALL), "verdict")


unittest.main()
