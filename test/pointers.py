#!/usr/bin/env python3
"""Works the built page's controls in Chromium with a mouse, a finger and two kinds of stylus.

A page test has no stylus, so this sends presses by Chromium's own protocol. That can't send a stylus
that also sends touches, as a tablet's does, so the stand-in is a touch whose pointer says it's a pen.
"""
import contextlib
import time
import unittest

from chromium import open_tab

DROP, CALL, PULL, BACK = "Drop stake", "Call farmers", "Pull up the last stake", "Put the stake back"

PAGE = """
// A stylus's touch is told from a finger's by its pressure.
const real_type = Object.getOwnPropertyDescriptor(PointerEvent.prototype, "pointerType").get
const styluses = new Set()
Object.defineProperty(PointerEvent.prototype, "pointerType", {
  get() {
    if (this.pressure == 0.25) styluses.add(this.pointerId)
    return styluses.has(this.pointerId) ? "pen" : real_type.call(this)
  },
})

// Each press or click, real or made from a touch, that lands away from the map and its controls.
const strays = []
for (const type of ["mousedown", "click"]) {
  addEventListener(type, ({ target }) => {
    if (target.closest("header, aside, .legend")) strays.push(`${type} on ${target.localName}`)
  }, true)
}

async function load() {
  while (!all(".friendly").length) await play(1)
}

function middle_of(label) {
  const box = all(`[aria-label="${label}"]`)[0].getBoundingClientRect()
  return [box.x + box.width / 2, box.y + box.height / 2]
}

function pixel_at(x, y) {
  const point = new DOMPoint(x, y).matrixTransform(all("#map")[0].getScreenCTM())
  return [point.x, point.y]
}

async function look() {
  await settle()
  if (all(".findings").length) return "verdict"
  const locked = all(".knot[aria-pressed=true]")[0]
  const rope = locked ? `locked at ${locked.textContent}` : all(".rope").length ? "running" : "no rope"
  return `${all(".post").length - 4} in, ${rope}`
}
"""


class Mouse:
    """A mouse, or a pen that acts as one and sends no touches."""

    def __init__(self, name):
        self.name = name

    def send(self, kind, **details):
        x, y = self.place
        tab.send("Input.dispatchMouseEvent", type=kind, x=x, y=y, pointerType=self.name, **details)

    def down(self, place, button="left"):
        self.place, self.button = place, button
        self.send("mouseMoved")
        self.send("mousePressed", button=button, clickCount=1)

    def move(self, place):
        self.place = place
        self.send("mouseMoved", button=self.button)

    def up(self):
        self.send("mouseReleased", button=self.button, clickCount=1)


class Touch:
    def __init__(self, name, number, pressure):
        self.name, self.point = name, {"id": number, "force": pressure}

    def send(self, kind, place):
        self.place = place
        tab.send("Input.dispatchTouchEvent", type=kind, touchPoints=[{**self.point, "x": place[0], "y": place[1]}])

    def down(self, place):
        self.send("touchStart", place)

    def move(self, place):
        self.send("touchMove", place)

    def up(self):
        self.send("touchEnd", self.place)


MOUSE, PEN = Mouse("mouse"), Mouse("pen")
FINGER, STYLUS = Touch("finger", 1, 0.5), Touch("stylus", 2, 0.25)
POINTERS = [MOUSE, PEN, FINGER, STYLUS]
THUMB = Touch("thumb", 3, 0.5)

# Each pointer, with the other hand's pointer on the map, if any. Chromium has only one mouse or pen.
HANDS = [(pointer, other) for pointer in POINTERS for other in [None, THUMB]] + [(FINGER, MOUSE), (STYLUS, MOUSE)]

# From where stake_both leaves her, one press of each of these in turn, and what that leaves.
ROUND = [
    ("Hook", "2 in, running"), ("Lock", "2 in, locked at 1"), ("Lock at knot 5", "2 in, locked at 5"),
    (PULL, "1 in, no rope"), (PULL, "0 in, no rope"), (BACK, "1 in, no rope"), (BACK, "2 in, locked at 5"),
    ("Let go", "2 in, no rope"), (PULL, "1 in, no rope"), (DROP, "2 in, no rope"),
]


def setUpModule():
    global tab, address
    tab, address = open_tab(PAGE)
    tab.send("Emulation.setTouchEmulationEnabled", enabled=True, maxTouchPoints=5)


def begin(width=820, height=1180):
    tab.send("Emulation.setDeviceMetricsOverride", width=width, height=height, deviceScaleFactor=1, mobile=True)
    tab.send("Page.navigate", url=f"{address}?flood=abu-3")
    tab.run("load()")


def middle_of(label):
    return tab.run(f'middle_of("{label}")')


def look():
    return tab.run("look()")


def tap(pointer, label):
    pointer.down(middle_of(label))
    pointer.up()
    return look()


def run_to(pointer, x, y):
    pointer.down(tab.run(f"pixel_at({x}, {y})"))
    tab.run("play(30)")
    pointer.up()


def stake_both():
    tab.run(f'click("{DROP}")')
    tab.down("ArrowRight", "ArrowRight")
    tab.run("play(6)")
    tab.up("ArrowRight", "ArrowRight")
    tab.run(f'click("{DROP}")')


def mud():
    return tab.run("pixel_at(20, 16)")


@contextlib.contextmanager
def steering_by(pointer):
    if pointer:
        pointer.down(mud())
    try:
        yield
    finally:
        if pointer:
            pointer.up()


class Pointers(unittest.TestCase):
    def test_each_pointer_finishes_a_survey(self):
        for pointer in POINTERS:
            with self.subTest(pointer.name):
                begin()
                for label, expected in [
                    (DROP, "1 in, no rope"), ("Hook", "1 in, running"), ("Lock at knot 5", "1 in, locked at 5"),
                    (PULL, "0 in, no rope"), (BACK, "1 in, locked at 5"), ("Let go", "1 in, no rope"),
                ]:
                    self.assertEqual(tap(pointer, label), expected)
                run_to(pointer, 13.0, 12.6)
                self.assertEqual(tap(pointer, DROP), "2 in, no rope")
                time.sleep(1)
                self.assertEqual(tap(pointer, CALL), "verdict")

    def test_one_press_works_each_control_once_whatever_the_other_hand_does(self):
        for pointer, other in HANDS:
            begin()
            stake_both()
            with self.subTest(pointer.name, other=other and other.name), steering_by(other):
                for label, expected in ROUND:
                    before = look()
                    pointer.down(middle_of(label))
                    while_down = look()
                    pointer.up()
                    self.assertEqual(look(), expected)

                    # While she's being steered, only the mouse waits to lift.
                    self.assertEqual(while_down, expected if other and pointer != MOUSE else before)
                    self.assertEqual(tab.run("[document.activeElement.id, strays]"), ["map", []])

    def assert_just_the_verdict_came(self):
        time.sleep(0.1)
        self.assertEqual([look(), *tab.run("[document.activeElement.localName, strays]")], ["verdict", "hgroup", []])

    def test_a_press_that_calls_the_farmers_presses_nothing_in_the_verdict(self):
        for pointer, other in HANDS:
            begin(390, 844)
            stake_both()
            time.sleep(0.6)
            with self.subTest(pointer.name, other=other and other.name), steering_by(other):
                tap(pointer, CALL)
                self.assert_just_the_verdict_came()

    def test_a_press_that_the_verdict_interrupts_presses_nothing_in_it(self):
        for pointer in POINTERS:
            with self.subTest(pointer.name):
                begin(390, 844)
                stake_both()
                time.sleep(0.6)
                pointer.down(middle_of(PULL))
                tab.down("Enter", "Enter")
                tab.up("Enter", "Enter")
                pointer.up()
                self.assert_just_the_verdict_came()
                self.assertEqual(tab.run('all(".post").length'), 6)

    def test_a_press_that_slides_off_or_on_works_nothing(self):
        for pointer in POINTERS:
            with self.subTest(pointer.name):
                begin()
                stake_both()
                for label, expected in ROUND:
                    before, (x, y) = look(), middle_of(label)
                    for start, end in [(x, y), (x, y + 45)], [(x, y + 45), (x, y)]:
                        pointer.down(start)
                        pointer.move(end)
                        pointer.up()
                        self.assertEqual(look(), before)
                    self.assertEqual(tap(pointer, label), expected)

    def test_the_button_on_a_pens_barrel_works_nothing(self):
        begin()
        PEN.down(middle_of(DROP), button="right")
        PEN.up()
        self.assertEqual(look(), "0 in, no rope")

    def test_a_control_still_answers_the_keyboard_and_the_mouse_after_any_pointer(self):
        for pointer in POINTERS:
            with self.subTest(pointer.name):
                begin()
                tab.run(f'click("{DROP}")')
                self.assertEqual(tap(pointer, "Hook"), "1 in, running")
                tab.run('all(".work")[0].focus()')
                tab.down(" ", "Space")
                tab.up(" ", "Space")
                self.assertEqual(look(), "1 in, locked at 1")
                self.assertEqual(tap(pointer, "Let go"), "1 in, no rope")
                self.assertEqual(tap(MOUSE, "Hook"), "1 in, running")


unittest.main()
