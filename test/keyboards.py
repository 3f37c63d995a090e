#!/usr/bin/env python3
"""Plays the built page in Chromium on other keyboards than a US one.

A page test can't say what a key types apart from where it is, so this sends keys by Chromium's own
protocol. `stet test --scripts` runs it, with the built site in SITE.
"""
import string
import unittest

from chromium import open_tab

# What the page says of each letter, for the rope that get_ready leaves.
PROMISED = {
    "W": "north", "A": "west", "S": "south", "D": "east",
    "Q": "locks at 5", "E": "locks at 7", "F": "drops", "Z": "pulls", "X": "puts back",
}

# The places of those letters on a US keyboard, of one more, and of a key that has none there.
PLACES = [f"Key{letter}" for letter in PROMISED] + ["KeyY", "Comma"]

LOOK = """
// Only attributes are read here, and layout would be much of the work. The map stays, for the focus.
const unseen = new CSSStyleSheet()
unseen.replaceSync("header, aside, .dock, .frame > :not(#map), #map > * { display: none !important }")
document.adoptedStyleSheets = [unseen]

async function start_over() {
  await click("Survey Abu")
  for (const answer of all("dialog button")) if (answer.textContent == "Leave") answer.click()
  await settle()

  // After a question, the first frame only notes the time.
  await play(1)
}

async function look() {
  await settle()
  const place = figure => figure.getAttribute("transform").match(/[-\\d.]+/g).map(Number)
  const [x, y] = place(all(".surveyor")[0])
  const is_at_post = [...all(".post")].some(post => `${place(post).slice(0, 2)}` == `${[x, y]}`)
  return { stakes: all(".post").length - 4, knots: all(".rope-knot").length, x, y, is_at_post }
}
"""


def setUpModule():
    global tab
    tab, address = open_tab(LOOK)
    tab.send("Page.navigate", url=address)
    tab.run('click("Survey Abu")')


def get_ready():
    """Leaves her at rest a few knots from stake 1, with the rope locked on it at 6, and stake 2 pulled up."""
    tab.run("start_over()")
    for labels in ["Drop stake"], ["Drop stake", "Pull up the last stake", "Hook", "Lock at knot 6"]:
        for label in labels:
            tab.run(f'click("{label}")')
        tab.down("ArrowRight", "ArrowRight")
        tab.run("play(3)")
        tab.up("ArrowRight", "ArrowRight")
        tab.run("play(8)")


def changes(before, after):
    """Says in words all that happened between two looks at the page."""
    adds = "drops" if after["is_at_post"] else "puts back"
    words = {"stakes": ("pulls", adds), "x": ("west", "east"), "y": ("north", "south")}
    seen = [pair[after[name] > before[name]] for name, pair in words.items() if after[name] != before[name]]

    # The rope goes with a stake that's pulled up, and she lets go of it to drop one.
    if after["knots"] != before["knots"] and after["stakes"] == before["stakes"]:
        seen.append(f"locks at {after['knots']}")
    return ", ".join(seen) or "nothing"


def during(tenths):
    before = tab.run("look()")
    return changes(before, tab.run(f"play({tenths}).then(look)"))


def is_still_pushed():
    tab.run("play(4)")
    return during(1) != "nothing"


def effect_of(typed, place, lifts_as=None):
    """Presses a key for a tenth of a second, says what that did, and gets ready for the next."""
    before = tab.run("look()")
    tab.down(typed, place)
    effect = changes(before, tab.run("play(1).then(look)"))
    tab.up(lifts_as or typed, place)
    if effect != "nothing":
        assert not is_still_pushed(), f"{typed} at {place} goes on pushing after it's lifted"
        get_ready()
    return effect


class Keyboards(unittest.TestCase):
    def setUp(self):
        get_ready()

    def test_german(self):
        self.assertEqual(
            [effect_of("y", "KeyZ"), effect_of("z", "KeyY"), effect_of("Z", "KeyY")],
            ["nothing", "pulls", "pulls"])

    def test_russian(self):
        self.assertEqual([effect_of("я", "KeyZ"), effect_of("ч", "KeyX")], ["pulls", "puts back"])

    def test_french(self):
        self.assertEqual(
            [effect_of("q", "KeyA"), effect_of("a", "KeyQ"), effect_of("z", "KeyW")],
            ["locks at 5", "west", "pulls"])

    def test_a_key_that_lifts_as_a_capital_stops_pushing(self):
        tab.down("d", "KeyD")
        self.assertEqual(during(1), "east")
        tab.down("Shift", "ShiftLeft", shift=True)
        tab.up("D", "KeyD", shift=True)
        tab.up("Shift", "ShiftLeft")
        self.assertFalse(is_still_pushed())

    def test_a_letter_does_what_the_page_says_wherever_it_is(self):
        for letter in string.ascii_letters:
            with self.subTest(letter):
                effects = {effect_of(letter, place, lifts_as=letter.swapcase()) for place in PLACES}
                self.assertEqual(effects, {PROMISED.get(letter.upper(), "nothing")})

    def test_a_key_that_types_no_letter_goes_by_its_place(self):
        # Some of these are next to the alphabet, begin with a letter, or have one as their capital.
        for typed in ["я", "Я", "é", "ſ", "@", "[", "`", "{", "Dead", ""]:
            with self.subTest(typed):
                self.assertEqual(
                    [effect_of(typed, place) for place in PLACES],
                    [*PROMISED.values(), "nothing", "nothing"])

    def test_lifting_a_key_ends_its_own_push_whatever_it_types_by_then(self):
        self.assertEqual(effect_of("a", "KeyQ", lifts_as="æ"), "west")

        # On a Dvorak keyboard, both of these run her north.
        tab.down("w", "Comma")
        tab.down(",", "KeyW")
        tab.up(",", "KeyW")
        self.assertEqual(during(1), "north")
        tab.down("W", "Comma")  # It repeats, now with Caps Lock on.
        tab.up("W", "Comma")
        self.assertFalse(is_still_pushed())


unittest.main()
