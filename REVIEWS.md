# Reviews

## 2027-01-08, at a72bc17

**No bug found.**

### What was tried

On the built page, in Chromium:

- 36 odd links: empty, repeated, badly escaped and enormous values, and each limit from both sides.
- 2,100 random presses in Abu, Waset and Iunu. After each, the stakes and the "Put the stake back"
  button matched a separate model, and she was within her rope's length of a standing post.
- Pulling up and putting back all ten of Iunu's stakes, and then racing that survey's link.
- Z and X in mid-swing, at rest on the ring, from 13 knots away, and behind the question about
  leaving.
- Two tabs, saved bests that were cut short or out of range, and storage that refuses to save.
- Playing by touch in 29 window sizes, from 320 by 320 to 1180 by 820.

On the rules alone:

- 15,000 floods, which all came out with no dented field. The master earned three scarabs on all of
  another 1,500 tries.
- 300 verdicts, with stakes swapped, in line, on the land's edge or anywhere at all. Every loss and
  gain agreed with a separate way of measuring, to the tenth, and so did the scarabs.

### For the owner to decide

1. **After a slip in mid-swing, X doesn't give the swing back.** On `?flood=abu-3`, put stake 1 at
   (5, 14), lock the rope on it at 8, and swing. Press Z, and X a third of a second later. The rope
   comes back running at 9, and she runs on off the ring. The ticket says that it's "locked at the
   same knot", but also that she stays where she is, and the spec says that she's never beyond the
   rope's length. README.md gives this choice. It will be the usual result of the slip that the
   ticket describes, since she skids outward as soon as the rope goes. At rest, it comes back locked.
   Should X haul her in?
2. **Z and X can be used as a shortcut.** Hook stake 1 at (5, 14), press Z, run to (18, 14), and
   press X. She has its rope from 13 knots away, and knot 8 hauls her to the ring at once. The clock
   is never wound back, but she's spared the run to the stake, which could decide a challenge. The
   ticket's case 3 asks for this, though it also says that putting back "never saves her any time".
3. **The question about leaving pauses the clock.** Drop a stake, press a village, wait 5 seconds
   and choose "Stay". None of that time counts, even in a friendly, so a racer can stop to think.
4. **A stake that's waiting to be put back isn't asked about.** With no arcs on the mud, drop
   stake 1, press Z and choose Nekhen. The survey goes without a question.

### Noticed, and harmless so far

- A tap on "Call farmers" also sends a click to whatever the verdict puts under the finger. It never
  landed on a button, in any of those window sizes.
- At 1280 by 800, the speeches have a sideways scroll bar that they don't seem to need.

## 2027-01-08, second review, at d3ca599

**One bug found,** with a stand-in for a stylus, since no real one was at hand.

### The bug

**A stylus on a tablet can't work any control under the map, so it can't finish a survey.**

- **Input.** A tap that sends touch events, but whose pointer is a pen, as an Apple Pencil's or an
  Android stylus's is. Chromium's protocol can't send one, so the stand-in was a real touch
  (`Input.dispatchTouchEvent`, at 820 by 1180) on the built page, after running this:

      Object.defineProperty(PointerEvent.prototype, "pointerType", { get: () => "pen" })

  Open `?flood=abu-3`, and tap "Drop stake".
- **The right answer.** Stake 1 goes in, as it does for the same tap by a finger. The button is
  enabled, and the same stylus can press "Take the rope" and send her to a stone.
- **What it did.** Nothing, and it gave no sign why. Nor did "Lock", a knot, "Pull up the last
  stake", "Put the stake back" or "Call farmers" do anything. All six worked for a finger.

A pen that acts as a mouse, and sends no touch events, does drop the stake. That real styluses send
both kinds of event is from knowledge of those browsers, and wasn't seen here.

### What else was tried

On the built page, in Chromium:

- The keys after the focus has gone elsewhere: to the papyrus, the background, a disabled button, a
  button that disables itself, and the question about leaving.
- Double presses on "Take the rope", a village and "Challenge a friend", the last in ten window
  sizes. "Rematch" and "Flood it again" from the foot of a scrolled page, in nine.
- 2,500 random steps with up to three fingers, keys, cancelled touches and a window that changes
  shape. Nothing panicked, and no press stuck.
- A mouse that can hover, which shows the keys' labels, in 24 window sizes up to 3840 by 2000.
  Headless Chromium has none unless it's asked. Dark mode and forced colors too.
- The ticket's case 8 with 13 verdicts, under all four headlines. Paneb's speech always had at least
  94 pixels to spare.
- No storage at all, no clipboard, a refused copy, no sound, sound that starts under a held finger,
  a hidden tab, a slow processor, and leaving the page and coming Back.
- 300 new floods of Iunu, of which the slowest took 50 ms, and the demonstration left running.

On the rules alone:

- The master on 150 floods of Abu, at 10, 60, 144 and 360 frames a second. She always earned three
  scarabs.
- How errors grow from stake to stake, on 400 floods of Iunu. With every stake 0.1 knots from its
  crossing, all earned three scarabs. At 0.2, 344 did, and the rest earned two.

### For the owner to decide

The first review's four questions still stand. This one is new:

5. **The clock also stops while the tab is hidden, and runs slow on a very slow device.** On
   `?flood=abu-3`, take a step, and go to another tab for 8 seconds. It says "1:14 to sunset" both
   before and after. With the processor slowed 20 times, 10 seconds in Iunu counted as 6, though at 6
   times they all counted. She slows with the clock, so all that a racer gains is time to think. It
   looks deliberate, but README.md names only the question about leaving as a pause. Should that time
   count in a challenge?

### Noticed

- In a window of 427 by 267, as when a small laptop is zoomed to 300%, the map and its controls
  don't fit together. README.md promises that only from 320 pixels each way.
