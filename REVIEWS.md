# Reviews

## 2027-01-08, at a72bc17

**No bug found.**

### What was tried

On the built page, in Chromium:

- 36 odd links: empty, repeated, badly escaped and enormous values, and each limit from both sides.
- 2,100 random presses in Abu, Waset and Iunu. After each, the stakes and the "Put the stake back"
  button matched a separate model, and she was within her rope's length of a standing post.
- Pulling up and putting back all ten of Iunu's stakes, and then racing that survey's link.
- Z and X in mid-swing, at rest on the ring, from 13 knots away, and behind the question about
  leaving.
- Two tabs, saved bests that were cut short or out of range, and storage that refuses to save.
- Playing by touch in 29 window sizes, from 320 by 320 to 1180 by 820.

On the rules alone:

- 15,000 floods, which all came out with no dented field. The master earned three scarabs on all of
  another 1,500 tries.
- 300 verdicts, with stakes swapped, in line, on the land's edge or anywhere at all. Every loss and
  gain agreed with a separate way of measuring, to the tenth, and so did the scarabs.

### For the owner to decide

1. **After a slip in mid-swing, X doesn't give the swing back.** On `?flood=abu-3`, put stake 1 at
   (5, 14), lock the rope on it at 8, and swing. Press Z, and X a third of a second later. The rope
   comes back running at 9, and she runs on off the ring. The ticket says that it's "locked at the
   same knot", but also that she stays where she is, and the spec says that she's never beyond the
   rope's length. README.md gives this choice. It will be the usual result of the slip that the
   ticket describes, since she skids outward as soon as the rope goes. At rest, it comes back locked.
   Should X haul her in?
2. **Z and X can be used as a shortcut.** Hook stake 1 at (5, 14), press Z, run to (18, 14), and
   press X. She has its rope from 13 knots away, and knot 8 hauls her to the ring at once. The clock
   is never wound back, but she's spared the run to the stake, which could decide a challenge. The
   ticket's case 3 asks for this, though it also says that putting back "never saves her any time".
3. **The question about leaving pauses the clock.** Drop a stake, press a village, wait 5 seconds
   and choose "Stay". None of that time counts, even in a friendly, so a racer can stop to think.
4. **A stake that's waiting to be put back isn't asked about.** With no arcs on the mud, drop
   stake 1, press Z and choose Nekhen. The survey goes without a question.

### Noticed, and harmless so far

- A tap on "Call farmers" also sends a click to whatever the verdict puts under the finger. It never
  landed on a button, in any of those window sizes.
- At 1280 by 800, the speeches have a sideways scroll bar that they don't seem to need.
