# Reviews

## 2027-01-08, at bf30ca1

### What I tried

- The built page in Chromium, by mouse, keys and touch: Undo by button and by Ctrl+Z (also with Caps
  Lock, a Russian layout and a dialog open), examining and reloading during a glide, two tabs pulling
  at once, and a board with a bad entry or cut short.
- All 18 specimens with the working shown at 390 by 700. I looked at 16 of the pictures, and no tag
  covered a letter.
- Ten shakes and pulls. A separate program got the same determinant from each saved cord's beads.
- 160 random sessions of a scene, with strokes of both ends, shakes, waggles and undos, and then a
  pull, a yank, a tug and a wiggle. Every undo was exact and smooth, every cord could be reloaded,
  every pull finished, and no determinant or polynomial changed afterwards.
- Weaving in circles for 1 to 15 minutes, which found bugs 1, 2 and 4. They all need a tangle far
  denser than ordinary play gives.

### Bugs, worst first

**1. A reload loses a very dense tangle.**

- Input: with Weave, drag the earbud round the pocket's middle, once a second at a radius of about
  60, until the list has over 300 crossings. Let go, let the cord come to rest, and reload. This
  takes minutes, and doesn't happen every time. The scene below always does it, in about four
  minutes under `stet test --optimized`:

      var scene = Scene(1)
      scene.press(scene.cable.place(scene.cable.last()), 5.0)
      for frame in 0..14400 {
        angle = F64(frame) / 60.0 * tau
        if frame < 10800 { scene.drag(vec3(angle.cos(), angle.sin(), 0) * 60.0) }
        scene.advance(1.0 / 60.0, :weave)
      }
      scene.release()
      while not scene.is_still() { scene.advance(1.0 / 60.0, :weave) }
      // It has 544 crossings, and Scene.resumed(scene.snapshot(), 1) is none.

      scene.draw_apart()
      for _ in 0..5400 { scene.advance(1.0 / 60.0, :weave) }
      // Bug 2: scene.phase() is still :drawing.

- Right answer: the tangle comes back. README.md says that a reload never loses an unhung tangle
  that had come to rest.
- What it did: it gave a fresh coil, and said nothing. In Chromium I wove for 15 minutes, to 234
  crossings, which still reloaded. I then wove on from there four times, for 150 seconds of stepped
  frames each. Three of those came to rest with 334, 340 and 452 crossings, and a reload during the
  pull that followed lost all three.

**2. The pull never finishes on such a tangle.**

- Input: the same tangle, and *Pull the ends apart*.
- Right answer: a determinant, and the cord on the board, as SPEC.md says. README.md sets no limit
  on crossings for that, and says that a dense tangle doesn't jam.
- What it did: on all three in Chromium it still said "Pulling…" after 60 seconds of the cord's
  time, where an ordinary pull takes 3 or 4, and the number of crossings had stopped changing. In
  the one that I looked at, the earbud was buried in a ball of cord. Only *Fresh cord* is offered,
  and by bug 1 a reload doesn't get the tangle back.

**3. A click on the earbud counts as a stroke if the mouse slips by one pixel.**

- Input: drag the earbud to the middle. Press on it 5 pixels from its center, which is well inside
  the painted earbud, move the mouse 1 pixel, and let go. Press Undo.
- Right answer: the drag is taken back. TICKET.md says that a click isn't a stroke, and README.md
  allows the pointer about three pixels. That is what happens if the same slip is at the earbud's
  very center, or if the mouse doesn't move.
- What it did: Undo took back only the click, and the earbud stayed in the middle. On a fresh coil,
  such a click enables Undo, against the ticket's case 1. The earbud moved under 6 pixels in that
  click, and 3 in a click with no slip.

**4. In a dense tangle, Undo has about half the room that README.md gives, and pauses use it up.**

- Input: the scene in bug 1.
- Right answer: "about five minutes of nonstop threading at full speed", and "Pauses don't count".
- What it did: the stroke was forgotten after 166 seconds of the cord's time. In another run, a
  minute of that weaving used 1,700 of the 10,000 poses, and then a minute of holding the earbud
  still used 2,900 more. Looser weaving used about 30 a second, which does give five minutes.

### For the owner to decide

- ***Fresh cord* can throw away the knot that Undo is bringing back, without asking.** Weave the
  dotted line, drag the plug until the knot has slid out, press Undo, and at once press *Fresh
  cord*, which is the next button. The cord has no crossing at that instant, so nothing is asked,
  though a reload would have given the knot. Should it ask whenever an undo is heading for a tangle?
- **A reload after an undo can shift the cord.** Grab an end during a shake, drag it, undo and
  reload. The cord and the pocket moved together by about 30 pixels, with the same shape and list.
  README.md has this as a choice, but the ticket says that a reload keeps the cord exactly.
