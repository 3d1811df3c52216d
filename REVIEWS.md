# Reviews

Two of the bugs below are still open: the first review's 4, about Undo's room, and the second's 2,
about Shift. The others are fixed, and the questions are settled as README.md says.

## 2027-01-08, at bf30ca1

### What I tried

- The built page in Chromium, by mouse, keys and touch: Undo by button and by Ctrl+Z (also with Caps
  Lock, a Russian layout and a dialog open), examining and reloading during a glide, two tabs pulling
  at once, and a board with a bad entry or cut short.
- All 18 specimens with the working shown at 390 by 700. I looked at 16 of the pictures, and no tag
  covered a letter.
- Ten shakes and pulls. A separate program got the same determinant from each saved cord's beads.
- 160 random sessions of a scene, with strokes of both ends, shakes, waggles and undos, and then a
  pull, a yank, a tug and a wiggle. Every undo was exact and smooth, every cord could be reloaded,
  every pull finished, and no determinant or polynomial changed afterwards.
- Weaving in circles for 1 to 15 minutes, which found bugs 1, 2 and 4. They all need a tangle far
  denser than ordinary play gives.

### Bugs, worst first

**1. A reload loses a very dense tangle.**

- Input: with Weave, drag the earbud round the pocket's middle, once a second at a radius of about
  60, until the list has over 300 crossings. Let go, let the cord come to rest, and reload. This
  takes minutes, and doesn't happen every time. The scene below always does it, in about four
  minutes under `stet test --optimized`:

      var scene = Scene(1)
      scene.press(scene.cable.place(scene.cable.last()), 5.0)
      for frame in 0..14400 {
        angle = F64(frame) / 60.0 * tau
        if frame < 10800 { scene.drag(vec3(angle.cos(), angle.sin(), 0) * 60.0) }
        scene.advance(1.0 / 60.0, :weave)
      }
      scene.release()
      while not scene.is_still() { scene.advance(1.0 / 60.0, :weave) }
      // It has 544 crossings, and Scene.resumed(scene.snapshot(), 1) is none.

      scene.draw_apart()
      for _ in 0..5400 { scene.advance(1.0 / 60.0, :weave) }
      // Bug 2: scene.phase() is still :drawing.

- Right answer: the tangle comes back. README.md says that a reload never loses an unhung tangle
  that had come to rest.
- What it did: it gave a fresh coil, and said nothing. In Chromium I wove for 15 minutes, to 234
  crossings, which still reloaded. I then wove on from there four times, for 150 seconds of stepped
  frames each. Three of those came to rest with 334, 340 and 452 crossings, and a reload during the
  pull that followed lost all three.

**2. The pull never finishes on such a tangle.**

- Input: the same tangle, and *Pull the ends apart*.
- Right answer: a determinant, and the cord on the board, as SPEC.md says. README.md sets no limit
  on crossings for that, and says that a dense tangle doesn't jam.
- What it did: on all three in Chromium it still said "Pulling…" after 60 seconds of the cord's
  time, where an ordinary pull takes 3 or 4, and the number of crossings had stopped changing. In
  the one that I looked at, the earbud was buried in a ball of cord. Only *Fresh cord* is offered,
  and by bug 1 a reload doesn't get the tangle back.

**3. A click on the earbud counts as a stroke if the mouse slips by one pixel.**

- Input: drag the earbud to the middle. Press on it 5 pixels from its center, which is well inside
  the painted earbud, move the mouse 1 pixel, and let go. Press Undo.
- Right answer: the drag is taken back. TICKET.md says that a click isn't a stroke, and README.md
  allows the pointer about three pixels. That is what happens if the same slip is at the earbud's
  very center, or if the mouse doesn't move.
- What it did: Undo took back only the click, and the earbud stayed in the middle. On a fresh coil,
  such a click enables Undo, against the ticket's case 1. The earbud moved under 6 pixels in that
  click, and 3 in a click with no slip.

**4. In a dense tangle, Undo has about half the room that README.md gives, and pauses use it up.**

- Input: the scene in bug 1.
- Right answer: "about five minutes of nonstop threading at full speed", and "Pauses don't count".
- What it did: the stroke was forgotten after 166 seconds of the cord's time. In another run, a
  minute of that weaving used 1,700 of the 10,000 poses, and then a minute of holding the earbud
  still used 2,900 more. Looser weaving used about 30 a second, which does give five minutes.

### For the owner to decide

- ***Fresh cord* can throw away the knot that Undo is bringing back, without asking.** Weave the
  dotted line, drag the plug until the knot has slid out, press Undo, and at once press *Fresh
  cord*, which is the next button. The cord has no crossing at that instant, so nothing is asked,
  though a reload would have given the knot. Should it ask whenever an undo is heading for a tangle?
- **A reload after an undo can shift the cord.** Grab an end during a shake, drag it, undo and
  reload. The cord and the pocket moved together by about 30 pixels, with the same shape and list.
  README.md has this as a choice, but the ticket says that a reload keeps the cord exactly.

## 2027-01-08, second review, at b354c5e

The code is as it was for the review above, so its four bugs are still open. I looked elsewhere.

### What I tried

- Threading: the dotted line at 21 mixes of speed and frame rate, and let go and taken up again at
  60 places. It always gave 3. Over and Under kept their side across 30 shaken tangles, slow and
  fast. Also tapped arrows, and grabbing an end during a shake and just after one.
- 61 pulls in Chromium after shakes, after waggles and in mid-shake. A separate program agreed with
  each printed matrix's determinant, with the 51 printed polynomials of up to 16 crossings, and with
  the number of each of the 37 cords left on the boards. I took 23 down again, and they kept their
  numbers through a yank and a wiggle.
- 200 shaken cords, loose and then taut. Every pull finished, and at rest the upper strand of every
  crossing came later in the painting order.
- Pulls of 15 to 148 crossings, below the earlier bugs' range. All finished and hung, and the board
  reloaded in under a second.
- One stroke of four minutes. The page took 74 MB, and Undo was exact, after a glide of 151 seconds.
- Storage that's full, full and then freed, or blocked, and coming Back to the page after another
  tab's pull. No pull went missing, and the page said when it couldn't save.
- Double clicks and taps on *Back to my cord* where Undo takes its place, Enter held on Undo, a drag
  that ends off the canvas, and where the dialogs' buttons land at nine sizes. Nothing was lost.
- Tags and letters at four sizes, on the 18 specimens and on 56 shaken cords.

### Bugs, worst first

**1. A shake that was stopped by grabbing an end starts again when you let go, and spoils the
threading.**

- Input: press *Shake the pocket*, and two seconds in, catch the earbud. The shake stops. Drag the
  earbud to the middle, hold it still for five seconds, and let go. As a scene:

      var scene = Scene(1)
      scene.shake()
      for _ in 0..120 { scene.advance(1.0 / 60.0, :weave) }
      scene.press(scene.cable.place(scene.cable.last()), 5.0)
      scene.drag(vec3(0, 0, 0))
      for _ in 0..600 { scene.advance(1.0 / 60.0, :weave) }
      // The earbud is held in the middle, and there are 4 crossings.

      scene.release()
      for _ in 0..300 { scene.advance(1.0 / 60.0, :weave) }
      // The earbud is 220 away, and there are 7.

- Right answer: the cord stays as it was laid, since the shake ended long before and nobody has
  touched the pocket. That's what happens if the pocket was at rest when the earbud was grabbed: in
  ten tries it moved under 10 pixels, and the list never changed.
- What it did: the whole cord was tossed about as I let go. In ten tries out of ten in Chromium, the
  earbud flew about 110 to 220 pixels and the crossing list changed. Undo can't bring back what was
  threaded, since it goes to the stroke's start. In scenes, a grab a fifth of a second after a shake
  had ended by itself still gave up to 68 pixels, and changed six lists in ten. After half a second
  the toss was all but gone.

**2. O, U and W do nothing while Shift is held to lead the plug.** This one is small.

- Input: on a fresh coil, Tab to the canvas and press O. Hold Shift and the right arrow, press U at
  once, and keep the other two down for three seconds.
- Right answer: Under is chosen, and the list is "under 1, over 1". README.md gives those keys for
  either end, and Shift for the plug. That's what happens if Shift is let go before the U, and a
  capital from Caps Lock works too.
- What it did: Over stayed chosen, and the list was "over 1, under 1".

### For the owner to decide

- **Weave doesn't go by turns through strands that lie side by side.** I wove the earbud straight
  across 60 shaken tangles at 100 pixels a second. Of 85 pairs of crossings in a row, 20 were on the
  same side, all with their strands under 30 pixels apart. Quicker, it was 28 of 84, up to 43 apart.
  The page and README.md say "by turns" with no exception. Should it slow down and go between them,
  or should README.md say so?
- **A letter can hide another letter.** README.md says only that two can touch. On 2 of the 36
  shaken cords that kept a crossing, one lay on top of another. At 320 by 568, a knot of 12
  crossings had K over both B and J, so two of the matrix's columns had no letter on the canvas. Its
  tag 4 was also behind the hint. The 18 specimens had neither fault.
- **A click on the pocket that slips moves the cord.** Slips of 2 to 9 pixels, which README.md counts
  as clicks, moved a fresh coil's earbud by 10 to 25 pixels. That isn't a stroke, so Undo can't take
  it back by itself. People click there to give the canvas the arrow keys.
