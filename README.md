# Pocket Knots

Shake an earphone cable in a see-through pocket, pull its ends apart, and learn which simple knot it
seems to have tied. It's a web page written in Stet, whose pages are experimental. It has only been
tried in Chromium.

    stet run --watch    # serves the page, and prints its address
    stet prove          # proves the claims
    stet test           # runs the tests, some of them in Chromium

slow/weave_densely.stet weaves, reloads and pulls a tangle of 544 crossings, in about three minutes.

## Using it

1. **Tangle the cord.** Press *Shake the pocket*, or grab the pocket and waggle it. Or drag either
   end, which goes over, under or by turns, as you choose (keys O, U and W). When the canvas has the
   focus, the arrow keys lead the earbud, or with Shift the plug. Weaving along the dotted line on a
   fresh cord ties an overhand knot. *Undo* takes back a slip.
2. **Pull the ends apart.** The logbook gives the crossing list, the determinant and the knots that
   share it, and marks those that the second check rules out. *Show the working* colors the cord's
   arcs, and sets out their matrix, each crossing's hand and the Jones polynomial. To find a listed
   crossing on the canvas, point at it, or Tab to the list and use the left and right arrows.
3. **Try to change the number.** Wiggle, yank, tug or turn the knot. The determinant is worked out
   again from each new crossing list. On the canvas, the up and down arrows turn it. A strip under
   the close-up shows the whole cable.
4. **Fill the board.** Your cable hangs on the peg under its possible match. Choose anything on the
   board to examine it, and your own cord waits until you come back.

A very dense tangle moves slowly. Frames start to drop at about 40 crossings, and by about 70 a
wiggle runs in slow motion, at under ten frames a second. That was measured with no GPU. The second
check takes about 60 ms on a densely woven ring of 60 crossings. Loading checks every cord on the
board, which took up to two seconds with some 60 crossings on each of 40 pegs.

## Its rules

A proof is about calls that return, and none says what a view draws. Indexes and 64-bit sums that
aren't proved safe are checked at run time, so a slip there panics, and doesn't give a wrong answer.

**The cord never passes through itself, however hard it's pulled.** The cord is a chain of straight
links on a fine grid of whole numbers. The physics only proposes each move, and `Cord.move_to`
checks it and holds back what might touch. The only other move shifts the whole cord.

- Proved: at any fraction of a move, no two links meet, except that neighbors share their one bead.
  Once the ends are held they stay held, unless the pull gives up, and the rest of the cord stays
  between them, so no loop slips off. A taut cord is held.
- Proved: whatever a person or the physics does to a scene, its cord has come from its first shape
  by a chain of such moves. A pull that gives up puts back the cord that it began with, and nothing
  else ever jumps. That stops at bench.stet, which swaps the whole scene for a fresh cord, a kept
  one or one from the board. Whatever is in storage, each of those starts clear of itself.
- Proved: a move is made in full if the search for clashes finds none, and any held ends stay
  outermost on their own sides.
- A cord that never moved would meet the claims about a scene. So it's only tested that the search
  lets ordinary moves through, and that a tangle of up to about 70 crossings comes taut.
- Only tested: that the bench gives your own cord back, that the pointer and the keys never hold it
  at once, and that the canvas paints the right strand on top. The canvas rounds off the links'
  corners, and the plug and the earbud are only painted on.

**Every pull ends, either with its cord hung once, or with the tangle given back and the board
unchanged.** A pull that isn't taut after **20 seconds of the cord's time** gives up, and the page
says "This tangle is too tight to pull apart." until you next move or replace the cord. That has only
been seen with over 300 crossings, where those 20 seconds can take minutes.

- Proved: no pull is still going once its own clock has reached 20 seconds, and a taut cord stays
  taut. A pull that gives up leaves every bead as it lay when that began, at rest in the pocket,
  with no stroke to undo.
- Only tested: that the pull's clock keeps the cord's time, that a pull doesn't give up early, that
  giving up leaves the board and the tally alone, and when the message shows.

**The determinant is computed exactly from the crossing list.**

- Proved: the list has a crossing just where one link hides another, in a view that's tilted very
  slightly to break ties. Each has its own number, and is listed once as over, on the nearer link,
  and once as under. The list follows the cord link by link, and no determinant is taken of a list
  that isn't paired in that way.
- Proved: the calculation ends, and a cord's number is the textbook determinant, without its sign,
  of its list's matrix of crossings and arcs with one row and one column struck out. Nothing is
  rounded or wraps around. The matrix that's made for *Show the working* is that same one.
- Only tested: the order of several crossings on one link, that crossings are numbered as they're
  first met, and that the page prints the list and the matrix rightly. In every page test, the
  logbook's number is compared with its cord's each time that the page settles.
- Only tested: that the number survives wiggling and turning. That's a theorem of knot theory, which
  isn't proved again here.

**The knot that you really tied is never ruled out, in either mirror image.**

- Proved: each crossing's hand follows the rule under *The second check*, in the same tilted view as
  the list. A cord goes unchecked just when it has more than 60 crossings.
- Proved: given a number and a polynomial, a knot is the possible match just when the table gives it
  that number, and that polynomial or its mirror image. So two names are never left. With no
  polynomial, no name is ruled out.
- Only tested: that the polynomial is worked out rightly. It's compared with a slow sum over every
  choice for up to 10 crossings, and with the formula for torus knots for up to 60. Big random
  tangles have to give the same one from other sides, and to agree with their determinant. It's all
  in whole numbers.
- Only tested: that the logbook keeps the polynomial that it found, and prints it rightly. In every
  page test it's compared with the cord's own each time that the page settles with 60 crossings or
  fewer.

**A name is only a possible match, and a tangle with no match stays unnamed.**

- Proved: the matches for a number are just the table's knots that have it, so there are none above
  twenty-one. Each of the table's numbers has one panel, and each knot has a peg there.
- Checked each time that the board is read from storage: a saved cord is only shown if it's clear of
  itself, its ends can be held and its beads give its number. It's proved that every cord on the
  board passes that check. How often a number was tied can't be checked, but it's brought into the
  range from one to a billion.
- Proved of the cords that pass: a peg only holds a cord whose own beads earn it, by the rule that
  the logbook uses, and is only empty if no cord does. A panel has every peg that's been earned, and
  no empty one but the knots' own. The Unnamed panel has just the numbers beyond the table.
- Only tested: that a cord which you hang is still found clear when it's read back, and keeps its
  number when it's taken down and given longer tails.
- Only tested: the verdict, word for word, and the table itself. That has the 18 knots of up to
  seven crossings, with mirror images counted as one. A test ties each, and gets both the table's
  determinant and the named knot's Jones polynomial from its beads, which tells a Reef from a Granny.

**Hanging a cord never disturbs another peg, and adds just one pull.**

- Proved: the cord is saved under its own number, and every good entry of another peg is left as it
  was. If the cord reads back and no count has reached a billion, the saved counts of its peg go up
  by one, and those of every other peg stay the same.
- Only tested: that the page adds those counts up rightly, on each peg and in the tally, and that
  the logbook and the board are given the same cord.

**Labels keep clear of each other.** No numbered tag covers another, or an arc's letter.

- Proved: each tag is placed a set distance or more from every other tag, and from every letter's
  place. Letters aren't kept apart, so on a tight knot one can hide another.
- Only tested: that this distance leaves room for a tag to be enlarged, that the tags are in view,
  and that the letters are painted in their places. Also, at 390 pixels wide, that the pocket's
  controls don't touch, and that no label on the board touches another or its panel's edge.

**The page asks before it clears the board, or swaps an unhung tangle for a fresh cord.**

- Proved: the board is only cleared, by `saved.clear`, after a yes. *Fresh cord* only replaces the
  cord after a yes, or once the page has found no unhung tangle. It finds none just when the cord is
  taut, or has no crossing now and isn't gliding back to a shape that has one.
- Only tested: that a cord is hung as it comes taut, and that a glide still arrives after a no.

**A reload never loses or changes an unhung tangle that had come to rest, and never hangs or counts
one.** Each tab keeps its own cord until it's taut or thrown away, even while you examine another.
It comes back as it last lay in the pocket, which for a pull is as it lay when that began, and for
an undo is as it will lie when it arrives.

- Proved: a cord that comes back has just the beads that were read, and lies loose in the pocket,
  with nothing shaking, holding or pulling it.
- Proved: what the page keeps of a cord is taken back, however dense or stretched it is, unless the
  search for clashes finds one in it.
- Checked on each load: a kept cord gives way to a fresh coil if it can't be read, touches itself or
  doesn't match its checksum. One from an older page has no checksum. That has to have a fresh
  coil's number of beads, lie roughly within the pocket, and have roughly a fresh coil's length, or
  more if it's densely packed.
- Only tested: that the right cord is kept and forgotten at the right times, that it reads back from
  storage's text, that the search finds no clash in a real tangle, that an older page's tangle
  passes its check, and that a reload leaves the board alone. The densest has 544 crossings.

**After an undo, the cord lies exactly as it did before that stroke, and a reload keeps it so.**

- Proved: Undo heads for the shape that was noted as the start of the latest stroke that's left. A
  glide only ends with every bead exactly there, unless Undo sends it further, or *Fresh cord*
  replaces it. Nothing can take hold of the cord meanwhile, and it doesn't pass through itself on
  the way.
- Proved: noting a start loses no earlier stroke, and counting a new stroke only pushes out the
  oldest if there are ten already.
- Only tested: that a start is noted just as each stroke begins, that a click isn't counted, and
  that strokes are forgotten only when they should be.
- Only tested: that a glide finishes, is smooth and takes the time that it should, that the dotted
  line comes back, that the cord then stays put, and that a reload keeps its shape. If the pocket
  was off center, a reload brings both back to the middle.

**Undo never changes the board, the tally or a knot that you're examining.**

- Proved: Undo does nothing to a cord that's being pulled or is taut, and pressing it neither hangs
  a cord nor clears the board.
- Only tested: that the glide which follows leaves the board and the tally alone too.

**Once a shake or a waggle has stopped, letting go of an end disturbs the cord no more than in a
pocket at rest.** Taking hold of an end stops the pocket where it is. If that's off center, it goes
back to the middle when you let go, and the cord rides with it. As in any pocket, the end then sinks
to the cloth. That moves it under 10 pixels in about nine tries out of ten, and rarely over 20.

- Proved: shifting a cord keeps its shape exactly, and is a clear move.
- Only tested: the rule itself. For each way that a pocket can stop, every bead is compared with the
  same cord in a pocket that never moved.

**A damaged entry on the board never costs a good cord.**

- Only tested: that an entry which can't be read is left out, and the others stay. A text that has
  no list of entries gives an empty board. Either way, the next save copies the old text to
  `board.unread`, if there's room.

## Undo

*Undo*, Ctrl+Z or Command+Z takes back the last stroke, and asks no question. There's no redo.

- A stroke is one drag of either end, or one spell of leading it by the arrows, with any trail that
  it finishes afterwards. A click isn't one, and doesn't cost one. A press anywhere on an end is a
  click, and leads it nowhere, while the pointer stays within about three pixels of where it went
  down.
- The cord glides back the way that it came, to exactly where it lay as the stroke began, and the
  crossing list follows. A short stroke takes a second, and a long one takes longer. If the dotted
  line was showing then, it shows again.
- Each further press takes back the stroke before, even during a glide. The last ten are remembered.
- You can't thread, shake, waggle or pull until the cord has arrived. Undo does nothing while you're
  holding an end.
- A shake, a waggle, a pull, a fresh cord and a reload each forget all strokes. Examining something
  from the board doesn't. With no stroke to take back, the button is disabled.
- A reload keeps the cord as the undo left it. Undo never changes the board, the tally or a knot
  that you're examining.
- **There's room for about five minutes of nonstop threading at full speed,** in all ten strokes
  together, which takes some 100 MB. Pauses don't count, except in a very dense tangle, where
  there's also only about half that room. Past that, the oldest strokes are forgotten whole, so a
  single stroke that's longer can't be taken back.

## The second check

Knots can share a determinant, so a cord gets a second check, the Jones polynomial. That differs for
all 18 knots on the board.

- A cord is checked once, as it comes taut or as it was saved, from its crossing list and each
  crossing's hand. Follow both strands toward the earbud. A crossing is + if, on the canvas, the
  lower passes from the upper's right to its left, and else −. The result then stays, however the
  knot is wiggled or turned.
- A name is ruled out just when neither that knot nor its mirror image has the cord's polynomial.
  The name that's left is still only a possible match.
- **A cord with more than 60 crossings at that moment isn't checked,** even if some fall out later.
  Every name with its number stays possible.
- Each knot has its own peg, which holds its latest cord and its own count. A panel has two more,
  which show once they're used: *Unnamed*, for a cord with all its names ruled out, and *Not
  checked*. Numbers beyond the table have one peg each, in the Unnamed panel.
- Only the knots' own pegs count as matched, and every peg's pulls count.
- **Old counts are carried over whole.** A board from before the second check has one cord for each
  number. That cord goes to the peg that its shape earns, with all of its count, though the count
  may have included other knots with the same number.

## Choices where the brief is silent

- A cord with loose ends isn't any one knot, so there's no determinant until it has been pulled.
  The pull lifts both ends toward you, and then takes each to the side that it's nearer.
- "Too tight" goes at the next stroke, shake, waggle, pull or fresh cord. It outlasts a click, a
  reload and examining something from the board.
- The board is kept in this browser.
- A saved cord that doesn't give its number is left off the board and out of the tally, and the
  others stay. It isn't moved to its true number, and the next cord to fill an empty peg of the
  number that it claims replaces it.
- An unchecked cord goes on *Not checked* even if its number has just one name. Beyond the table,
  only *Show the working* says that a cord wasn't checked.
- If storage has two good cords for one of a panel's pegs, as it can when an older page is still
  open, the peg shows the first, with both counts.
- The hands in *Show the working* follow the crossing list as the knot moves.
- The pocket has been waggled once it's dragged about ten pixels, so a click on it forgets nothing.
  A click that slips can still nudge the cord, which isn't a stroke.
- Weave changes sides once the end is clear of a strand, so it may pass strands that lie side by
  side on the same side.
- O, U and W aren't heard while Shift is held.
- Holding Ctrl+Z down takes back one stroke. Several presses take theirs back one after another.
- Undo is also disabled while you hold an end, and so are Shake and Pull during a glide. A glide
  waits while you examine something, and *Fresh cord* still works during one.
- If a stroke began while the pocket was off center, as when it stopped a shake, Undo takes the
  pocket back there too. It stays there until you next do something, and then the cord first rides
  back to the middle with it.
- Tugging a strand has no key. The keyboard wiggles, yanks and turns a knot.
- A cord that's reloaded while the pocket is off center comes back to the middle with the pocket.
  The dotted line only comes back if it was showing, and the coil hadn't been threaded.
- If the browser won't store the pocket's cord, the page says nothing, and a reload gives the last
  shape that it did store, or a fresh coil. A taut cord is forgotten even if the board couldn't be
  saved, which the page does say. A closed tab's cord isn't kept.
- The shaking is tuned to tie a knot in a few seconds, more often than not. It doesn't measure the
  odds in a real pocket.

## The code

In site/src, rules/ has the cord, the crossings, the determinant, the polynomial, the table and the
board, with their proofs. motion/ has the physics, the strokes and the claims about a scene, and
paint/ draws on the canvas. bench.stet, input.stet and saved.stet hold the state, and the other
files are views.

The page uses Stet's look, icons, dialog, tabs, shortcuts and list keys. It leaves three parts:

- extra/data_table, because the only table is a matrix, which mustn't be sorted, paged or turned
  into cards, and whose columns change as the knot moves.
- extra/gestures, because nobody pans or zooms here. A drag holds one spot from the moment that
  it's pressed, and a second finger has to be ignored.
- extra/undo, because it swaps in an earlier value at once, and the cord has to go back through the
  shapes between.
