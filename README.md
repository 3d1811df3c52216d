# Pocket Knots

Pocket Knots is a web page for anyone who wonders how cables tangle. You shake an earphone cable in
a see-through pocket, pull its ends apart, and learn which knot it seems to have tied.

A *crossing* is a place where the cord, as you see it, passes over or under itself. The
*determinant* is a whole number that's worked out from the list of crossings, and no wiggling
changes it. A cord with no knot has 1, and an overhand knot has 3. Knots can share a number, so a
name is only a guess.

## Tie a first knot

Run `stet run --watch` in the project's folder, and open the address that it prints.

1. Drag the earbud along the dotted line to its arrowhead, with *Weave* chosen, and let go. The
   crossing list reads "under 1, over 2, over 1, under 2".
2. Press *Pull the ends apart*. In a few seconds the logbook, which is the sheet beside the pocket,
   gives the determinant **3** and the possible match **Overhand 3₁**. It adds, "It’s truly knotted,
   but the name is only a guess: a bigger knot could pass both checks."
3. Scroll down to the board. Your cable hangs under 3, and the tally reads "1 of 18 knots matched in
   1 pull".

To tangle a fresh cord in your own way, press *Shake the pocket*, or grab the pocket and waggle it.
Or drag either end, which goes over, under or by turns, as you choose (keys O, U and W). When the
canvas has the focus, the arrows lead the earbud, or with Shift the plug.

Once it's taut, wiggle, yank, tug or turn it, and the determinant is worked out again from each new
list. On the canvas, the up and down arrows turn it, and a strip shows the whole cable. *Show the
working* colors the cord's arcs, and sets out their matrix and the second check. To find a crossing
on the canvas, point at it in the list, or Tab there and use the left and right arrows. Choose
anything on the board to examine it, and your own cord waits until you come back.

## The rules, and what is proved

In short, it's proved that the cord never passes through itself, and that its determinant is exact.
The physics, the sums of a second check on the name, and all that the page draws are only tested. A
proof is about calls that return. Indexes and 64-bit sums that aren't proved safe are checked as the
page runs, so a slip there panics, and doesn't give a wrong answer.

### The cord never passes through itself, however hard it's pulled

The cord is a chain of straight links on a fine grid of whole numbers. The physics only proposes
each move, and `Cord.move_to` holds back what might touch. The only other move shifts it whole.

It's **proved** that at any fraction of a move, no two links meet, except that neighbors share a
bead. Whatever a person or the physics does, the cord has come from its first shape by such moves,
except that a pull which gives up puts back the cord that it began with. A taut cord's ends are
held. They stay held unless the pull gives up, and the rest stays between them, so no loop slips
off. A move is made in full if the search for clashes finds none, and any held ends stay outermost
on their own sides. The proof stops where the page swaps in a fresh cord, a kept one or one from the
board, but whatever is in storage, each of those starts clear of itself.

It's **only tested** that the search lets ordinary moves through, so that the cord moves at all, and
that a tangle of up to about 70 crossings comes taut. It's also only tested that you get your own
cord back after examining another, that the pointer and the keys never hold it at once, and that the
right strand is painted on top. The canvas rounds off the links' corners, and the plug and the
earbud are only painted on.

### Letting go after a shake or a waggle disturbs the cord no more than in a pocket at rest

Taking hold of an end stops the pocket where it is. If that's off center, it goes back to the middle
when you let go, and the cord rides with it. An end that's let go always sinks to the cloth, which
moves it under 10 pixels in about nine tries out of ten, and rarely over 20. It's **proved** that
shifting a cord keeps its shape exactly. The rule itself is **only tested**, for each way that a
pocket can stop, against the same cord in a pocket that never moved.

### Every pull ends, with its cord hung once, or else given back with the board unchanged

A pull that isn't taut after 20 seconds of the cord's time gives up, and the page says "This tangle
is too tight to pull apart." That goes at the next stroke, shake, waggle, pull or fresh cord, and
Undo doesn't bring it back. It outlasts a click, a reload and examining something from the board.

It's **proved** that no pull is still going once its own clock has reached 20 seconds, and that a
taut cord stays taut. A pull that gives up leaves every bead as it lay when that began, at rest in
the pocket, with no stroke to undo, and nothing else that's done to a cord marks it as too tight.
It's **only tested** that the pull's clock keeps the cord's time, that a pull doesn't give up early,
that giving up leaves the board and the tally alone, and that the message shows when it should.

### The determinant is computed exactly from the crossing list

It's **proved** that the list has a crossing just where one link hides another, in a view that's
tilted very slightly to break ties. Each has its own number, and is listed once as over, on the
nearer link, and once as under. The list follows the cord link by link, and no determinant is taken
of one that isn't paired in that way. The calculation ends, and nothing is rounded or wraps around.
It gives the textbook determinant, without its sign, of the list's matrix of crossings and arcs with
one row and one column struck out. The matrix that's made for *Show the working* is that same one.

It's **only tested** that several crossings on one link are in order, that crossings are numbered as
they're first met, and that the page prints the list, the matrix and its cord's number rightly. That
the number survives wiggling and turning is a theorem of knot theory, and is only tested here.

### A name is only a possible match, and the knot that you really tied is never ruled out

The table has the 18 knots of up to seven crossings, with mirror images counted as one. The logbook
shows those with the cord's determinant, and marks any that a second check rules out. That check is
the Jones polynomial, which differs for all 18. A tangle with no match stays unnamed.

- A cord is checked once, as it comes taut or as it was saved, from its list and each crossing's
  hand. The result then stays, however the knot moves, but the working's hands follow the list.
- A cord with more than 60 crossings at that moment isn't checked, even if some fall out later.
  Beyond the table, only the working says so.
- To find a hand, follow both strands toward the earbud. It's + if, on the canvas, the lower passes
  from the upper's right to its left, and otherwise it's −.

It's **proved** that each hand follows that rule, in the same tilted view as the list, and that a
cord goes unchecked just when it has more than 60 crossings. A number's matches are just the table's
knots that have it, so there are none above 21. A match is ruled out just when the cord's polynomial
is neither the table's for that knot nor its mirror image. So a checked cord never has two names
left, and an unchecked one keeps them all.

It's **only tested** that the polynomial is worked out rightly, which is all in whole numbers. It's
compared with a slow model up to 10 crossings, and with the torus knots' formula up to 60. Big
random tangles have to give the same one from other sides, and agree with their determinant. The
table is only tested, by tying each knot and reading both results from its beads. So are the
verdict's words, and that the logbook keeps and prints the cord's own polynomial.

### Hanging a cord never disturbs another peg, and adds just one pull

The board is kept in this browser. It has a panel for each of the table's numbers, and a last panel,
headed *Unnamed*, with one peg for each number beyond the table.

- Each knot has a peg on its number's panel, which holds its latest cord and its own count. A panel
  has two more pegs, which show once they're used. *Unnamed* is for a cord with all its names ruled
  out, and *Not checked* is for an unchecked one, even if its number has just one name.
- Only the knots' own pegs count as matched, and every peg's pulls count.
- A board from before the second check has one cord for each number. That goes to the peg that its
  shape earns, with all of its count, though the count may have included other knots.
- If storage has two good cords for one of a panel's pegs, as it can when an older page is still
  open, the peg shows the first, with both counts.

It's **proved** that each of the table's numbers has one panel, with each of its knots' pegs, every
peg that's been earned, and no other. A peg only holds a cord whose own beads earn it, by the
logbook's rule, and is only empty if no cord does. The last panel has just the numbers beyond the
table. A cord is saved under its own number, and every good entry of another peg is left as it was.
If the cord reads back and no count has reached a billion, its peg's saved counts go up by one, and
every other peg's stay the same.

It's **only tested** that a cord is hung as it comes taut, that the logbook and the board are given
the same cord, and that the page adds the counts up rightly. It's also only tested that a hung cord
is still found clear when it's read back, and keeps its number when it's taken down and given longer
tails.

### A damaged entry on the board never costs a good cord

Each time that the board is read, a saved cord is only shown if it's clear of itself, its ends can
be held and its beads give its number. Otherwise it's left off the board and out of the tally. It
isn't moved to its true number, and the next cord to fill an empty peg of the number that it claims
replaces it. A count can't be checked, but it's brought into the range from one to a billion. It's
**proved** that every cord on the board passes this check.

An entry that can't be read is left out, and a text with no list of entries gives an empty board.
Either way, the next save copies the old text to `board.unread`, if there's room. That's **only
tested**, as is the rule that the other entries stay.

### Undo puts the cord exactly as it lay before a stroke

*Undo*, Ctrl+Z or Command+Z takes back the last stroke, and asks no question. There's no redo. It's
disabled while you hold an end, or have no stroke to take back. It never changes the board, the
tally or a knot that you're examining.

- A stroke is one drag of either end, or one spell of leading it by the arrows, with any trail that
  it finishes afterwards. A click isn't one, and doesn't cost one. A press anywhere on an end is a
  click, and leads it nowhere, while the pointer stays within about three pixels of where it went
  down.
- The cord glides back the way that it came, and the crossing list follows. A short stroke takes a
  second, and a long one takes longer. If the dotted line was showing as it began, it shows again.
- If the stroke began while the pocket was off center, the pocket goes back there too. It stays
  until you next do something, and then the cord first rides back to the middle with it.
- The last ten strokes are remembered. Each further press takes back one more, in turn, even during
  a glide. Holding Ctrl+Z down takes back just one.
- You can't thread, shake, waggle or pull during a glide, so Shake and Pull are disabled. *Fresh
  cord* works during one, and a glide waits while you examine something.
- A shake, a waggle, a pull, a fresh cord and a reload each forget all strokes, but examining
  something doesn't. The pocket has been waggled once it's dragged about ten pixels, so a click on
  it forgets nothing.

It's **proved** that Undo heads for the shape that was noted as the start of the latest stroke
that's left. A glide only ends with every bead exactly there, unless Undo sends it further or *Fresh
cord* replaces it, and nothing can take hold of the cord meanwhile. Noting a start loses no earlier
stroke, and counting a new stroke only pushes out the oldest if there are ten already. Undo does
nothing to a cord that's being pulled or is taut, and pressing it neither hangs a cord nor clears
the board.

It's **only tested** that a start is noted just as each stroke begins, that a click isn't counted,
and that strokes are forgotten only when they should be. So is the rest of a glide: that it finishes
smoothly and on time, that the dotted line comes back, that the cord then stays put, and that the
board and the tally are left alone.

### A reload never loses or changes an unhung tangle that had come to rest, or hangs or counts one

- Each tab keeps its own cord until it's taut or thrown away, even while you examine another. A
  closed tab's cord isn't kept.
- The cord comes back as it last lay in the pocket. During a pull, that's as it lay when the pull
  began. After Undo, it's as the glide leaves it, even if it hadn't yet arrived.
- If the pocket was off center, both come back to the middle. The dotted line only comes back if it
  was showing, and the coil hadn't been threaded.
- Each load checks the kept cord, and gives a fresh coil if it can't be read, touches itself or
  doesn't match its checksum. One from an older page has no checksum. That has to have a fresh
  coil's number of beads, lie roughly within the pocket, and have roughly a fresh coil's length, or
  more if it's dense.
- If the browser won't store the cord, the page says nothing, and a reload gives the last shape that
  it did store, or a fresh coil. A taut cord is forgotten even if the board couldn't be saved, which
  the page does say.

It's **proved** that a cord which comes back has just the beads that were read, and lies loose in
the pocket, with nothing moving it. What the page keeps of a cord is taken back, however dense or
stretched it is, unless the search for clashes finds one in it.

It's **only tested** that the right cord is kept and forgotten at the right times, that it reads
back from storage's text, that the search finds no clash in a real tangle of up to 544 crossings,
that an older page's tangle passes its check, and that a reload leaves the board alone.

### The page asks before it clears the board, or swaps an unhung tangle for a fresh cord

It's **proved** that the board is only cleared, by `saved.clear`, after a yes. *Fresh cord* only
replaces the cord after a yes, or once the page has found no unhung tangle. It finds none just when
the cord is taut, or has no crossing now and isn't gliding back to a shape that has one. It's **only
tested** that a glide still arrives after a no.

### No numbered tag covers another, or an arc's letter

It's **proved** that each tag is placed a set distance or more from every other tag, and from every
letter's place. It's **only tested** that this leaves room for a tag to be enlarged, that the tags
are in view, and that the letters are painted in their places. At 390 pixels wide, tests also find
that the pocket's controls don't touch, and that no label on the board touches another or its
panel's edge.

## Choices where the brief is silent

- A cord with loose ends isn't any one knot, so there's no determinant until it has been pulled. The
  pull lifts both ends toward you, and then takes each to the side that it's nearer.
- Weave changes sides once the end is clear of a strand, so it may pass strands that lie side by
  side on the same side.
- The shaking is tuned to tie a knot in a few seconds, more often than not. It doesn't measure the
  odds in a real pocket.

## Known limits

- The page has only been tried in Chromium, and Stet's pages are experimental.
- O, U and W aren't heard while Shift is held, as it is to lead the plug.
- Tugging a strand has no key, though the keyboard can wiggle, yank and turn a knot.
- A click on the pocket that slips can nudge the cord, and that isn't a stroke.
- Undo has room for about five minutes of nonstop threading at full speed, in all ten strokes
  together, which takes some 100 MB. Pauses don't count, except in a very dense tangle, where
  there's also only about half that room. Past that, the oldest strokes are forgotten whole, so a
  single stroke that's longer can't be taken back.
- At 320 pixels wide, the Shake and Pull labels spill out of their buttons.
- The arcs' letters aren't kept apart, so on a tight knot one can hide another.
- A very dense tangle moves slowly. With no GPU, frames start to drop at about 40 crossings, and by
  about 70 a wiggle runs in slow motion, at under ten frames a second. A pull has only been seen to
  give up with over 300 crossings, where its 20 seconds can take minutes.
- The second check takes about 60 ms on a dense ring of 60 crossings. Loading checks every cord on
  the board, which took up to two seconds with some 60 crossings on each of 40 pegs.

## The code

`stet prove` proves the claims, and `stet test` runs the tests, some of them in Chromium. The script
slow/weave_densely.stet weaves, reloads and pulls a tangle of 544 crossings in about three minutes.

In site/src, rules/ has the cord, the crossings, the determinant, the polynomial, the table and the
board, with their proofs. motion/ has the physics. Start there with scene.stet, which has all that a
person can do, and leaves the details to grip.stet, pull.stet and strokes.stet. What a reload keeps
is in snapshot.stet. paint/ draws on the canvas. bench.stet, input.stet and saved.stet hold the
state, and the other files are views.

A test file is named for the module or the subject that it tests. The tests share helpers.tests,
activities.tests, motion/scripted.stet and rules/samples.tests, and the slow model of the polynomial
is rules/jones_model.tests. Each time that the page settles in a test, the logbook's number is
compared with its cord's own, and so is its polynomial if there are 60 crossings or fewer.

The page uses Stet's look, icons, dialog, tabs, shortcuts and list keys. It leaves extra/data_table
because the only table is a matrix, which mustn't be sorted, paged or turned into cards, and whose
columns change as the knot moves. It leaves extra/gestures because nobody pans or zooms, a drag
holds one spot from the moment that it's pressed, and a second finger has to be ignored. It leaves
extra/undo because that swaps in an earlier value at once, and the cord has to go back through the
shapes between.
