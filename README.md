# Pocket Knots

Shake an earphone cable in a see-through pocket, pull its ends apart, and learn which simple knot it
seems to have tied. It's a web page written in Stet, whose pages are experimental. It has only been
tried in Chromium.

    stet run --watch    # serves the page, and prints its address
    stet prove          # proves the claims
    stet test           # runs the tests, some of them in Chromium

## Using it

1. **Tangle the cord.** Press *Shake the pocket*, or grab the pocket and waggle it. Or drag either
   end, which goes over, under or by turns, as you choose (keys O, U and W). When the canvas has the
   focus, the arrow keys lead the earbud. The dotted line on a fresh cord ties an overhand knot.
2. **Pull the ends apart.** The logbook gives the crossing list, the determinant and the possible
   matches. *Show the working* colors the cord's arcs, and sets out their matrix.
3. **Try to change the number.** Wiggle, yank, tug or turn the knot. The determinant is worked out
   again from each new crossing list.
4. **Fill the board.** Your cable hangs beside the knots that share its number. Choose anything on
   the board to examine it, and your own cord waits until you come back.

## Its rules

**The cord never passes through itself, however hard it's pulled.** The cord is a chain of straight
links on a fine grid of whole numbers. The physics only proposes each move, and `Cord.move_to`
checks it and holds back what might touch.

- Proved: in every move, any two links that don't share a bead stay apart along some direction, and
  so never meet at any fraction of the move. Once the ends are held, the rest of the cord stays
  between them, so no loop slips off. A loose cord's move is made in full if the check objects to
  nothing.
- Only tested: that the check lets ordinary moves through, that a pull finishes, that the ends stay
  held from then on, and that the canvas paints the right strand on top. The canvas rounds off the
  links' corners, and the plug and the earbud are only painted on.

**The determinant is computed exactly from the crossing list.**

- Proved: any answer is the textbook determinant, without its sign, of the list's matrix of
  crossings and arcs with one row and one column struck out. Nothing is rounded or overflows.
- Only tested: that the calculation ends, that the crossing list is read rightly from the cord (in
  whole numbers, with ties broken exactly), that the matrix on show is the one that was used, and
  that the number survives wiggling and turning.

**A name is only a possible match, and a tangle with no match stays unnamed.**

- Proved: the matches for a number are just the table's knots that have it, so there are none above
  twenty-one. A panel of the board only holds a cord beside those matches, and the unnamed cords are just
  those with none. Hanging a cord leaves the other numbers' cords alone.
- Only tested: the page's words, that each number has a panel, and the table itself. That has the 18
  knots of up to seven crossings, with mirror images counted as one. A test ties each, and gets the
  table's determinant from its beads.

## Choices where the brief is silent

- A cord with loose ends isn't any one knot, so there's no determinant until it has been pulled.
  The pull lifts both ends toward you, and then takes each to the side that it's nearer.
- Each number has one peg, which holds your latest cord and counts how often you've tied it. The
  board is kept in this browser. The cord in the pocket is lost at a reload.
- The shaking is tuned to tie a knot in a few seconds, more often than not. It doesn't measure the
  odds in a real pocket.

## The code

In site/src, rules/ has the cord, the crossings, the determinant and the table, with their proofs.
motion/ has the physics, and paint/ draws on the canvas. bench.stet, input.stet and saved.stet hold
the state, and the other files are views.

The page uses Stet's look, icons, dialog, tabs and shortcuts. It leaves two parts:

- extra/data_table, because the only table is a matrix, which mustn't be sorted, paged or turned
  into cards, and whose columns change as the knot moves.
- extra/gestures, because nobody pans or zooms here. A drag holds one spot from the moment that
  it's pressed, and a second finger has to be ignored.
