# Turn the Needle Around

A game of Kakeya's needle puzzle. Flick an inky needle among a few pins until it faces backward,
and stain as little paper as you can.

Press on the needle, pull back and let go. A tap across an end spins it, and a tap along it slides
it. While you pull, red shows the fresh paper that the flick would stain. Three sliders do the same
from the keyboard, and `?` lists the keys.

There are five sheets of pins. A finished blot is measured against a circle, a triangle, your own
best and the computer's, and any of those can be traced on the paper. **Show me** plays the
computer's turn, and **Copy link** makes a link that replays yours for a friend.

    stet run --watch    # serves it at http://127.0.0.1:8080
    stet test           # needs Node 22.15 or later, and Chromium
    stet prove
    stet release        # writes the site to site/dist

It's written in Stet, whose pages are experimental. It has been tried only in Chromium.

## The rules

The paper is 500 cells square, and the needle is 200 cells long.

1. **Each cell is counted once,** however often the needle crosses it.
2. **Ink covers the whole sweep between frames.** A glide is worked out in steps of about a cell,
   and frames only decide when each step is taken.
3. **A turn is complete only when the needle rests after a net half rotation.** Backward rotation
   is subtracted.

The brief left these open:

- The turn may go either way. It has to end at least 180° round and less than 190°, so a needle
  that overshoots must be brought back.
- The needle stops dead at the edge of the paper, so that no ink goes uncounted.
- A cell that's partly crossed counts in full. The circle (31,416 cells) and the triangle (23,094)
  are the exact areas, so following one perfectly would stain slightly more than it.
- Finishing earns a star, with a second for beating the circle and a third for the triangle.
- Undo is free, and goes back up to 100 steps. Bests are kept in the browser, but a reload drops an
  unfinished turn. Watching a replay never sets a best.
- A link holds up to 200 flicks and no score. The score is found by playing them.

## What's proved

- The score is always the number of stained cells, and staining cells that already have ink adds
  nothing to it.
- Every cell that the needle has crossed in an attempt has ink on it, however time was cut into
  frames. Between two steps, each end is taken to move in a straight line, and the claim covers
  51,201 places along the needle at each of 51,201 moments.
- A turn is complete exactly when the needle has no steps left to take, and its heading is at least
  180° and less than 190° from where it began. The clockwise total less the counterclockwise one
  always equals that change of heading.
- A flick is refused exactly when the needle is moving or the turn is complete, and a refused flick
  changes nothing.
- Offering an attempt replaces a sheet's best exactly when it's a complete turn, and is the first
  there or smaller than the best. The other sheets' bests stay as they were.

## What's only tested

- That ink goes nowhere else: a small move stains nothing more than two cells from the needle, and
  simple slides and swings have the areas that geometry gives.
- The physics: how far a flick goes, that the needle pivots on pins and never passes through one,
  that it comes to rest, and that its two ends lie the way that its heading says.
- That the frame rate doesn't change the blot, and that every sheet can earn three stars.
- The page: gestures, the figures and drawings that it shows, Undo, saving, replays and links.

The sounds aren't tested, beyond the Mute button being remembered.

## The code

- site/src/rules/ has the rules, with no vars or views. Start with attempt.stet. blot.stet and
  sweep.stet keep the ink, and glide.stet is the physics.
- site/src/paint/ draws on the canvas.
- The rest of site/src/ is the page. game.stet, hand.stet and replay.stet hold most of its state.

Bests and links hold flicks, so a change to the physics or to a sheet's pins changes what they draw.
computer.tests fails if that happens to the computer's turns, which came from a random search that
isn't kept here.

The page uses Stet's look, icons, tabs, dialog, toasts, tooltips, shortcuts and extra/undo. It leaves
out extra/gestures, which reports pans and pinches where a pull needs the place that was pressed,
and extra/data_table, since the shapes to beat are four picture buttons and not rows.
