# Turn the Needle Around

A game of Kakeya's needle puzzle. Flick an inky needle among a few pins until it faces backward,
and stain as little paper as you can.

Press on the needle, pull back and let go. A tap across an end spins it, and a tap along it slides
it. While you pull, red shows the fresh paper that the flick would stain. Three sliders do the same
from the keyboard, and `?` lists the keys. While the needle glides, press the paper or S to catch it.

There are five sheets of pins. A finished blot is measured against a circle, a triangle, your own
best and the computer's, and any of those can be traced on the paper. **Show me** plays the
computer's turn, and **Copy link** makes a link that replays yours for a friend.

The turn's flicks are listed under the sliders. Choose one to replace it, insert a flick before it or
remove it, and the later ones are made again. **Work on this** does the same for your best, the
computer's turn or a friend's.

    stet run --watch    # serves it at http://127.0.0.1:8080
    stet test --scripts # needs Node 22.15 or later, and Chromium
    stet prove
    stet release        # writes the site to site/dist

It's written in Stet, whose pages are experimental. It has been tried only in Chromium.

## The rules

The paper is 500 cells square, and the needle is 200 cells long.

1. **Each cell is counted once,** however often the needle crosses it.
2. **Ink covers the whole sweep between frames.** A glide is worked out in steps of about a cell,
   and frames only decide when each step is taken.
3. **A turn is complete only when the needle rests after a net half rotation.** Backward rotation
   is subtracted.

The brief left these open:

- The turn may go either way. It has to end at least 180° round and less than 190°, so a needle
  that overshoots must be brought back, and one that's nearly 10° past backward is done.
- The needle stops dead at the edge of the paper, so that no ink goes uncounted.
- A cell that's partly crossed counts in full. The circle (31,416 cells) and the triangle (23,094)
  are the exact areas, so following one perfectly would stain 1 or 2% more than it.
- Finishing earns a star, with a second for beating the circle and a third for the triangle.
- Undo is free, and goes back up to 100 steps. Watching a replay never sets a best.
- Bests are kept in the browser, and so is each sheet's unfinished turn. When it's reopened, Undo
  goes back through its flicks, but not to an earlier turn. If two tabs play the same sheet, the turn
  that was changed last is kept, without warning, even if it's the shorter. An open tab doesn't show
  the other's flicks.
- Saved bests are played again when they're read. A wrong area is corrected, and flicks that aren't
  a whole turn on their sheet count as no best. So a change to the physics or the pins drops any
  best that no longer finishes, and the next save erases it.
- If any of the bests' saved text can't be decoded, such as a strength of 0, all five are set aside
  under "bests.unread". The page never writes such text.
- A press is only a tap until it has moved 8 pixels. A pull whose release never reaches the page,
  as when the browser's menu opens, is called off.
- A link holds up to 200 flicks and no score. The score is found by playing them. A longer turn can
  be a best, but Copy link refuses it, so that a link can't freeze a friend's page.

### Saving and reopening

- **Reopening a turn never changes a flick that had ended.** A saved turn reopens at rest, where its
  last flick ended or was caught, so a press on the needle begins a pull.
- If the page was closed in mid-glide, that flick has run to its end. A turn that it completes gets
  its result and any best when its sheet is next opened.
- **The player is told whenever their turn couldn't be saved.** One warning, at the top of the
  controls, says that it will be lost on leaving. It stays on every sheet until a save works, which
  saves them all, and it comes back if a later one fails. If another tab has saved meanwhile, this
  one can't save again until it's reloaded, and the warning stays.
- A best that can't be saved has a notice of its own, which can be dismissed.

### Screens and keys

- On every screen from 320 × 568 up, held either way, the whole paper fits, and swiping up and down
  reaches every button. A swipe on the paper never scrolls, so the paper leaves room beside it when
  the screen is sideways, and above or below it when it's upright.
- One press of F makes one flick or one change, however long it's held. Two presses are two, so a
  second one just after a change makes a flick as well, which one Undo removes.
- S catches with Caps Lock on, but not with Shift held or on a layout such as Russian, which types
  another letter. A press on the paper still does.

### Limits

- Long turns are heavy. At a phone's size and without a GPU, a frame of a glide takes about 75 ms
  after 200 hard flicks, against 16 ms after 30, which makes a catch hard to time. Each sheet with a
  full 100 steps of Undo holds about 115 MB.
- A slow connection can hold up the first forecast of a change. Until the worker's script is cached,
  a moving aim asks for it again and again. With a script that took 2 seconds to arrive, two seconds
  of aiming left the forecast 16 seconds behind.

### Reworking a turn

4. **However a turn was changed, its ink, score and rotation are exactly those of its listed flicks
   played on a clean sheet,** and the cells in its list add up to its score.
5. **A borrowed turn never becomes a best unless it's smaller than the turn that was borrowed.**

- The list gives each flick's place, angle and strength, the cells that it added and the net degrees
  after it. During a replay, it lists the replay's flicks.
- Net degrees of 1° or more, in the list or a forecast, have a round arrow for clockwise or
  counterclockwise, which a screen reader gets as the word. A flick's angle keeps its sign instead.
- A flick is blocked if a pin or the edge keeps both ends from moving a whole cell. One with a
  strength under 5 wouldn't go that far on open paper, so it's never called blocked.
- While the needle rests, any flick can be chosen, and then replaced, removed, or given a new flick
  before it. The later flicks are made again, and any that come after the turn is complete are
  dropped. A forecast never sets a best.
- The forecast of the whole turn follows the aim a little behind. If it takes more than 0.3 seconds,
  the page says that it's working it out.
- Escape, Cancel, a change of sheet or a replay calls a choice off, and puts the sliders back. Undo,
  Redo, Clean sheet and Work on this call it off too, and then do what they always do.
- Work on this puts the player's best, the computer's turn or a friend's in place of the current
  turn. The last two are borrowed, and stay so until a clean sheet or another turn takes their place,
  even if every flick is removed. So a borrowed turn is kept through a reload even when it's
  complete, which the player's own is not.
- Only Undo brings back the turn that Work on this replaced, so a reload then loses it.
- A turn from a link has only that link's area to beat. So the computer's own turn can become a best,
  if it's made worse, opened from its link and changed back.
- Each change and each Work on this is one step of Undo. Undo and Redo bring a turn back as it was,
  borrowed or not, and never take a best away. Any new step empties Redo, and so does a reload.
- Choosing a flick plays the turn again up to it, and making a change plays all of it. On a desktop
  that takes about 30 ms for ten flicks, and 0.7 seconds for 200 at full strength.

### Catching the needle

6. **A caught needle doesn't move or stain again until it's flicked.**
7. **A turn in which nothing is caught comes out exactly as it did before there was catching.**

- While the player's needle glides, S catches it, and so does a press anywhere on the paper, by touch
  or with the main button. That press never begins a pull. The needle is then at rest where it was
  shown, and if it faces backward, the turn is complete.
- A flick and its catch are one step of Undo. The list marks the flick as caught. Whether it's
  blocked goes by its whole glide.
- A replay can't be caught, and nor can the player's needle while a replay hides it.

The ticket left these open:

- A catch is part of its flick, as the number of steps that the glide had taken. So bests, links,
  replays and saved turns all keep it. In a link it's a fourth part, as in `15.-110.60.c130`.
- When an earlier flick is changed, a caught one is caught again after as many steps. If its glide
  now ends by then, it isn't marked caught, but it keeps its catch for a later change, and
  nothing shows that.
- A flick that's aimed is a new one, and is forecast and made with its whole glide, even when it
  replaces a caught flick. A change shows no glide, so it can't be caught. So a caught flick can't be
  adjusted and stay caught, even if the sliders are moved back. Pressing Replace without aiming
  leaves the flick as it was, with its catch.
- A flick that's left in mid-glide, by Undo or a change of sheet, goes on gliding when the player
  comes back to it without a reload, and can be caught like any other.
- A page from before catching, such as one in a tab that was left open, reads each flick without its
  catch and refuses a link that has one. If it saves, it erases those catches, and any best that
  needed one, without a word. A rollback to that page would do the same.

## What's proved

The proofs cover the rules, in site/src/rules/, and `Work.reopen` in game.stet. The physics and the
rest of the page are only tested, and that includes Undo, Redo, saving, what's drawn, and when each
rule is used. The proofs don't rule out a panic, such as one from the checks below.

Ink:

- The score is always the number of stained cells.
- A cell has ink on it exactly when the needle has crossed it. The needle counts as a line with no
  width, whose ends move straight from one step of a glide to the next. "Crossed" goes by 51,201
  places along it, at 51,201 moments in each step.
- A step that crosses only old ink adds nothing to the score.

Turning:

- A turn is complete exactly when the needle is at rest, at least 180° and less than 190° round from
  where it began.
- The clockwise and counterclockwise totals each count just the turning that went their way. Their
  difference is always the needle's net rotation.
- The needle's ends lie 200 cells apart in the direction of its heading, to within a hundredth of a
  cell. That goes by Stet's `cos` and `sin`, whose values are only tested.
- A complete turn has passed within 3° of every heading from forward to backward, and left ink
  there. This rests on the check of each step, below.

Flicks, forecasts and replays:

- A flick is refused exactly when the needle is moving or the turn is complete, and a refused flick
  changes nothing. Any other glides on from where the needle lies.
- Each frame moves the needle as far along its glide as the time allows, and no further.
- The same flicks, caught at the same steps and among the same pins, always end with the same path,
  blot and rotation. So the frame rate doesn't change a glide, a replay gives what live play gave,
  and a flick that's left alone gives what was forecast.

Catching:

- A catch is refused exactly when the needle is at rest, and then changes nothing. Any other leaves
  the needle at rest where it was, with the same ink and rotation.
- A needle at rest doesn't move or stain until it's flicked.
- A turn that's made again from its saved flicks is at rest, so a catch can't change it. It has just
  those flicks, unless they go on after it's complete, which the page never saves. Finding the right
  saved flicks, its steps of Undo and its best are only tested.
- A catch changes only the last flick, and not its place, angle or strength, or whether it's blocked.
- Once a flick has come to rest, the list marks it as caught exactly when a catch cut its glide short.
- In a turn with no catch, every flick glides to its end. That the glides and the ink are the same
  as before there was catching is only tested, by the recorded areas of known turns.

Reworking:

- A changed turn has the old flicks with just that change. It loses flicks from its end only if it's
  complete without them, and the number that were dropped is right.
- Its ink, score and rotation are those of its flicks played on a clean sheet.
- The list has each flick in order, and its cells add up to the score, even during a glide. A flick
  that has come to rest has the cells and the rotation that playing that far would give.
- The forecast of a change has the outline, area, rotation, completeness and dropped flicks that
  making the change gives. While the aim moves, the page may still show an earlier aim's forecast.
- A borrowed turn remembers the area that it has to beat, through any flick, catch or change.

Links and bests:

- A link is accepted only if it holds a complete turn of up to 200 flicks on its sheet. The link
  that's written for such a turn always reads back as that turn.
- When the page hands in a turn, it becomes the sheet's best exactly when it's complete and smaller
  than any best there. A borrowed turn must also be smaller than the area that it has to beat. The
  other sheets' bests stay as they were.
- A best's flicks always make a complete turn on its sheet, and its area is what they stain,
  whatever was saved in the browser.
- If the saved bests can be decoded, reading them keeps each one whose flicks still make a complete
  turn of its area. That's no guard against a change to the physics or the pins, or against a page
  from before catching.
- A new best is said to win by the old best's area less its own. Once saved, that figure is taken on
  trust.

## What's checked as it runs

Only a bug could fail these, so each is a panic.

- No step turns the needle more than 3°, or moves an end more than 6 cells across or down. It's
  proved that no step gets into a route without meeting that.
- An attempt that's offered for a sheet has that sheet's pins.

## What's only tested

- The physics: how far a flick goes, that the needle pivots on pins and never passes through one,
  that a glide ends within three seconds, and that a step moves an end less than 2½ cells.
- That simple slides and swings have the areas that geometry gives, and that the point is left of
  the eye at every heading that completes a turn.
- Which flicks are called blocked.
- How many stars an area earns, and that every sheet can earn three.
- That the outline encloses as many cells as were counted.
- That the text which is saved for the bests can be decoded again.
- The page: gestures, the figures and drawings that it shows, Undo and Redo, saving bests and
  unfinished or borrowed turns, warning when that fails, replays and links. That includes its giving
  the rules the right sheet and flicks, handing in each complete turn, marking the right turns as
  borrowed, and which presses catch the needle. It also includes that Undo, Redo and a reload leave
  a caught needle at rest, and a borrowed turn borrowed. A saved area to beat is taken on trust.
- That each figure of degrees has the right direction, and that a held key makes no extra flick.
- That the paper fits and swipes reach every control, on touch screens of chosen and random sizes.
  Those are emulated in Chromium, and no real phone has been tried.
- One script in site/test/ drags with the right and middle buttons, which neither flick nor catch,
  and loses a release. The other reworks a turn of 200 flicks.

The sounds aren't tested, beyond the Mute button being remembered. Nor is the forecast's fallback for
a worker that can't be loaded. Speed was measured by hand.

## The code

- site/src/rules/ has the rules, with no vars or views. Start with attempt.stet. sweep.stet says
  which cells a step stains, and stretch.stet and near_miss.stet find them. glide.stet is the
  physics. rework.stet changes a turn, and ledger.stet lists it. The longer proofs are in its proofs/.
- site/src/paint/ draws on the canvas.
- The rest of site/src/ is the page. game.stet, hand.stet and replay.stet hold most of its state.
  foresight.stet forecasts a change in a worker, so that aiming doesn't wait for it.

Bests, links and unfinished turns hold flicks, so a change to the physics or to a sheet's pins
changes what they draw, and loses any best or link that no longer makes a whole turn. computer.tests
fails if that happens to the computer's turns, which came from a random search that isn't kept here.

The page uses Stet's look, icons, tabs, dialog, toasts, tooltips, shortcuts, extra/undo and, for the
list of flicks, extra/data_table. The shapes to beat are four picture buttons, and not a table. It
leaves out extra/gestures, which reports pans and pinches where a pull needs the place that was
pressed. The warning that a turn can't be saved isn't a toast, which would cover a phone's paper.
