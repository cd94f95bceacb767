# Turn the Needle Around

This is a game of Kakeya's needle puzzle, which asks how little room a needle needs to turn around.
You flick an inky needle among a few pins until it faces backward, and try to stain as little paper
as you can. There are five sheets of pins. Your blot is measured against a circle, a triangle, your
own best and the computer's.

## Run it and play a turn

The page is written in Stet, whose pages are experimental, and needs Node 22.15 or later. Run this
in the project's folder, and open http://127.0.0.1:8080.

    stet run

To flick the needle, press on it, pull back and let go. A tap across an end spins it, and a tap
along it slides it. While you pull, red shows the fresh paper that the flick would stain. While the
needle glides, you can press the paper or S to catch it. Three sliders aim a flick too, and `?`
lists the keys.

Here's a whole turn on Trio, the first sheet. For each row, set the three sliders, press **Flick**,
and wait for the needle to rest. The gauges then show the last two columns.

| Place | Angle | Strength | Turned | Stained |
|------:|------:|---------:|-------:|--------:|
|    20 |   -90 |       55 |    50° |  11,863 |
|    10 |  -170 |       35 |    61° |  14,126 |
|    80 |   120 |       55 |   110° |  15,542 |
|    90 |    10 |       40 |   125° |  16,884 |
|    20 |   -10 |       30 |   132° |  17,053 |
|    15 |  -110 |       55 |   184° |  18,876 |

The turn is complete, with three stars, and the page says "That's 39% less than the circle, and 18%
less than the triangle." **Copy link** gives you this link, which replays it for a friend.

    http://127.0.0.1:8080/?turn=first_20.-90.55_10.-170.35_80.120.55_90.10.40_20.-10.30_15.-110.55

You can then rework the turn. Choose flick 4 in the list, set Strength to 38 and press **Replace**.
The later flicks are made again, and the turn shrinks to 18,103 cells. **Show me** plays the
computer's turn, and pressing a shape's card traces that shape on the paper.

## The rules that must always hold

1. Each cell of paper is counted once, however often the needle crosses it.
2. Ink covers the whole sweep between frames. A glide is worked out in steps of about a cell, and
   frames only decide when each step is taken.
3. A turn is complete only when the needle rests after a net half rotation. Backward rotation is
   subtracted.
4. However a turn was changed, its ink, score and rotation are exactly those of its listed flicks
   played on a clean sheet, and the cells in its list add up to its score.
5. A borrowed turn never becomes a best unless it's smaller than the turn that was borrowed.
6. A caught needle doesn't move or stain again until it's flicked.
7. A flick that isn't caught glides to its end.
8. Reopening a saved turn never changes a flick that had ended.
9. The player is told whenever their turn couldn't be saved.

## The other rules

### Turning and scoring

The paper is 500 cells square, and the needle is 200 cells long. It stops dead at the paper's edge,
so that no ink goes uncounted. The turn may go either way, and has to end at least 180° round and
less than 190°, so a needle that goes further must be brought back. Finishing earns a star, with a
second for beating the circle (31,416 cells) and a third for the triangle (23,094). Those are the
exact areas, and a cell that's partly crossed counts in full, so following one perfectly would stain
1 or 2% more than it. Neither a replay nor a forecast ever sets a best.

### Aiming and catching

- A press is only a tap until it has moved 8 pixels. A pull whose release never reaches the page, as
  when the browser's menu opens, is called off.
- One press of F makes one flick or one change, however long it's held. So a second press just after
  a change makes a flick as well, which one Undo removes.
- While the player's needle glides, S catches it, and so does a press anywhere on the paper, by touch
  or with the main button. That press never begins a pull. The needle rests where it was shown, which
  may complete the turn. Nothing can be caught during a replay, not even the player's hidden needle.
- A catch is part of its flick, as the number of steps that the glide had taken. So bests, links,
  replays and saved turns all keep it.
- A flick that's left in mid-glide, by Undo or a change of sheet, goes on gliding when the player
  comes back to it without a reload, and can be caught like any other.

### Listing and reworking a turn

- The list gives each flick's place, angle and strength, the cells that it added and the net degrees
  after it, and marks it if it was caught or blocked. During a replay, it lists the replay's flicks.
- Net degrees of 1° or more, in the list or a forecast, have a round arrow for clockwise or
  counterclockwise, which a screen reader gets as the word. A flick's angle keeps its sign instead.
- A flick is blocked if a pin or the edge keeps both ends from moving a whole cell in its whole
  glide, caught or not. A strength under 5 wouldn't go that far on open paper, so it's never called
  blocked.
- While the needle rests, any flick can be chosen, and then replaced, removed, or given a new flick
  before it. The later flicks are made again, and any after the turn is complete are dropped. The
  forecast follows the aim a little behind, and after 0.3 seconds says that it's still working.
- Escape, Cancel, a change of sheet or a replay calls a choice off, and puts the sliders back. Undo,
  Redo, Clean sheet and Work on this call it off too, and then do what they always do.
- A later flick that was caught is caught again after as many steps. If its glide now ends by then,
  it isn't marked, but it keeps its catch for a later change, and nothing shows that.
- A flick that's aimed is a new one, and is forecast and made with its whole glide. A change shows no
  glide to catch, so a caught flick can't be adjusted and stay caught, even if the sliders are moved
  back. Pressing Replace without aiming leaves the flick as it was, with its catch.

### Undo, borrowing and links

- Undo is free, and goes back up to 100 steps. A flick with its catch is one step, and so is each
  change, Clean sheet and Work on this. Any new step empties Redo. Undo and Redo bring a turn back as
  it was, borrowed or not, and never take a best away.
- After a reload, Redo is empty, and Undo goes back through the turn's flicks but not to an earlier
  turn. So a reload loses the turn that Work on this replaced, which only Undo brings back.
- Work on this puts the player's best, the computer's turn or a friend's in place of the current
  turn. The last two are borrowed, and stay so until a clean sheet or another turn takes their place,
  even if every flick is removed.
- A turn from a link has only that link's area to beat. So the computer's own turn can become a best,
  if it's made worse, opened from its link and changed back.
- A link holds up to 200 flicks and no score, which is found by playing them. A catch is a fourth
  part of its flick, as in `15.-110.60.c130`. A longer turn can be a best, but Copy link refuses it,
  so that a link can't freeze a friend's page.

### Saving and reopening

- The browser keeps each sheet's best and its unfinished turn. A borrowed turn is kept even when
  it's complete, which the player's own is not.
- A saved turn reopens at rest, where its last flick ended or was caught, so a press on the needle
  begins a pull. If the page was closed in mid-glide, that flick has run to its end, and a turn that
  it completes gets its result and any best when its sheet is next opened.
- If two tabs play the same sheet, the turn that was changed last is kept, without warning, even if
  it's the shorter. An open tab doesn't show the other's flicks.
- When a turn can't be saved, one warning at the top of the controls says that it will be lost on
  leaving. It stays on every sheet until a save works, which saves them all, and it comes back if a
  later one fails. If another tab has saved meanwhile, this one can't save again until it's
  reloaded, and the warning stays.
- A best that can't be saved has a notice of its own, which can be dismissed.
- Saved bests are played again when they're read. A wrong area is corrected, and flicks that aren't
  a complete turn on their sheet count as no best, which the next save erases.
- If any of the bests' saved text can't be decoded, such as a strength of 0, all five are set aside
  under "bests.unread". The page never writes such text.

### Screens

On every screen from 320 × 568 up, held either way, the whole paper fits, and swiping up and down
reaches every button. A swipe on the paper never scrolls, so the paper leaves room beside it when the
screen is sideways, and above or below it when it's upright.

## Limits

- The page has been tried only in Chromium, and on no real phone.
- The notice for a best that can't be saved is Stet's own. It floats over the page, so it can overlap
  the paper, and its Dismiss button is dark on dark.
- Once the needle has turned back, the words under the Turned gauge, such as "68° on, less 30° back",
  give no direction. The list does give it.
- S catches with Caps Lock on, but not with Shift held or on a layout such as Russian, which types
  another letter. A press on the paper still does.
- Long turns are heavy. Choosing a flick plays the turn again up to it, and a change plays all of it,
  which on a desktop takes about 30 ms for ten flicks and 0.7 seconds for 200 at full strength. At a
  phone's size and without a GPU, a frame of a glide takes about 75 ms after 200 hard flicks, against
  16 ms after 30, which makes a catch hard to time. A sheet's 100 steps of Undo hold about 115 MB.
- A slow connection can hold up the first forecast of a change. Until the worker's script is cached,
  a moving aim asks for it again and again. With a script that took 2 seconds to arrive, two seconds
  of aiming left the forecast 16 seconds behind.
- An old version of the page that has no catching, as in a tab that was left open or after a
  rollback, reads each flick without its catch and refuses a link that has one. If it saves, it
  erases those catches, and any best that needed one, without a word.

## What's proved

The proofs hold for every input, and are about the functions in site/src/rules/. How the page uses
those is only tested. The proofs don't rule out a panic. Two rules are checked on every call, and
panic if a bug breaks them. One is that no step turns the needle more than 3°, or moves an end more
than 6 cells across or down, and it's proved that no step escapes that check. The other is that a
turn which is offered as a sheet's best has that sheet's pins.

**Ink.** The score is always the number of stained cells, and a step that crosses only old ink adds
nothing to it. A cell has ink on it exactly when the needle has crossed it. The needle counts as a
line with no width, whose ends move straight from one step of a glide to the next. "Crossed" goes by
51,201 places along it, at 51,201 moments in each step.

**Turning.** A turn is complete exactly when the needle is at rest, at least 180° and less than 190°
round from where it began. It has then passed within 3° of every heading from forward to backward,
and left ink there, which rests on the check of each step. The clockwise and counterclockwise totals
each count just the turning that went their way, and their difference is the net rotation. The
needle's ends lie 200 cells apart in the direction of its heading, to within a hundredth of a cell.
That goes by Stet's `cos` and `sin`, whose values are only tested.

**Flicks and replays.** A flick is refused exactly when the needle is moving or the turn is complete,
and then changes nothing. Any other glides on from where the needle lies, and each frame moves it as
far as the time allows, and no further. The same flicks, caught at the same steps and among the same
pins, always end with the same path, blot and rotation. So the frame rate doesn't change a glide, a
replay gives what live play gave, and a flick that's left alone gives what was forecast.

**Catching.** A catch is refused exactly when the needle is at rest, and then changes nothing. Any
other leaves the needle at rest where it was, with the same ink and rotation. It changes only the
last flick, and not its place, angle or strength, or whether it's blocked. A needle at rest doesn't
move or stain until it's flicked. Once a flick has come to rest, the list marks it as caught exactly
when a catch cut its glide short. In a turn with no catch, every flick glides to its end.

**Reworking.** A changed turn has the old flicks with just that change, and the ink, score and
rotation of those flicks played on a clean sheet. It loses flicks from its end only if it's complete
without them, and the number that were dropped is right. The forecast of a change has the outline,
area, rotation, completeness and dropped flicks that making it gives, though a moving aim may still
show an earlier forecast. The list has each flick in order, and its cells add up to the score, even
during a glide. A flick that has come to rest has the cells and the rotation that playing that far
would give. A borrowed turn remembers the area to beat, through any flick, catch or change.

**Reopening and links.** A turn that's made again from its saved flicks is at rest, so a catch can't
change it. It has just those flicks, unless they go on after it's complete, which the page never
saves. A link is accepted only if it holds a complete turn of up to 200 flicks on its sheet, and the
link that's written for such a turn always reads back as that turn.

**Bests.** A turn that's handed in becomes the sheet's best exactly when it's complete and smaller
than any best there, and if it's borrowed, smaller than its area to beat too. The other sheets' bests
stay as they were. It's said to win by the old best's area less its own, though once that figure is
saved, it's taken on trust. Whatever the browser holds, a best's flicks make a complete turn on its
sheet, and its area is what they stain. If the saved bests can be decoded, reading them keeps each
one whose flicks still make a complete turn of its area. That's no guard against a change to the
physics or the pins, or against an old version of the page.

## What's only tested

- The physics is tested for how far a flick goes, and that the needle pivots on pins and never passes
  through one. A glide has to end within three seconds, a step has to move an end less than 2½ cells,
  and known turns have to keep their recorded areas.
- Simple slides and swings are compared with the areas that geometry gives, and the point has to be
  left of the eye at every heading that completes a turn.
- Tests check which flicks are called blocked, how many stars an area earns, that every sheet can
  earn three, that the outline encloses the cells that were counted, and that saved bests decode
  again.
- All that the page does is only tested, which includes gestures, keys, what it shows, Undo and Redo,
  replays, links, saving, and the warning when a save fails. So is its giving the rules the right
  sheet and flicks, handing in each complete turn, marking the right turns as borrowed, and catching
  on the right presses. A saved area to beat is taken on trust.
- Emulated touch screens of chosen and random sizes show that the paper fits, and that swipes reach
  every control. Two scripts in site/test/ try the other mouse buttons, a lost release and a turn of
  200 flicks in the built page.

The sounds aren't tested, beyond the Mute button being remembered. Nor is the forecast's fallback for
a worker that can't be loaded. Speed was measured by hand.

## The code

    stet run --watch    # serves the page, and builds it again after each edit
    stet test --scripts # needs Chromium, and takes several minutes
    stet prove
    stet release        # writes the site to site/dist

- site/src/rules/ has the rules, with no vars or views. Start with attempt.stet. The terms in its
  claims are defined in specs/, and the longer proofs are in proofs/. glide.stet is the physics.
  sweep.stet says which cells a step stains, and stretch.stet and near_miss.stet find them.
  rework.stet changes a turn, ledger.stet lists it, and work.stet gives it Undo.
- The rest of site/src/ is the page, which begins at app.stet and draws with paint/. Every move goes
  through `make` in game.stet, and saving.stet has what the browser keeps. hand.stet holds the aim,
  reworking.stet the chosen flick, foresight.stet the forecast, and replay.stet what's being watched.
- site/layout.css describes the three layouts, and has every rule that goes by the screen's size.
- Tests are named for their file or their subject, and the two helpers.tests have what they share.

Bests, links and unfinished turns hold flicks, so a change to the physics or to a sheet's pins
changes what they draw, and loses any best or link that no longer makes a complete turn.
computer.tests fails if that happens to the computer's turns, which came from a random search that
isn't kept here.

The page uses Stet's look, icons, tabs, dialog, toasts, tooltips, shortcuts, extra/undo and, for the
list of flicks, extra/data_table. The shapes to beat are four picture buttons, and not a table. It
leaves out extra/gestures, which reports pans and pinches where a pull needs the place that was
pressed. The warning that a turn can't be saved isn't a toast, which would cover a phone's paper.
