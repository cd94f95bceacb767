# Reviews

The owner has since decided all of these. The bug and points 1, 5, 8 and 10 are fixed, except that
two presses of F are still two. The rest stay as built, and README.md gives each as a rule or a limit.

## 2027-01-09, after catching was added (0c06bc6)

**No bug found.** A flick is written (place, angle, strength), and "the opening" is TICKET.md's.

### What was tried

- The built page in Chromium, by mouse, touch and keys, at desktop and phone sizes: catching by S
  and by a press, with the focus in different places, and in a replay and the help. Double clicks
  on Replace, Remove and Next sheet.
- About 4,900 random steps of play, reworking, borrowing, Undo, Redo and reloads, with 366 catches.
  The list always added up to the score, no caught needle moved, and no best was lost.
- 80,000 random flicks on the five sheets, a third of them caught. The needle never touched a pin,
  jumped or got stuck. The longest glide took 2.1 seconds.
- One turn's ink against a separate count by sampling, which found 43,670 of its 43,682 cells.
- Links that are cut short or malformed, have catches from -1 to past 2^56, or have 199 to 201
  flicks. A saved turn of 1,000 flicks, which opens in 5 seconds.
- Two tabs, a tab with the page from before catching, full storage, and a missing worker script.

### For the owner to decide

Each of these was seen, and could cost a player work. README.md or a comment in the code allows it.

1. **A press just after reopening a turn shortens a flick that had already ended.** Play the
   opening, which rests at 132° with 17,053 cells. Reload, and press the paper at once, as if to
   aim. The fifth flick is gliding again, so it's caught, here at 128° with 16,962 cells, and that's
   saved. Undo removes the whole flick and Redo returns to the catch, so the player has to aim it
   again. It also happens on the first visit to another sheet, and to a complete borrowed turn: the
   computer's on Trio was left unfinished at 157°. Before catching, such a press did nothing.
2. **A tab with the page from before catching erases a best that needs a catch.** With Trio's best
   at 18,441 cells (the opening, then `15.-110.60.c130`), set a best on Gate in the old tab. Trio
   then has no best, and nothing says so. A rollback would run that same old page.
3. **Work on this, and then a reload, loses the player's unfinished turn.** Play the opening, press
   Work on this under Computer, and reload. No number of Undos brings the opening back.
4. **A second tab overwrites a longer turn without warning.** Open two tabs on a clean Trio, and
   play the opening in one. The other still shows a clean sheet. Flick once there, and reload the
   first: it has only that one flick.
5. **A turn that can't be saved is lost without warning.** With the browser's storage full, flick
   (20, -90, 55). No notice appears, and a reload gives a clean sheet.
6. **A caught flick can't be adjusted and stay caught.** In the turn of item 2, choose flick 6, move
   Strength to 59 and back to 60, and press Replace. The complete turn becomes an unfinished one, at
   194° with 20,970 cells. The forecast does warn of it, and it's one step of Undo.
7. **A catch can be hidden, and come back.** Flick (50, 0, 10), and then (50, 0, 60) caught after
   100 steps. Change the first strength to 50, and the second flick loses its mark. Change it back,
   and that flick is cut short again. In between, nothing shows that it has a catch.

## 2027-01-09, a second look at the same code (636d3d2)

**One bug found,** in the layout on small phones. No wrong score, lost best or panic was seen.
Everything was tried in the released page in headless Chromium, with phones emulated.

### The bug

**On a small phone that's held sideways, the paper hides every control, and swiping won't scroll.**

- **Input.** On a touch screen of 640 × 360, open a friend's link, such as
  `/?turn=first_20.-90.55_10.-170.35_80.120.55_90.10.40_20.-10.30_15.-110.55`. Swipe up or down to
  reach My turn. Pressing Show me on a clean sheet leads to the same trap.
- **The right answer.** The player can see the whole paper and reach the buttons, as at 667 × 375.
  The game is meant for phones, and app.tests asks that "the whole paper is on the screen".
- **What it did.** The paper is 608 pixels tall, and fills the screen from top to bottom. No button
  or advice is in sight. Of 36 swipes across the width, only those within about 6 pixels of a side
  scrolled the page. At 568 × 320, none of the 36 did. So the friend is stuck in the replay until
  they turn the phone upright.

### What else was tried

- Twelve window sizes from 320 × 568 to 2560 × 1300. A pull that leaves the paper, or meets a resize
  or the help. A pen, held keys, Caps Lock, modifiers, and double clicks on eight more buttons.
- 200 random changes on the five sheets, in turns with catches. The real worker's forecast always
  had the area, degrees and completeness that the change then gave, and said if flicks would drop.
- The 97 tests that `stet test --js` can run as JavaScript, which pass.
- Storage that's forbidden, a page that's frozen during a glide, and going Back to a page after
  another tab had set a best. No best was lost.
- Nudging the browser's `Math.sin` and `Math.cos`, as another browser might differ. The computer's
  five turns kept their areas.
- Frame times and memory in long turns, and a slow worker script.

### For the owner to decide

These go on from the seven above. Each was seen.

8. **Holding F, or pressing it twice, makes a change and then an extra flick.** Play the opening,
   choose flick 4 and set Strength to 38. The forecast is 16,831 cells at 130°. Hold F until it
   repeats, and the turn has six flicks, with 19,133 cells at 144°. One Undo removes the extra one.
   Holding Enter makes only the change.
9. **The computer's own turn can become the player's best, by way of a link.** Work on the
   computer's turn on Trio, and change flick 7's angle to 73, for 16,099 cells. Copy its link, open
   it, work on it, and change the angle back to 72. The computer's 16,097 is now "your best". Rule 5
   holds as it's worded, since the turn that was borrowed is the link's.
10. **The list doesn't say which way the needle has turned.** Flick (100, 90, 30) and then
    (100, -90, 42). It gives 17° and then 16°, though the second flick swung 33°, to the other side.
11. **S doesn't catch with Shift held, or on a Russian keyboard layout.** A press on the paper still
    does, and so does S with Caps Lock.
12. **Long turns are heavy.** With 200 hard flicks at a phone's size, a frame of a glide takes about
    75 ms, against 16 ms with 30, which makes a catch hard to time. That's without a GPU. Each sheet
    with a full 100 steps of Undo holds about 115 MB, and five such sheets held 575 MB.
13. **A slow connection can hold up the first forecast of a change.** With the worker's script
    taking 2 seconds to arrive and not cached, two seconds of aiming asked for it nine times.
    "Working out the whole turn…" then stayed for 16 seconds more.
