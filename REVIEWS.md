# Reviews

## 2027-01-09, after catching was added (0c06bc6)

**No bug found.** A flick is written (place, angle, strength), and "the opening" is TICKET.md's.

### What was tried

- The built page in Chromium, by mouse, touch and keys, at desktop and phone sizes: catching by S
  and by a press, with the focus in different places, and in a replay and the help. Double clicks
  on Replace, Remove and Next sheet.
- About 4,900 random steps of play, reworking, borrowing, Undo, Redo and reloads, with 366 catches.
  The list always added up to the score, no caught needle moved, and no best was lost.
- 80,000 random flicks on the five sheets, a third of them caught. The needle never touched a pin,
  jumped or got stuck. The longest glide took 2.1 seconds.
- One turn's ink against a separate count by sampling, which found 43,670 of its 43,682 cells.
- Links that are cut short or malformed, have catches from -1 to past 2^56, or have 199 to 201
  flicks. A saved turn of 1,000 flicks, which opens in 5 seconds.
- Two tabs, a tab with the page from before catching, full storage, and a missing worker script.

### For the owner to decide

Each of these was seen, and could cost a player work. README.md or a comment in the code allows it.

1. **A press just after reopening a turn shortens a flick that had already ended.** Play the
   opening, which rests at 132° with 17,053 cells. Reload, and press the paper at once, as if to
   aim. The fifth flick is gliding again, so it's caught, here at 128° with 16,962 cells, and that's
   saved. Undo removes the whole flick and Redo returns to the catch, so the player has to aim it
   again. It also happens on the first visit to another sheet, and to a complete borrowed turn: the
   computer's on Trio was left unfinished at 157°. Before catching, such a press did nothing.
2. **A tab with the page from before catching erases a best that needs a catch.** With Trio's best
   at 18,441 cells (the opening, then `15.-110.60.c130`), set a best on Gate in the old tab. Trio
   then has no best, and nothing says so. A rollback would run that same old page.
3. **Work on this, and then a reload, loses the player's unfinished turn.** Play the opening, press
   Work on this under Computer, and reload. No number of Undos brings the opening back.
4. **A second tab overwrites a longer turn without warning.** Open two tabs on a clean Trio, and
   play the opening in one. The other still shows a clean sheet. Flick once there, and reload the
   first: it has only that one flick.
5. **A turn that can't be saved is lost without warning.** With the browser's storage full, flick
   (20, -90, 55). No notice appears, and a reload gives a clean sheet.
6. **A caught flick can't be adjusted and stay caught.** In the turn of item 2, choose flick 6, move
   Strength to 59 and back to 60, and press Replace. The complete turn becomes an unfinished one, at
   194° with 20,970 cells. The forecast does warn of it, and it's one step of Undo.
7. **A catch can be hidden, and come back.** Flick (50, 0, 10), and then (50, 0, 60) caught after
   100 steps. Change the first strength to 50, and the second flick loses its mark. Change it back,
   and that flick is cut short again. In between, nothing shows that it has a catch.
