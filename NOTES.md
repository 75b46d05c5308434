# Notes

## Rules that must always hold
1. The clues always match my drawing exactly. In `puzzle.non`, that's my drawing when I pressed `E`.
2. Every clue number on the screen stands apart, and is the length of a run in its own line, or 0
   for an empty one. This is about the screen under the list of keys, which may cover part of a clue.
3. My puzzle is marked ready only when line-by-line deduction settles every cell from just what my
   testers are sent, so they can only arrive at my picture. That's the clues and the starting cells,
   but in `puzzle.non` it's the clues alone.
4. Each hint follows from its line's clue, the starting cells and the hints before it.
5. I'm never told that a cell needs a guess when some line would settle it.
6. A suggested change does just what it says, and I'm told that there's none only when there's none.
7. Starting cells always agree with my drawing, and go with it through every undo, redo, save and
   rescue.
8. When `S` finishes, the puzzle is ready, my picture is unchanged, and no cell that it added is spare.
9. I never lose my drawing. Every stroke can be undone. A change that I've seen is promptly saved, or
   I'm warned, at any size and whatever another session does. When I leave a changed drawing of up to
   300 by 300, it's in `drawing.txt` or a rescue file, so long as the folder can be written.
10. Neither a save nor a rescue overwrites anyone else's work.
11. An export never changes my drawing, and `E` also leaves `puzzle.txt` and my steps to undo and redo
    alone.

## Other rules
- `--width` and `--height` only size a new drawing, and are 15 by default. A saved one keeps its size.
  A size that isn't from 1 to 300 is refused with exit code 2, even if there's a saved drawing.
- Where `]` or `}` would grow a side past 300, a notice gives the limit, and undo and redo keep their
  steps. The other side of a larger drawing can still grow, up to 300.
- Nothing is written until the drawing changes or is exported. A change is saved within about a
  quarter of a second of being solved, even if more keys are waiting, and on a picture with a side over
  100, before it shows. It's also saved before Ctrl-Z suspends the program, and on the way out, even
  after Ctrl-C or SIGTERM.
- A `drawing.txt` that isn't a drawing, or that another program changes during a session, is never
  overwritten. Such a change makes the next stroke's save fail, and a file that's been removed is
  written again. A session that has saved anything also looks for both on the way out.
- A `drawing.txt` that's a hard link is an ordinary file, since an export can't change it.
- If the drawing can't be saved, a warning stays on the screen until a save works, even after an
  undo. If it still can't at the end, it's rescued and printed, and the exit code is 1, or that of
  the signal. The last line names the rescue file, or says that none could be written.
- Another session that's stuck in a save makes mine fail, so I'm warned within two seconds of seeing my
  stroke, keys go on working, and the save is tried again. A rescue passes over a name that such a
  session is writing. Up to 300 by 300, every way of leaving ends within five seconds.
- A session whose last save works, or that only looked, writes no rescue file.
- `e` replaces `puzzle.txt`, and `E` replaces `puzzle.non`, while I draw or in the hints. Nothing else
  changes either file. A notice says where it went and how it's marked. If it can't be written, the
  notice begins `Not exported:` and gives the reason, and an earlier file is left whole.
- A puzzle that isn't ready may be exported. The file says "NOT READY" at the top, and any hints stop
  where deduction does.
- `puzzle.non` has its title, width and height, then the rows' clues and the columns', and nothing
  else. If the drawing has starting cells, the notice after `E` ends with `(clues only)`.
- A blank drawing isn't ready.
- "Nearby" is a cell that deduction leaves open, or one of the eight around it.
- Resizing moves the right or the bottom edge, and can be undone. Undo doesn't outlast the session.
- The notice after a crop names only the kinds that went, and a filled starting cell counts as both.
  Cropping only ordinary empty cells gives no notice.
- Undo puts the cursor on the stroke that it undoes. Redo puts it back where it was before that undo.
- Changes are tried outward from where the cursor was after the last stroke, undo or redo. Of two
  that help as much, the closer ranks first. The list can change until the search ends.
- If the search hasn't ended and has found nothing yet, `n` leaves the cursor alone and says `Still
  looking for a change to suggest.`, until the search finds one or ends. If that `n` stopped `S`, the
  notice says that instead. Once the search has ended with nothing, `n` says that there's no change.
- An empty line's clue is shown as 0. Rows and columns count from 1, at the top left.
- Cells keep their size, and don't move when a clue changes. Where two column clues would touch, one
  number drops to a lower line: that of the clue that has shown more, or else the right one. Nothing
  else drops. A clue with too little room loses whole numbers and ends in `…`, which a number may touch.
- While I draw, a line above the row's clue in the sidebar gives the round of the cursor's cell, by
  row and column: `Cell 1,1: round 3`, `Cell 2,11: never found` or `Cell 1,1: at start`.
- For pictures up to 30 by 30, each suggestion stays on one line.
- Any cell can be a starting cell. Drawing on one changes what it tells, and dragging copies only the
  ink. Cropping removes those outside, and growing again doesn't bring them back.
- `s`, `C` and `S` are each one undo step, and do nothing in the hints. `C` with no starting cells, and
  `S` on a ready or blank puzzle, only give a notice, and undo and redo keep their steps.
- The verdict, the open count, the rounds, the hints and the suggestions all begin from the starting
  cells, and no hint tells one. If every cell is one, there are no hints, and `t` says why.
- `S` keeps the starting cells that I have, even spare ones. If one more is enough it adds only one,
  but otherwise it may not find the fewest. The same puzzle always gets the same cells, wherever the
  cursor is, and a notice says how many.
- `S` takes at most five seconds up to 30 by 30. While it works, the last line says so, keys stay prompt,
  earlier strokes are saved on time, and the search for suggestions waits. Any key but a move, or any
  way of leaving, stops it with nothing added, and then does its usual job. So a second `S` starts again.
  Only the arrows and `h` `j` `k` `l` are moves, so `n` stops it.
- The cursor and the suggestion marks may cover a starting cell. If there are any, the sidebar counts
  them and explains their look, in the hints too. At 80 by 24 the cat's sidebar shows everything.
- If there are starting cells, the line just under the grid of `puzzle.txt` explains them, and the words
  above the hints mention them. If there are none, no file says anything of them.
- Esc and a letter within half a second are one Alt key, which does nothing.
