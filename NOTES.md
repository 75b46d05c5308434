# Notes

## Rules that must always hold
1. The clues always match my drawing exactly. In `puzzle.non`, that's my drawing when I pressed `E`.
2. Every clue number on the screen stands apart, and is the length of a run in its own line, or 0
   for an empty one. This is about the screen under the list of keys, which may cover part of a clue.
3. My puzzle is marked ready only when line-by-line deduction settles every cell from just what my
   testers are sent, so they can only arrive at my picture. That's the clues and the starting cells,
   but in `puzzle.non` it's the clues alone.
4. Each hint follows from its line's clue, the starting cells and the hints before it.
5. I'm never told that a cell needs a guess when some line would settle it.
6. A suggested change does just what it says, and I'm told that there's none only when there's none.
7. Starting cells always agree with my drawing, and go with it through every undo, redo, save and
   rescue.
8. When `S` finishes, the puzzle is ready, my picture is unchanged, and no cell that it added is spare.
9. I never lose my drawing. Every stroke can be undone. A change that I've seen is promptly saved, or
   I'm warned, at any size and whatever another session does. When I leave a changed drawing of up to
   300 by 300, it's in `drawing.txt` or a rescue file, so long as the folder can be written.
10. Neither a save nor a rescue overwrites anyone else's work.
11. An export never changes my drawing, and `E` also leaves `puzzle.txt` and my steps to undo and redo
    alone.

## Other rules
### Drawing
- `--width` and `--height` only size a new drawing, and are 15 by default. A size that isn't from 1 to
  300 is refused with exit code 2, even if there's a saved drawing.
- Resizing moves the right or the bottom edge. Where `]` or `}` would grow a side past 300, a notice
  gives the limit. The other side of a larger drawing can still grow, up to 300.
- The notice after a crop counts the filled cells and the starting cells that went, if any did. A filled
  starting cell counts as both. Growing again doesn't bring them back.
- A resize, `s`, `C` and `S` are each one undo step. One that has nothing to do, or is refused, leaves the
  steps to undo and redo alone. `C` with no starting cells, and `S` on a ready or blank puzzle, say why.
- Undo puts the cursor on the stroke that it undoes. Redo puts it back where it was before that undo.
- Any cell can be a starting cell. Drawing on one changes what it tells, and dragging copies only the ink.
- No key changes the drawing in the hints.
- The pieces of a key count as one key if they come within half a second of each other.

### Solving
- A blank drawing isn't ready.
- The verdict, the open count, the rounds, the hints and the suggestions all begin from the starting
  cells, and no hint tells one. If there are no hints, `t` says why.
- "Nearby" is a cell that deduction leaves open, or one of the eight around it. Changes are tried outward
  from where the cursor was after the last stroke, undo or redo. Of two that help as much, the closer
  ranks first. The list can change until the search ends.
- If there's no suggestion, `n` leaves the cursor alone. Until the search finds one or ends, it says
  `Still looking for a change to suggest.` If that `n` stopped `S`, the notice says that instead.
- `S` keeps even the spare starting cells that I have. The same puzzle always gets the same cells,
  wherever the cursor is, and a notice says how many.
- While `S` works, the last line says so, keys stay prompt, earlier strokes are saved on time, and the
  search for suggestions waits. Any key but the arrows and `h` `j` `k` `l`, or any way of leaving, stops it
  with nothing added, and then does its usual job. So a second `S` starts again.

### The screen
- An empty line's clue is shown as 0. Rows and columns count from 1, at the top left.
- Cells don't move when a clue changes. A column's clue reads downward, past any blanks. Where two would
  touch, one number drops to a lower line: that of the clue that has shown more, or else the right one.
  A clue with too little room loses whole numbers and ends in `…`, which a number may touch.
- The cursor and the suggestion marks cover a cell's look. While I draw, a line above the row's clue in
  the sidebar gives the round of the cursor's cell, by row and column: `Cell 1,1: round 3`,
  `Cell 2,11: never found` or `Cell 1,1: at start`.
- If there are starting cells, the sidebar counts them and explains their look, in the hints too.
- At 80 by 24 the cat's sidebar shows everything. Up to 30 by 30, each suggestion stays on one line.

### Saving
- `drawing.txt` has a line for each row. A filled cell is `#` and an empty one is `.`, or `@` and `x` for
  starting cells. CR LF and blank lines at the end are read, but a save writes neither.
- Nothing is written until the drawing changes or is exported. A change is saved on time even if more
  keys are waiting, and on a picture with a side over 100, before it shows. It's also saved before Ctrl-Z
  suspends the program, and on the way out, even after Ctrl-C, SIGTERM or a terminal that closes or fails.
- A `drawing.txt` that isn't a drawing, or is a symbolic link, is refused with exit code 1. If it becomes
  a symbolic link while I draw, nothing is exported, and later strokes are rescued.
- If another program changes `drawing.txt`, the next stroke's save fails, and if it's removed, it's
  written again. A session that has saved anything also looks for both on the way out.
- The warning stays until a save works, even after an undo. If the last save fails, the exit code is 1,
  or that of the signal, and the last line names the rescue file or says that none could be written.
- A rescue takes the lowest N in `rescued-N.txt` that's free, and that no other session is writing. The
  program never opens or removes a rescue file.
- Another session that's stuck in a save makes mine fail, so I'm warned within two seconds of seeing my
  stroke, keys go on working, and the save is tried again. Up to 300 by 300, every way of leaving ends
  within five seconds.

### Exporting
- Only `e` replaces `puzzle.txt`, and only `E` replaces `puzzle.non`. Both work in the hints too. A notice
  says where the file went and how it's marked. If it can't be written, the notice begins `Not exported:`
  and gives the reason, and an earlier file is left whole.
- A puzzle that isn't ready may be exported. The file says "NOT READY" at the top, and any hints stop
  where deduction does.
- The grid of `puzzle.txt` shows starting cells as `#` and `x`. If there are any, the line just under it
  explains them, and the words above the hints mention them.
- `puzzle.non` has its title, width and height, then the rows' clues and the columns', and nothing
  else. If the drawing has starting cells, the notice after `E` ends with `(clues only)`.
