# Reviews

## 2027-01-08, at af31dd9
One bug, which is rare. I found none in the clues, the verdicts, `S` or the text of `puzzle.non`.

### Bug: a second session that's frozen in a save hangs this one, and its strokes are lost
**Input.** Open sessions A and B on a folder whose drawing is `.../...`. In B, press `l` and Space, and
send it SIGSTOP while it saves. That moment is short, so my script sent the signal as soon as
`.drawing.txt.*.saving~` appeared in the folder. In A, press Space, wait a few seconds, and close the
terminal.

**Right answer.** A saves the stroke or warns that it can't (rule 6 in NOTES.md), and still takes keys.
The folder can be written, so `#../...` ends up in `drawing.txt` or a rescue file (rule 7).

**What it did.** A showed the stroke, gave no warning, and stopped answering keys. It ended five seconds
after its terminal closed. `drawing.txt` was still blank, and there was no rescue file.
- With `q` and Ctrl-C instead, it was still hung 90 seconds later.
- With SIGTERM, it printed the drawing and `no rescue file could be written either: … it was stopped`.
- If B was resumed or killed first, A rescued or saved its drawing as it should.

### For the owner to decide
- **Should undo have a limit?** At 300 by 300, each stroke keeps about 200 KB until the session ends.
  4,500 strokes, which fill 15 rows, took 925 MB, so filling half of the picture would take about 9 GB.
  At 100 by 100, 5,000 strokes took 140 MB.
- **Should a `drawing.txt` that's a link be refused outright?** README.md calls it unsupported, but one
  that stays in the folder opens. If it leads to `puzzle.non`, `E` replaces the only copy of the drawing
  and reports a normal export, despite rule 13. `e` does the same if it leads to `puzzle.txt`, and `q`
  then exits with 0 and no rescue.
- **Should `puzzle.non` carry starting cells?** This is the open question in NOTES.md. After `S` and `E`
  on the cat, the screen says READY and the file says NOT READY. The notice tells her so, but a tester
  can't finish such a puzzle in an app by line-by-line deduction.
- **May a signal drop a stroke that's been typed?** NOTES.md and README.md allow it. On one of six
  pictures of 1,000 by 1,000, SIGTERM half a second after Space left that stroke in no file.

### What I tried
All of it was on the built program, in a terminal.
- 300 sessions of 150 random keys (not `S` or `n`), on drawings that began at up to 8 by 8 and screens
  from 1 by 1 to 200 by 60. `drawing.txt` and `puzzle.non` always matched a brute-force model of my own.
- `E` on the cat, on a new folder, with needed and spare starting cells, while `S` worked, and at 100 by
  100 and 300 by 300. `puzzle.non` as a folder, a pipe, a link, a hard link and a locked file.
- `S` on nine regular and random pictures: at most 0.4 s at 30 by 30, and 20 s at 100 by 100.
- A drawing that's cut short in a line, has CR LF, is locked by another program, or is replaced during a
  save (20 times, and the other program's work always survived).
- Ctrl-Z with a drawing that couldn't be saved, and then `fg`, `bg`, `kill`, `exit` or closing the
  terminal. Each session ended with a rescue file.
- The list of keys, the hints, scrolling, pasted text and bad command lines.

## 2027-01-08, a second review, at 56d27c2
One more bug, which only matters on large pictures. I found none in the suggestions, `S` or the text
of `puzzle.txt`. The code hasn't changed since the review above.

### Bug: on a large picture that needs a guess, a solved stroke is saved late, and can be lost
**Input.** Make `drawing.txt` with this Python, which shades a picture from left to right:

    import random
    random.seed(1)
    n = 800
    for y in range(n): print("".join(".#"[random.random() < .6 + .25 * x / n] for x in range(n)))

Open it and press Space. Wait until row 1's new clue is on the screen, which takes about a minute.
Wait one more second, and close the terminal.

**Right answer.** The stroke is in `drawing.txt`. NOTES.md says that a change "is saved within about a
quarter of a second of being solved", with no limit on size. README.md warns that a signal can lose
the last stroke above 300 by 300, but this one was due to be saved before the signal came.

**What it did.** Both times, `drawing.txt` was unchanged, with no warning and no rescue file. At 300 by
300 the save is late too, but I saw no solved stroke lost there.

| `n` | From the stroke on the screen to its save | Lost by closing a second after it's shown |
|-|-|-|
| 300 | 0.54 to 0.65 s, for eight strokes | not tried, since it's saved by then |
| 600 | 5.8 s | 1 of 2 |
| 800 | 17.5 s | 2 of 2 |

### For the owner to decide
- **May closing the terminal drop a typed stroke at 300 by 300?** NOTES.md allows it, but README.md
  warns only of larger drawings. With `n = 300` above, a lone Space takes 1 to 2 s to show while changes
  are being tried. Closing half a second after Space lost it 10 times of 10, and a second after, 2 of 10.
- **Should cropping filled cells give a notice?** On the cat, `[`, `]` and `q` silently erase four filled
  cells for good, since undo doesn't outlast the session. It can also happen unasked. If a slow link
  splits a Right arrow, with 60 ms after its Esc, it's read as `[` and `C`: `@.#/..#` was saved as `#./..`.
- **Should opening a folder mention its rescue files?** I saved two strokes, put the old `drawing.txt`
  back from outside, and closed the terminal. The strokes were rescued, but the only message about that
  goes to the closed terminal. The next session showed the old drawing and said nothing.
- **Should a folder that can't be written be refused at the start?** A read-only folder, a link to a
  missing one, and `missing/../cat` all open, the last two as blank drawings. The first stroke brings a
  warning, but no save or rescue works, so the only copy is what's printed on leaving. The same goes for
  a session on `.` once that folder has been removed and made again.

### What I tried
All of it was on the built program, in a terminal.
- 300 random pictures that need a guess, up to 13 by 13, some with starting cells. The suggestions,
  their counts and order, `n` then Space, `S`, `u`, and every clue and hint in `puzzle.txt` matched a
  brute-force model of my own.
- The folder renamed, removed or restored during a session, inside another puzzle, behind a link, and
  under some 30 odd names and paths.
- `drawing.txt` emptied, hard-linked, or made a pipe or a folder during a session.
- Read-only and unreadable files and folders, and a limit on file size, but no real full disk.
- SIGKILL in or just after 20 saves. The drawing stayed whole, and a later save removed the leftovers.
- Held arrows during a slow search, keys with the list of keys open, and terminals with few colors or none.
- Resizing the terminal while `S` works, and `S` on long, thin pictures: under 6 s at 300 by 10.
- About 90 pictures of 300 by 300, such as dithered shades, stripes and a maze. Each opened within a second.
