# Reviews

## 2027-01-08, at af31dd9
One bug, which is rare. I found none in the clues, the verdicts, `S` or the text of `puzzle.non`.

### Bug: a second session that's frozen in a save hangs this one, and its strokes are lost
**Input.** Open sessions A and B on a folder whose drawing is `.../...`. In B, press `l` and Space, and
send it SIGSTOP while it saves. That moment is short, so my script sent the signal as soon as
`.drawing.txt.*.saving~` appeared in the folder. In A, press Space, wait a few seconds, and close the
terminal.

**Right answer.** A saves the stroke or warns that it can't (rule 6 in NOTES.md), and still takes keys.
The folder can be written, so `#../...` ends up in `drawing.txt` or a rescue file (rule 7).

**What it did.** A showed the stroke, gave no warning, and stopped answering keys. It ended five seconds
after its terminal closed. `drawing.txt` was still blank, and there was no rescue file.
- With `q` and Ctrl-C instead, it was still hung 90 seconds later.
- With SIGTERM, it printed the drawing and `no rescue file could be written either: … it was stopped`.
- If B was resumed or killed first, A rescued or saved its drawing as it should.

### For the owner to decide
- **Should undo have a limit?** At 300 by 300, each stroke keeps about 200 KB until the session ends.
  4,500 strokes, which fill 15 rows, took 925 MB, so filling half of the picture would take about 9 GB.
  At 100 by 100, 5,000 strokes took 140 MB.
- **Should a `drawing.txt` that's a link be refused outright?** README.md calls it unsupported, but one
  that stays in the folder opens. If it leads to `puzzle.non`, `E` replaces the only copy of the drawing
  and reports a normal export, despite rule 13. `e` does the same if it leads to `puzzle.txt`, and `q`
  then exits with 0 and no rescue.
- **Should `puzzle.non` carry starting cells?** This is the open question in NOTES.md. After `S` and `E`
  on the cat, the screen says READY and the file says NOT READY. The notice tells her so, but a tester
  can't finish such a puzzle in an app by line-by-line deduction.
- **May a signal drop a stroke that's been typed?** NOTES.md and README.md allow it. On one of six
  pictures of 1,000 by 1,000, SIGTERM half a second after Space left that stroke in no file.

### What I tried
All of it was on the built program, in a terminal.
- 300 sessions of 150 random keys (not `S` or `n`), on drawings that began at up to 8 by 8 and screens
  from 1 by 1 to 200 by 60. `drawing.txt` and `puzzle.non` always matched a brute-force model of my own.
- `E` on the cat, on a new folder, with needed and spare starting cells, while `S` worked, and at 100 by
  100 and 300 by 300. `puzzle.non` as a folder, a pipe, a link, a hard link and a locked file.
- `S` on nine regular and random pictures: at most 0.4 s at 30 by 30, and 20 s at 100 by 100.
- A drawing that's cut short in a line, has CR LF, is locked by another program, or is replaced during a
  save (20 times, and the other program's work always survived).
- Ctrl-Z with a drawing that couldn't be saved, and then `fg`, `bg`, `kill`, `exit` or closing the
  terminal. Each session ended with a rescue file.
- The list of keys, the hints, scrolling, pasted text and bad command lines.
