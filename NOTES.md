# Notes

## Open questions
- **May a puzzle that isn't ready be exported?** The spec doesn't say. It may, so that a setter can
  share a draft, but the file says "NOT READY" at the top, and its hints stop where deduction does.
- **Is a blank drawing ready?** Deduction settles all of it, but it's no puzzle, so it isn't.
- **What is "nearby"?** A cell that deduction leaves open, or one of the eight around such a cell.

## Rules that must always hold
1. The clues always match my drawing exactly.
2. My puzzle is marked ready only when line-by-line deduction settles every cell without guessing,
   so my testers can only arrive at my picture.
3. Each hint follows from its line's clue and the hints before it.
4. I'm never told that a cell needs a guess when some line would settle it.
5. A suggested change does just what it says.
6. I never lose my drawing: every stroke can be undone, and is saved or I'm told that it wasn't.
