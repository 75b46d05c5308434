#!/usr/bin/env python3
"""Draws on a large picture while changes are being tried, and looks for the stroke once it shows.

Solving takes no time in a simulated test, so only in the built program can it hold up a save.
"""
import time

from builds import side_for_build
from pictures import new_drawing, shaded, text_of
from terminals import Session


def check(side, pause, patience):
    picture = text_of(shaded(side))
    drawing = new_drawing(f"shaded-{side}", picture)
    assert picture[0] == "#"
    stroked = "." + picture[1:]
    new_clue = [str(len(run)) for run in stroked[:side].split(".") if run]

    with Session(drawing.parent) as session:
        session.wait_for("Trying 1 of", patience)
        session.output = b""
        session.terminal.write(b" ")
        session.wait_for(f"Row 1: {' '.join(new_clue[:5])}", patience)
        time.sleep(pause)
        assert drawing.read_text() == stroked, "the stroke isn't saved"
        session.terminal.close()
        session.wait_for_end(patience)
        assert drawing.read_text() == stroked


if __name__ == "__main__":
    check(side_for_build(300), pause=0.5, patience=30)

    # A fast machine solves the first within the pause.
    check(side_for_build(400), pause=0.5, patience=60)
