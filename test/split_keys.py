#!/usr/bin/env python3
"""Sends an arrow in two pieces while each turn of the search takes longer than a key may.

The second piece is in time, but the program only comes to look for it after the limit has passed.
"""
import select
import time

from builds import side_for_build
from pictures import new_drawing, shaded, text_of
from terminals import Session

picture = text_of(shaded(side_for_build(400)))
drawing = new_drawing("shaded", picture)
with Session(drawing.parent) as session:
    session.wait_for("Trying", 60)
    for column, cut in [(2, 1), (3, 2)]:
        session.terminal.write(b"\x1b[C"[:cut])
        time.sleep(0.05)

        # The gap counts from when the program reads the first piece, between two turns.
        session.wait_until(lambda: not select.select([session.theirs], [], [], 0)[0])
        time.sleep(0.1)
        session.terminal.write(b"\x1b[C"[cut:])
        session.wait_for(f"Cell 1,{column}", 20)
    session.terminal.write(b"q")
    assert session.wait_for_end() == 0
assert drawing.read_text() == picture
