#!/usr/bin/env python3
"""Presses S on the largest pictures, and then moves the cursor and stops the program.

Choosing takes no time in a simulated test, so only the built program can keep a key waiting.
"""
import signal
import time

from pictures import diagonal, new_drawing, noise, text_of
from terminals import Session


def stop_while_choosing(name, picture):
    stroked = "##" + text_of(picture)[2:]
    drawing = new_drawing(name, "#." + stroked[2:])
    with Session(drawing.parent) as session:
        session.wait_for("Found in round")
        session.terminal.write(b"l S")
        session.wait_for("Working", 10)
        session.wait_until(lambda: drawing.read_text() == stroked, 2)
        for row in range(2, 12):
            time.sleep(0.1)
            session.terminal.write(b"j")
            session.wait_for(f"Cell {row},2", 2)
        assert b"Stopped" not in session.output

        session.child.terminate()
        assert session.wait_for_end(2) == -signal.SIGTERM

    # On a fast machine, S may have finished.
    saved = drawing.read_text()
    assert (saved.replace("@", "#") if b"Added" in session.output else saved) == stroked


stop_while_choosing("diagonal", diagonal(300))
stop_while_choosing("noise", noise(300, 300, 0.5, seed=1))
