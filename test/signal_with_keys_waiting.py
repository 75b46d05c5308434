#!/usr/bin/env python3
"""Types strokes faster than a large picture can be solved, and then stops the program.

Solving takes no time in a simulated test, so only the built program can fall behind its keys.
"""
import pathlib
import signal

from builds import complaints_in, side_for_build
from pictures import new_drawing, noise, text_of
from terminals import Session

SIDE = side_for_build(300)


def stop_while_behind(stop_signal):
    start = text_of(noise(SIDE, SIDE, 0.75, seed=1))
    drawing = new_drawing(stop_signal.name, start)
    log = pathlib.Path(f"{stop_signal.name}.log")

    def changed_cells():
        return [at for at, (was, now) in enumerate(zip(start, drawing.read_text())) if was != now]

    with log.open("w") as stderr, Session(drawing.parent, stderr=stderr) as session:
        session.wait_for("Found in round")
        session.terminal.write(b" l" * SIDE)  # This changes each cell of the top row in turn.
        session.wait_until(changed_cells)
        saved_count = len(changed_cells())
        assert saved_count < SIDE, "nothing was saved until the keys ran out"

        session.child.send_signal(stop_signal)
        code = session.wait_for_end()

    complaint = complaints_in(log.read_text())
    assert code == -stop_signal and not complaint, (code, complaint)
    cells = changed_cells()
    assert len(cells) >= saved_count and cells == list(range(len(cells)))


stop_while_behind(signal.SIGTERM)
stop_while_behind(signal.SIGHUP)
