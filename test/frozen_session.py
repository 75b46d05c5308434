#!/usr/bin/env python3
"""Stops a second session in the middle of its save, and then draws in the first and leaves it.

Only a real process can be frozen while it holds a real lock.
"""
import os
import pathlib
import signal
import sys
import tempfile

from terminals import Session

BLANK, MINE, THEIRS = "...\n...\n", "#..\n...\n", ".#.\n...\n"


def freeze_in_save(session, folder):
    """Returns false if the save was over before the signal arrived."""
    while (folder / "drawing.txt").read_text() == BLANK:
        if len(os.listdir(folder)) > 1:
            session.child.send_signal(signal.SIGSTOP)
            os.waitpid(session.child.pid, os.WUNTRACED)
            return len(os.listdir(folder)) > 1
        assert session.child.poll() is None
    return False


def drawings_in(folder):
    return [file.read_text() for file in folder.glob("*.txt")]


def check(leave):
    """Returns false if the second session couldn't be caught in its save."""
    folder = pathlib.Path(tempfile.mkdtemp(dir="."))
    drawing = folder / "drawing.txt"
    drawing.write_text(BLANK)
    with Session(folder) as mine, Session(folder) as theirs:
        mine.wait_for("Found in round")
        theirs.wait_for("Found in round")
        theirs.terminal.write(b"l ")
        if not freeze_in_save(theirs, folder):
            return False

        mine.terminal.write(b" ")
        mine.wait_until(lambda: drawing.read_text() == MINE or b"Not saved:" in mine.output, 2)
        mine.terminal.write(b"j")
        mine.wait_for("Cell 2,1", 2)
        leave(mine)
        mine.wait_for_end(5)
        assert MINE in drawings_in(folder)

        theirs.child.send_signal(signal.SIGCONT)
        theirs.terminal.write(b"q")
        theirs.wait_for_end()
        assert sorted(drawings_in(folder)) == [MINE, THEIRS]
    return True


for leave in [
    lambda session: session.terminal.write(b"q"),
    lambda session: session.terminal.write(b"\x03"),
    lambda session: session.child.terminate(),
    lambda session: session.terminal.close(),
]:
    if not any(check(leave) for _ in range(40)):
        pathlib.Path(os.environ["SKIP_FILE"]).write_text("saves here are too quick to interrupt")
        sys.exit()
