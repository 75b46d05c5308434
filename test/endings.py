#!/usr/bin/env python3
"""Replaces drawing.txt under the built program, ends the session, and looks for the rescue.

Only a real terminal can hang up or stop taking output, and only a real signal kills.
"""
import signal
import termios
import time

from pictures import new_drawing
from terminals import Session

LEAVE_FULL_SCREEN = b"\x1b[?1049l"


def close_terminal(session):
    session.terminal.close()
    assert session.child.wait(30) == -signal.SIGHUP


def quit_and_close_at_once(session):
    session.terminal.write(b"q")
    session.wait_until(lambda: LEAVE_FULL_SCREEN in session.output)
    session.terminal.close()
    session.child.wait(30)  # The hangup races with the exit, so either may end it.


def terminate_on_stuck_terminal(session):
    termios.tcflow(session.theirs, termios.TCOOFF)
    session.terminal.write(b"l")  # This gives it something to draw.
    time.sleep(0.2)
    session.child.terminate()
    assert session.child.wait(30) == -signal.SIGTERM


def check(end):
    drawing = new_drawing(end.__name__, "...\n...\n...\n")
    folder = drawing.parent
    with Session(folder) as session:
        session.wait_until(lambda: b"Found in round" in session.output)
        session.terminal.write(b" ")
        session.wait_until(lambda: drawing.read_text().startswith("#"))
        drawing.write_text("##\n##\n")
        end(session)
    files = {file.name: file.read_text() for file in folder.iterdir()}
    assert files == {"drawing.txt": "##\n##\n", "rescued-1.txt": "#..\n...\n...\n"}, (folder, files)


check(close_terminal)
check(quit_and_close_at_once)
check(terminate_on_stuck_terminal)
