#!/usr/bin/env python3
"""Replaces drawing.txt under the built program, ends the session, and looks for the rescue.

Only a real terminal can hang up or stop taking output, and only a real signal kills.
"""
import fcntl
import os
import pathlib
import pty
import select
import signal
import struct
import subprocess
import termios
import time

LEAVE_FULL_SCREEN = b"\x1b[?1049l"


class Session:
    def __init__(self, folder):
        ours, self.theirs = pty.openpty()
        self.terminal = open(ours, "r+b", buffering=0)
        self.output = b""
        fcntl.ioctl(self.theirs, termios.TIOCSWINSZ, struct.pack("HHHH", 24, 80, 0, 0))
        self.child = subprocess.Popen(
            [os.environ["PROGRAM"], folder],
            stdin=self.theirs,
            stdout=self.theirs,
            stderr=self.theirs,
            start_new_session=True,
            preexec_fn=lambda: fcntl.ioctl(0, termios.TIOCSCTTY, 0),
        )

    def wait_until(self, is_done):
        deadline = time.monotonic() + 30
        while not is_done():
            assert time.monotonic() < deadline, f"it's stuck at {self.output[-300:]}"
            if select.select([self.terminal], [], [], 0.02)[0]:
                self.output += self.terminal.read(1 << 16)


def close_terminal(session):
    session.terminal.close()
    assert session.child.wait(30) == -signal.SIGHUP


def quit_and_close_at_once(session):
    session.terminal.write(b"q")
    session.wait_until(lambda: LEAVE_FULL_SCREEN in session.output)
    session.terminal.close()
    session.child.wait(30)  # The hangup races with the exit, so either may end it.


def terminate_on_stuck_terminal(session):
    termios.tcflow(session.theirs, termios.TCOOFF)
    session.terminal.write(b"l")  # This gives it something to draw.
    time.sleep(0.2)
    session.child.terminate()
    assert session.child.wait(30) == -signal.SIGTERM


def check(end):
    folder = pathlib.Path(end.__name__)
    folder.mkdir()
    drawing = folder / "drawing.txt"
    drawing.write_text("...\n...\n...\n")
    session = Session(folder)
    try:
        session.wait_until(lambda: b"Found in round" in session.output)
        session.terminal.write(b" ")
        session.wait_until(lambda: drawing.read_text().startswith("#"))
        drawing.write_text("##\n##\n")
        end(session)
    finally:
        session.child.kill()
    files = {file.name: file.read_text() for file in folder.iterdir()}
    assert files == {"drawing.txt": "##\n##\n", "rescued-1.txt": "#..\n...\n...\n"}, (folder, files)


check(close_terminal)
check(quit_and_close_at_once)
check(terminate_on_stuck_terminal)
