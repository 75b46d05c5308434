#!/usr/bin/env python3
"""Presses S on the largest pictures, and then moves the cursor and stops the program.

Choosing takes no time in a simulated test, so only the built program can keep a key waiting.
"""
import fcntl
import os
import pathlib
import pty
import random
import select
import signal
import struct
import subprocess
import termios
import time

SIDE = 300


def stop_while_choosing(name, is_filled):
    rows = ["".join(".#"[is_filled(x, y)] for x in range(SIDE)) for y in range(SIDE)]
    stroked = "#" * 2 + ("\n".join(rows) + "\n")[2:]
    drawing = pathlib.Path(name) / "drawing.txt"
    drawing.parent.mkdir()
    drawing.write_text("#." + stroked[2:])

    ours, theirs = pty.openpty()
    fcntl.ioctl(theirs, termios.TIOCSWINSZ, struct.pack("HHHH", 24, 80, 0, 0))
    child = subprocess.Popen([os.environ["PROGRAM"], drawing.parent], stdin=theirs, stdout=theirs)
    output = bytearray()

    def wait_until(is_done, what, seconds):
        deadline = time.monotonic() + seconds
        while not is_done():
            assert time.monotonic() < deadline, f"it took over {seconds} s to {what}"
            if select.select([ours], [], [], 0.02)[0]:
                output.extend(os.read(ours, 1 << 16))

    try:
        wait_until(lambda: b"Found in round" in output, "start", 30)
        os.write(ours, b"l S")
        wait_until(lambda: b"Working" in output, "say that it's working", 10)
        wait_until(lambda: drawing.read_text() == stroked, "save the stroke", 2)
        for row in range(2, 12):
            time.sleep(0.1)
            os.write(ours, b"j")
            wait_until(lambda: f"Cell {row},2".encode() in output, "move the cursor", 2)
        assert b"Stopped" not in output

        child.terminate()
        wait_until(lambda: child.poll() is not None, "stop", 2)
        assert child.returncode == -signal.SIGTERM
    finally:
        child.kill()
        os.close(ours)
        os.close(theirs)

    # On a fast machine, S may have finished.
    saved = drawing.read_text()
    assert (saved.replace("@", "#") if b"Added" in output else saved) == stroked


rng = random.Random(1)
stop_while_choosing("diagonal", lambda x, y: x == y)
stop_while_choosing("noise", lambda x, y: rng.random() < 0.5)
