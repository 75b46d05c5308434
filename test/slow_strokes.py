#!/usr/bin/env python3
"""Types strokes faster than a large picture can be solved, and then stops the program.

Solving takes no time in a simulated test, so only the built program can fall behind its keys.
"""
import fcntl
import os
import pathlib
import pty
import random
import select
import signal
import struct
import subprocess
import termios
import time

SIDE = 300


def stop_while_behind(stop_signal):
    rng = random.Random(1)
    rows = ["".join(".#"[rng.random() < 0.75] for _ in range(SIDE)) for _ in range(SIDE)]
    start = "\n".join(rows) + "\n"
    drawing = pathlib.Path(stop_signal.name) / "drawing.txt"
    drawing.parent.mkdir()
    drawing.write_text(start)

    def changed_cells():
        return [at for at, (was, now) in enumerate(zip(start, drawing.read_text())) if was != now]

    ours, theirs = pty.openpty()
    fcntl.ioctl(theirs, termios.TIOCSWINSZ, struct.pack("HHHH", 24, 80, 0, 0))
    command = [os.environ["PROGRAM"], drawing.parent]
    child = subprocess.Popen(command, stdin=theirs, stdout=theirs, stderr=subprocess.PIPE)
    output = bytearray()

    def wait_until(is_done, what):
        deadline = time.monotonic() + 30
        while not is_done():
            assert time.monotonic() < deadline, f"it took over 30 s to {what}"
            if select.select([ours], [], [], 0.02)[0]:
                output.extend(os.read(ours, 1 << 16))

    try:
        wait_until(lambda: b"Found in round" in output, "start")
        os.write(ours, b" l" * SIDE)  # This changes each cell of the top row in turn.
        wait_until(changed_cells, "save a stroke")
        saved_count = len(changed_cells())
        assert saved_count < SIDE, "nothing was saved until the keys ran out"

        child.send_signal(stop_signal)
        wait_until(lambda: child.poll() is not None, "stop")
        complaint = child.stderr.read()
        assert child.returncode == -stop_signal and not complaint, complaint
        cells = changed_cells()
        assert len(cells) >= saved_count and cells == list(range(len(cells)))
    finally:
        child.kill()
        os.close(ours)
        os.close(theirs)


stop_while_behind(signal.SIGTERM)
stop_while_behind(signal.SIGHUP)
