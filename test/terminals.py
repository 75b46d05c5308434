"""Runs the built program on a terminal of its own, for the scripts in this folder."""
import fcntl
import os
import pty
import select
import struct
import subprocess
import termios
import time


class Session:
    def __init__(self, folder, rows=24, columns=80, stderr=None):
        """Complaints go to the terminal too, unless `stderr` is a file for them."""
        ours, self.theirs = pty.openpty()
        self.terminal = open(ours, "r+b", buffering=0)
        self.output = b""
        fcntl.ioctl(self.theirs, termios.TIOCSWINSZ, struct.pack("HHHH", rows, columns, 0, 0))
        self.child = subprocess.Popen(
            [os.environ["PROGRAM"], folder],
            stdin=self.theirs,
            stdout=self.theirs,
            stderr=stderr or self.theirs,
            start_new_session=True,
            preexec_fn=lambda: fcntl.ioctl(0, termios.TIOCSCTTY, 0),
        )

    def __enter__(self):
        return self

    def __exit__(self, *_):
        self.child.kill()
        self.child.wait()
        self.terminal.close()
        os.close(self.theirs)

    def wait_until(self, is_done, seconds=30):
        deadline = time.monotonic() + seconds
        while not is_done():
            assert time.monotonic() < deadline, f"after {seconds} s it's at {self.output[-300:]}"
            if self.terminal.closed:
                time.sleep(0.02)
            elif select.select([self.terminal], [], [], 0.02)[0]:
                self.output += self.terminal.read(1 << 16)

    def wait_for(self, text, seconds=30):
        self.wait_until(lambda: text.encode() in self.output, seconds)

    def wait_for_end(self, seconds=30):
        self.wait_until(lambda: self.child.poll() is not None, seconds)
        return self.child.returncode
