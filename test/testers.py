#!/usr/bin/env python3
"""Exports large puzzles from the built program, and follows their hints as a tester would.

It reads only the exported text, and checks each hint with a line solver of its own.
"""
import fcntl
import functools
import itertools
import os
import pathlib
import pty
import random
import re
import select
import struct
import subprocess
import termios


def run(folder, shown, keys):
    """Starts the program on a terminal, waits for it to show some text, and types the keys."""
    ours, theirs = pty.openpty()
    fcntl.ioctl(theirs, termios.TIOCSWINSZ, struct.pack("HHHH", 40, 120, 0, 0))
    child = subprocess.Popen([os.environ["PROGRAM"], folder], stdin=theirs, stdout=theirs)
    os.close(theirs)

    def read():
        assert select.select([ours], [], [], 30)[0], "the program has stopped responding"
        try:
            return os.read(ours, 1 << 16)
        except OSError:
            return b""

    try:
        output = b""
        while shown.encode() not in output:
            more = read()
            assert more, f"it ended without showing {shown}"
            output += more
        os.write(ours, keys.encode())
        while read():
            pass
        assert child.wait(30) == 0
    finally:
        child.kill()
        os.close(ours)


def runs(cells):
    return [len(list(run)) for cell, run in itertools.groupby(cells) if cell == "#"]


def can_fit(clue, cells):
    """Whether the clue's runs can be placed on a line of #, . and ?."""
    @functools.lru_cache(maxsize=None)
    def fits(run, start):
        if run == len(clue):
            return "#" not in cells[start:]
        end = start + clue[run]
        if end > len(cells):
            return False
        if "." not in cells[start:end] and cells[end:end + 1] != "#" and fits(run + 1, end + 1):
            return True
        return cells[start] != "#" and fits(run, start + 1)

    return fits(0, 0)


def read_clues(sheet):
    above, rule, below = re.search(r"\n\n(.*?)\n-+\+(-+)\n(.*?)\n\n", sheet, re.S).groups()
    rows = [line.split("|")[0].split() for line in below.split("\n")]
    width = below.split("\n")[0].count("_")
    step = len(rule) // width
    heads = [line.split("|")[1] for line in above.split("\n")]
    columns = [" ".join(h[x * step:(x + 1) * step] for h in heads).split() for x in range(width)]
    return [[[int(n) for n in clue if n != "0"] for clue in side] for side in (rows, columns)]


def follow_hints(sheet, rows, columns):
    """Returns what the hints tell, having checked that the opposite of each cell is impossible."""
    board = [["?"] * len(columns) for _ in rows]
    for count, hint in enumerate(sheet.split("\n\n")[3].splitlines(), 1):
        parts = re.fullmatch(rf"{count}\. (Row|Column) (\d+) \((.*)\): (.+)\.", hint)
        assert parts, f"hint {count} is {hint}"
        kind, number, quoted, steps = parts.groups()
        index = int(number) - 1
        if kind == "Row":
            clue, places = rows[index], [(index, x) for x in range(len(columns))]
        else:
            clue, places = columns[index], [(y, index) for y in range(len(rows))]
        assert quoted == " ".join(map(str, clue or [0])), f"{hint} misquotes its clue"
        before = "".join(board[y][x] for y, x in places)
        for step in steps.split("; "):
            mark, opposite = "#." if step.startswith("fill") else ".#"
            for first, last in re.findall(r"(\d+)(?:-(\d+))?", step):
                for at in range(int(first) - 1, int(last or first)):
                    assert before[at] == "?", f"{kind} {number} repeats a cell"
                    assert not can_fit(clue, before[:at] + opposite + before[at + 1:]), step
                    y, x = places[at]
                    board[y][x] = mark
    return ["".join(row) for row in board]


def check_stalled(told, rows, columns):
    """Checks that each open cell could be filled or empty, by its row and by its column."""
    lines = told + ["".join(column) for column in zip(*told)]
    open_cells = [
        (clue, line, at)
        for clue, line in zip(rows + columns, lines)
        for at, cell in enumerate(line) if cell == "?"
    ]

    # This solver would need minutes for all of the largest puzzle's cells, so it samples those.
    for clue, line, at in random.Random(3).sample(open_cells, min(len(open_cells), 2000)):
        for mark in "#.":
            assert can_fit(clue, line[:at] + mark + line[at + 1:]), f"{clue} settles more of {line}"


def noise(width, height, density):
    rng = random.Random(2)
    return ["".join(".#"[rng.random() < density] for _ in range(width)) for _ in range(height)]


def staircase(steps):
    """A picture that takes about one round for each step."""
    return ["#" + "." * y + "##" + "." * (steps - 1 - y) for y in range(steps)]


def check(picture, shown, verdict):
    width, height = len(picture[0]), len(picture)
    folder = pathlib.Path(f"{width}x{height}")
    folder.mkdir()

    # The file differs from the picture in its first cell, which Space puts right.
    text = "\n".join(picture) + "\n"
    (folder / "drawing.txt").write_text({"#": ".", ".": "#"}[text[0]] + text[1:])
    run(folder, shown, " eq")
    assert (folder / "drawing.txt").read_text() == text

    sheet = (folder / "puzzle.txt").read_text()
    rows, columns = read_clues(sheet)
    assert rows == [runs(row) for row in picture]
    assert columns == [runs(column) for column in zip(*picture)]
    told = follow_hints(sheet, rows, columns)
    assert sheet.split("\n")[1].split(":")[0] == verdict
    assert (told == picture) == (verdict == "READY")
    assert sheet.startswith(f"Nonogram, {width} wide and {height} tall\n")
    if verdict == "NOT READY":
        said = re.search(r"leave ([\d,]+) cells open", sheet)[1]
        assert int(said.replace(",", "")) == "".join(told).count("?")
        check_stalled(told, rows, columns)


check(noise(100, 100, 0.66), "Found in round", "READY")
check(staircase(200), "Found in round", "READY")
check(noise(40, 25, 0.5), "Try at", "NOT READY")

# Keys still work in the middle of a search that would take an hour.
check(noise(300, 300, 0.5), "Trying", "NOT READY")
