#!/usr/bin/env python3
"""Exports large puzzles from the built program, and follows their hints as a tester would.

It reads only the exported text, and checks each hint with a line solver of its own.
"""
import functools
import itertools
import random
import re
import time

from pictures import diagonal, new_drawing, noise, staircase, text_of
from terminals import Session


def large_screen(folder):
    return Session(folder, rows=40, columns=120)


def runs(cells):
    return [len(list(run)) for cell, run in itertools.groupby(cells) if cell == "#"]


def can_fit(clue, cells):
    """Whether the clue's runs can be placed on a line of #, . and ?."""
    @functools.lru_cache(maxsize=None)
    def fits(run, start):
        if run == len(clue):
            return "#" not in cells[start:]
        end = start + clue[run]
        if end > len(cells):
            return False
        if "." not in cells[start:end] and cells[end:end + 1] != "#" and fits(run + 1, end + 1):
            return True
        return cells[start] != "#" and fits(run, start + 1)

    return fits(0, 0)


def read_puzzle(sheet):
    """Returns the rows' clues, the columns' clues, and the grid in #, . and ?."""
    above, rule, below = re.search(r"\n\n(.*?)\n-+\+(-+)\n(.*?)\n\n", sheet, re.S).groups()
    lines = below.removesuffix("\nStarting cells: # is filled, x is empty.").split("\n")
    rows = [line.split("|")[0].split() for line in lines]
    marks = {"_": "?", "#": "#", "x": "."}
    start = [[marks[cell] for cell in line.split("|")[1].split()] for line in lines]
    width = len(start[0])
    step = len(rule) // width
    heads = [line.split("|")[1] for line in above.split("\n")]
    columns = [" ".join(h[x * step:(x + 1) * step] for h in heads).split() for x in range(width)]
    clues = [[[int(n) for n in clue if n != "0"] for clue in side] for side in (rows, columns)]
    return *clues, start


def follow_hints(sheet, rows, columns, start):
    """Returns what the hints tell, having checked that the opposite of each cell is impossible."""
    board = [list(row) for row in start]
    for count, hint in enumerate(sheet.split("\n\n")[3].splitlines(), 1):
        parts = re.fullmatch(rf"{count}\. (Row|Column) (\d+) \((.*)\): (.+)\.", hint)
        assert parts, f"hint {count} is {hint}"
        kind, number, quoted, steps = parts.groups()
        index = int(number) - 1
        if kind == "Row":
            clue, places = rows[index], [(index, x) for x in range(len(columns))]
        else:
            clue, places = columns[index], [(y, index) for y in range(len(rows))]
        assert quoted == " ".join(map(str, clue or [0])), f"{hint} misquotes its clue"
        before = "".join(board[y][x] for y, x in places)
        for step in steps.split("; "):
            mark, opposite = "#." if step.startswith("fill") else ".#"
            for first, last in re.findall(r"(\d+)(?:-(\d+))?", step):
                for at in range(int(first) - 1, int(last or first)):
                    assert before[at] == "?", f"{kind} {number} repeats a cell"
                    assert not can_fit(clue, before[:at] + opposite + before[at + 1:]), step
                    y, x = places[at]
                    board[y][x] = mark
    return ["".join(row) for row in board]


def check_stalled(told, rows, columns):
    """Checks that each open cell could be filled or empty, by its row and by its column."""
    lines = told + ["".join(column) for column in zip(*told)]
    open_cells = [
        (clue, line, at)
        for clue, line in zip(rows + columns, lines)
        for at, cell in enumerate(line) if cell == "?"
    ]

    # This solver would need minutes for all of the largest puzzle's cells, so it samples those.
    for clue, line, at in random.Random(3).sample(open_cells, min(len(open_cells), 2000)):
        for mark in "#.":
            assert can_fit(clue, line[:at] + mark + line[at + 1:]), f"{clue} settles more of {line}"


def check(picture, shown, verdict):
    # The file differs from the picture in its first cell, which Space puts right.
    text = text_of(picture)
    name = f"{len(picture[0])}x{len(picture)}"
    folder = new_drawing(name, {"#": ".", ".": "#"}[text[0]] + text[1:]).parent
    with large_screen(folder) as session:
        session.wait_for(shown)
        session.terminal.write(b" eEq")
        assert session.wait_for_end() == 0
    assert (folder / "drawing.txt").read_text() == text
    check_export(folder, picture, verdict)
    check_non(folder, picture, verdict)


def check_non(folder, picture, verdict):
    def clue_lines(lines):
        return "".join(",".join(map(str, runs(line) or [0])) + "\n" for line in lines)

    assert (folder / "puzzle.non").read_bytes().decode() == (
        f'title "{verdict}"\nwidth {len(picture[0])}\nheight {len(picture)}\n\n'
        f"rows\n{clue_lines(picture)}\ncolumns\n{clue_lines(zip(*picture))}"
    )


def check_export(folder, picture, verdict):
    width, height = len(picture[0]), len(picture)
    sheet = (folder / "puzzle.txt").read_text()
    rows, columns, start = read_puzzle(sheet)
    assert rows == [runs(row) for row in picture]
    assert columns == [runs(column) for column in zip(*picture)]
    told = follow_hints(sheet, rows, columns, start)
    assert sheet.split("\n")[1].split(":")[0] == verdict
    assert (told == picture) == (verdict == "READY")
    assert sheet.startswith(f"Nonogram, {width} wide and {height} tall\n")
    if verdict == "NOT READY":
        said = re.search(r"leave ([\d,]+) cells open", sheet)[1]
        assert int(said.replace(",", "")) == "".join(told).count("?")
        check_stalled(told, rows, columns)


def stalls(rows, columns, start):
    """Whether going over every line again and again leaves a cell open."""
    board = [list(row) for row in start]
    lines = [(clue, [(y, x) for x in range(len(columns))]) for y, clue in enumerate(rows)]
    lines += [(clue, [(y, x) for y in range(len(rows))]) for x, clue in enumerate(columns)]
    while True:
        before = [list(row) for row in board]
        for clue, places in lines:
            known = "".join(board[y][x] for y, x in places)
            for (y, x), mark in zip(places, deduce(tuple(clue), known)):
                board[y][x] = mark
        if board == before:
            return any("?" in row for row in board)


@functools.lru_cache(maxsize=None)
def deduce(clue, known):
    def options(at):
        return [mark for mark in "#." if can_fit(clue, known[:at] + mark + known[at + 1:])]

    marks = [options(at) if cell == "?" else [cell] for at, cell in enumerate(known)]
    return "".join(left[0] if len(left) == 1 else "?" for left in marks)


def check_chosen(name, picture, sample_size):
    """Presses S, and checks the export, the time taken and that a sample of the cells is needed."""
    text = text_of(picture)
    folder = new_drawing(name, text).parent
    with large_screen(folder) as session:
        session.wait_for("Found in round")
        start_time = time.monotonic()
        session.terminal.write(b"S")
        session.wait_for("Added")
        waited = time.monotonic() - start_time
        session.terminal.write(b"eEq")
        assert session.wait_for_end() == 0
    assert waited < 5, f"S took {waited} s for {name}"
    saved = (folder / "drawing.txt").read_text()
    assert saved.replace("@", "#").replace("x", ".") == text
    check_export(folder, picture, "READY")
    check_non(folder, picture, "NOT READY")  # It has none of the starting cells.

    rows, columns, start = read_puzzle((folder / "puzzle.txt").read_text())
    cells = [(y, x) for y, row in enumerate(start) for x, mark in enumerate(row) if mark != "?"]
    assert len(cells) == saved.count("@") + saved.count("x")
    for y, x in random.Random(4).sample(cells, sample_size):
        without = [list(row) for row in start]
        without[y][x] = "?"
        assert stalls(rows, columns, without), f"{name}'s cell {y + 1},{x + 1} is spare"


check(noise(100, 100, 0.66, seed=2), "Found in round", "READY")
check(staircase(200), "Found in round", "READY")
check(noise(40, 25, 0.5, seed=2), "Try at", "NOT READY")

# Keys still work in the middle of a search that would take an hour.
check(noise(300, 300, 0.5, seed=2), "Trying", "NOT READY")

check_chosen("diagonal", diagonal(30), sample_size=29)
check_chosen("noise", noise(30, 30, 0.3, seed=2), sample_size=5)
check_chosen("stripes", [("#.." * 11)[y % 3:][:30] for y in range(30)], sample_size=5)
