"""Pictures for the scripts in this folder. Each is a list of rows, in # and ."""
import pathlib
import random


def noise(width, height, density, seed):
    rng = random.Random(seed)
    return ["".join(".#"[rng.random() < density] for _ in range(width)) for _ in range(height)]


def shaded(side):
    """A picture that's slow to solve, and needs a guess."""
    rng = random.Random(1)
    return [
        "".join(".#"[rng.random() < 0.6 + 0.25 * x / side] for x in range(side))
        for _ in range(side)
    ]


def diagonal(side):
    return ["." * y + "#" + "." * (side - 1 - y) for y in range(side)]


def staircase(steps):
    """A picture that takes about one round for each step."""
    return ["#" + "." * y + "##" + "." * (steps - 1 - y) for y in range(steps)]


def text_of(picture):
    return "\n".join(picture) + "\n"


def new_drawing(folder, text):
    """Makes a puzzle's folder with this text in its drawing.txt, and returns that file's path."""
    drawing = pathlib.Path(folder) / "drawing.txt"
    drawing.parent.mkdir()
    drawing.write_text(text)
    return drawing
