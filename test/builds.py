"""Lets a script run on a development build, which is what it gets without --thorough."""
import functools
import re
import tempfile

from pictures import new_drawing, shaded, text_of
from terminals import Session

# Only a development build prints these. It lists the callers under the first.
SLOW_TASK_WARNING = re.compile(
    r"^A task has held its core for \d+ ms.*\n(?:  .*\n|in a task whose parent is at\n)*"
    r"|^It kept that core for \d+ ms in all\.\n",
    re.MULTILINE,
)


def complaints_in(log):
    """Returns all that went to standard error, apart from the warnings about a slow solve."""
    return SLOW_TASK_WARNING.sub("", log)


@functools.lru_cache(maxsize=None)
def is_development_build():
    """Goes by the warning and not by speed, so that a slow release still gets the full sizes."""
    with tempfile.TemporaryDirectory(dir=".") as place, open(f"{place}/log", "w+") as log:
        drawing = new_drawing(f"{place}/puzzle", text_of(shaded(150)))
        with Session(drawing.parent, stderr=log) as session:
            session.wait_for("Trying 1 of")
        log.seek(0)
        return SLOW_TASK_WARNING.search(log.read()) is not None


def side_for_build(side):
    """A development build solves some 15 times slower, and so is about as slow at half the side."""
    return side // 2 if is_development_build() else side
