#!/usr/bin/env python3
"""Closes the terminal a second after a stroke shows at 800 by 800. This takes a minute or two.

Run it in an empty folder, with the built program's path in PROGRAM.
"""
import pathlib
import sys

sys.path.insert(0, str(pathlib.Path(__file__).parent.parent / "test"))
from saved_before_shown import check

check(800, pause=1, patience=300)
