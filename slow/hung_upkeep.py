#!/usr/bin/env python3
"""Hangs the disk around the time that the store tidies its files, a minute after it starts.

This takes over three minutes, so the test runner leaves it out. README.md has a command to run it.
"""
import pathlib
import sys

sys.dont_write_bytecode = True
sys.path.insert(0, str(pathlib.Path(__file__).resolve().parent.parent / "test"))
import hung_disk

saves = [(due_in, "fdatasync", moves) for due_in in (90, 55, 20) for moves in (False, True)]

# Only the tidying calls fsync.
hung_disk.check_all(saves + [(65, "fsync", False)])
