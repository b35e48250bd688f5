#!/usr/bin/env python3
"""Tries to use up the server's connections, which mustn't keep any other child out."""
import os
import sys

sys.dont_write_bytecode = True
sys.path.insert(0, os.path.join(os.path.dirname(__file__), "support"))
import club

with club.server(["ann", "bo"], [("star", 0, 0, 5)]):
    held = []
    try:
        while len(held) < club.OPEN_FILES:
            held.append(club.Client("ann"))
    except AssertionError:
        pass
    assert club.Client("bo").ask("draw forward 1") == "ok"
