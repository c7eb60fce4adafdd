#!/usr/bin/env python3
"""Runs the second half of largest.py's cases, so that each script takes under a minute."""
import sys

sys.dont_write_bytecode = True
from largest import review_many_routes, serving

with serving() as started:
    review_many_routes(*started)
