#!/usr/bin/env python3
"""Prints the server's peak memory as ever more people read the largest report at once. It needs Linux.

It takes about two minutes, and needs what the scripts in test/ are given: PROGRAM, PORT, URL and an
empty database in DATABASE_URL.
"""
import os, sys
from concurrent.futures import ThreadPoolExecutor
from pathlib import Path

sys.dont_write_bytecode = True
sys.path.insert(0, os.path.join(os.path.dirname(__file__), "..", "test"))
from support.api import send, serving
from support.layouts import ladder, largest_layout
from support.stations import Station, copies


def peak_mb():
    [server] = Path(f"/proc/self/task/{os.getpid()}/children").read_text().split()
    return int(Path(f"/proc/{server}/status").read_text().split("VmHWM:")[1].split()[0]) * 1_024 // 10**6


for count in 1, 8, 32, 64, 128:
    with serving() as (project, people):
        layout, _, crossing, _ = largest_layout(ladder)
        station = Station(project, people, layout, copies(crossing, 1))
        read = lambda _: len(send(station.checker, "GET", station.route(station.ids[0]), expect=(200, 503, 504)))
        with ThreadPoolExecutor(count) as readers:
            sizes = list(readers.map(read, range(2 * count)))
        refused = sum(size < max(sizes) for size in sizes)
        print(f"{count} readers of {max(sizes):,} bytes: {peak_mb():,} MB, with {refused} refused", flush=True)
