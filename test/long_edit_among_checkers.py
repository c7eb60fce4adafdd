#!/usr/bin/env python3
"""Renames and edits the contrived layout among busy checkers, with two copies of the server on one database."""
import sys, threading, time
from concurrent.futures import ThreadPoolExecutor
from functools import partial

sys.dont_write_bytecode = True
from support.api import serving_twice
from support.layouts import line, shortcuts
from support.stations import add_largest, time_rename


def edit_among_checkers(servers, station, own, other):
    """Returns how long it took. Each copy has more busy checkers in the project than it has connections."""
    beside, elsewhere = add_largest(*own, line, count=40, approved=0), add_largest(*other, line, count=2, approved=0)
    is_over = threading.Event()

    def work(where, at):
        """Returns the longest that an approval or a revocation took."""
        longest = 0
        while not is_over.is_set():
            for act in partial(where.approve, waiver="Agreed."), where.revoke:
                began = time.monotonic()
                act(where.ids[at], server=servers[at % 2])
                longest = max(longest, time.monotonic() - began)
        return longest

    station.set_length(station.last_searched, 999)
    with ThreadPoolExecutor(42) as checkers:
        waiting = [checkers.submit(work, beside, at) for at in range(40)]
        outside = [checkers.submit(work, elsewhere, at) for at in range(2)]
        try:
            time.sleep(1)
            began = time.monotonic()
            edited = station.save(2, "edit among 42 checkers")
            took = time.monotonic() - began
        finally:
            is_over.set()
    longest = [max(checker.result() for checker in group) for group in (waiting, outside)]
    print("its own checkers took up to {:.2f} s, and another project's {:.2f} s".format(*longest))
    assert longest[1] < took / 2, "another project waited for the edit"
    assert edited["withdrawn_route_ids"] == station.ids and station.approved() == []
    return took


with serving_twice() as (servers, own, other):
    station = add_largest(*own, shortcuts, count=50, approved=50)
    assert time_rename(station) < edit_among_checkers(servers, station, own, other) / 2, "a rename searches"
