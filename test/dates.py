#!/usr/bin/env python3
"""Approves and revokes one route from several callers at once, and reads the dates on its record."""
import sys, threading, time
from concurrent.futures import ThreadPoolExecutor
from datetime import datetime

sys.dont_write_bytecode = True
from support.api import all_items, serving_twice
from support.layouts import shortcuts
from support.stations import add_largest, add_smallest


class Route:
    """A new "A to B", which its checker has read."""

    def __init__(self, project, people):
        self.station = add_smallest(project, people)
        [self.id] = self.station.ids

    def approve(self, server):
        """Returns whether it was saved."""
        reply = self.station.approve(self.id, server=server, expect=(201, 409))
        assert "id" in reply or reply["code"] == "approved"
        return "id" in reply

    def revoke(self, server):
        """Returns whether it was saved."""
        return self.station.revoke(self.id, server, expect=(204, 404)) is None

    def count_dates(self):
        """Checks that they never go back. There's one for each approval, and one for each withdrawal."""
        rows = all_items(self.station.checker, f"{self.station.route(self.id)}/approvals")
        written = [row[field] for row in reversed(rows) for field in ("approved_at", "withdrawn_at") if row[field]]
        dates = [datetime.strptime(date, "%Y-%m-%dT%H:%M:%S.%f%z") for date in written]
        for date, following in zip(dates, dates[1:]):
            assert date <= following, f"{date} is followed by {following}"
        return len(dates)


def race(servers, route):
    saved, is_over = [], threading.Event()

    def work(act, server):
        try:
            while len(saved) < 1_000 and not is_over.is_set():
                if act(server):
                    saved.append(act)
        finally:
            is_over.set()

    with ThreadPoolExecutor(4) as callers:
        list(callers.map(work, [route.approve, route.revoke] * 2, sorted(servers * 2)))
    assert route.count_dates() == len(saved)


def behind_an_edit(servers, station, first, second):
    """Makes two calls of the second copy while the first has a slow edit, and returns their results."""
    station.set_length(station.last_searched, 999)
    with ThreadPoolExecutor(3) as callers:
        editing = callers.submit(station.save, 1, "edit while two calls wait")
        time.sleep(0.5)
        waiting = [callers.submit(first, servers[1])]
        time.sleep(2)
        waiting.append(callers.submit(second, servers[1]))
    assert editing.result()["withdrawn_route_ids"] == station.ids
    return [waiter.result() for waiter in waiting]


with serving_twice() as (servers, own, _):
    race(servers, Route(*own))

    station, route = add_largest(*own, shortcuts, count=50, approved=50), Route(*own)
    is_revoked, is_approved = behind_an_edit(servers, station, route.revoke, route.approve)
    assert is_approved and route.count_dates() == 1 + is_revoked

    station, route = add_largest(*own, shortcuts, count=50, approved=50), Route(*own)
    assert route.approve(servers[0])
    is_approved, is_revoked = behind_an_edit(servers, station, route.approve, route.revoke)
    assert is_revoked and route.count_dates() == 2 + is_approved
