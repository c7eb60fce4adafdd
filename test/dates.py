#!/usr/bin/env python3
"""Approves and revokes one route from several callers at once, and reads the dates on its record."""
import sys, threading, time
from concurrent.futures import ThreadPoolExecutor
from datetime import datetime

sys.dont_write_bytecode = True
from support.api import all_items, call, second_copy, serving
from support.layouts import shortcuts
from support.stations import COPIES, Station, add_a_to_b


class Route:
    """A new "A to B", which its checker has read."""

    def __init__(self, project, people):
        designer, self.checker = people
        self.url = add_a_to_b(project, designer)
        self.decision = {"fingerprint": call(self.checker, "GET", self.url)["report"]["fingerprint"]}

    def approve(self, copy):
        """Returns whether it was saved."""
        reply = call(self.checker, "POST", f"{copy}{self.url}/approval", self.decision, (201, 409))
        assert "id" in reply or reply["code"] == "approved"
        return "id" in reply

    def revoke(self, copy):
        """Returns whether it was saved."""
        return call(self.checker, "DELETE", f"{copy}{self.url}/approval", expect=(204, 404)) is None

    def count_dates(self):
        """Checks that they never go back. There's one for each approval, and one for each withdrawal."""
        rows = all_items(self.checker, f"{self.url}/approvals")
        written = [row[field] for row in reversed(rows) for field in ("approved_at", "withdrawn_at") if row[field]]
        dates = [datetime.strptime(date, "%Y-%m-%dT%H:%M:%S.%f%z") for date in written]
        for date, following in zip(dates, dates[1:]):
            assert date <= following, f"{date} is followed by {following}"
        return len(dates)


def race(route):
    saved, is_over = [], threading.Event()

    def work(act, copy):
        try:
            while len(saved) < 1_000 and not is_over.is_set():
                if act(copy):
                    saved.append(act)
        finally:
            is_over.set()

    with ThreadPoolExecutor(4) as callers:
        list(callers.map(work, [route.approve, route.revoke] * 2, sorted(COPIES * 2)))
    assert route.count_dates() == len(saved)


def behind_an_edit(station, first, second):
    """Makes two calls of the second copy while the first has a slow edit, and returns their results."""
    station.last_searched["length_m"] = 999
    with ThreadPoolExecutor(3) as callers:
        editing = callers.submit(station.save, "Edited", 1, "edit while two calls wait")
        time.sleep(0.5)
        waiting = [callers.submit(first, COPIES[1])]
        time.sleep(2)
        waiting.append(callers.submit(second, COPIES[1]))
    assert editing.result()["withdrawn_route_ids"] == station.ids
    return [waiter.result() for waiter in waiting]


with serving() as own, serving(**second_copy()):
    race(Route(*own))

    station, route = Station(*own, shortcuts, count=50, approved=50), Route(*own)
    is_revoked, is_approved = behind_an_edit(station, route.revoke, route.approve)
    assert is_approved and route.count_dates() == 1 + is_revoked

    station, route = Station(*own, shortcuts, count=50, approved=50), Route(*own)
    assert route.approve(COPIES[0])
    is_approved, is_revoked = behind_an_edit(station, route.approve, route.revoke)
    assert is_revoked and route.count_dates() == 2 + is_approved
