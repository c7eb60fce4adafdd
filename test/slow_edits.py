#!/usr/bin/env python3
"""Edits the layout that's contrived to slow the search, with two copies of the server on one database."""
import os, sys, threading, time
from concurrent.futures import ThreadPoolExecutor

sys.dont_write_bytecode = True
from largest import add_station, call, largest_layout, line, serving, shortcuts

OTHER_PORT = str(int(os.environ["PORT"]) + 1)
COPIES = [os.environ["URL"], f"http://127.0.0.1:{OTHER_PORT}"]


class Station:
    """The largest layout of a shape, with copies of its short route."""

    def __init__(self, project, people, shape, count, approved):
        self.designer, self.checker = people
        self.layout, short, _, _ = largest_layout(shape)
        self.url, self.ids = add_station(project, self.designer, self.layout, short, count)
        report = call(self.checker, "GET", f"{self.url}/routes/{self.ids[0]}")["report"]
        self.decision = {"fingerprint": report["fingerprint"], "waiver": "Agreed."}
        self.last_searched = self.layout["tracks"][report["searched"][-1]["track"]]
        with ThreadPoolExecutor(4) as checkers:
            list(checkers.map(self.approve, self.ids[:approved]))

    def approve(self, id, copy=COPIES[0], expect=201):
        return call(self.checker, "POST", f"{copy}{self.url}/routes/{id}/approval", self.decision, expect)

    def revoke(self, id, copy=COPIES[0], expect=204):
        call(self.checker, "DELETE", f"{copy}{self.url}/routes/{id}/approval", expect=expect)

    def save(self, name, revision, timed, expect=200):
        body = {"name": name, "revision": revision, "layout": self.layout}
        return call(self.designer, "PUT", self.url, body, expect, timed)

    def approved(self):
        ids, page = [], {"next": ""}
        while "next" in page:
            page = call(self.checker, "GET", f"{self.url}/approvals?after={page['next']}")
            ids += [row["route_id"] for row in page["items"] if row["withdrawn_at"] is None]
        return sorted(ids)


def add_a_to_b(project, designer):
    """Returns the path of a route that needs no waiver, in a small station of its own."""
    nodes = {"West": "boundary", "A": "main_signal", "B": "main_signal", "East": "boundary"}
    legs = [("West.end", "A.approach"), ("A.beyond", "B.approach"), ("B.beyond", "East.end")]
    tracks = {f"T{n}": {"from": one, "to": other, "length_m": 500} for n, (one, other) in enumerate(legs)}
    added = call(designer, "POST", f"{project}/stations", {"name": "Small", "layout": {"nodes": nodes, "tracks": tracks}})
    routes = f"{project}/stations/{added['id']}/routes"
    body = {"name": "A to B", "start": "A", "tracks": ["T1"], "speed_kmh": 100}
    return f"{routes}/{call(designer, 'POST', routes, body)['id']}"


def rename(station):
    """Returns how long it took."""
    began = time.monotonic()
    edited = station.save("Renamed", 1, f"rename a station with {len(station.ids)} approved routes")
    took = time.monotonic() - began
    assert edited == {"revision": 2, "withdrawn_route_ids": []}
    assert call(station.checker, "GET", station.url)["name"] == "Renamed" and station.approved() == station.ids
    return took


def edit_among_checkers(station, own, other):
    """Returns how long it took. Each copy has more busy checkers in the project than it has connections."""
    beside, elsewhere = Station(*own, line, count=40, approved=0), Station(*other, line, count=2, approved=0)
    is_over = threading.Event()

    def work(where, at):
        """Returns the longest that an approval or a revocation took."""
        longest = 0
        while not is_over.is_set():
            for act in where.approve, where.revoke:
                began = time.monotonic()
                act(where.ids[at], COPIES[at % 2])
                longest = max(longest, time.monotonic() - began)
        return longest

    station.last_searched["length_m"] = 999
    with ThreadPoolExecutor(42) as checkers:
        waiting = [checkers.submit(work, beside, at) for at in range(40)]
        outside = [checkers.submit(work, elsewhere, at) for at in range(2)]
        try:
            time.sleep(1)
            began = time.monotonic()
            edited = station.save("Largest", 2, "edit among 42 checkers")
            took = time.monotonic() - began
        finally:
            is_over.set()
    longest = [max(checker.result() for checker in group) for group in (waiting, outside)]
    print("its own checkers took up to {:.2f} s, and another project's {:.2f} s".format(*longest))
    assert longest[1] < took / 2, "another project waited for the edit"
    assert edited["withdrawn_route_ids"] == station.ids and station.approved() == []
    return took


if __name__ == "__main__":
    with serving() as own, serving(PORT=OTHER_PORT, URL=COPIES[1]) as other:
        station = Station(*own, shortcuts, count=50, approved=50)
        assert rename(station) < edit_among_checkers(station, own, other) / 2, "a rename searches"
