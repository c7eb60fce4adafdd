"""Enters a station and its routes, and makes its designer's and its checker's calls."""
import time
from concurrent.futures import ThreadPoolExecutor

from .api import all_items, call
from .layouts import largest_layout


class Station:
    """`people` are its designer and its checker. A call that takes a `server` goes to that copy of the
    server, if it's given one."""

    def __init__(self, project, people, layout, routes, timed=None):
        self.project, (self.designer, self.checker), self.layout = project, people, layout
        added = call(self.designer, "POST", f"{project}/stations", {"name": "Aston", "layout": layout}, timed=timed)
        self.url = f"{project}/stations/{added['id']}"
        self.ids = [self.add_route(route)["id"] for route in routes]
        self.fingerprints = {}

    def route(self, id):
        return f"{self.url}/routes/{id}"

    def add_route(self, route, expect=201):
        return call(self.designer, "POST", f"{self.url}/routes", route, expect)

    def set_length(self, track, length_m):
        """This only changes the layout that `save` will send."""
        self.layout["tracks"][track]["length_m"] = length_m

    def save(self, revision, timed=None, expect=200, name="Aston"):
        body = {"name": name, "revision": revision, "layout": self.layout}
        return call(self.designer, "PUT", self.url, body, expect, timed)

    def read(self, id, timed=None):
        """Returns the route's report, whose fingerprint is then the one that's approved."""
        report = call(self.checker, "GET", self.route(id), timed=timed)["report"]
        self.fingerprints[id] = report["fingerprint"]
        return report

    def read_copies(self, timed=None):
        """Reads one report for all of the routes, which have to be copies."""
        report = self.read(self.ids[0], timed)
        self.fingerprints = dict.fromkeys(self.ids, report["fingerprint"])
        self.last_searched = report["searched"][-1]["track"]
        return report

    def approve(self, id, waiver=None, server="", expect=201, timed=None):
        decision = {"fingerprint": self.fingerprints[id]} | ({"waiver": waiver} if waiver else {})
        return call(self.checker, "POST", f"{server}{self.route(id)}/approval", decision, expect, timed)

    def approve_many(self, ids, timed=None):
        entries = [{"route_id": id, "fingerprint": self.fingerprints[id]} for id in ids]
        return call(self.checker, "POST", f"{self.url}/approvals", {"routes": entries}, timed=timed)

    def revoke(self, id, server="", expect=204):
        return call(self.checker, "DELETE", f"{server}{self.route(id)}/approval", expect=expect)

    def approvals(self, timed=None):
        return all_items(self.checker, f"{self.url}/approvals", timed)

    def approved(self):
        """Returns the ids of the routes whose approvals stand. This takes no search."""
        return sorted(row["route_id"] for row in self.approvals() if row["withdrawn_at"] is None)


def copies(route, count):
    return [{"name": f"r{n}", **route} for n in range(count)]


def add_largest(project, people, shape, count, approved):
    """Adds a shape's largest layout with copies of its short route, which need a waiver."""
    layout, short, _, _ = largest_layout(shape)
    station = Station(project, people, layout, copies(short, count))
    station.read_copies()
    with ThreadPoolExecutor(4) as checkers:
        list(checkers.map(lambda id: station.approve(id, "Agreed."), station.ids[:approved]))
    return station


def add_smallest(project, people):
    """Adds a plain line with one route, which has been read and needs no waiver."""
    nodes = {"West": "boundary", "A": "main_signal", "B": "main_signal", "East": "boundary"}
    legs = [("West.end", "A.approach"), ("A.beyond", "B.approach"), ("B.beyond", "East.end")]
    tracks = {f"T{n}": {"from": one, "to": other, "length_m": 500} for n, (one, other) in enumerate(legs)}
    route = {"name": "A to B", "start": "A", "tracks": ["T1"], "speed_kmh": 100}
    station = Station(project, people, {"nodes": nodes, "tracks": tracks}, [route])
    station.read(station.ids[0])
    return station


def time_rename(station):
    """Renames a station whose routes are all approved, and returns how long that took."""
    began = time.monotonic()
    edited = station.save(1, f"rename a station with {len(station.ids)} approved routes", name="Renamed")
    took = time.monotonic() - began
    assert edited == {"revision": 2, "withdrawn_route_ids": []}
    assert call(station.checker, "GET", station.url)["name"] == "Renamed" and station.approved() == station.ids
    return took
