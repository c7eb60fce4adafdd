"""Enters stations and their routes."""
import os, time
from concurrent.futures import ThreadPoolExecutor

from .api import all_items, call, second_copy
from .layouts import largest_layout

COPIES = [os.environ["URL"], second_copy()["URL"]]


def add_station(project, designer, layout, route, count):
    """Returns the path of a station that has this many copies of the route, and their ids."""
    added = call(designer, "POST", f"{project}/stations", {"name": "Largest", "layout": layout})
    station = f"{project}/stations/{added['id']}"
    bodies = [{"name": f"r{n}", "speed_kmh": 1_000, **route} for n in range(count)]
    return station, [call(designer, "POST", f"{station}/routes", body)["id"] for body in bodies]


class Station:
    """The largest layout of a shape, with copies of its short route."""

    def __init__(self, project, people, shape, count, approved):
        self.designer, self.checker = people
        self.layout, short, _, _ = largest_layout(shape)
        self.url, self.ids = add_station(project, self.designer, self.layout, short, count)
        report = call(self.checker, "GET", f"{self.url}/routes/{self.ids[0]}")["report"]
        self.decision = {"fingerprint": report["fingerprint"], "waiver": "Agreed."}
        self.last_searched = self.layout["tracks"][report["searched"][-1]["track"]]
        with ThreadPoolExecutor(4) as checkers:
            list(checkers.map(self.approve, self.ids[:approved]))

    def approve(self, id, copy=COPIES[0], expect=201):
        return call(self.checker, "POST", f"{copy}{self.url}/routes/{id}/approval", self.decision, expect)

    def revoke(self, id, copy=COPIES[0], expect=204):
        call(self.checker, "DELETE", f"{copy}{self.url}/routes/{id}/approval", expect=expect)

    def save(self, name, revision, timed, expect=200):
        body = {"name": name, "revision": revision, "layout": self.layout}
        return call(self.designer, "PUT", self.url, body, expect, timed)

    def approved(self):
        rows = all_items(self.checker, f"{self.url}/approvals")
        return sorted(row["route_id"] for row in rows if row["withdrawn_at"] is None)


def add_a_to_b(project, designer):
    """Returns the path of a route that needs no waiver, in a small station of its own."""
    nodes = {"West": "boundary", "A": "main_signal", "B": "main_signal", "East": "boundary"}
    legs = [("West.end", "A.approach"), ("A.beyond", "B.approach"), ("B.beyond", "East.end")]
    tracks = {f"T{n}": {"from": one, "to": other, "length_m": 500} for n, (one, other) in enumerate(legs)}
    added = call(designer, "POST", f"{project}/stations", {"name": "Small", "layout": {"nodes": nodes, "tracks": tracks}})
    routes = f"{project}/stations/{added['id']}/routes"
    body = {"name": "A to B", "start": "A", "tracks": ["T1"], "speed_kmh": 100}
    return f"{routes}/{call(designer, 'POST', routes, body)['id']}"


def rename(station):
    """Returns how long it took."""
    began = time.monotonic()
    edited = station.save("Renamed", 1, f"rename a station with {len(station.ids)} approved routes")
    took = time.monotonic() - began
    assert edited == {"revision": 2, "withdrawn_route_ids": []}
    assert call(station.checker, "GET", station.url)["name"] == "Renamed" and station.approved() == station.ids
    return took
