#!/usr/bin/env python3
"""Runs the largest layouts through each call of the built program, and prints the times.

With --full, the stations that have many routes have as many as are allowed.
"""
import sys

sys.dont_write_bytecode = True
from support.api import all_items, call, serving
from support.layouts import balloon, comb, ladder, largest_layout, line, long, sidings
from support.stations import add_station


def review(project, designer, checker, shape, count):
    layout, short, crossing, ends = largest_layout(shape)
    entered = {"name": "Largest", "layout": layout}
    added = call(designer, "POST", f"{project}/stations", entered, timed="add the station")
    station = f"{project}/stations/{added['id']}"

    def add_route(name, route, expect=201):
        body = {"name": long(name), "speed_kmh": 1_000, **route}
        return call(designer, "POST", f"{station}/routes", body, expect).get("id")

    def approve(route_id, timed=None):
        url = f"{station}/routes/{route_id}"
        report = call(checker, "GET", url, timed=timed and "read " + timed)["report"]
        decision = {"fingerprint": report["fingerprint"], "waiver": "x" * 10_000}
        call(checker, "POST", url + "/approval", decision, timed=timed and "approve " + timed)
        return report

    ids = [add_route("crossing", crossing)] + [add_route(f"r{n}", short) for n in range(1, count)]
    if count == 1_000:
        add_route("one too many", short, expect=409)

    report = approve(ids[0], timed="the longest route")
    assert [len(approach["ends"]) for approach in report["approaches"]] == [ends] * 198
    for route_id in ids[1:]:
        approve(route_id)

    listed = call(checker, "GET", f"{station}/routes", timed="list the routes")["items"]
    assert len(listed[0]["open_approaches"]) == 198 and all(row["is_approved"] for row in listed)
    assert call(checker, "GET", f"{station}/conflicts", timed="list the conflicts")["items"] == []

    for route_id in ids[1 : count // 10]:
        body = {"name": f"r{route_id}", "revision": 1, "speed_kmh": 1_000, **crossing}
        call(designer, "PUT", f"{station}/routes/{route_id}", body)
    call(checker, "GET", f"{station}/routes", timed="list a page of the longest routes")

    for track in layout["tracks"].values():
        track["length_m"] = 1
    edited = call(designer, "PUT", station, {**entered, "revision": 1}, timed="edit every track")
    assert edited["withdrawn_route_ids"] == ids[:1] + ids[max(1, count // 10) :]

    layout["nodes"]["one too many"] = "joint"
    refused = call(designer, "PUT", station, {**entered, "revision": 2}, expect=422)
    assert refused["error"] == "a layout has at most 2000 nodes"

    # A deleted route makes room for another, and leaves its approval.
    call(designer, "DELETE", f"{station}/routes/{ids[0]}", timed="delete the longest route")
    add_route("crossing", crossing)
    approvals = all_items(checker, f"{station}/approvals", timed="list the approvals")
    assert [approval["route_id"] for approval in approvals] == ids[::-1]


def review_overlap(project, designer, checker, shape, count):
    """The short route has the long one as its overlap, and the two have as many tracks as allowed."""
    layout, short, crossing, ends = largest_layout(shape, crossings=97)
    route = {**short, "overlap": crossing["tracks"]}
    station, ids = add_station(project, designer, layout, route, count)
    report = call(checker, "GET", f"{station}/routes/{ids[0]}", timed="read the longest overlap")["report"]
    sides = [(approach["is_in_overlap"], len(approach["ends"])) for approach in report["approaches"]]
    assert sides == [(False, ends)] + [(True, ends)] * 194
    assert (report["overlap_m"], report["required_overlap_m"]) == (98_000_000, 1_000_000)

    decision = {"fingerprint": report["fingerprint"], "waiver": "Agreed."}
    for route_id in ids[:20]:
        timed = route_id == ids[0] and "approve the longest overlap"
        call(checker, "POST", f"{station}/routes/{route_id}/approval", decision, timed=timed)

    listed = call(checker, "GET", f"{station}/routes", timed=f"list {count} overlaps")["items"]
    assert all(row["overlap"] == route["overlap"] and not row["is_overlap_short"] for row in listed)
    assert call(checker, "GET", f"{station}/conflicts", timed=f"compare {count} overlaps")["items"] == []

    layout["tracks"][route["overlap"][-1]]["length_m"] = 999
    body = {"name": "Largest", "revision": 1, "layout": layout}
    edited = call(designer, "PUT", station, body, timed="edit the end of the overlaps")
    assert edited["withdrawn_route_ids"] == ids[:20]


is_full = "--full" in sys.argv
with serving() as (project, people):
    review(project, *people, line, count=1)
    review(project, *people, comb, count=1_000 if is_full else 100)
    review(project, *people, balloon, count=1)
    review(project, *people, ladder, count=1)
    review(project, *people, sidings, count=1)
    review_overlap(project, *people, ladder, count=1_000 if is_full else 3)
