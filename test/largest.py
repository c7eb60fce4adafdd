#!/usr/bin/env python3
"""Runs the largest layouts through each call of the built program, and prints the times.

With --full, the stations that have many routes have as many as are allowed.
"""
import sys

sys.dont_write_bytecode = True
from support.api import call, serving
from support.layouts import balloon, comb, ladder, largest_layout, line, long, sidings
from support.stations import Station, copies


def review(project, people, shape, count):
    layout, short, crossing, ends = largest_layout(shape)
    longest = {"name": long("crossing"), **crossing}
    routes = [longest] + [{"name": long(f"r{n}"), **short} for n in range(1, count)]
    station = Station(project, people, layout, routes, timed="add the station")
    (designer, checker), url, ids = people, station.url, station.ids
    if count == 1_000:
        station.add_route({"name": long("one too many"), **short}, expect=409)

    report = station.read(ids[0], timed="read the longest route")
    assert [len(approach["ends"]) for approach in report["approaches"]] == [ends] * 198
    station.approve(ids[0], "x" * 10_000, timed="approve the longest route")
    for id in ids[1:]:
        station.read(id)
        station.approve(id, "x" * 10_000)

    listed = call(checker, "GET", f"{url}/routes", timed="list the routes")["items"]
    assert len(listed[0]["open_approaches"]) == 198 and all(row["is_approved"] for row in listed)
    assert call(checker, "GET", f"{url}/conflicts", timed="list the conflicts")["items"] == []

    for id in ids[1 : count // 10]:
        call(designer, "PUT", station.route(id), {"name": f"r{id}", "revision": 1, **crossing})
    call(checker, "GET", f"{url}/routes", timed="list a page of the longest routes")

    for track in layout["tracks"]:
        station.set_length(track, 1)
    assert station.save(1, "edit every track")["withdrawn_route_ids"] == ids[:1] + ids[max(1, count // 10) :]

    layout["nodes"]["one too many"] = "joint"
    assert station.save(2, expect=422)["error"] == "a layout has at most 2000 nodes"

    # A deleted route makes room for another, and leaves its approval.
    call(designer, "DELETE", station.route(ids[0]), timed="delete the longest route")
    station.add_route(longest)
    assert [row["route_id"] for row in station.approvals(timed="list the approvals")] == ids[::-1]


def review_overlap(project, people, shape, count):
    """The short route has the long one as its overlap, and the two have as many tracks as allowed."""
    layout, short, crossing, ends = largest_layout(shape, crossings=97)
    route = {**short, "overlap": crossing["tracks"]}
    station = Station(project, people, layout, copies(route, count))
    checker, url, ids = station.checker, station.url, station.ids
    report = station.read_copies(timed="read the longest overlap")
    sides = [(approach["is_in_overlap"], len(approach["ends"])) for approach in report["approaches"]]
    assert sides == [(False, ends)] + [(True, ends)] * 194
    assert (report["overlap_m"], report["required_overlap_m"]) == (98_000_000, 1_000_000)

    for id in ids[:20]:
        station.approve(id, "Agreed.", timed=id == ids[0] and "approve the longest overlap")

    listed = call(checker, "GET", f"{url}/routes", timed=f"list {count} overlaps")["items"]
    assert all(row["overlap"] == route["overlap"] and not row["is_overlap_short"] for row in listed)
    assert call(checker, "GET", f"{url}/conflicts", timed=f"compare {count} overlaps")["items"] == []

    station.set_length(route["overlap"][-1], 999)
    assert station.save(1, "edit the end of the overlaps")["withdrawn_route_ids"] == ids[:20]


is_full = "--full" in sys.argv
with serving() as (project, people):
    review(project, people, line, count=1)
    review(project, people, comb, count=1_000 if is_full else 100)
    review(project, people, balloon, count=1)
    review(project, people, ladder, count=1)
    review(project, people, sidings, count=1)
    review_overlap(project, people, ladder, count=1_000 if is_full else 3)
