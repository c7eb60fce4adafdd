#!/usr/bin/env python3
"""Times the calls that make many searches of a largest layout: a list of routes, the conflicts, an
edit, and many readings of one report.

With --full, it tries every shape, with as many routes as are allowed.
"""
import sys, time
from concurrent.futures import ThreadPoolExecutor

sys.dont_write_bytecode = True
from support.api import call, send, serving
from support.layouts import balloon, comb, ladder, largest_layout, line, shortcuts, sidings
from support.stations import add_station


def list_longest(project, designer, checker, shape, count):
    """The list and the conflicts both search once from each route, so they should take alike."""
    layout, _, crossing, _ = largest_layout(shape)
    station, _ = add_station(project, designer, layout, crossing, count)
    began = time.monotonic()
    call(checker, "GET", f"{station}/conflicts", timed=f"compare {count} in a {shape.__name__}")
    allowed = 2 + 10 * (time.monotonic() - began)

    began = time.monotonic()
    listed = call(checker, "GET", f"{station}/routes", timed=f"list {count} in a {shape.__name__}")
    assert time.monotonic() - began < allowed, "the list takes far longer than its searches"
    assert [len(row["open_approaches"]) for row in listed["items"]] == [198] * count


def review_most(project, designer, checker, shape, count):
    """Compares and approves this many routes, and then edits the layout under them."""
    layout, short, _, _ = largest_layout(shape)
    station, ids = add_station(project, designer, layout, short, count)
    url = f"{station}/conflicts"
    compared = call(checker, "GET", url, timed=f"compare {count} short in a {shape.__name__}")
    assert compared == {"items": [], "broken_route_ids": []}

    report = call(checker, "GET", f"{station}/routes/{ids[0]}")["report"]
    for route_id in ids:
        decision = {"fingerprint": report["fingerprint"], "waiver": "Agreed."}
        call(checker, "POST", f"{station}/routes/{route_id}/approval", decision)

    layout["tracks"][report["searched"][-1]["track"]]["length_m"] = 999
    body = {"name": "Largest", "revision": 1, "layout": layout}
    edited = call(designer, "PUT", station, body, timed=f"withdraw {count} in a {shape.__name__}")
    assert edited["withdrawn_route_ids"] == ids


def read_together(project, designer, checker, shape, count):
    layout, _, crossing, _ = largest_layout(shape)
    station, [route_id] = add_station(project, designer, layout, crossing, 1)
    url = f"{station}/routes/{route_id}"
    report = send(checker, "GET", url, timed=f"read the longest route in a {shape.__name__}")
    with ThreadPoolExecutor(count) as readers:
        assert all(readers.map(lambda _: send(checker, "GET", url) == report, range(2 * count)))


is_full = "--full" in sys.argv
with serving() as (project, people):
    for shape in [line, comb, ladder, balloon, sidings] if is_full else [ladder, balloon]:
        review_most(project, *people, shape, count=1_000 if is_full else 20)
        read_together(project, *people, shape, count=16 if is_full or shape is ladder else 2)
        list_longest(project, *people, shape, count=100)

    # These few routes take about as long to search as 1,000 do in any other shape.
    review_most(project, *people, shortcuts, count=50)
