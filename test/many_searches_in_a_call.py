#!/usr/bin/env python3
"""Times the calls that make many searches of a largest layout: a list of routes, the conflicts, an
edit, and many readings of one report.

With --full, it tries every shape, with as many routes as are allowed.
"""
import sys, time
from concurrent.futures import ThreadPoolExecutor

sys.dont_write_bytecode = True
from support.api import call, send, serving
from support.layouts import balloon, comb, ladder, largest_layout, line, shortcuts, sidings
from support.stations import Station, add_largest, copies


def list_longest(project, people, shape, count):
    """The list and the conflicts both search once from each route, so they should take alike."""
    layout, _, crossing, _ = largest_layout(shape)
    station = Station(project, people, layout, copies(crossing, count))
    began = time.monotonic()
    call(station.checker, "GET", f"{station.url}/conflicts", timed=f"compare {count} in a {shape.__name__}")
    allowed = 2 + 10 * (time.monotonic() - began)

    began = time.monotonic()
    listed = call(station.checker, "GET", f"{station.url}/routes", timed=f"list {count} in a {shape.__name__}")
    assert time.monotonic() - began < allowed, "the list takes far longer than its searches"
    assert [len(row["open_approaches"]) for row in listed["items"]] == [198] * count


def review_most(project, people, shape, count):
    """Approves and compares this many routes, and then edits the layout under them."""
    station = add_largest(project, people, shape, count, approved=count)
    url = f"{station.url}/conflicts"
    compared = call(station.checker, "GET", url, timed=f"compare {count} short in a {shape.__name__}")
    assert compared == {"items": [], "broken_route_ids": []}

    station.set_length(station.last_searched, 999)
    assert station.save(1, f"withdraw {count} in a {shape.__name__}")["withdrawn_route_ids"] == station.ids


def read_together(project, people, shape, count):
    layout, _, crossing, _ = largest_layout(shape)
    station = Station(project, people, layout, copies(crossing, 1))
    url = station.route(station.ids[0])
    report = send(station.checker, "GET", url, timed=f"read the longest route in a {shape.__name__}")
    with ThreadPoolExecutor(count) as readers:
        assert all(readers.map(lambda _: send(station.checker, "GET", url) == report, range(2 * count)))


is_full = "--full" in sys.argv
with serving() as (project, people):
    for shape in [line, comb, ladder, balloon, sidings] if is_full else [ladder, balloon]:
        review_most(project, people, shape, count=1_000 if is_full else 20)
        read_together(project, people, shape, count=16 if is_full or shape is ladder else 2)
        list_longest(project, people, shape, count=100)

    # These few routes take about as long to search as 1,000 do in any other shape.
    review_most(project, people, shortcuts, count=50)
