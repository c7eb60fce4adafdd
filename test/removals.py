#!/usr/bin/env python3
"""Removes people from a project while a slow edit is under way."""
import sys, time
from concurrent.futures import ThreadPoolExecutor

sys.dont_write_bytecode = True
from support.api import ADMIN, add_member, call, serving
from support.layouts import largest_layout, shortcuts
from support.stations import add_largest, add_smallest


def remove_newest(project):
    account = call(ADMIN, "GET", f"{project}/members")["items"][-1]["account_id"]
    call(ADMIN, "DELETE", f"{project}/members/{account}", expect=204, timed="remove a member")


def remove_its_designer(project, station, track):
    designer, layout = add_member(project, "designer"), largest_layout(shortcuts)[0]
    layout["tracks"][track]["length_m"] = 999
    body = {"name": "Edited", "revision": 1, "layout": layout}
    read = lambda: (call(station.checker, "GET", station.url)["revision"], station.approved())
    with ThreadPoolExecutor(1) as designers:
        editing = designers.submit(call, designer, "PUT", station.url, body, 404, "edit as its designer is removed")
        time.sleep(0.5)
        remove_newest(project)
        assert read() == (1, station.ids)
        editing.result()
    assert read() == (1, station.ids)


def remove_others(project, station):
    small = add_smallest(project, (station.designer, station.checker))
    route, second = small.route(small.ids[0]), add_member(project, "designer")
    elsewhere = f"/projects/{call(ADMIN, 'POST', '/projects', {'name': 'Elsewhere'})['id']}"
    add_member(elsewhere, "designer")
    station.set_length(station.last_searched, 999)
    with ThreadPoolExecutor(2) as designers:
        editing = designers.submit(station.save, 1, "edit as others are removed")
        time.sleep(0.5)
        deleting = designers.submit(call, second, "DELETE", route, expect=(204, 404))
        time.sleep(0.2)
        remove_newest(project)
        seen = call(station.checker, "GET", route, expect=(200, 404))
        remove_newest(elsewhere)
        assert not editing.done(), "a removal waited for the edit"
        assert editing.result()["withdrawn_route_ids"] == station.ids

    # On a busy machine, the deletion may have had its turn before the edit did.
    is_deleted = deleting.result() is None
    assert ("id" not in seen) == is_deleted
    call(station.checker, "GET", route, expect=404 if is_deleted else 200)


# The first two edits leave the station as it was, so one does for all three.
with serving() as (project, people):
    station = add_largest(project, people, shortcuts, count=50, approved=50)
    behind_the_start = next(iter(station.layout["tracks"]))
    remove_its_designer(project, station, station.last_searched)
    remove_its_designer(project, station, behind_the_start)
    remove_others(project, station)
