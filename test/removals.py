#!/usr/bin/env python3
"""Removes people from a project while a slow edit is under way."""
import sys, time
from concurrent.futures import ThreadPoolExecutor

sys.dont_write_bytecode = True
from largest import ADMIN, add_member, add_project, call, serving, shortcuts
from slow_edits import Station, add_a_to_b

RULES = {"protecting_kinds": ["powered_switch", "buffer_stop"], "overlap_lengths": []}
RULES |= {"min_signal_distance_m": 0, "max_signal_speed_kmh": 1}


def slow_station():
    project, people = add_project(RULES)
    return project, Station(project, people, shortcuts, count=50, approved=50)


def remove(project, at):
    """Removes one of the project's members, who are in the order that they joined."""
    account = call(ADMIN, "GET", f"{project}/members")["items"][at]["account_id"]
    call(ADMIN, "DELETE", f"{project}/members/{account}", expect=204, timed="remove a member")


def remove_its_designer(is_touching):
    project, station = slow_station()
    behind_the_start = next(iter(station.layout["tracks"].values()))
    (station.last_searched if is_touching else behind_the_start)["length_m"] = 999
    read = lambda: (call(station.checker, "GET", station.url)["revision"], station.approved())
    with ThreadPoolExecutor(1) as designer:
        editing = designer.submit(station.save, "Edited", 1, "edit as its designer is removed", 404)
        time.sleep(0.5)
        remove(project, 0)
        assert read() == (1, station.ids)
        editing.result()
    assert read() == (1, station.ids)


def remove_others():
    (project, station), (elsewhere, _) = slow_station(), add_project(RULES)
    route, second = add_a_to_b(project, station.designer), add_member(project, "designer")
    station.last_searched["length_m"] = 999
    with ThreadPoolExecutor(2) as designers:
        editing = designers.submit(station.save, "Edited", 1, "edit as others are removed")
        time.sleep(0.5)
        deleting = designers.submit(call, second, "DELETE", route, expect=(204, 404))
        time.sleep(0.2)
        remove(project, 2)
        seen = call(station.checker, "GET", route, expect=(200, 404))
        remove(elsewhere, 0)
        assert not editing.done(), "a removal waited for the edit"
        assert editing.result()["withdrawn_route_ids"] == station.ids

    # On a busy machine, the deletion may have had its turn before the edit did.
    is_deleted = deleting.result() is None
    assert ("id" not in seen) == is_deleted
    call(station.checker, "GET", route, expect=404 if is_deleted else 200)


with serving():
    remove_its_designer(is_touching=True)
    remove_its_designer(is_touching=False)
    remove_others()
