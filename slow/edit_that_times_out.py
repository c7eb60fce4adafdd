#!/usr/bin/env python3
"""Edits the contrived layout under 600 approved routes, which runs out of time, and takes the way out.

It takes about two minutes, and needs what the scripts in test/ are given: PROGRAM, PORT, URL and an
empty database in DATABASE_URL.
"""
import os, sys, time
from concurrent.futures import ThreadPoolExecutor

sys.dont_write_bytecode = True
sys.path.insert(0, os.path.join(os.path.dirname(__file__), "..", "test"))
from support.api import call, serving
from support.layouts import shortcuts
from support.stations import add_largest, time_rename

with serving() as (project, people):
    station = add_largest(project, people, shortcuts, count=600, approved=600)
    assert time_rename(station) < 10

    # A real edit runs out of time and saves nothing. A call that waits for it gets its usual answer.
    station.set_length(station.last_searched, 999)
    with ThreadPoolExecutor(1) as designer:
        editing = designer.submit(station.save, 2, "edit it", expect=503)
        time.sleep(1)
        station.revoke(station.ids[-1])
        editing.result()
    assert call(station.checker, "GET", station.url)["revision"] == 2
    assert station.approved() == station.ids[:-1]

    # This is README.md's way out.
    for id in station.ids[100:-1]:
        station.revoke(id)
    assert station.save(2, "edit it with 100")["withdrawn_route_ids"] == station.ids[:100]
