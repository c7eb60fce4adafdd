#!/usr/bin/env python3
"""Approves 50 routes in one call to the built program, in the largest layouts, and prints the times."""
import random, sys, time
from concurrent.futures import ThreadPoolExecutor

sys.dont_write_bytecode = True
from support.api import serving
from support.layouts import balloon, comb, ladder, largest_layout, line, shortcuts, sidings
from support.stations import Station, copies

MOST = 50


def stub(plan, stem):
    """This leaves the layout small."""
    plan.join(stem, plan.node("boundary") + ".end")


def trap_the_end(layout):
    """Turns the boundary that ends the stem into a switch that diverts."""
    last = list(layout["nodes"])[-1]
    layout["nodes"][last] = "powered_switch"
    list(layout["tracks"].values())[-1]["to"] = last + ".left"
    layout["tracks"]["loop"] = {"from": last + ".toe", "to": last + ".right", "length_m": 1}


def add_copies(project, people, layout, route):
    station = Station(project, people, layout, copies(route, MOST))
    station.read_copies()
    return station


def saved(station, ids):
    """Returns the station's approvals, in the order of these routes."""
    listed = sorted(station.approvals(), key=lambda row: ids.index(row["route_id"]))
    return [{"route_id": row["route_id"], "approval_id": row["id"]} for row in listed]


def skipped(ids, code):
    return [{"route_id": id, "code": code} for id in ids]


def approve_longest(project, people, shape, is_protected):
    layout, _, crossing, _ = largest_layout(shape)
    if is_protected:
        trap_the_end(layout)
    station = add_copies(project, people, layout, crossing)
    reply = station.approve_many(station.ids, timed=f"send {MOST} in a {shape.__name__}")
    assert reply["approved"] == saved(station, station.ids)
    assert len(reply["approved"]) == (MOST if is_protected else 0)
    assert reply["skipped"] == ([] if is_protected else skipped(station.ids, "needs_waiver"))


def approve_together(project, people, count):
    """Several calls send the same routes at once, each in an order of its own."""
    layout, _, crossing, _ = largest_layout(stub, crossings=2)
    trap_the_end(layout)
    station = add_copies(project, people, layout, crossing)
    orders = [random.Random(seed).sample(station.ids, MOST) for seed in range(count)]
    began = time.monotonic()
    with ThreadPoolExecutor(count) as callers:
        replies = list(callers.map(lambda order: station.approve_many(order, f"one of {count} at once"), orders))
    assert time.monotonic() - began < count, "each deadlock takes Postgres a second to notice"
    assert sorted(len(reply["approved"]) for reply in replies) == [0] * (count - 1) + [MOST]
    for order, reply in zip(orders, replies):
        if reply["approved"]:
            assert reply == {"approved": saved(station, order), "skipped": []}
        else:
            assert reply["skipped"] == skipped(order, "approved")


with serving() as (project, people):
    approve_together(project, people, count=8)
    for shape in line, comb, ladder:
        approve_longest(project, people, shape, is_protected=True)
    for shape in balloon, sidings, shortcuts:
        approve_longest(project, people, shape, is_protected=False)
