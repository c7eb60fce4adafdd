#!/usr/bin/env python3
"""Edits a long double track while checkers work, on a database that's 3 ms away, and prints the times."""
import itertools, os, socket, sys, threading, time, urllib.parse
from concurrent.futures import ThreadPoolExecutor
from contextlib import contextmanager, suppress

sys.dont_write_bytecode = True
from support.api import add_project, all_items, call, serving
from support.stations import Station

BLOCKS, APPROVED = 490, 425
RULES = {"protecting_kinds": ["powered_switch", "main_signal"], "overlap_lengths": []}
RULES |= {"min_signal_distance_m": 50, "max_signal_speed_kmh": 160}

is_far = threading.Event()


def relay(source, sink, delay):
    sink.setsockopt(socket.IPPROTO_TCP, socket.TCP_NODELAY, 1)
    with suppress(OSError):
        while received := source.recv(1 << 20):
            if is_far.is_set():
                time.sleep(delay)
            sink.sendall(received)
        sink.shutdown(socket.SHUT_WR)


def distant_database():
    """Returns an address of the database that adds 3 ms to each round trip while `is_far` is set."""
    url = urllib.parse.urlsplit(os.environ["DATABASE_URL"])
    listener = socket.create_server(("127.0.0.1", 0))

    def accept():
        while True:
            server, database = listener.accept()[0], socket.create_connection((url.hostname, url.port))
            for way in (server, database, 0.003), (database, server, 0):
                threading.Thread(target=relay, args=way, daemon=True).start()

    threading.Thread(target=accept, daemon=True).start()
    return url._replace(netloc=f"{url.netloc.rpartition('@')[0]}@127.0.0.1:{listener.getsockname()[1]}").geturl()


def double_track(blocks):
    nodes, tracks = {}, {}

    def join(name, one, other, length_m):
        tracks[name] = {"from": one, "to": other, "length_m": length_m}

    for line in "UD":
        nodes[f"{line}West"] = nodes[f"{line}East"] = "boundary"
        join(f"{line}0", f"{line}West.end", f"{line}1.approach", 500)
    for n in range(1, blocks + 1):
        onward = "East.end" if n == blocks else f"{n + 1}.approach"
        nodes[f"U{n}"] = nodes[f"D{n}"] = "main_signal"
        nodes[f"UW{n}"] = nodes[f"DW{n}"] = "powered_switch"
        join(f"Ua{n}", f"U{n}.beyond", f"UW{n}.toe", 100)
        join(f"Ub{n}", f"UW{n}.left", f"U{onward}", 900)
        join(f"Da{n}", f"D{n}.beyond", f"DW{n}.left", 150)
        join(f"Db{n}", f"DW{n}.toe", f"D{onward}", 850)
        join(f"X{n}", f"UW{n}.right", f"DW{n}.right", 60)
    return {"nodes": nodes, "tracks": tracks}


def add_double_track(blocks=BLOCKS, approved=APPROVED):
    """Adds it in a project of its own. Each block has two routes, which the checker has read."""
    routes = [
        {"name": f"{line}{n}", "start": f"{line}{n}", "tracks": [f"{line}a{n}", f"{line}b{n}"], "speed_kmh": 100}
        for n in range(1, blocks + 1)
        for line in "UD"
    ]
    station = Station(*add_project(RULES), double_track(blocks), routes)
    with ThreadPoolExecutor(4) as readers:
        list(readers.map(station.read, station.ids))
    ids = routes_in(station, 1, approved)
    for at in range(0, len(ids), 50):
        assert station.approve_many(ids[at : at + 50])["skipped"] == []
    return station


def routes_in(station, first, last):
    """Returns the ids of these blocks' routes, with each block's up line first."""
    return station.ids[2 * (first - 1) : 2 * last]


def listed_as_approved(station):
    return [row["id"] for row in all_items(station.checker, f"{station.url}/routes") if row["is_approved"]]


def lengthen(station, crossover, timed):
    """Returns the ids of the routes that this withdraws."""
    station.set_length(crossover, 61)
    edited = station.save(1, timed)
    assert edited["revision"] == 2
    return edited["withdrawn_route_ids"]


@contextmanager
def meanwhile(step, pause):
    """Moves the database away, and calls `step` with a count, between pauses, until the block ends."""
    is_over = threading.Event()

    def work():
        time.sleep(0.02)  # so that the block's first call is under way
        for count in itertools.count():
            step(count)
            if is_over.wait(pause):
                return

    is_far.set()
    with ThreadPoolExecutor(1) as checker:
        working = checker.submit(work)
        try:
            yield
        finally:
            is_over.set()
        working.result()
    is_far.clear()


def edit_while_approving():
    station, given = add_double_track(), []
    later = routes_in(station, APPROVED + 1, BLOCKS)
    with meanwhile(lambda count: given.append(station.approve(later[count])), pause=2):
        assert lengthen(station, "X1", "edit while its checker approves") == routes_in(station, 1, 1)
    assert given and listed_as_approved(station) == routes_in(station, 2, APPROVED) + later[: len(given)]


def edit_while_approving_what_it_touches():
    station, replies = add_double_track(), []
    touched, _ = routes_in(station, BLOCKS, BLOCKS)
    with meanwhile(lambda _: replies.append(station.approve(touched, expect=(201, 409))), pause=600):
        withdrawn = lengthen(station, f"X{BLOCKS}", "edit while its checker approves what it touches")
    assert (replies[0].get("code"), withdrawn) in [(None, [touched]), ("stale", [])]
    assert listed_as_approved(station) == routes_in(station, 1, APPROVED)


def edit_while_another_project_works():
    station, other = add_double_track(), add_double_track(blocks=1, approved=0)
    with meanwhile(lambda count: (other.revoke if count % 2 else other.approve)(other.ids[0]), pause=0.2):
        assert lengthen(station, "X1", "edit while another project works") == routes_in(station, 1, 1)
        assert listed_as_approved(station) == routes_in(station, 2, APPROVED)
        raised = {**RULES, "min_signal_distance_m": 60, "revision": 2}
        call(station.designer, "PUT", f"{station.project}/rules", raised, 200, "change the rules")
    assert listed_as_approved(station) == []


with serving(DATABASE_URL=distant_database()):
    edit_while_approving()
    edit_while_approving_what_it_touches()
    edit_while_another_project_works()
