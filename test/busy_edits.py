#!/usr/bin/env python3
"""Edits a long double track while checkers work, on a database that's 3 ms away, and prints the times."""
import itertools, os, socket, sys, threading, time, urllib.parse
from concurrent.futures import ThreadPoolExecutor
from contextlib import contextmanager, suppress

sys.dont_write_bytecode = True
from support.api import add_project, all_items, call, serving

BLOCKS, APPROVED = 490, 425
RULES = {"protecting_kinds": ["powered_switch", "main_signal"], "overlap_lengths": []}
RULES |= {"min_signal_distance_m": 50, "max_signal_speed_kmh": 160}

is_far = threading.Event()


def relay(source, sink, delay):
    sink.setsockopt(socket.IPPROTO_TCP, socket.TCP_NODELAY, 1)
    with suppress(OSError):
        while received := source.recv(1 << 20):
            if is_far.is_set():
                time.sleep(delay)
            sink.sendall(received)
        sink.shutdown(socket.SHUT_WR)


def distant_database():
    """Returns an address of the database that adds 3 ms to each round trip while `is_far` is set."""
    url = urllib.parse.urlsplit(os.environ["DATABASE_URL"])
    listener = socket.create_server(("127.0.0.1", 0))

    def accept():
        while True:
            server, database = listener.accept()[0], socket.create_connection((url.hostname, url.port))
            for way in (server, database, 0.003), (database, server, 0):
                threading.Thread(target=relay, args=way, daemon=True).start()

    threading.Thread(target=accept, daemon=True).start()
    return url._replace(netloc=f"{url.netloc.rpartition('@')[0]}@127.0.0.1:{listener.getsockname()[1]}").geturl()


def double_track(blocks):
    nodes, tracks = {}, {}

    def join(name, one, other, length_m):
        tracks[name] = {"from": one, "to": other, "length_m": length_m}

    for line in "UD":
        nodes[f"{line}West"] = nodes[f"{line}East"] = "boundary"
        join(f"{line}0", f"{line}West.end", f"{line}1.approach", 500)
    for n in range(1, blocks + 1):
        onward = "East.end" if n == blocks else f"{n + 1}.approach"
        nodes[f"U{n}"] = nodes[f"D{n}"] = "main_signal"
        nodes[f"UW{n}"] = nodes[f"DW{n}"] = "powered_switch"
        join(f"Ua{n}", f"U{n}.beyond", f"UW{n}.toe", 100)
        join(f"Ub{n}", f"UW{n}.left", f"U{onward}", 900)
        join(f"Da{n}", f"D{n}.beyond", f"DW{n}.left", 150)
        join(f"Db{n}", f"DW{n}.toe", f"D{onward}", 850)
        join(f"X{n}", f"UW{n}.right", f"DW{n}.right", 60)
    return {"nodes": nodes, "tracks": tracks}


def routes_of(blocks):
    return [f"{line}{n}" for n in blocks for line in "UD"]


class Station:
    """A double track in a project of its own. Its checker has read every route."""

    def __init__(self, blocks=BLOCKS, approved=APPROVED):
        self.project, (self.designer, self.checker) = add_project(RULES)
        self.entered = {"name": "Double track", "layout": double_track(blocks)}
        added = call(self.designer, "POST", f"{self.project}/stations", self.entered)
        self.url = f"{self.project}/stations/{added['id']}"
        names = routes_of(range(1, blocks + 1))
        self.ids = {name: self.add_route(name) for name in names}
        with ThreadPoolExecutor(4) as readers:
            self.seen = dict(zip(names, readers.map(self.read, names)))
        for at in range(0, 2 * approved, 50):
            entries = [{"route_id": self.ids[name], **self.seen[name]} for name in names[: 2 * approved][at : at + 50]]
            assert call(self.checker, "POST", f"{self.url}/approvals", {"routes": entries})["skipped"] == []

    def add_route(self, name):
        tracks = [f"{name[0]}{part}{name[1:]}" for part in "ab"]
        body = {"name": name, "start": name, "tracks": tracks, "speed_kmh": 100}
        return call(self.designer, "POST", f"{self.url}/routes", body)["id"]

    def route(self, name):
        return f"{self.url}/routes/{self.ids[name]}"

    def read(self, name):
        return {"fingerprint": call(self.checker, "GET", self.route(name))["report"]["fingerprint"]}

    def approve(self, name, expect=201):
        return call(self.checker, "POST", f"{self.route(name)}/approval", self.seen[name], expect)

    def revoke(self, name):
        call(self.checker, "DELETE", f"{self.route(name)}/approval", expect=204)

    def approved(self):
        return [row["name"] for row in all_items(self.checker, f"{self.url}/routes") if row["is_approved"]]

    def lengthen(self, track, timed):
        """Returns the names of the routes that this withdraws."""
        self.entered["layout"]["tracks"][track]["length_m"] += 1
        edited = call(self.designer, "PUT", self.url, {**self.entered, "revision": 1}, 200, timed)
        assert edited["revision"] == 2
        return [name for name, id in self.ids.items() if id in edited["withdrawn_route_ids"]]


@contextmanager
def meanwhile(step, pause):
    """Moves the database away, and calls `step` with a count, between pauses, until the block ends."""
    is_over = threading.Event()

    def work():
        time.sleep(0.02)  # so that the block's first call is under way
        for count in itertools.count():
            step(count)
            if is_over.wait(pause):
                return

    is_far.set()
    with ThreadPoolExecutor(1) as checker:
        working = checker.submit(work)
        try:
            yield
        finally:
            is_over.set()
        working.result()
    is_far.clear()


def edit_while_approving():
    station, later, given = Station(), routes_of(range(APPROVED + 1, BLOCKS + 1)), []
    with meanwhile(lambda count: given.append(station.approve(later[count])), pause=2):
        assert station.lengthen("X1", "edit while its checker approves") == ["U1", "D1"]
    assert given and station.approved() == routes_of(range(2, APPROVED + 1)) + later[: len(given)]


def edit_while_approving_what_it_touches():
    station, replies = Station(), []
    with meanwhile(lambda _: replies.append(station.approve("U490", expect=(201, 409))), pause=600):
        withdrawn = station.lengthen("X490", "edit while its checker approves what it touches")
    assert (replies[0].get("code"), withdrawn) in [(None, ["U490"]), ("stale", [])]
    assert station.approved() == routes_of(range(1, APPROVED + 1))


def edit_while_another_project_works():
    station, other = Station(), Station(blocks=1, approved=0)
    with meanwhile(lambda count: other.revoke("U1") if count % 2 else other.approve("U1"), pause=0.2):
        assert station.lengthen("X1", "edit while another project works") == ["U1", "D1"]
        assert station.approved() == routes_of(range(2, APPROVED + 1))
        raised = {**RULES, "min_signal_distance_m": 60, "revision": 2}
        call(station.designer, "PUT", f"{station.project}/rules", raised, 200, "change the rules")
    assert station.approved() == []


with serving(DATABASE_URL=distant_database()):
    edit_while_approving()
    edit_while_approving_what_it_touches()
    edit_while_another_project_works()
