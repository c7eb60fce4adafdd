#!/usr/bin/env python3
"""Runs the largest layouts through each route of the built program, and prints the times.

A layout has as many nodes as are allowed, with the longest names. Every side approach joins one
stem, which comes in several shapes and is open in each, so every route searches nearly all of it.
The argument is the number of routes, which slow/ raises to the limit. It then tries more shapes too,
and runs the half that's otherwise left to many_routes.py.
"""
import json, os, subprocess, sys, time, urllib.error, urllib.parse, urllib.request
from concurrent.futures import ThreadPoolExecutor
from contextlib import contextmanager

ROUTES = int(sys.argv[1]) if len(sys.argv) > 1 else 100
IS_SLOW = ROUTES > 100
ADMIN = "the-admin-token-for-this-script"


def send(token, method, path, body=None, expect=None, timed=None):
    headers = {"authorization": f"Bearer {token}", "content-type": "application/json"}
    data = None if body is None else json.dumps(body).encode()
    request = urllib.request.Request(urllib.parse.urljoin(os.environ["URL"], path), data, headers, method=method)
    began = time.monotonic()
    try:
        reply = urllib.request.urlopen(request, timeout=120)
    except urllib.error.HTTPError as refused:
        reply = refused
    text = reply.read()
    if timed:
        print(f"{timed}: {time.monotonic() - began:.2f} s, {len(text):,} bytes", flush=True)
    allowed = expect if isinstance(expect, tuple) else [expect] if expect else range(300)
    assert reply.status in allowed, (path, reply.status, text[:300])
    return text


def call(*arguments, **options):
    text = send(*arguments, **options)
    return json.loads(text) if text else None


def long(name):
    """A quote takes two bytes in JSON, which is the most that one of a name's bytes can."""
    return name.rjust(100, '"')


class Plan:
    def __init__(self):
        self.nodes, self.tracks = {}, {}

    def room(self):
        return 2_000 - len(self.nodes)

    def node(self, kind):
        name = long(f"n{len(self.nodes)}")
        self.nodes[name] = kind
        return name

    def join(self, one, other, length_m=1_000_000):
        name = long(f"t{len(self.tracks)}")
        self.tracks[name] = {"from": one, "to": other, "length_m": length_m}
        return name


# A shape fills the rest of the plan from the stem on, and returns how many ends the stem has.


def line(plan, stem):
    while plan.room() > 1:
        joint = plan.node("joint")
        plan.join(stem, joint + ".a")
        stem = joint + ".b"
    plan.join(stem, plan.node("boundary") + ".end")
    return 1


def comb(plan, stem):
    traps = 0
    while plan.room() > 2:
        fork, trap = plan.node("powered_switch"), plan.node("powered_switch")
        plan.join(stem, fork + ".toe")
        plan.join(fork + ".right", trap + ".left")
        plan.join(trap + ".toe", trap + ".right")
        stem, traps = fork + ".left", traps + 1
    return traps + line(plan, stem)


def ladder(plan, stem):
    """This has the most ends and settings, since every switch protects the branch of another."""
    traps = 0
    while plan.room() > 2:
        one, other = plan.node("powered_switch"), plan.node("powered_switch")
        plan.join(stem, one + ".toe")
        plan.join(one + ".left", other + ".toe")
        plan.join(one + ".right", other + ".right")
        stem, traps = other + ".left", traps + 2
    return traps + line(plan, stem)


def sidings(plan, stem):
    """This has the most headshunts, since the stem itself is past the toes that merge the sides."""
    stops = 0
    while plan.room() > 2:
        fork = plan.node("hand_switch")
        plan.join(stem, fork + ".toe")
        plan.join(fork + ".right", plan.node("buffer_stop") + ".end")
        stem, stops = fork + ".left", stops + 1
    return stops + line(plan, stem)


def cross_twice(plan, stem, length_m=1_000_000):
    """Goes both ways over as many crossings as leave room for one more node."""
    crossings = [plan.node("crossing") for _ in range(plan.room() - 1)]
    for entry, leaving in (".a", ".b"), (".c", ".d"):
        for crossing in crossings:
            plan.join(stem, crossing + entry, length_m)
            stem = crossing + leaving
    return stem


def balloon(plan, stem):
    """This has the deepest search, which turns in a loop and comes back to each of the sides."""
    stem, turn = cross_twice(plan, stem), plan.node("hand_switch")
    plan.join(stem, turn + ".toe")
    plan.join(turn + ".left", turn + ".right")
    return 199


def shortcuts(plan, stem):
    """This has the slowest search. One switch after another turns out to be needed both ways, and
    each opens a shorter way to a long line, whose distances then all have to be found again."""
    split = plan.node("hand_switch")
    plan.join(stem, split + ".toe")
    near, far, stem = split + ".left", split + ".right", plan.node("boundary") + ".end"
    for length_m in range(200, 0, -1):
        one, other, merge = (plan.node("hand_switch") for _ in range(3))
        contested = plan.node("powered_switch")
        plan.join(near, one + ".toe", 0)
        plan.join(far, other + ".toe", 1_000)
        plan.join(one + ".right", contested + ".left", length_m)
        plan.join(other + ".right", contested + ".right", 1_000)
        plan.join(contested + ".toe", merge + ".right", 0)
        plan.join(stem, merge + ".left", 0)
        near, far, stem = one + ".left", other + ".left", merge + ".toe"
    for end in near, far:
        plan.join(end, plan.node("boundary") + ".end")
    return 2 + line(plan, cross_twice(plan, stem, 0))


def largest_layout(shape, crossings=99):
    """Returns the layout, a short and a long route, and how many ends the stem has."""
    plan = Plan()
    node, join = plan.node, plan.join
    first, switch, second = node("main_signal"), node("hand_switch"), node("main_signal")
    join(node("boundary") + ".end", first + ".approach")
    short = [join(first + ".beyond", switch + ".toe"), join(switch + ".left", second + ".approach")]

    ahead, stem, crossed = second + ".beyond", switch + ".right", []
    for _ in range(crossings):
        crossing = node("crossing")
        crossed.append(join(ahead, crossing + ".a"))
        ahead = crossing + ".b"
        for side in ".c", ".d":
            merge = node("hand_switch")
            join(stem, merge + ".left")
            join(crossing + side, merge + ".right")
            stem = merge + ".toe"
    crossed.append(join(ahead, node("boundary") + ".end"))

    ends = shape(plan, stem)
    routes = [{"start": first, "tracks": short}, {"start": second, "tracks": crossed}]
    return {"nodes": plan.nodes, "tracks": plan.tracks}, *routes, ends


def add_member(project, duty):
    account = call(ADMIN, "POST", "/accounts", {"name": duty, "role": "member"})["id"]
    call(ADMIN, "PUT", f"{project}/members/{account}", {"duty": duty})
    return call(ADMIN, "POST", f"/accounts/{account}/token")["token"]


def review(project, designer, checker, shape, count):
    layout, short, crossing, ends = largest_layout(shape)
    entered = {"name": "Largest", "layout": layout}
    added = call(designer, "POST", f"{project}/stations", entered, timed="add the station")
    station = f"{project}/stations/{added['id']}"

    def add_route(name, route, expect=201):
        body = {"name": long(name), "speed_kmh": 1_000, **route}
        return call(designer, "POST", f"{station}/routes", body, expect).get("id")

    def approve(route_id, timed=None):
        url = f"{station}/routes/{route_id}"
        report = call(checker, "GET", url, timed=timed and "read " + timed)["report"]
        decision = {"fingerprint": report["fingerprint"], "waiver": "x" * 10_000}
        call(checker, "POST", url + "/approval", decision, timed=timed and "approve " + timed)
        return report

    ids = [add_route("crossing", crossing)] + [add_route(f"r{n}", short) for n in range(1, count)]
    if count == 1_000:
        add_route("one too many", short, expect=409)

    report = approve(ids[0], timed="the longest route")
    assert [len(approach["ends"]) for approach in report["approaches"]] == [ends] * 198
    for route_id in ids[1:]:
        approve(route_id)

    listed = call(checker, "GET", f"{station}/routes", timed="list the routes")["items"]
    assert len(listed[0]["open_approaches"]) == 198 and all(row["is_approved"] for row in listed)
    assert call(checker, "GET", f"{station}/conflicts", timed="list the conflicts")["items"] == []

    for route_id in ids[1 : count // 10]:
        body = {"name": f"r{route_id}", "revision": 1, "speed_kmh": 1_000, **crossing}
        call(designer, "PUT", f"{station}/routes/{route_id}", body)
    call(checker, "GET", f"{station}/routes", timed="list a page of the longest routes")

    for track in layout["tracks"].values():
        track["length_m"] = 1
    edited = call(designer, "PUT", station, {**entered, "revision": 1}, timed="edit every track")
    assert edited["withdrawn_route_ids"] == ids[:1] + ids[max(1, count // 10) :]

    layout["nodes"]["one too many"] = "joint"
    refused = call(designer, "PUT", station, {**entered, "revision": 2}, expect=422)
    assert refused["error"] == "a layout has at most 2000 nodes"

    # A deleted route makes room for another, and leaves its approval.
    call(designer, "DELETE", f"{station}/routes/{ids[0]}", timed="delete the longest route")
    add_route("crossing", crossing)
    approved, page = [], {"next": ""}
    while "next" in page:
        url = f"{station}/approvals?after={page['next']}"
        page = call(checker, "GET", url, timed=not approved and "list the approvals")
        approved += [approval["route_id"] for approval in page["items"]]
    assert approved == ids[::-1]


def add_station(project, designer, layout, route, count):
    """Returns the path of a station that has this many copies of the route, and their ids."""
    added = call(designer, "POST", f"{project}/stations", {"name": "Largest", "layout": layout})
    station = f"{project}/stations/{added['id']}"
    bodies = [{"name": f"r{n}", "speed_kmh": 1_000, **route} for n in range(count)]
    return station, [call(designer, "POST", f"{station}/routes", body)["id"] for body in bodies]


def list_longest(project, designer, checker, shape, count):
    """The list and the conflicts both search once from each route, so they should take alike."""
    layout, _, crossing, _ = largest_layout(shape)
    station, _ = add_station(project, designer, layout, crossing, count)
    began = time.monotonic()
    call(checker, "GET", f"{station}/conflicts", timed=f"compare {count} in a {shape.__name__}")
    allowed = 2 + 10 * (time.monotonic() - began)

    began = time.monotonic()
    listed = call(checker, "GET", f"{station}/routes", timed=f"list {count} in a {shape.__name__}")
    assert time.monotonic() - began < allowed, "the list takes far longer than its searches"
    assert [len(row["open_approaches"]) for row in listed["items"]] == [198] * count


def review_most(project, designer, checker, shape, count):
    """Compares and approves this many routes, and then edits the layout under them."""
    layout, short, _, _ = largest_layout(shape)
    station, ids = add_station(project, designer, layout, short, count)
    url = f"{station}/conflicts"
    compared = call(checker, "GET", url, timed=f"compare {count} short in a {shape.__name__}")
    assert compared == {"items": [], "broken_route_ids": []}

    report = call(checker, "GET", f"{station}/routes/{ids[0]}")["report"]
    for route_id in ids:
        decision = {"fingerprint": report["fingerprint"], "waiver": "Agreed."}
        call(checker, "POST", f"{station}/routes/{route_id}/approval", decision)

    layout["tracks"][report["searched"][-1]["track"]]["length_m"] = 999
    body = {"name": "Largest", "revision": 1, "layout": layout}
    edited = call(designer, "PUT", station, body, timed=f"withdraw {count} in a {shape.__name__}")
    assert edited["withdrawn_route_ids"] == ids


def review_overlap(project, designer, checker, shape, count):
    """The short route has the long one as its overlap, and the two have as many tracks as allowed."""
    layout, short, crossing, ends = largest_layout(shape, crossings=97)
    route = {**short, "overlap": crossing["tracks"]}
    station, ids = add_station(project, designer, layout, route, count)
    report = call(checker, "GET", f"{station}/routes/{ids[0]}", timed="read the longest overlap")["report"]
    sides = [(approach["is_in_overlap"], len(approach["ends"])) for approach in report["approaches"]]
    assert sides == [(False, ends)] + [(True, ends)] * 194
    assert (report["overlap_m"], report["required_overlap_m"]) == (98_000_000, 1_000_000)

    decision = {"fingerprint": report["fingerprint"], "waiver": "Agreed."}
    for route_id in ids[:20]:
        timed = route_id == ids[0] and "approve the longest overlap"
        call(checker, "POST", f"{station}/routes/{route_id}/approval", decision, timed=timed)

    listed = call(checker, "GET", f"{station}/routes", timed=f"list {count} overlaps")["items"]
    assert all(row["overlap"] == route["overlap"] and not row["is_overlap_short"] for row in listed)
    assert call(checker, "GET", f"{station}/conflicts", timed=f"compare {count} overlaps")["items"] == []

    layout["tracks"][route["overlap"][-1]]["length_m"] = 999
    body = {"name": "Largest", "revision": 1, "layout": layout}
    edited = call(designer, "PUT", station, body, timed="edit the end of the overlaps")
    assert edited["withdrawn_route_ids"] == ids[:20]


def read_together(project, designer, checker, shape, count):
    layout, _, crossing, _ = largest_layout(shape)
    station, [route_id] = add_station(project, designer, layout, crossing, 1)
    url = f"{station}/routes/{route_id}"
    report = send(checker, "GET", url, timed=f"read the longest route in a {shape.__name__}")
    with ThreadPoolExecutor(count) as readers:
        assert all(readers.map(lambda _: send(checker, "GET", url) == report, range(2 * count)))


def wait_until_up(url):
    for _ in range(600):
        try:
            return urllib.request.urlopen(url + "/healthz", timeout=5)
        except OSError:
            time.sleep(0.1)
    sys.exit("the server didn't start")


def add_project(rules):
    """Returns a new project, with its designer's and its checker's tokens."""
    project = f"/projects/{call(ADMIN, 'POST', '/projects', {'name': 'Largest'})['id']}"
    people = add_member(project, "designer"), add_member(project, "checker")
    call(people[0], "PUT", f"{project}/rules", {**rules, "revision": 1})
    return project, people


@contextmanager
def serving(**settings):
    """Runs the server, and yields a project as add_project does."""
    settings = {**os.environ, "ADMIN_TOKEN": ADMIN, **settings}
    server = subprocess.Popen([settings["PROGRAM"]], env=settings)
    try:
        wait_until_up(settings["URL"])
        rules = {"protecting_kinds": ["powered_switch", "buffer_stop"]}
        rules |= {"min_signal_distance_m": 0, "max_signal_speed_kmh": 1}
        rules["overlap_lengths"] = [{"above_kmh": 999 - n, "length_m": 1_000_000} for n in range(10)]
        yield add_project(rules)
    finally:
        server.terminate()
        server.wait()


def review_each_shape(project, people):
    review(project, *people, line, count=1)
    review(project, *people, comb, count=ROUTES)
    review(project, *people, balloon, count=1)
    review(project, *people, ladder, count=1)
    review(project, *people, sidings, count=1)
    review_overlap(project, *people, ladder, count=ROUTES if IS_SLOW else 3)


def review_many_routes(project, people):
    for shape in [line, comb, ladder, balloon, sidings] if IS_SLOW else [ladder, balloon]:
        review_most(project, *people, shape, count=ROUTES if IS_SLOW else 20)
        read_together(project, *people, shape, count=16 if IS_SLOW or shape is ladder else 2)
        list_longest(project, *people, shape, count=100)

    # These few routes take about as long to search as 1,000 do in any other shape.
    review_most(project, *people, shortcuts, count=50)


if __name__ == "__main__":
    with serving() as started:
        review_each_shape(*started)
        if IS_SLOW:
            review_many_routes(*started)
