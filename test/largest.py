#!/usr/bin/env python3
"""Runs the largest layout through each route of the built program, and prints the times.

The layout has as many nodes as are allowed, with the longest names. Every side approach joins one
stem, which is open at its far end, so every route searches nearly all of it. The argument is the
number of routes, which slow/ raises to the limit.
"""
import json, os, subprocess, sys, time, urllib.error, urllib.request

ROUTES = int(sys.argv[1]) if len(sys.argv) > 1 else 100
ADMIN = "the-admin-token-for-this-script"


def call(token, method, path, body=None, expect=None, timed=None):
    headers = {"authorization": f"Bearer {token}", "content-type": "application/json"}
    data = None if body is None else json.dumps(body).encode()
    request = urllib.request.Request(os.environ["URL"] + path, data, headers, method=method)
    began = time.monotonic()
    try:
        reply = urllib.request.urlopen(request, timeout=120)
    except urllib.error.HTTPError as refused:
        reply = refused
    text = reply.read()
    if timed:
        print(f"{timed}: {time.monotonic() - began:.2f} s, {len(text):,} bytes", flush=True)
    assert reply.status == expect if expect else reply.status < 300, (path, reply.status, text[:300])
    return json.loads(text) if text else None


def long(name):
    return name.rjust(100, "_")


def largest_layout(is_comb):
    """Returns the layout, a short and a long route, and how many ends the stem has."""
    nodes, tracks = {}, {}

    def node(kind):
        name = long(f"n{len(nodes)}")
        nodes[name] = kind
        return name

    def join(one, other):
        name = long(f"t{len(tracks)}")
        tracks[name] = {"from": one, "to": other, "length_m": 1_000_000}
        return name

    first, switch, second = node("main_signal"), node("hand_switch"), node("main_signal")
    join(node("boundary") + ".end", first + ".approach")
    short = [join(first + ".beyond", switch + ".toe"), join(switch + ".left", second + ".approach")]

    line, stem, crossed = second + ".beyond", switch + ".right", []
    for _ in range(99):
        crossing = node("crossing")
        crossed.append(join(line, crossing + ".a"))
        line = crossing + ".b"
        for side in ".c", ".d":
            merge = node("hand_switch")
            join(stem, merge + ".left")
            join(crossing + side, merge + ".right")
            stem = merge + ".toe"
    crossed.append(join(line, node("boundary") + ".end"))

    ends = 1
    while len(nodes) < 1_999:
        if is_comb and len(nodes) < 1_998:
            fork, trap = node("powered_switch"), node("powered_switch")
            join(stem, fork + ".toe")
            join(fork + ".right", trap + ".left")
            join(trap + ".toe", trap + ".right")
            stem, ends = fork + ".left", ends + 1
        else:
            joint = node("joint")
            join(stem, joint + ".a")
            stem = joint + ".b"
    join(stem, node("boundary") + ".end")

    routes = [{"start": first, "tracks": short}, {"start": second, "tracks": crossed}]
    return {"nodes": nodes, "tracks": tracks}, *routes, ends


def add_member(project, duty):
    account = call(ADMIN, "POST", "/accounts", {"name": duty, "role": "member"})["id"]
    call(ADMIN, "PUT", f"{project}/members/{account}", {"duty": duty})
    return call(ADMIN, "POST", f"/accounts/{account}/token")["token"]


def review(project, designer, checker, is_comb, count):
    layout, short, crossing, ends = largest_layout(is_comb)
    entered = {"name": "Largest", "layout": layout}
    added = call(designer, "POST", f"{project}/stations", entered, timed="add the station")
    station = f"{project}/stations/{added['id']}"

    def add_route(name, route, expect=201):
        body = {"name": long(name), "speed_kmh": 1_000, **route}
        return call(designer, "POST", f"{station}/routes", body, expect).get("id")

    def approve(route_id, timed=None):
        url = f"{station}/routes/{route_id}"
        report = call(checker, "GET", url, timed=timed and "read " + timed)["report"]
        decision = {"fingerprint": report["fingerprint"], "waiver": "x" * 10_000}
        call(checker, "POST", url + "/approval", decision, timed=timed and "approve " + timed)
        return report

    ids = [add_route("crossing", crossing)] + [add_route(f"r{n}", short) for n in range(1, count)]
    if count == 1_000:
        add_route("one too many", short, expect=409)

    report = approve(ids[0], timed="the longest route")
    assert [len(approach["ends"]) for approach in report["approaches"]] == [ends] * 198
    for route_id in ids[1:]:
        approve(route_id)

    listed = call(checker, "GET", f"{station}/routes", timed="list the routes")["items"]
    assert len(listed[0]["open_approaches"]) == 198 and all(row["is_approved"] for row in listed)
    assert call(checker, "GET", f"{station}/conflicts", timed="list the conflicts")["items"] == []

    for route_id in ids[1 : count // 10]:
        body = {"name": f"r{route_id}", "speed_kmh": 1_000, **crossing}
        call(designer, "PUT", f"{station}/routes/{route_id}", body)
    call(checker, "GET", f"{station}/routes", timed="list a page of the longest routes")

    for track in layout["tracks"].values():
        track["length_m"] = 1
    edited = call(designer, "PUT", station, {**entered, "revision": 1}, timed="edit every track")
    assert edited["withdrawn_route_ids"] == ids[:1] + ids[max(1, count // 10) :]

    layout["nodes"]["one too many"] = "joint"
    refused = call(designer, "PUT", station, {**entered, "revision": 2}, expect=422)
    assert refused["error"] == "a layout has at most 2000 nodes"


def wait_until_up():
    for _ in range(600):
        try:
            return urllib.request.urlopen(os.environ["URL"] + "/healthz", timeout=5)
        except OSError:
            time.sleep(0.1)
    sys.exit("the server didn't start")


server = subprocess.Popen([os.environ["PROGRAM"]], env={**os.environ, "ADMIN_TOKEN": ADMIN})
try:
    wait_until_up()
    project = f"/projects/{call(ADMIN, 'POST', '/projects', {'name': 'Largest'})['id']}"
    people = add_member(project, "designer"), add_member(project, "checker")
    rules = {"protecting_kinds": ["powered_switch"], "min_signal_distance_m": 0, "max_signal_speed_kmh": 1}
    call(people[0], "PUT", f"{project}/rules", rules)
    review(project, *people, is_comb=False, count=1)  # the deepest search
    review(project, *people, is_comb=True, count=ROUTES)  # the most ends
finally:
    server.terminate()
    server.wait()
