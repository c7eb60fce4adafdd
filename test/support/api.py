"""Runs the built program, and calls it."""
import json, os, subprocess, sys, time, urllib.error, urllib.parse, urllib.request
from contextlib import contextmanager

ADMIN = "the-admin-token-for-this-script"


def send(token, method, path, body=None, expect=None, timed=None):
    """Returns the reply's body. Its status has to be `expect`, or one of several, or else under 300.
    If `timed` names the call, it prints how long that took."""
    headers = {"authorization": f"Bearer {token}", "content-type": "application/json"}
    data = None if body is None else json.dumps(body).encode()
    request = urllib.request.Request(urllib.parse.urljoin(os.environ["URL"], path), data, headers, method=method)
    began = time.monotonic()
    try:
        reply = urllib.request.urlopen(request, timeout=120)
    except urllib.error.HTTPError as refused:
        reply = refused
    text = reply.read()
    if timed:
        print(f"{timed}: {time.monotonic() - began:.2f} s, {len(text):,} bytes", flush=True)
    allowed = expect if isinstance(expect, tuple) else [expect] if expect else range(300)
    assert reply.status in allowed, (path, reply.status, text[:300])
    return text


def call(*arguments, **options):
    text = send(*arguments, **options)
    return json.loads(text) if text else None


def all_items(token, path, timed=None):
    """Reads a list from its first page to its last. Only the first is timed."""
    items, page = [], {"next": ""}
    while "next" in page:
        page = call(token, "GET", f"{path}?after={page['next']}", timed=not items and timed)
        items += page["items"]
    return items


def add_member(project, duty):
    account = call(ADMIN, "POST", "/accounts", {"name": duty, "role": "member"})["id"]
    call(ADMIN, "PUT", f"{project}/members/{account}", {"duty": duty})
    return call(ADMIN, "POST", f"/accounts/{account}/token")["token"]


def wait_until_up(url):
    for _ in range(600):
        try:
            return urllib.request.urlopen(url + "/healthz", timeout=5)
        except OSError:
            time.sleep(0.1)
    sys.exit("the server didn't start")


def add_project(rules):
    """Returns a new project, with its designer's and its checker's tokens."""
    project = f"/projects/{call(ADMIN, 'POST', '/projects', {'name': 'Largest'})['id']}"
    people = add_member(project, "designer"), add_member(project, "checker")
    call(people[0], "PUT", f"{project}/rules", {**rules, "revision": 1})
    return project, people


@contextmanager
def serving(**settings):
    """Runs the server, and yields a project as add_project does."""
    settings = {**os.environ, "ADMIN_TOKEN": ADMIN, **settings}
    server = subprocess.Popen([settings["PROGRAM"]], env=settings)
    try:
        wait_until_up(settings["URL"])
        rules = {"protecting_kinds": ["powered_switch", "buffer_stop"]}
        rules |= {"min_signal_distance_m": 0, "max_signal_speed_kmh": 1}
        rules["overlap_lengths"] = [{"above_kmh": 999 - n, "length_m": 1_000_000} for n in range(10)]
        yield add_project(rules)
    finally:
        server.terminate()
        server.wait()


@contextmanager
def serving_twice():
    """Runs two copies of the server on one database. Yields their addresses, and a project from each."""
    port = str(int(os.environ["PORT"]) + 1)
    servers = [os.environ["URL"], f"http://127.0.0.1:{port}"]
    with serving() as one, serving(PORT=port, URL=servers[1]) as other:
        yield servers, one, other
