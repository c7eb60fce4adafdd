# Side Protection for Routes

This service helps railway engineers check that nothing can roll into the side of a train's route.
Designers enter a station's layout, its routes, and their project's rules about what counts as
protection. The service follows each track that joins a route, which it calls a *side approach*, until it
finds a switch that can divert vehicles or a signal that can stop them. An approach that has no such
protection is *open*.

Independent checkers then read the settings that each route needs, its open approaches, and the pairs of
routes that need one switch set both ways. They approve routes, and a later edit withdraws approval from
the routes that it touches.

It's an HTTP service, written in Stet, that keeps its data in Postgres 14 or later. The search and the
decision to approve are proved, and the work around them is tested. The
[last section](#whats-proved-and-whats-tested) says just what that covers, and NOTES.md has the finer rules.

## Reviewing a route

Start the server, which serves http://127.0.0.1:8080 on a development database of its own:

    export ADMIN_TOKEN=$(openssl rand -hex 16)
    echo $ADMIN_TOKEN
    stet run

In another shell, set the same `ADMIN_TOKEN`. These commands add a project, a designer and a checker, and
the designer then enters rules, a station and two routes. They need curl and Python, and take their ids
from an empty database.

```sh
api() { curl -sS -X "$2" "127.0.0.1:8080$3" -H "Authorization: Bearer $1" ${4:+--json "$4"}; echo; }
field() { python3 -c "import json, sys; print(json.load(sys.stdin)$1)"; }

api $ADMIN_TOKEN POST /projects '{"name": "North line"}'
api $ADMIN_TOKEN POST /accounts '{"name": "Dee", "role": "member"}'
api $ADMIN_TOKEN POST /accounts '{"name": "Chen", "role": "member"}'
api $ADMIN_TOKEN PUT /projects/1/members/2 '{"duty": "designer"}'
api $ADMIN_TOKEN PUT /projects/1/members/3 '{"duty": "checker"}'
DEE=$(api $ADMIN_TOKEN POST /accounts/2/token | field '["token"]')
CHEN=$(api $ADMIN_TOKEN POST /accounts/3/token | field '["token"]')

api $DEE PUT /projects/1/rules '{"protecting_kinds": ["powered_switch", "main_signal"],
  "min_signal_distance_m": 50, "max_signal_speed_kmh": 160,
  "overlap_lengths": [{"above_kmh": 60, "length_m": 200}], "revision": 1}'

#  West -- A -- W1 -------- East
#                 \
#         Stop -- W2 ------ Yard
api $DEE POST /projects/1/stations '{"name": "Aston", "layout": {
  "nodes": {"West": "boundary", "A": "main_signal", "W1": "powered_switch", "East": "boundary",
            "Stop": "buffer_stop", "W2": "powered_switch", "Yard": "boundary"},
  "tracks": {"T1": {"from": "West.end", "to": "A.approach", "length_m": 500},
             "T2": {"from": "A.beyond", "to": "W1.toe", "length_m": 50},
             "T3": {"from": "W1.left", "to": "East.end", "length_m": 600},
             "T4": {"from": "W1.right", "to": "W2.right", "length_m": 40},
             "T5": {"from": "Stop.end", "to": "W2.left", "length_m": 30},
             "T6": {"from": "W2.toe", "to": "Yard.end", "length_m": 200}}}}'

S=/projects/1/stations/1
api $DEE POST $S/routes '{"name": "A to East", "start": "A", "tracks": ["T2", "T3"], "speed_kmh": 120}'
api $DEE POST $S/routes '{"name": "A to Yard", "start": "A", "tracks": ["T2", "T4", "T6"], "speed_kmh": 40}'
```

The checker reads the first route:

```sh
api $CHEN GET $S/routes/1
```
```json
{"id": 1, "name": "A to East", "revision": 1, "start": "A", "tracks": ["T2", "T3"], "overlap": [],
 "speed_kmh": 120, "is_approved": false, "flaw": null,
 "report": {
   "fingerprint": "1e219d0f26be4ebc24966ab5688cdc65297b989e4befb89b98d65e8896597e48",
   "overlap_m": 0, "required_overlap_m": 0, "is_overlap_short": false,
   "switches": {"W1": {"position": "left", "purpose": "running"},
                "W2": {"position": "left", "purpose": "protection"}},
   "signals_at_stop": [],
   "approaches": [{"side": "W1.right", "is_in_overlap": false, "is_open": false,
                   "ends": [{"at": "W2.right", "finding": "diverts", "distance_m": 40}]}],
   "searched": [{"track": "T4", "to": "W2.right", "distance_m": 40, "finding": "diverts"}]}}
```

The route has one side approach, at W1's right branch. It's protected by W2, which has to lie left so that
it sends wagons from the yard to the buffer stop. The second route needs both switches the other way, so
the two conflict:

```sh
api $CHEN GET $S/conflicts
```
```json
{"items": [{"first_route_id": 1, "second_route_id": 2, "switches": [
   {"switch": "W1", "first": {"position": "left", "purpose": "running"},
                    "second": {"position": "right", "purpose": "running"}},
   {"switch": "W2", "first": {"position": "left", "purpose": "protection"},
                    "second": {"position": "right", "purpose": "running"}}]}],
 "broken_route_ids": []}
```

A report's *fingerprint* is a hash of all that the report depends on: the rules, the route, and the nodes
and tracks that the route and its search came to. A checker sends it back with their approval, so they
can't approve a design that has changed since they read it. Both of the second route's approaches are
open, so that one is refused unless the checker also writes a `waiver`, which gives their reason.

```sh
seen() { api $CHEN GET $S/routes/$1 | field '["report"]["fingerprint"]'; }
api $CHEN POST $S/routes/1/approval "{\"fingerprint\": \"$(seen 1)\", \"route_name\": \"A to East\"}"
api $CHEN POST $S/routes/2/approval "{\"fingerprint\": \"$(seen 2)\", \"route_name\": \"A to Yard\"}"
```
```json
{"id": 1}
{"error": "an approach is open", "code": "needs_waiver"}
```

## Running a server

`stet release` writes a release to out/. Any number of copies of it can share a database. If you've run an
earlier release, read [Upgrading](#upgrading) first. The server reads these environment variables:

| Variable | What it sets |
|-|-|
| `ADMIN_TOKEN` | This is the token of account 1, which is staff. The server won't start unless it has at least 16 bytes. |
| `DATABASE_URL` | This names the Postgres database. `stet run` starts one if it isn't set. |
| `HOST`, `PORT` | The server listens here. They default to 127.0.0.1 and 8080. |
| `HOSTS` | This lists the names that clients call the server by. Any other name with a dot gets 421. |

`GET /healthz` needs no token, and answers 200 with `ok` while the server is ready.

## Layouts, routes and rules

A layout's tracks join the legs of its nodes, and every leg has exactly one track.

| Kind of node | Legs | A vehicle passes |
|-|-|-|
| `powered_switch`, `locked_switch`, `hand_switch` | `toe`, `left`, `right` | between the toe and either branch |
| `main_signal`, `shunt_signal`, `distant_signal` | `approach`, `beyond` | either way, and sees the signal from `approach` |
| `crossing` | `a`, `b`, `c`, `d` | between `a` and `b`, or `c` and `d` |
| `joint` | `a`, `b` | either way |
| `buffer_stop`, `boundary` | `end` | nowhere. At a boundary the track goes on outside the layout |

A route starts at a main or shunt signal, and ends at another that faces it, or at a buffer stop or a
boundary. It passes no node twice. Each leg that it passes and doesn't use is a side approach.

A route that ends at a signal may have an `overlap`: the tracks onward from that signal, in order, which
are reserved in case a train slides past it. An overlap runs as a train could, and ends anywhere but at
a switch or a crossing. The two together pass no node twice. The overlap's switches are set with the
purpose `overlap`. Its side approaches come after the route's own, and have `is_in_overlap`. To the
search, it's part of the route.

The rules' `overlap_lengths` have up to 10 entries, each with its own `above_kmh` from 0 to 999, and a
`length_m` of up to 1,000,000. A new project has none. A route that ends at a signal requires the
greatest length among those whose `above_kmh` is strictly below its speed, or 0 if there's none. Any
other route requires 0. A route whose overlap is shorter than that can be saved, but needs a waiver.

The rules list the `protecting_kinds` that count, which for a new project is none. A signal also has
to be at least `min_signal_distance_m` from the route, which may be no faster than
`max_signal_speed_kmh`. A distance is along the tracks, by the shortest unprotected way from any of
the route's approaches. A buffer stop that counts protects only if the way to it passes no switch from
a branch to its toe. Otherwise it's a headshunt, where wagons from the other branch can reverse,
wherever that branch leads. The search has a finding for each node that it comes to:

| The way | Finding |
|-|-|
| is protected | `diverts` (a switch met at a branch), `stops` (a signal), `buffer_stop` |
| is open | `boundary`, `dead_end` (a buffer stop that doesn't count), `headshunt`, `rejoins_route`, `circles` |
| goes on | `leads_on` (a joint, a crossing, or a switch met at its toe), `not_counted`, `needed_both_ways`, `faces_away`, `too_close`, `too_fast` |

## The API

Every call here has a bearer token. Below, P is `/projects/:project`, S is `P/stations/:station` and R is
`S/routes/:route`.

| Call | Who | What it does |
|-|-|-|
| `POST /accounts`, `POST /accounts/:id/token` | staff | Adds a `member` or `staff` account, or replaces its token. Account 1's is replaced by changing `ADMIN_TOKEN` |
| `POST /projects` | staff | Adds a project |
| `GET /projects` | any account | Lists the caller's projects, or all of them for staff |
| `GET P/members`, `PUT` or `DELETE P/members/:account` | staff | Lists, adds or removes designers and checkers |
| `PUT P/rules` | designer | Takes what `GET P/rules` gave, edited, with its `revision`. Replies with the new one |
| `POST P/stations` | designer | Adds a station |
| `PUT S` | designer | Takes what `GET S` gave, edited, with its `revision`. Replies with `withdrawn_route_ids` |
| `POST S/routes`, `DELETE R` | designer | Adds or deletes a route. Leaving out its `overlap` means none, in a `PUT` too. A deleted route's approvals are kept |
| `PUT R` | designer | Takes what `POST S/routes` does, and the route's `revision`. Replies with the new one |
| `GET P/rules`, `GET P/stations`, `GET S` | either | Shows the design |
| `GET S/routes` | either | Lists the routes, each with its `revision`, `overlap`, `is_approved`, `open_approaches` and `is_overlap_short` |
| `GET R` | either | Has the route, its `revision` and the `report`: `switches`, `signals_at_stop`, each of the `approaches` with its ends, all that was `searched`, `overlap_m`, `required_overlap_m`, `is_overlap_short` and a `fingerprint` |
| `GET S/conflicts` | either | Lists the pairs of routes that need a switch set both ways, for running, an overlap or protection |
| `POST R/approval` | checker | Approves the report with that `fingerprint`, of the route with that `route_name`. An open approach or a short overlap needs a written `waiver` |
| `POST S/approvals` | checker | Approves many routes at once, as described below |
| `DELETE R/approval` | checker | Revokes the approval |
| `GET R/approvals` | either | Lists the route's approvals, newest first, each with its `route_id`, the `route_name` that was approved, and why it was withdrawn |
| `GET S/approvals` | either | Lists all of the station's approvals in the same way, deleted routes' too |

- A list has `items`, and a `next` to pass as `after` if there are more. Its `limit` is at most 100.
- A design with a flaw gets 422, which names it. If a layout edit breaks a route or its overlap, the
  route is kept, with a `flaw` in place of its report, and the conflicts list it under
  `broken_route_ids`.
- A write from any but the current `revision` or `fingerprint` gets 409 `stale`. A write may have an
  `idempotency-key`.
- A name is no part of a fingerprint, so send the `route_name` that you read with each approval. If it
  isn't exactly the route's current name, that's `stale` too. If it's left out or null, it isn't checked.
- A `waiver` has up to 10,000 bytes, with at least one letter or digit of any script that Unicode doesn't
  mark as default ignorable. Any other gets 400. It's saved exactly as it was sent.
- A project's writes take turns. A designer's waits for those that are under way, and then runs alone.
  Checkers' run side by side, up to four on each copy of the server. A write that has taken 10 minutes,
  counting its wait, gets 503. Reads and other projects' calls don't wait for a turn.
- A member's removal doesn't wait either. Once that's answered, nothing more that they sent is saved.

### Approving many routes
`POST S/approvals` takes 1 to 50 different routes, and no waiver:

    {"routes": [{"route_id": 4, "fingerprint": "…", "route_name": "A to B"},
                {"route_id": 5, "fingerprint": "…", "route_name": "B to East"}]}

The reply is 200, even if nothing is approved. Both of its lists are in the order that was sent:

    {"approved": [{"route_id": 4, "approval_id": 17}], "skipped": [{"route_id": 5, "code": "stale"}]}

An entry is skipped with the first code that fits. The rest get ordinary approvals, which are saved
together or not at all. A single approval is refused for the same reasons, in the same order.

| Code | Why |
|-|-|
| `not_found` | The station has no such route |
| `approved` | The route has a standing approval, which is left as it is |
| `flawed` | The route is broken |
| `stale` | The fingerprint or the `route_name` isn't the route's current one |
| `needs_waiver` | An approach is open, or the overlap is short. Use `POST R/approval` |

## Limits
- A project has up to 1,000 stations, a station up to 2,000 nodes and 1,000 routes, and a route up to
  100 tracks, counting its overlap's. A name has up to 100 bytes, and a track is up to 1,000 km long.
- The search doesn't allow for a vehicle that's parked between a route and its protection, or for one
  that reverses anywhere but in a headshunt.
- Conflicts compare only switches. Two routes that aren't listed may still clash over a signal or a
  track, and be unsafe to set together.
- Staff are trusted with every design. They issue everyone's tokens, so they can act as any designer
  or checker, or give one person both accounts.
- A name may have any character but those below a space, so two names can look alike, or reorder the
  text around them.
- There's no rate limit, and no limit on the history of approvals.
- A layout can be built on purpose to slow the search. The slowest that we know is `shortcuts` in
  test/support/layouts.py, which we call *the contrived layout*. A read has 30 s, so with some 400 routes
  that station gets 504 for its conflicts.
- A layout edit searches from each of the station's approved routes. If that takes over 30 s, it gets 503
  and saves nothing. In the contrived layout that can happen with over about 200 approved routes,
  depending on the machine. To get such an edit saved, have a checker revoke approvals until about 100
  are left, make the edit, and then have those routes approved again. An edit that changes no node or
  track, such as a new name, needs no search, and is saved whatever the layout.
- Ids are counted across all projects. The gaps in a project's own ids show how many stations, routes
  and approvals others have added, and nothing of their designs.

## Speed and memory
All of these were measured on one machine, which has four cores and 24 GB and ran Postgres 15 too. The times
are from the scripts in test/ and slow/. A slower machine can take several times as long. The largest
layouts have 2,000 nodes and come in several shapes. The first table has the slowest of them, apart from
the contrived one.

| In the largest layouts | Time |
|-|-|
| An edit that withdraws 1,000 approvals | 7 s |
| A page of conflicts among 1,000 routes | 4 s |
| Approving 50 of the longest routes, or any other call | under 1 s |

| In the contrived layout | Time |
|-|-|
| The search from one route | 0.08 s |
| Approving 50 routes | 5 s |
| An edit under 50 approved routes, among 42 busy checkers | 5 s |
| Removing a member during such an edit | under 0.01 s |
| An edit under 100 approved routes | 9 s |
| A new name, under 600 approved routes | 0.06 s |

An ordinary station is much quicker. Editing a double track with 850 approved routes takes 0.1 s, while
checkers work and with the database 3 ms away.

Allow the server 2.5 GB, besides Postgres, if many people may read the largest reports at once. A page of
conflicts for 1,000 routes takes up to 400 MB. These are the peaks that slow/peak_memory.py measures, with an
88 MB report:

| Readers at once | 1 | 8 | 32 | 64 | 128 |
|-|-|-|-|-|-|
| Peak | 0.25 GB | 1.0 GB | 1.6 GB | 1.9 GB | 2.4 GB |
| Peak with `STET_MEMORY=2G` | 0.25 GB | 1.0 GB | 1.6 GB | 1.4 GB | 1.5 GB |

With 64 readers or more, some may be refused or run out of time. Under that setting more of them are, and
it can begin at 32. These readers were quick. A slow one keeps its report in memory for longer, so set
`STET_MEMORY` to what the server may have.

## Upgrading
Stop any earlier release before you start this one. It could save a removed member's write, or date an
approval out of order. If it's from before writes took turns, an approval could also outlast an edit that
touches its route, and that release won't start again once the database has been migrated.

The server migrates its database as it starts. Saved designs keep their fingerprints, and approvals
stand. A record that's older than one of today's rules is treated like this:

| If it's from before | Then |
|-|-|
| rules and routes had revisions | They start at revision 1. |
| there were overlaps | A route has no overlap, and the rules have no `overlap_lengths`. Such a design has the fingerprint that it had then. |
| headshunts were reported | The approval stands, so a route may be approved with an open headshunt and no waiver. |
| approvals recorded names | Its `route_name` is the name that its route had at the upgrade. |
| waivers needed a letter or a digit | The approval stands, with its waiver as it was. |
| dates were kept in order | It keeps its dates, even if they say that it was withdrawn before it was given. |

## What's proved, and what's tested

### Proved
These hold for every layout, route and set of rules, whenever a call finishes. What's said of a route's
tracks, nodes, switches and side approaches is proved of its overlap's too. Which legs a node has, and
how a vehicle passes it, is taken from the tables in src/rail/layout.stet.

The proofs are about working out an answer from a design. The work around that is only tested: checking
who may call, reading the right layout, routes and rules and passing them on whole, saving the answer,
and putting it in the reply.

**Layouts and routes**
- A layout of up to 2,000 nodes has no flaw exactly when every track joins two legs, and every leg has
  one track. A route and its overlap have none exactly when a train could run them, and they end and
  fit as described above.
- A route's side approaches are exactly the unused legs of the switches and crossings on its tracks.

**The search**
- It enters every side approach, and follows every way on from each node that doesn't end it. It
  passes through a node only as a vehicle could, and so never between a switch's branches.
- It goes no further than it has to, and each distance is by the shortest way that it searched.
- A node that it comes to is named as protection exactly when the rules count its kind, it isn't on
  the route, and it's one of these:
  - a switch that's met at one branch, and not at the other too
  - a signal that faces the vehicles, is far enough away, and is allowed at the route's speed
  - a buffer stop that isn't a headshunt.

  The reason that's given for any other, such as `too_close`, is only tested.

**A route's report**
- It has every side approach and no other. Each names just the ends that it leads to, and has at least
  one. An approach is open exactly when one of its ends doesn't protect, or it goes round in a circle.
- The route's own switches lie the way that it runs, each protecting switch lies away from the branch
  that it protects, and each protecting signal is at stop. Nothing else is set or held at stop.
- With those settings made, no vehicle from a boundary or from the route itself can roll in by an
  approach that isn't open. This assumes that vehicles obey a signal at stop, and never reverse. It
  says nothing of one that's already parked between the route and its protection.
- An approach that leads to a headshunt is open, and nothing in the report names that buffer stop as
  protection. This is about ways that those settings don't bar, and that don't cross the route itself.
- An approach has `is_in_overlap` exactly if the overlap runs to its node, and just the switches that
  the overlap passes have the purpose `overlap`. The order of the approaches is only tested.
- `overlap_m` is the sum of the overlap's tracks, and `required_overlap_m` is as described above. The
  overlap is short exactly if the route ends at a signal, and some entry below its speed asks for more.
- A station's list of routes agrees with each route's report on which approaches are open, and on
  whether the overlap is short.

**Conflicts**
- Each route that a train can run is compared with the others, by the settings above. Just the rest
  are named as broken.
- A page lists exactly the conflicting pairs from its `after` up to its `next`, or to the end, in
  order. A pair's switches are exactly those that it needs both ways.

**Edits and approvals**
- A layout edit touches exactly those nodes and tracks of a route and its search that it changes or
  removes. If it touches none, the route runs as it did, its overlap is as long, and a new search finds
  just what the old one did.
- Exactly the approved routes that it touches are chosen to lose their approval. That the edit is
  compared with the layout that was approved is only tested.
- Choosing them takes no search if the edit changes no node or track.
- An approval is only saved if it has the fingerprint of the route's current report, and has a waiver
  if an approach is open or the overlap is short. That the fingerprint changes whenever the design does
  is only tested.
- If a checker sends a route's name, alone or among many, the approval is only saved for a route that
  was read with exactly that name. That it isn't renamed before the commit is checked at run time.
- When a call that approves many routes succeeds, each route that was sent comes back exactly once, in
  the order sent. A route is skipped exactly when one of the codes above fits, and has the first that
  does. The reply names just the approvals that the call adds, and none has a waiver. That they're
  saved together or not at all is only tested, and so is the reply to a single approval that's refused.
- Whatever a designer or a checker writes, its transaction has first asked for a project's lock. That
  it's the right lock, that it keeps edits and approvals apart, and that each gets its turn are only tested.
- The check of an edit's `revision` passes exactly when that's the current one, and then adds 1. That
  each `PUT` makes that check is only tested.

### Checked at run time
The database refuses a commit that would break any of these:
- Only a current checker gives an approval, and nobody's duty in a project changes.
- A route has at most one standing approval, which is given under the name that the route then has.
- An approval is never deleted. Its one withdrawal is final, and leaves its station, route, route's
  name, checker, fingerprint, waiver and date as they were. Nothing else changes it.
- Deleting a route, or changing its start, tracks, overlap or speed, or the rules, leaves no approval of
  the old design standing. The database can't check that of a layout edit.
- The admin has no token but `ADMIN_TOKEN`.

### Only tested
- That the search ends, and doesn't panic, is only tested. On random stations it's also compared with a
  slow model, which reads only what the designer entered.
- So is all of HTTP, JSON and SQL. src/scenes/ has a file of tests for each subject:
  - Random histories of edits, approvals and restarts run against a model. After each step, an approval
    has to stand exactly if its design is still the one that was read.
  - Edits, approvals, revocations and members' removals race with each other, on a slow database too.
    A layout edit and a call that approves many routes each meet crashes and a lost database.
  - Waivers are drawn from all kinds of character, and old rows are upgraded.
  - Each call is made by every kind of caller. For a fixed list of requests, an outsider's replies
    don't change as a project's designs do.
- The scripts in test/ and slow/ run the largest layouts through the built program, and race calls
  across two copies of it.

`stet prove --thorough` checks the proofs. `stet test --thorough --scripts` runs all but slow/.
