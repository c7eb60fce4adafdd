# Notes

## What must always hold
1. Every side approach of my route, and of its overlap, ends in a named protection or is reported as
   open.
2. The search never passes directly between a switch's two branches.
3. Nothing is named as protection unless my project's rules count it and it really keeps vehicles
   off: a switch is set away from the route, a signal faces the vehicles that it has to stop, and the
   way to a buffer stop passes no switch from a branch to its toe.
4. If two routes need one switch set both ways, I'm told of that pair.
5. A layout edit withdraws approval from exactly those routes whose track, overlap or protection
   search it touches. No approval outlasts an edit that touches its route, or that changes its route's
   overlap, even if the two are sent at once.
6. Only an independent checker approves a route, and only the design that they were shown. If they
   send the route's name, the approval never records another.
7. A route whose overlap is shorter than my rules require is never approved without a waiver.
8. Every new waiver has something that an auditor can read.
9. When I approve many routes in one call, every route that I send comes back exactly once, as
   approved or as skipped. The approvals are saved together or not at all, and the reply is true of
   what was saved.
10. Once an approval is given, its record stays readable in its project. Nothing changes it but its
    one withdrawal.
11. By its dates, no new approval is withdrawn before it's given, or given before its route's last one
    was withdrawn. This assumes that the database's clock doesn't go back.
12. Of two edits that began from the same revision of my rules or my route, at most one is saved.
13. Other people's approving and revoking never keeps my edit from being saved.
14. Nobody outside my project sees or changes its designs.
15. Once someone's removal from my project has been answered, nothing more that they sent is saved
    there, unless staff add them again.

## Other rules

### The search and overlaps
- A switch that one route needs both ways, for two of its own approaches, protects neither, and the
  search goes on past its toe.
- A route and its overlap have one search, at the route's speed. So the overlap's nodes never protect,
  and adding an overlap can open one of the route's own approaches.
- An overlap's settings, and those that protect it, conflict even with a route that starts at the end
  signal.
- An overlap that ends at a buffer stop or a boundary can be short, like any other.

### Edits
- An edit touches a node by changing its kind or removing it, and a track by changing its length or
  its ends or removing it. Renaming either is a removal. Writing a track's ends the other way round
  isn't a change.
- A project's rules, each station and each route have a `revision`, which starts at 1. Every `PUT`
  that's accepted adds 1, even if it changes nothing else. An edit from any other revision is `stale`,
  even if it also has a flaw or a name that's taken.
- A revision is no part of the design, so it changes no fingerprint and withdraws no approval.
- A route's name is unique in its station. Deleting a route frees its name and its place among the
  1,000, but never its id. Stations and projects can't be deleted.
- The rules' `protecting_kinds` are saved in one fixed order, and their `overlap_lengths` by rising
  `above_kmh`, however they were entered. Another order isn't a change.
- Two `overlap_lengths` with one `above_kmh` are refused even if their lengths are the same.

### Approvals
- An approval that arrives during an edit waits for it, and is then judged by the new design.
- A `route_name` that no route could have, such as an empty one, is `stale`, and not a bad request.
- One waiver covers both a short overlap and any open approaches.
- A waiver's letter or digit is one of Unicode's categories L or Nd, so "²" or "Ⅷ" alone isn't one. The
  rule also applies to a waiver that the route doesn't need. A waiver with a NUL gets 400, since the
  database can't save it.
- `POST S/approvals` refuses a `waiver` even if it's null. A bad body gets 400 even if the station is
  unknown.
- That call's approvals are numbered in the order of their routes' ids, however they were sent.
- A repeat of that call under its `idempotency-key` gets the first reply, which says what was saved
  then, even if some of those approvals have since been withdrawn.
- All that one call approves or withdraws has one date, by the database's clock, from after the call
  has waited for any others.

### Withdrawals
- A touched route loses its approval even if its protection comes out the same, and undoing the edit
  doesn't bring the approval back.
- A withdrawal records at most 20 of the nodes and 20 of the tracks that were touched.
- A change to the rules withdraws all of the project's approvals, even a change to `overlap_lengths`
  that leaves what a route requires as it was.
- Changing a route's start, tracks, overlap or speed withdraws its approval, and so does deleting it,
  as `route_deleted`. Renaming a route or a station doesn't, and nor does adding a route that conflicts
  with it.

### Members
- A checker is independent if they have never been a designer in that project. So a person's duty in
  a project can't be changed, even after they've been removed from it.
- Staff see projects' names and members, and their designs only as members.
- An approval stands after its checker leaves the project. Any of the project's checkers can revoke it.
- If a designer or a checker is removed while their write is under way or waiting for its turn, it gets
  404 and saves nothing. Only a write that's already committing is saved, and the removal is answered
  after that. If staff add them again before the write ends, it may be saved after all.
