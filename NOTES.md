# Notes

## Open questions
SPEC.md is a short brief. Each answer is what the service does today.

- **Should the search allow for a vehicle that reverses, or is parked?** It doesn't. An approach that
  ends at a buffer stop that counts is protected, even if wagons stand there, or a vehicle can get in
  over the other branch of a switch that doesn't count, and then roll back. A project can leave
  `buffer_stop` out of its rules. The alternative is to report such an approach as open.
- **Can a route with an open approach be approved?** Yes, but only if the checker writes a waiver.
- **What does a change to the project's rules do to approvals?** It withdraws all of the project's,
  since each was given under the old rules.
- **What if one route needs a switch both ways, for two of its own approaches?** That switch protects
  neither, and the search goes on past its toe.
- **What if a side approach leads back to the route, or round in a circle?** It's reported as open.
- **Who is independent?** Someone who has never been a designer in that project. So a person's role
  in a project can't be changed, even after they've been removed from it.
- **Should two designers be kept from overwriting each other's rules or route?** Only a layout has a
  `revision`. Otherwise the later write wins unannounced, and can undo a stricter rule.
- **May a designer delete or rename an approved route?** Yes. Deleting it erases its approvals and
  waivers, and a rename keeps its approval, even under a name that another route had. The alternative
  is to keep the history, and have a rename withdraw the approval.
- **Should routes that clash over a signal or a track be listed too?** Only switches are compared, so
  two routes that aren't listed may still be unsafe to set together.
- **Are staff trusted with every design?** They issue everyone's tokens, so they can act as any
  designer or checker, or give one person both accounts.
- **Should names be limited to what prints plainly?** Only characters below a space are refused, so
  two names can look alike, or reorder the text around them. A stricter rule has to spare saved names.
- **Should a project's work be limited?** There's no rate limit, and no limit on an approval's history.
  A station that's contrived to slow the search, with some 400 routes, gets 504 for its conflicts.
- **May an outsider know how many stations, routes or approvals other projects have added?** Ids are
  counted across all projects, so the gaps in a project's own ids show that, and nothing of the designs.

## What must always hold
1. Every side approach of my route ends in a named protection, or is reported as open.
2. The search never passes directly between a switch's two branches.
3. Nothing is named as protection unless my project's rules count it and it really keeps vehicles
   off: a switch is set away from the route, and a signal faces the vehicles that it has to stop.
4. If two routes need one switch set both ways, I'm told of that pair.
5. A layout edit withdraws approval from exactly those routes whose track or protection search it
   touches.
6. Only an independent checker approves a route, and only the design that they were shown.
7. Nobody outside my project sees or changes its designs.

## Other rules
- An edit touches a node by changing its kind or removing it, and a track by changing its length or
  its ends or removing it. Renaming either is a removal. Writing a track's ends the other way round
  isn't a change.
- A touched route loses its approval even if its protection comes out the same, and undoing the edit
  doesn't bring the approval back.
- Changing a route's start, tracks or speed withdraws its approval. Renaming a route or a station
  doesn't, and nor does adding a route that conflicts with it.
- An approval stands after its checker leaves the project. Any of the project's checkers can revoke it.
- A withdrawal records at most 20 of the nodes and 20 of the tracks that were touched.
- Deleting a route deletes its approvals' history. Stations and projects can't be deleted.
- A route's name is unique in its station.
- The rules' `protecting_kinds` are saved in one fixed order, however they were entered.
- Staff see projects' names and members, and their designs only as members.
