# Notes

## Open questions
SPEC.md is a short brief. Where it's silent, the safer reading was taken.

- **Can a route with an open approach be approved?** Yes, but only if the checker writes a waiver.
- **What does a change to the project's rules do to approvals?** It withdraws all of the project's,
  since each was given under the old rules.
- **What if one route needs a switch both ways, for two of its own approaches?** That switch protects
  neither, and the search goes on past its toe.
- **What if a side approach leads back to the route, or round in a circle?** It's reported as open.
- **Who is independent?** Someone who has never been a designer in that project. So a person's role
  in a project can't be changed, even after they've been removed from it.
- **May an outsider know how many stations, routes or approvals other projects have added?** Ids are
  counted across all projects, so the gaps in a project's own ids show that, and nothing of the designs.

## What must always hold
1. Every side approach of my route ends in a named protection, or is reported as open.
2. The search never passes directly between a switch's two branches.
3. Nothing is named as protection unless my project's rules count it and it really keeps vehicles
   off: a switch is set away from the route, and a signal faces the vehicles that it has to stop.
4. If two routes need one switch set both ways, I'm told of that pair.
5. A layout edit withdraws approval from exactly those routes whose track or protection search it
   touches.
6. Only an independent checker approves a route, and only the design that they were shown.
7. Nobody outside my project sees or changes its designs.

## Other rules
- An edit touches a node by changing its kind or removing it, and a track by changing its length or
  its ends or removing it. Renaming either is a removal. Writing a track's ends the other way round
  isn't a change.
- A touched route loses its approval even if its protection comes out the same, and undoing the edit
  doesn't bring the approval back.
- Changing a route's start, tracks or speed withdraws its approval. Renaming a route or a station
  doesn't, and nor does adding a route that conflicts with it.
- An approval stands after its checker leaves the project. Any of the project's checkers can revoke it.
- A withdrawal records at most 20 of the nodes and 20 of the tracks that were touched.
- Deleting a route deletes its approvals' history. Stations and projects can't be deleted.
- A route's name is unique in its station.
- Staff see projects' names and members, and their designs only as members. They issue everyone's
  tokens, so they're trusted to give each person one account.
