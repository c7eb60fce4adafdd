# Notes

## Open questions
SPEC.md is a short brief. Where it's silent, the safer reading was taken.

- **Can a route with an open approach be approved?** Yes, but only if the checker writes a waiver.
- **What does a change to the project's rules do to approvals?** It withdraws all of the project's,
  since each was given under the old rules.
- **What if one route needs a switch both ways, for two of its own approaches?** That switch protects
  neither, and the search goes on past its toe.
- **What if a side approach leads back to the route, or round in a circle?** It's reported as open.
- **Who is independent?** Someone who has never been a designer in that project. So a person's role
  in a project can't be changed, even after they've been removed from it.

## What must always hold
1. Every side approach of my route ends in a named protection, or is reported as open.
2. The search never passes directly between a switch's two branches.
3. Nothing is named as protection unless my project's rules count it and it really keeps vehicles
   off: a switch is set away from the route, and a signal faces the vehicles that it has to stop.
4. If two routes need one switch set both ways, I'm told of that pair.
5. A layout edit withdraws approval from exactly those routes whose track or protection search it
   touches.
6. Only an independent checker approves a route, and only the design that they were shown.
7. Nobody outside my project sees or changes its designs.
