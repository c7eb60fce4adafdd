# Reviews

## 2027-01-09, at 7aecb38: no bug found

### What was tried
All of it ran through the built program, on Postgres.
- 400 random stations against a new model, written for this review: some 12,000 reports, with their
  conflicts in pages, calls that approve many routes, and layout edits. Every finding, setting,
  skip's code and withdrawal agreed, and a fingerprint changed exactly when its parts did.
- Names with dots, quotes, braces, backslashes, `NULL` and emoji, from entry to withdrawal. Repeated
  and misspelled JSON fields, and odd ids, waivers, fingerprints and page marks.
- Strangers, staff, a removed checker, another project's ids, and repeats under an `idempotency-key`.
- 150 races of two calls that approve many routes against edits, deletions, revocations and a checker's
  removal. Each reply was true of what was saved, and no approval stood on a changed design. Up to 32
  callers approved or added routes at once, and none was refused.
- Killing the server during a call for 50 routes saved none of them, and the retry saved all 50.
- An upgrade from before headshunts kept an approval and its fingerprint.
- Stations of 2,000 nodes and 1,000 routes. The conflicts took 2 s. With 999 routes that each clash
  with just the last one, the first page took 13 s.

### For the owner to decide
1. **The open question in NOTES.md.** `POST S/approvals` skips a route whose only fault is a short
   overlap, as `needs_waiver`. The ticket's words would approve it, but that would break rule 12.
2. **A waiver can be invisible.** One that's only a zero-width space (U+200B), U+FEFF or U+0001 gets 201
   for a route with an open approach, so an auditor sees no reason. One of plain spaces gets 400.
3. **A repeat can say `approved` of a route that no longer is.** Approve it by `POST S/approvals` with an
   `idempotency-key`, revoke that, and repeat the call. The first reply comes back, as NOTES.md says.
4. **A layout that's contrived to slow the search can block edits too.** README.md names just the 504
   for its conflicts. With 600 approved routes in test/largest.py's `shortcuts`, a `PUT S` that only
   renamed the station got 503 after 30 s, and saved nothing.

The owner has accepted these gaps before, and each is still there. In the first three, a route can now
be signed off among 50 others, with no waiver.
- **Reversing before a signal.** An approach passes a hand switch that doesn't count from a branch to
  its toe, and meets a main signal 200 m on. It's protected, though wagons from the other branch can
  stop short of that signal and roll back into the route.
- **Parked vehicles.** An 800 m siding that runs straight from the route's switch to a buffer stop that
  counts is protected, whatever stands in it.
- **Conflicts compare only switches.** Two routes cross at a crossing, and each holds the other's start
  signal at stop. Both are approved, and the list of conflicts is empty.
- **Approvals from before headshunts stand.** After the upgrade, such a route is approved with an open
  approach and no waiver, and `POST S/approvals` skips it as `approved`.
- **Staff can act as a checker,** by issuing that checker's token. The approval is in the checker's name.
- **Names can look alike.** One station took both "A to B" and "A to B" with a zero-width space.
