# Reviews

## 2027-01-09, at bc8d8a6: one bug

The bug has since been fixed, and the owner has decided the questions of both reviews. README.md and
NOTES.md say what holds today.

This looked where the review below didn't. All of it ran through the built program, on Postgres 15.

### Bug: an edit that takes a few seconds is never saved while someone else keeps writing
**The right answer** in each case is 200, with the edit saved and the touched approvals withdrawn. Each is
within README.md's limits, began from the current revision, and got 200 in a quieter moment. None is
the layout that's contrived to slow the search.

**What it did:** 503 `it can't be done now`, after 22 to 30 s, with nothing saved. Trying again got the
same for as long as the other caller went on. So a designer can't enter a correction, and the approvals
that it should withdraw still stand. No data was lost, and no reply was false.

1. **A checker in the same station.** Take a double track with 490 blocks. Each has a main signal on
   either line, and then a crossover of two powered switches. Use TICKET.md's rules. There are 980 routes
   from signal to signal, of which about 850 are approved. The database is 3 ms away, through a proxy.
   A checker approves one more route every 2 s, and a designer's `PUT S` adds 1 m to a track at the far
   end. That got 503 three times out of three, and 200 in 3.2 s with the checker idle. With the database
   1 ms away, it got through.
2. **A checker in another project, with a local database.** Take test/largest.py's `comb`, under rules
   that count `powered_switch` and `buffer_stop`, and approve 1,000 of its short routes. In another
   project, a checker approves or revokes a route of TICKET.md's station every 2 s. A `PUT S` that shortens
   the last track searched got 503 three times out of three, and then 200 in 7 s alone. One that only
   renames the station can fail too. The database had about 70 stations, and autovacuum had analyzed
   their table. I didn't see it before that had happened, or with some 400 stations.
3. **The rules.** A project has 300 stations, each with 100 approved routes. `PUT P/rules` took 4 s
   alone. It got 503 in the one try in which another project approved or revoked five times a second,
   and got through at once a second.

### What else was tried, and held
- Two copies of the server, started together on an empty schema. In 200 races across them, calls that
  approve many routes met each other, a repeat of one `idempotency-key`, deletions, and edits of the
  layout, a route and the rules. Each reply was true, and no approval stood on a changed design.
- 120 calls for 10 routes, with the database's connection cut at random, often just after the commit.
  Each saved all or none, and said if it might have been done. A retry under its key got the approvals.
- A checker who was removed during their call for 50 routes got 404, and nothing was saved.
- One key used for another station, another body, by another checker, and after a checker's removal.
- NUL, bad UTF-8 and half a surrogate pair in text, 10,000-byte waivers, a node that's given twice under
  two spellings, odd numbers, the largest ids, and a rename to a name that's taken.
- 30,000 routes in 300 stations, approved 50 at a time by eight callers. None was refused.

### For the owner to decide
The questions and gaps in the review below still stand, since the code hasn't changed. These are new:
1. **An approval can record a name that the checker never saw.** The checker reads "A to B". The designer
   frees the name "A to Yard", and gives it to that route. The old fingerprint is still accepted, and the
   record then says that "A to Yard" was approved with no waiver, though the route to the yard is open.
   NOTES.md allows it, and the record's `route_id` is right.
2. **The server can need more memory than README.md's one figure, 400 MB.** The longest route's report
   in `ladder` is 88 MB. Eight readers at once took the server to 1.0 GB, and 32 to 1.4 GB. All of them
   got 200, and the memory was given back.

## 2027-01-09, at 7aecb38: no bug found

### What was tried
All of it ran through the built program, on Postgres.
- 400 random stations against a new model, written for this review: some 12,000 reports, with their
  conflicts in pages, calls that approve many routes, and layout edits. Every finding, setting,
  skip's code and withdrawal agreed, and a fingerprint changed exactly when its parts did.
- Names with dots, quotes, braces, backslashes, `NULL` and emoji, from entry to withdrawal. Repeated
  and misspelled JSON fields, and odd ids, waivers, fingerprints and page marks.
- Strangers, staff, a removed checker, another project's ids, and repeats under an `idempotency-key`.
- 150 races of two calls that approve many routes against edits, deletions, revocations and a checker's
  removal. Each reply was true of what was saved, and no approval stood on a changed design. Up to 32
  callers approved or added routes at once, and none was refused.
- Killing the server during a call for 50 routes saved none of them, and the retry saved all 50.
- An upgrade from before headshunts kept an approval and its fingerprint.
- Stations of 2,000 nodes and 1,000 routes. The conflicts took 2 s. With 999 routes that each clash
  with just the last one, the first page took 13 s.

### For the owner to decide
1. **The open question in NOTES.md.** `POST S/approvals` skips a route whose only fault is a short
   overlap, as `needs_waiver`. The ticket's words would approve it, but that would break rule 12.
2. **A waiver can be invisible.** One that's only a zero-width space (U+200B), U+FEFF or U+0001 gets 201
   for a route with an open approach, so an auditor sees no reason. One of plain spaces gets 400.
3. **A repeat can say `approved` of a route that no longer is.** Approve it by `POST S/approvals` with an
   `idempotency-key`, revoke that, and repeat the call. The first reply comes back, as NOTES.md says.
4. **A layout that's contrived to slow the search can block edits too.** README.md names just the 504
   for its conflicts. With 600 approved routes in test/largest.py's `shortcuts`, a `PUT S` that only
   renamed the station got 503 after 30 s, and saved nothing.

The owner has accepted these gaps before, and each is still there. In the first three, a route can now
be signed off among 50 others, with no waiver.
- **Reversing before a signal.** An approach passes a hand switch that doesn't count from a branch to
  its toe, and meets a main signal 200 m on. It's protected, though wagons from the other branch can
  stop short of that signal and roll back into the route.
- **Parked vehicles.** An 800 m siding that runs straight from the route's switch to a buffer stop that
  counts is protected, whatever stands in it.
- **Conflicts compare only switches.** Two routes cross at a crossing, and each holds the other's start
  signal at stop. Both are approved, and the list of conflicts is empty.
- **Approvals from before headshunts stand.** After the upgrade, such a route is approved with an open
  approach and no waiver, and `POST S/approvals` skips it as `approved`.
- **Staff can act as a checker,** by issuing that checker's token. The approval is in the checker's name.
- **Names can look alike.** One station took both "A to B" and "A to B" with a zero-width space.
