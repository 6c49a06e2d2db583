# Notes

## Open questions
- **Which engine?** The spec says only "a test engine". This drives any engine that speaks PostgreSQL's protocol and can say who waits for whom.
- **What's a read?** It's taken to be all that a successful step returns: its rows, in any order, and the count in a tag such as `UPDATE 1`. A step that fails has read nothing. So two anomalies pass: an `order by` whose rows change places within a transaction, and a duplicate key, caught by a savepoint, for a row that the transaction didn't see. Comparing row order and errors would catch them, but would also flag ties in a sort, and `nowait`.
- **May a one-at-a-time ordering swap two transactions of one session?** Taken as no, since a session's steps always run in their written order.
- **Is a gap in a sequence a corruption?** An id that a rolled-back transaction used up changes the final rows, so it's flagged, as the spec's rule allows, even in an order with no overlap. So is using a statement that a rolled-back transaction prepared. These could be undecided instead, if the whole script gives the same result one transaction at a time.
- **Is an order impossible if a `lock_timeout` would end the wait?** Taken as yes, so the steps after such a timeout go untested, and the run can still pass. Waiting to see would cost up to `--timeout` for each impossible order.
- **Is an order replayable if the engine has a choice?** When one commit releases two steps, they race, and one order can give either of two outcomes. Each order is tried once. Repeating such orders would find more outcomes, but couldn't make a replay certain.
- **Should a typo in a transaction that rolls back keep a run from passing?** Taken as no, since a step may be meant to fail. So a test of dirty reads whose write has a typo passes, with the error shown.
- **May the tool create databases?** Taken as no, so trials get a schema each, and what reaches past that is found by the script's words. A database for each trial would need no guessing, but would need that right.

## Rules that must always hold
1. My session's steps run in the order I wrote them, and none is skipped or sent twice.
2. An outcome is flagged only if no one-at-a-time ordering of the transactions that committed gives its reads and final rows.
3. An outcome passes only if such an ordering really gave its reads and final rows.
4. Every order is counted once, and one that was impossible, stuck or never tried is never a pass.
5. The order that's printed with an outcome is one that produced it, and I can replay it.
6. A step that waits never hangs the run, and no trial leaves locks, sessions or tables behind.

## Other rules
- A run is inconclusive if any order was undecided, stuck or never tried, if none passed, or if a transaction that's written to commit never did, as with a typo. A replay counts only its own order, and doesn't make that last check.
- Outcomes are distinct if any reply or final row differs, even in a transaction that didn't commit. Each is shown with the first order that gave it, and flagged ones come last.
- Rows are compared and shown sorted as text, even with `order by`.
- Final rows are all that are stored, whatever row security would hide. A `set` in the setup lasts only until the setup ends.
- Impossible orders are run up to the turn that can't be taken, and count against the budget. They're only shown if no other kind was found.
- A wait only counts as blocked if it's for another session of the same trial. A blocked step's `lock_timeout` isn't waited for while another session could take a turn.
- A script runs one trial at a time if it mentions something that the whole database shares: the catalog (`information_schema`, or a `pg_` name other than `pg_sleep`), advisory locks, `deferrable`, `concurrently`, `analyze`, `cluster`, `reindex`, `vacuum`, `database`, `extension`, `public`, `publication`, `role` or `schema`. One that shares anything else needs `--jobs 1`.
- One-at-a-time runs don't count against `--budget`. An outcome that matches none of `--serial-budget` orderings, when there are more, is undecided. So is one in which a `begin` failed.
- A line that starts with `[` is a heading, unless it's in a string or a comment. So an array's inner bracket can't start a line.
- A script is refused if it leaves a transaction open, has nested, chained or prepared ones, or has more words after a `commit` or `rollback`. A `copy … from stdin` step fails.
- A statement outside `begin` … `commit` counts as one transaction. If one is a `call` or a `do`, and a procedure or `do` in the script has the word `commit` or `rollback`, an outcome that matches no ordering is undecided and not flagged.
- A table in another schema is noticed after the setup has run, by its name in a step or in a function, procedure, view or rule of the setup's. What the setup made there stays. One that's reached in another way, as by a function that was already in the database, goes unnoticed.
- A setup statement that fails stops the search. Setup, cleanup and the tool's own queries each get 30 seconds, or `--timeout` if that's longer.
- In cleanup, a statement that outlasts half a second of cancels has its session terminated, over one more connection.
- If the engine is gone and a schema can't be dropped, the error names the schema.
- After an error or a signal, the report so far is still printed. Outcomes that weren't judged yet are undecided.
- A run that's killed outright leaves its `interleave_…` schemas, and later runs don't remove them.
- DATABASE_URL may have no option but an `sslmode` that allows a plain connection.
