# Notes

## Open questions
- **Which engine?** The spec says only "a test engine". This drives any engine that speaks PostgreSQL's protocol and can say who waits for whom.
- **What's a read?** It's taken to be all that a successful step returns: its rows, in any order, and the count in a tag such as `UPDATE 1`. A step that fails has read nothing.
- **May a one-at-a-time ordering swap two transactions of one session?** Taken as no, since a session's steps always run in their written order.

## Rules that must always hold
1. My session's steps run in the order I wrote them, and none is skipped or sent twice.
2. An outcome is flagged only if no one-at-a-time ordering of the transactions that committed gives its reads and final rows.
3. An outcome passes only if such an ordering really gave its reads and final rows.
4. Every order is counted once, and one that was impossible, stuck or never tried is never a pass.
5. The order that's printed with an outcome is one that produced it, and I can replay it.
6. A step that waits never hangs the run, and no trial leaves locks, sessions or tables behind.
