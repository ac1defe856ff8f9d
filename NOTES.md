# Notes

## Rules that must always hold
1. No block ships before its batch has cured enough and is covered by a passing test.
2. A failed test holds every related batch back to the last passing one, and nothing that's held ships.
3. The reports hide nothing. Every held block, in the yard or at a site, is in the report of holds, even after a downgrade, and one failure's report has exactly the blocks that this failure holds. Every other block at a site is either fit to ship today or in the report of doubts, and never both, at the grade that the site has it as.
4. A missing temperature never speeds up curing, or brings a predicted date forward.
5. Blocks made equal those in stock, shipped, tested and broken. A downgrade, a regrade or a correction of a site or a result changes no count, so no block is counted as crushed twice, even when requests race.
6. A site has exactly what it was sent less what came back, and no block comes back twice, even when requests race.
7. Only a tester or the manager enters results. Only the manager changes what they're judged by, changes the grade that a site has blocks as, or records a batch that was made more than three days ago.
8. Only the manager corrects a result or a shipment's site, and the old result and every change of site stay on record. Correcting a site changes no shipment's lines and no batch's status.
9. An account has one token at a time, and one that has been replaced can start nothing more.

## Other rules
These are the ones that neither SPEC.md nor README.md gives.

### Curing
- A day earns the share of the warmest band that it reaches, and nothing below the coldest. Today doesn't count until it's over.
- Curing is worked out afresh from the current table and temperatures, so a change to either can put a ready batch back to `curing`.

### Batches and pallets
- No batch can be recorded until there's a curing table.
- A recorded day has to be from 2000 up to today, and a batch can't be older than its cement.
- Batches of one day count as made in the order that they were recorded.
- A grade or a cement delivery can't be changed once it's recorded.
- A held pallet can be moved, and an empty one can't.

### Results and holds
- A retest doesn't clear a failure, since a batch is as strong as the weakest of its samples that isn't void.
- A batch that has passed its own tests is never held by another's failure.
- For downgraded or regraded blocks, a failure of another mix with the same cement is still a failure.
- A scrapped batch's results go on counting for other batches.
- `held_by_batches` looks at the nearest tested batch on each side, by grade and by cement. Clearing a failure there can show another behind it.
- A test can't be corrected again even if its correction is voided, but the new test can itself be corrected or voided. The reason for correcting a test that was already void isn't stored.
- A result's correction with no strengths, or over 100, gets 400. `corrected` comes before `wrong_count`.

### Sites and their blocks
- A site has blocks as the grade that they were shipped as, until the manager regrades them there. A return, a regrade or a site's correction that names more of a pallet and grade than the site has is 409 `not_at_site`.
- The order of a request's lines makes no difference to whether it's accepted or how long it takes. They show in the order sent, and a shipment still shows them after its blocks have come back.
- A shipment's site can be corrected whatever its age or its blocks' status, and corrected again, even back. Its blocks move at the grades that they were shipped as, and returns and regrades don't move with them. Naming the site that it already has is 409 `same_site`.
- A return's broken blocks include those dumped at the site. Its sound ones are at their pallet's location, even if it was empty, and take their batch's present grade and status.

### Reports
- With `failed_batch`, the report of holds has blocks that this failure holds even if a nearer failure holds them too.
- Nobody clears a doubt. Blocks leave that report once they'd be allowed to ship again, once a failure holds them, or once they come back.
- In the report of doubts, a lot is all that one site has of one batch as one grade. Sites are in order of id, and lots in order of batch and then grade. A site with no lot in doubt is left out.
