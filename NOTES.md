# Notes

## Rules that must always hold
1. No block ships before its batch has cured enough and is covered by a passing test.
2. A failed test holds every related batch back to the last passing one, and nothing that's held ships.
3. The reports hide nothing. Every held block, in the yard or at a site, is in the report of holds, even after a downgrade, and one failure's report has exactly the blocks that this failure holds. Every other block at a site is either fit to ship today or in the report of doubts, and never both, at the grade that the site has it as.
4. A missing temperature never speeds up curing, or brings a predicted date forward.
5. Blocks made equal those in stock, shipped, tested and broken. A downgrade, a regrade or a correction of a site or a result changes no count, so no block is counted as crushed twice, even when requests race.
6. A site has exactly what it was sent less what came back, and no block comes back twice, even when requests race.
7. Only a tester or the manager enters results. Only the manager changes what they're judged by, changes the grade that a site has blocks as, or records a batch that was made more than three days ago.
8. Only the manager corrects a result or a shipment's site, and the old result and every change of site stay on record. Correcting a site changes no shipment's lines and no batch's status.
9. An account has one token at a time, and one that has been replaced can start nothing more.

## Other rules
- A batch cures by whole days. The day that it's made doesn't count, and nor does today until it's over.
- A day has one temperature, and earns the share of the warmest band that it reaches. It earns nothing below the coldest band, or with no temperature.
- Curing is worked out afresh from the current table and temperatures, so a correction can put a ready batch back to `curing`.
- Any worker may set any past day's temperature.
- A prediction assumes the temperature that the manager expects, which is set with the curing table.
- No batch can be recorded until there's a curing table.
- A recorded day has to be from 2000 up to today, and a batch can't be older than its cement.
- A worker or a tester may record a batch made today or on one of the three days before, by the yard's calendar. For an earlier day they get 403 `too_old`, and nothing is saved.
- A supplier's docket, a grade's name and a customer's site are each recorded once, whatever capitals they're typed in, and `i`, `I`, `ı` and `İ` are one letter. Any other difference in spelling makes a separate record.
- A batch has one cement delivery. If the silo changes over, record two batches.
- Batches of one day count as made in the order that they were recorded.
- A test passes only if every sample reaches the grade's strength. Its blocks come from a pallet's stock.
- A pass covers its own batch, and the untested ones before it that have both the same grade and the same cement delivery, back to the last tested one. It never covers a later batch.
- Batches are related if they share a cement delivery, or were made to the same grade. A failure reaches along each of the two separately.
- A failure holds forward to the next passing batch, as well as back to the last.
- A retest doesn't clear a failure, since a batch is as strong as the weakest sample ever crushed from it. The manager can downgrade the batch, or void or correct the test.
- A test is corrected only once, even if its correction is later voided. The new test can itself be corrected or voided. A test that was already void keeps its first reason, and the correction's isn't stored.
- A correction with no strengths, or over 100, gets 400, as a test would. Any other count that isn't the old test's is 409 `wrong_count`, unless it's `corrected`.
- A batch that has passed its own tests is never held by another's failure.
- `held_by_batches` names only the nearest tested batch on each side, by grade and by cement, where that one failed. Clearing it can show another failure behind it.
- A downgrade applies to all of a batch's stock, and can be undone. Samples of the same mix then only have to reach the lower grade, and one that does counts as a pass for it. A failure of another mix with the same cement is still a failure.
- Blocks at a site are in doubt when no failure holds them, and yet they wouldn't be allowed to ship today, whatever the cause and whether or not their batch has stock left. The reason is `curing` if the batch hasn't cured enough by today, and otherwise `awaiting_test`.
- Nobody clears a doubt. Blocks leave that report once they'd be allowed to ship again, once a failure holds them, or once they come back.
- In the report of doubts, a lot is all that one site has of one batch as one grade. Sites are in order of id, and lots in order of batch and then grade. A site with no lot in doubt is left out.
- With `failed_batch`, the report of holds has the blocks that this failure holds at the grade that they're sold as, even if a nearer failure holds them too.
- A shipment's line has to name its batch's current grade, and a shipment goes whole or not at all.
- The order of a request's lines makes no difference to whether it's accepted or how long it takes. They show in the order sent.
- Returns and regrades are final, and so is a shipment, apart from its site. A shipment still shows what was sent after its blocks have come back.
- A site has blocks as the grade that they were shipped as, until the manager regrades them there. A return, a regrade or a site's correction is saved only if the site that loses the blocks has as many of each pallet and grade as its lines add up to, whichever loads they came on. Otherwise it's 409 `not_at_site`.
- A corrected shipment counts wholly as sent to its new site, at the grades that it was shipped as, whatever its age or its blocks' status. Returns and regrades don't move with it. It keeps its time and its place in the list, and can be corrected again, even back. Naming the site that it already has is 409 `same_site`.
- Blocks can be returned whatever their status, and come off their pallet's `shipped`. Broken ones, which include those dumped at the site, count as broken. Sound ones go back into that pallet's stock, at its location, even if it was empty, and take their batch's present grade and status.
- A regrade is to the grade that the batch was made to, or a weaker one than that, and never to the grade that the blocks already have. It clears nothing by itself: the blocks are judged afresh at the new grade.
- Only a held batch can be scrapped, and the manager has to give its exact stock, all of which then counts as broken. Its results go on counting for other batches.
- A held pallet can be moved, and an empty one can't.
- A breakage, a cement delivery and a grade can't be changed once recorded. A batch can be removed only while all of its blocks are in stock, and none has ever shipped, or it's 409 `in_use`. After that, it's 409 `held` if a failure holds it at the grade that it was made to, unless it's the last batch of its day, of any grade or cement.
- One request can have up to 500 pallets of 100,000 blocks, 100 lines of a shipment, a return or a regrade, 100 samples or 200 bands.
- No other program writes to the database.
