# Notes

## Open questions
- **Should old temperatures be left to the manager, as old batches are?** For now, any worker may set any past day's. So a mistyped one, such as 16 °C for 6 °C, can still make a batch `ready` early. What it let ship is in doubt once it's corrected, unless those blocks have cured by then.

## Rules that must always hold
1. No block ships before its batch has cured enough and is covered by a passing test.
2. A failed test holds every related batch back to the last passing one, and nothing that's held ships.
3. The manager sees every held block, in the yard and at customers' sites, even after a downgrade.
4. A missing temperature never speeds up curing, or brings a predicted date forward.
5. Blocks made equal those in stock, shipped, tested and broken, and downgrading never changes that total.
6. Only a tester or the manager enters results, and only the manager changes what they're judged by.
7. An account has one token at a time, and one that has been replaced can start nothing more.
8. Every shipped block is in exactly one state: fit to ship today at the grade that it was shipped as, in the report of holds, or in the report of doubts.
9. Only the manager records a batch that was made more than three days ago.

## Other rules
- A batch cures by whole days. The day that it's made doesn't count, and nor does today until it's over.
- A day has one temperature, and earns the share of the warmest band that it reaches. It earns nothing below the coldest band, or with no temperature.
- Curing is worked out afresh from the current table and temperatures, so a correction can put a ready batch back to `curing`.
- A prediction assumes the temperature that the manager expects, which is set with the curing table.
- No batch can be recorded until there's a curing table.
- A recorded day has to be from 2000 up to today, and a batch can't be older than its cement.
- A worker or a tester may record a batch made today or on one of the three days before, by the yard's calendar. For an earlier day they get 403 `too_old`, and nothing is saved.
- A supplier's docket, a grade's name and a customer's site are each recorded once, whatever capitals they're typed in. Any other difference in spelling makes a separate record.
- A batch has one cement delivery. If the silo changes over, record two batches.
- Batches of one day count as made in the order that they were recorded.
- A test passes only if every sample reaches the grade's strength. Its blocks come from a pallet's stock.
- A pass covers its own batch, and the untested ones before it that have both the same grade and the same cement delivery, back to the last tested one. It never covers a later batch.
- Batches are related if they share a cement delivery, or were made to the same grade. A failure reaches along each of the two separately.
- A failure holds forward to the next passing batch, as well as back to the last.
- A retest doesn't clear a failure, since a batch is as strong as the weakest sample ever crushed from it. The manager can downgrade the batch, or void the test.
- A batch that has passed its own tests is never held by another's failure.
- `held_by_batches` names only the nearest tested batch on each side, by grade and by cement, where that one failed. Clearing it can show another failure behind it.
- A downgrade applies to all of a batch's stock, and can be undone. Samples of the same mix then only have to reach the lower grade, and one that does counts as a pass for it. A failure of another mix with the same cement is still a failure.
- Shipped blocks are judged at the grade that they were shipped as.
- Shipped blocks are in doubt when no failure holds them, and yet they wouldn't be allowed to ship today, whatever the cause and whether or not their batch has stock left. The reason is `curing` if the batch hasn't cured enough by today, and otherwise `awaiting_test`.
- Nobody clears a doubt. Blocks leave that report once they'd be allowed to ship again, or once a failure holds them.
- In the report of doubts, a lot is all that one site was sent of one batch as one grade. Sites are in order of id, and lots in order of batch and then grade. A site with no lot in doubt is left out.
- With `failed_batch`, the report of holds has the blocks that this failure holds at the grade that they're sold as, even if a nearer failure holds them too.
- A shipment's line has to name its batch's current grade, and a shipment goes whole or not at all.
- Blocks don't come back from a site, so a shipment is final.
- A held pallet can be moved, and an empty one can't.
- A breakage, a cement delivery and a grade can't be changed once recorded. A batch can be removed only while all of its blocks are in stock.
- One request can have up to 500 pallets of 100,000 blocks, 100 shipment lines, 100 samples or 200 bands.
- No other program writes to the database.
