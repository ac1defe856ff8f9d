# Notes

## Open questions
SPEC.md leaves these open. Each says what the service does until the owner decides.

- **Which batches are related?** Those made from the same cement delivery, and those made to the same grade, since either the cement or the mix may be at fault. A failure reaches along each of the two separately.
- **Does a failure hold batches made after it?** Yes, up to the next passing one. SPEC.md only says "back to the last passing one", but a result comes days after its batch, and the fault may have gone on.
- **Which batches does a passing test cover?** Its own, and the untested ones before it that have both the same grade and the same cement delivery, back to the last tested one. It never covers a later batch.
- **Does a retest clear a failure?** No. A batch is as strong as the weakest sample ever crushed from it, at whatever age. The manager can downgrade the batch, or void a test that was mistyped or taken too early.
- **What weather does a prediction assume?** A temperature that the manager sets with the curing table. Guessing from recent days would let a missing cold reading bring a date forward.
- **Can blocks come back from a site?** No. SPEC.md's total has no returns, so a shipment is final.
- **Should the manager be shown shipped blocks that turn out not to have been fit to ship?** Not unless a failure holds them, which is all that SPEC.md asks for. If their only pass is later voided, or their temperatures are corrected, the batch goes back to `awaiting_test` or `curing`, and no report lists its sites. The alternative is a second list in the report of holds.
- **May any worker record a batch for a past day?** Yes, back to its cement's delivery. It's `ready` at once if those days were warm enough and a later batch's pass covers it, even one from before it was recorded. The alternative is to leave batches of more than a few days ago to the manager.
- **Will any other program write to the database?** It's assumed that none will. One could add a pallet to a batch that's `ready`, and those blocks would ship. The alternative is to keep each batch's number made on its own row, and have the database hold its pallets to that.

## Rules that must always hold
1. No block ships before its batch has cured enough and is covered by a passing test.
2. A failed test holds every related batch back to the last passing one, and nothing that's held ships.
3. The manager sees every held block, in the yard and at customers' sites, even after a downgrade.
4. A missing temperature never speeds up curing, or brings a predicted date forward.
5. Blocks made equal those in stock, shipped, tested and broken, and downgrading never changes that total.
6. Only a tester or the manager enters results, and only the manager changes what they're judged by.
7. An account has one token at a time, and one that has been replaced can start nothing more.

## Other rules
- A batch cures by whole days. The day that it's made doesn't count, and nor does today until it's over.
- A day has one temperature, and earns the share of the warmest band that it reaches. It earns nothing below the coldest band, or with no temperature.
- Curing is worked out afresh from the current table and temperatures, so a correction can put a ready batch back to `curing`.
- No batch can be recorded until there's a curing table.
- A recorded day has to be from 2000 up to today, and a batch can't be older than its cement.
- A supplier's docket, a grade's name and a customer's site are each recorded once, whatever capitals they're typed in. Any other difference in spelling makes a separate record.
- A batch has one cement delivery. If the silo changes over, record two batches.
- Batches of one day count as made in the order that they were recorded.
- A test passes only if every sample reaches the grade's strength. Its blocks come from a pallet's stock.
- A batch that has passed its own tests is never held by another's failure.
- `held_by_batches` names only the nearest tested batch on each side, by grade and by cement, where that one failed. Clearing it can show another failure behind it.
- A downgrade applies to all of a batch's stock, and can be undone. Samples of the same mix then only have to reach the lower grade, and one that does counts as a pass for it. A failure of another mix with the same cement is still a failure.
- Shipped blocks are judged at the grade that they were shipped as.
- With `failed_batch`, the report of holds has the blocks that this failure holds at the grade that they're sold as, even if a nearer failure holds them too.
- A shipment's line has to name its batch's current grade, and a shipment goes whole or not at all.
- A held pallet can be moved, and an empty one can't.
- A breakage, a cement delivery and a grade can't be changed once recorded. A batch can be removed only while all of its blocks are in stock.
- One request can have up to 500 pallets of 100,000 blocks, 100 shipment lines, 100 samples or 200 bands.
