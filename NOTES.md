# Notes

## Open questions
SPEC.md leaves these open. Each says what the service does until the owner decides.

- **Which batches are related?** Those made from the same cement delivery, and those made to the same grade, since either the cement or the mix may be at fault. A failure reaches along each of the two separately.
- **Does a failure hold batches made after it?** Yes, up to the next passing one. SPEC.md only says "back to the last passing one", but a result comes days after its batch, and the fault may have gone on.
- **Which batches does a passing test cover?** Its own, and the untested ones before it that have both the same grade and the same cement delivery, back to the last tested one. It never covers a later batch.
- **Does a retest clear a failure?** No. A batch is as strong as the weakest sample ever crushed from it, at whatever age. The manager can downgrade the batch, or void a test that was mistyped or taken too early.
- **What weather does a prediction assume?** A temperature that the manager sets with the curing table. Guessing from recent days would let a missing cold reading bring a date forward.
- **Can blocks come back from a site?** No. SPEC.md's total has no returns, so a shipment is final.

## Rules that must always hold
1. No block ships before its batch has cured enough and is covered by a passing test.
2. A failed test holds every related batch back to the last passing one, and nothing that's held ships.
3. The manager sees every held block, in the yard and at customers' sites, even after a downgrade.
4. A missing temperature never speeds up curing, or brings a predicted date forward.
5. Blocks made equal those in stock, shipped, tested and broken, and downgrading never changes that total.
6. Only a tester or the manager enters results, and only the manager changes what they're judged by.
