# Reviews

## 2027-01-07, of 2a1f4d4
One bug, a small one. I found no way to ship unfit blocks against the records, lose a count, or act above one's role.

### What I tried
All of it was on the built program, with Postgres.
- 120 random histories against a model written from NOTES.md, with ties of day and strength, voids, downgrades, returns, regrades and corrected sites. What was accepted, and the reports of holds, doubts and each site's blocks, all agreed.
- Odd numbers, dates, names and query strings, every page of seven lists, and a time zone that's a day ahead.
- A stranger, too low a role, and repeats with an `Idempotency-Key`, also by another account, after a restart and after the batch was removed.
- 60 races of two corrections, three returns and a regrade of one load, and a race to record one docket.
- 250,000 held pallets, 16,000 tested batches of which 2,500 failed, and 60,000 sites. No request took over 2.5 s.

### Bugs
**1. After a downgrade, `GET /holds?failed_batch=ID` can list a batch that this failure doesn't hold.**

Set a curing table, the grades 7N (7.3 MPa) and 3N (3.6 MPa), and two cement deliveries, A and B. Record four batches of one pallet of 88, and then test one sample from each:

| Batch | Days ago | Grade | Cement | Sample |
|-|-|-|-|-|
| 1 | 12 | 7N | A | 2.0 |
| 2 | 11 | 3N | A | 8.0 |
| 3 | 10 | 7N | B | 5.0 |
| 4 | 8 | 7N | A | 2.0 |

Downgrade batch 1 to 3N, and ask for `GET /holds?failed_batch=4`.

- **The right answer** is `batch_ids` `[3, 4]` and `in_yard` 174. NOTES.md says that this report has "the blocks that this failure holds at the grade that they're sold as". By cement, batch 4's failure stops at batch 2's pass. By grade, it stops at batch 3, whose 5.0 is a pass for blocks sold as 3N.
- **The program gave** `[1, 3, 4]` and 261. After I recorded an untested batch 5 (3N, cement A, 9 days ago), batch 1 left the report, which gave `[3, 4, 5]`. An untested batch shouldn't change what a failure holds.
- **The harm** is that one failure's recall is overstated. Batch 1 is rightly held by its own sample, and the report without `failed_batch` was right.

### For the owner to decide
README.md or NOTES.md allows each of these, but they could hurt. I saw each one.
1. **Once one block of a load has come back, the load may never be corrected.** Ship 30 to site 1 by mistake, take 1 back, and fail the batch. The correction gets 409 `not_at_site`, and `GET /holds` goes on showing 29 at site 1. That's the problem that the ticket set out to end. This is the open question in NOTES.md.
2. **A correction can take away another load's blocks, with no warning.** Book 30 to site 1 that went to site 2, and take all 30 back, which has to be booked at site 1. Then really send site 1 another 30 from that pallet, and fail the batch. Correcting the first shipment is accepted, and `GET /holds` then has 30 at site 2, which has none, and none at site 1, which has 30. Correcting it back is the only remedy.
3. **A worker's mistaken return hides held blocks for good.** A worker recorded a site's 30 held blocks as returned broken, and they left `GET /holds`. Not even the manager can undo a return or a breakage.
4. **A worker's slip in a temperature releases wet blocks.** With a band of 50% a day from 30 °C, a worker changed two past days from 16 to 61. A tested batch went from 50% cured to ready, and the same worker shipped it. `GET /in-doubt` stayed empty, and `GET /temperatures` shows neither the old values nor who changed them.
5. **A docket that's typed two ways splits a recall.** `A 1` and `A1` from one supplier were taken as two deliveries. A failure on the first left a batch of another grade on the second `ready`, where one delivery would have held it. The deliveries can't be merged, and a batch's delivery can't be changed.
6. **A worker's batch can count as older than it is.** One that was entered with the day three days back was 50% cured at once.

## 2027-01-07, a second review, of 2d0b2b4
Two more bugs: loads that are sent together can stall until all are refused, and Turkish capitals get past the check on names. I didn't repeat the first review's cases.

### What I tried
All of it was on the built program, with Postgres.
- 500 races through two copies of the server: removing a batch as it's shipped, tested and moved, voids with new results, scrapping with a return and a downgrade, rival curing tables, and moves of one pallet. Also loads against a failing test, and against each other.
- Killing the server 18 times under six writers, who retried with an `Idempotency-Key`. The counts matched the 1,892 accepted writes exactly.
- Upgrading from two older builds while they ran, a dump and restore, and the yard's midnight passing on a running server.
- Putting right a mistyped result or batch, replacing tokens, and names in other alphabets.
- `GET /stock` with 30,000 batches in stock, which took 0.9 s. `GET /holds` took 1.2 s with 2,000 failures in a row of one grade, and 19 s with 8,000, which no real yard would have.

### Bugs
**1. Shipments or returns that are sent together stall, and can all be refused, if they list the same pallets in different orders.**

Have a `ready` batch with 88 blocks on each of pallets 1 to 10. Send ten `POST /shipments` at once, each for 5 blocks from every one of those pallets. The first lists them as 1, 2 … 10, the second as 2, 3 … 10, 1, and so on.

- **The right answer** is ten prompt 201s. There's stock for all of them, and the order of a load's lines means nothing.
- **The program gave** ten 503s after 30 s, and shipped nothing, in five runs out of five. Its log reports deadlocks. README.md allows a 503 for a write that keeps colliding, but here none of them wins, and the same loads take 0.1 s if their lines are in one order.
- **The harm** is delay and refused work. The counts stayed right, and `GET /holds` and a test of another batch still answered within 2 s.

Each of these was run at least twice:

| Sent at once, with those ten lines | Answers | Slowest |
|-|-|-|
| 10 shipments, or 10 returns, in one order | All 201 | 0.1 s |
| 2 shipments, in opposite orders | Both 201 | 2 to 3 s |
| 5 shipments, starting at pallets 1, 3, 5, 7 and 9 | All 201 | 16 to 17 s |
| 10 shipments, or 10 returns, each starting at another pallet | All 503 | 30 s |

**2. A name in Turkish capitals is recorded twice.**

Record docket `1` from the supplier `Çimsa`, and then from `ÇİMSA`, which is that name in capitals.

- **The right answer** is 409 `docket_taken`, as `çimsa` gets. NOTES.md says that a docket is recorded once, "whatever capitals they're typed in".
- **The program gave** 201 and a second delivery. It also took `Işık` and `IŞIK` as two sites of one customer. `Ó Sé` and `ó sé`, and `Weiß` and `WEISS`, were rightly matched.
- **The harm** is a split recall: a failure on the first delivery left a batch on the second `ready`, and it shipped. I saw it only in names with `İ` or `ı`.

### For the owner to decide
README.md and NOTES.md don't rule these out, but they could hurt. I saw each one.
1. **A failure can't be entered once its batch has no stock, so nothing is recalled.** Record batches 1, 2 and 3 on successive days, each one cured pallet of 88, of 7N (7.3 MPa) and one cement. Batch 2's 5.1 is mistyped as 51, and batch 3 passes. Ship batch 2's other 87, and 50 of batch 1. Void the 51 and enter 5.1, which gets 409 `too_few_blocks`. Batch 3's pass now covers both, so `GET /holds` and `GET /in-doubt` are empty, the site's 137 blocks are `ready`, and batch 1 goes on shipping. The failure only went in after I booked a return of one block that never came back.
2. **Correcting a mistyped result takes its blocks twice.** Crush 3 of 88, void the result as mistyped, and enter the right strengths. The yard shows 6 tested and 82 in stock, though it has 85, and shipping the 85 gets 409 `too_few_blocks`. No route gives them back.
3. **Removing a batch and recording it again can release it.** Three batches share a day, a grade and a cement. The first fails and the third passes, so the second is held. Its 88 blocks were mistyped as 880, so the manager removes it and records it again. It now counts as that day's last, the next day's pass covers it, and all 88 shipped with no warning.
4. **One manager can act in another's name.** A manager took a new token for another manager's account, and corrected a shipment's site with it. `recorded_by` named the other manager, whose own token had stopped working.
