# Reviews

## 2027-01-07, of 2a1f4d4
One bug, a small one. I found no way to ship unfit blocks against the records, lose a count, or act above one's role.

### What I tried
All of it was on the built program, with Postgres.
- 120 random histories against a model written from NOTES.md, with ties of day and strength, voids, downgrades, returns, regrades and corrected sites. What was accepted, and the reports of holds, doubts and each site's blocks, all agreed.
- Odd numbers, dates, names and query strings, every page of seven lists, and a time zone that's a day ahead.
- A stranger, too low a role, and repeats with an `Idempotency-Key`, also by another account, after a restart and after the batch was removed.
- 60 races of two corrections, three returns and a regrade of one load, and a race to record one docket.
- 250,000 held pallets, 16,000 tested batches of which 2,500 failed, and 60,000 sites. No request took over 2.5 s.

### Bugs
**1. After a downgrade, `GET /holds?failed_batch=ID` can list a batch that this failure doesn't hold.**

Set a curing table, the grades 7N (7.3 MPa) and 3N (3.6 MPa), and two cement deliveries, A and B. Record four batches of one pallet of 88, and then test one sample from each:

| Batch | Days ago | Grade | Cement | Sample |
|-|-|-|-|-|
| 1 | 12 | 7N | A | 2.0 |
| 2 | 11 | 3N | A | 8.0 |
| 3 | 10 | 7N | B | 5.0 |
| 4 | 8 | 7N | A | 2.0 |

Downgrade batch 1 to 3N, and ask for `GET /holds?failed_batch=4`.

- **The right answer** is `batch_ids` `[3, 4]` and `in_yard` 174. NOTES.md says that this report has "the blocks that this failure holds at the grade that they're sold as". By cement, batch 4's failure stops at batch 2's pass. By grade, it stops at batch 3, whose 5.0 is a pass for blocks sold as 3N.
- **The program gave** `[1, 3, 4]` and 261. After I recorded an untested batch 5 (3N, cement A, 9 days ago), batch 1 left the report, which gave `[3, 4, 5]`. An untested batch shouldn't change what a failure holds.
- **The harm** is that one failure's recall is overstated. Batch 1 is rightly held by its own sample, and the report without `failed_batch` was right.

### For the owner to decide
README.md or NOTES.md allows each of these, but they could hurt. I saw each one.
1. **Once one block of a load has come back, the load may never be corrected.** Ship 30 to site 1 by mistake, take 1 back, and fail the batch. The correction gets 409 `not_at_site`, and `GET /holds` goes on showing 29 at site 1. That's the problem that the ticket set out to end. This is the open question in NOTES.md.
2. **A correction can take away another load's blocks, with no warning.** Book 30 to site 1 that went to site 2, and take all 30 back, which has to be booked at site 1. Then really send site 1 another 30 from that pallet, and fail the batch. Correcting the first shipment is accepted, and `GET /holds` then has 30 at site 2, which has none, and none at site 1, which has 30. Correcting it back is the only remedy.
3. **A worker's mistaken return hides held blocks for good.** A worker recorded a site's 30 held blocks as returned broken, and they left `GET /holds`. Not even the manager can undo a return or a breakage.
4. **A worker's slip in a temperature releases wet blocks.** With a band of 50% a day from 30 °C, a worker changed two past days from 16 to 61. A tested batch went from 50% cured to ready, and the same worker shipped it. `GET /in-doubt` stayed empty, and `GET /temperatures` shows neither the old values nor who changed them.
5. **A docket that's typed two ways splits a recall.** `A 1` and `A1` from one supplier were taken as two deliveries. A failure on the first left a batch of another grade on the second `ready`, where one delivery would have held it. The deliveries can't be merged, and a batch's delivery can't be changed.
6. **A worker's batch can count as older than it is.** One that was entered with the day three days back was 50% cured at once.
