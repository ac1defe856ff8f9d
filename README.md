# Blocks Still Curing

An HTTP service on Postgres for one block yard. It releases concrete blocks for sale as they cure and pass strength tests, predicts when each batch can ship, and shows what a failed test puts on hold, in the yard and at customers' sites. It also lists shipped blocks that a later correction has put in doubt. To finish a recall, blocks can be returned, regraded at their site or scrapped, and a mistyped result or a load that was booked to the wrong site can be corrected. NOTES.md has the choices that the brief left open.

## Running it
With Postgres 14 or later installed:

    export ADMIN_TOKEN=$(openssl rand -hex 16)   # the first manager's token
    export TIME_ZONE=Europe/Dublin               # where the yard's days begin, or else UTC
    stet run                                     # http://127.0.0.1:8080, on a development database

`stet release` builds it into out/. That runs on the database in `DATABASE_URL`, and listens on `HOST` and `PORT`. Set `HOSTS` to the names that it's called by.

On an empty database, here a batch is made, cured, tested and shipped, and then a later sample fails and some blocks come back:

    api() { curl -s -X "$1" "127.0.0.1:8080$2" -H "Authorization: Bearer $ADMIN_TOKEN" ${3:+--json "$3"}; echo; }

    api PUT /curing-table '{"expected_celsius": 12, "bands": [{"from_celsius": 5, "percent_per_day": 10}, {"from_celsius": 15, "percent_per_day": 25}]}'
    api POST /grades '{"name": "7N", "min_mpa": 7.3}'
    api POST /grades '{"name": "3N", "min_mpa": 3.6}'
    api POST /cement-deliveries '{"supplier": "Acme", "docket": "A1", "kilograms": 28000, "delivered_on": "2026-06-01"}'
    api POST /batches '{"made_on": "2026-06-01", "grade_id": 1, "cement_delivery_id": 1, "pallets": [{"blocks": 88, "location": "bay 1"}]}'
    for day in 2 3 4 5; do api PUT /temperatures/2026-06-0$day '{"celsius": 16.5}'; done
    api POST /tests '{"pallet_id": 1, "strengths_mpa": [8.1, 7.9]}'
    api GET /batches/1                           # "status":"ready"
    api POST /sites '{"customer": "Byrne", "name": "Quay Road"}'
    api POST /shipments '{"site_id": 1, "lines": [{"pallet_id": 1, "grade_id": 1, "blocks": 50}]}'

    api POST /tests '{"pallet_id": 1, "strengths_mpa": [6.2]}'
    api GET /holds                               # "in_yard":35,"at_sites":50
    api PUT /batches/1/grade '{"grade_id": 2}'   # the stock is ready again, as 3N
    api GET /holds                               # "in_yard":0,"at_sites":50
    api POST /returns '{"site_id": 1, "reason": "recall", "lines": [{"pallet_id": 1, "grade_id": 1, "sound": 25, "broken": 5}]}'
    api POST /regrades '{"site_id": 1, "reason": "in a wall", "to_grade_id": 2, "lines": [{"pallet_id": 1, "grade_id": 1, "blocks": 20}]}'
    api GET /holds                               # "in_yard":0,"at_sites":0

## Routes
A tester may do all that a worker may, and a manager all that a tester may. The bodies that aren't given here are in the example.

| Role | Route | |
|-|-|-|
| worker | `GET /batches?in_stock=true`, `GET /batches/:id` | The status (`held`, `curing`, `awaiting_test` or `ready`) and the counts. `cured_on` is the day that it was cured, or is predicted to be. `can_ship_on` is that day too, once it's covered and not held |
| | `GET /holds?failed_batch=ID` | Held blocks, by pallet and by site |
| | `GET /in-doubt` | Blocks at sites that aren't held, but wouldn't be allowed to ship today, by site. Each lot's `reason` is `curing` or `awaiting_test` |
| | `GET /sites/:id/blocks` | What a site has, by pallet and grade, with each line's status at that grade |
| | `GET /stock` | The yard's totals, and its stock by grade and status |
| | `GET /pallets?batch_id=ID&location=NAME&in_stock=true`, `GET /pallets/:id/moves` | |
| | `GET /tests?batch_id=ID&passed=false`, `GET /shipments?site_id=ID`, `GET /returns?site_id=ID`, `GET /regrades?site_id=ID` | |
| | `GET /grades`, `/curing-table`, `/temperatures`, `/cement-deliveries`, `/sites` | |
| | `POST /batches` | Made today, or on one of the three days before. An earlier day gets 403 `too_old` |
| | `POST /cement-deliveries`, `/sites`, `/shipments` | |
| | `POST /returns` | Takes blocks back from a site, whatever their status |
| | `PUT` or `DELETE /temperatures/:day` | |
| | `POST /pallets/:id/moves`, `POST /pallets/:id/breakages` | `{"to": "bay 2"}`, `{"blocks": 3}` |
| tester | `POST /tests` | One strength for each block crushed |
| manager | `PUT /curing-table`, `POST /grades` | |
| | `POST /batches` | For an earlier day too |
| | `PUT /batches/:id/grade` | Downgrades its stock |
| | `POST /batches/:id/scrap` | Counts all of a held batch's stock as broken. `{"blocks": 86}` has to be exactly that stock |
| | `POST /regrades` | Changes the grade that a site has blocks as |
| | `PUT /shipments/:id/site` | `{"site_id": 2, "reason": "booked to the wrong job"}`. The whole shipment counts as sent there, and from then on shows its `corrections`. It's 409 `not_at_site` if returns or regrades have left the old site without its blocks |
| | `POST /tests/:id/correction` | `{"strengths_mpa": [5.1], "reason": "mistyped"}`. Voids the test, and adds one of the same pallet that shows `corrects`. It takes no blocks, so it needs as many strengths as the old test had, or it's 409 `wrong_count`. A second correction of one test is 409 `corrected` |
| | `POST /tests/:id/void` | `{"reason": "faulty press"}`. The result no longer counts, and its blocks stay gone |
| | `DELETE /batches/:id` | Removes a mistaken batch, unless any of its blocks have left the stock. A batch that's recorded again counts as its day's last. So it's 409 `held` if a failure holds the batch at the grade that it was made to, unless it's already the last of its day |
| | `GET` or `POST /accounts` | `{"name": "Ann", "role": "worker"}` |
| | `POST /accounts/:id/token` | Returns a new token, and ends the last one. The admin's is changed only by setting `ADMIN_TOKEN` |

Every filter is optional. A list has up to 100 `items`, and its `next` goes in `?after=` to get more. A refusal has an `error`, and often a `code`. A write that's repeated with the same `Idempotency-Key` header is only done once. A write that keeps colliding with others gets 503, saves nothing, and can be sent again.

A supplier's docket, a grade's name and a customer's site are each recorded once, whatever capitals they're typed in. When those names are compared, `i`, `I`, `ı` and `İ` count as one letter, however the dot is encoded. Other accents still count, so `Çimsa` matches `ÇİMSA` but not `Cimsa`. Names show as they were typed, and records that were saved before they counted as matching stay as they are.

The reports of holds, of doubts and of a site's blocks have no pages. With 8,000 batches and 350,000 lots at sites, the report of doubts took under a second, or about 4 s and 22 MB when every lot was in doubt. The report of holds took 0.1 s for one failure, or 5 s and 27 MB when every lot was held. A site with 5,000 pallets took 0.6 s.

A load can't be corrected once its old site no longer has it, since a return or a regrade names a site and not a shipment. The manager can regrade the blocks back, correct the load, and regrade them at the right site. There's no such way round a return, so that load stays at the wrong site in the reports.

A slip in a batch's day can't be caught if it's within those three days, so a worker's batch can count as up to three days older than it is. Nor can a slip of the manager's, of any size.

## What's proved, and what's tested
The proofs are about the decisions, and take the records as they were read. That the right records are read, and that what was decided is saved and shown, is left to the database's checks and the tests below.

### Proved of the decisions
These hold for any curing table, temperatures and results:
- Blocks are `ready` exactly when they have cured enough, a passing test covers them, and no failure holds them.
- `cured_on` is the first day on which the table's shares reach 100%, and a prediction comes true if the expected temperature does. `can_ship_on` is that day if the blocks are covered and not held, and otherwise there's none. It's today or earlier exactly when they're `ready`.
- Leaving out temperatures never makes a batch more cured or `ready`, or either of those days earlier.
- A failure holds each related batch back to the last passing one. Blocks are always held if their own batch's sample is weaker than they're sold as, and a downgrade never adds a hold.
- Failing a batch's first test never lifts a hold or gives cover, with one exception. For downgraded blocks, a sample of the same mix is a pass if it reaches their lower grade.
- An untested batch that's the last of its day is held or not just as before when it's recorded again, at the same grade and with the same results.
- `held_by_batches` names just the nearest failures that hold a batch, and `covered_by_batch` the pass that covers it.
- The nearest tested batches are enough to work out a batch's status and those two fields.
- Whether one given failure holds some blocks follows the same rule of holds, and the results that are related to that failure, from the days between it and the blocks, are enough to tell.
- Blocks are exactly one of fit to ship, held and in doubt, and a doubt's reason is `curing` exactly when they haven't cured enough. If no sample of their mix and cement is as strong as they were sold, they're held or in doubt.
- A pallet's new counts are worked out rightly, and the number made stays the same. Shipping, testing or breaking blocks moves just that many out of stock. A return moves its sound blocks from shipped to stock, and its broken ones from shipped to broken.
- A return, a regrade or a site's correction is found to name too many blocks exactly when its lines add up to more of some pallet and grade than the site's records show. So one that's accepted never leaves a site with less than none.

### Proved of every route
Each of these goes by what was read in the transaction that saves it:
- A shipment is saved only if each line's batch is of the line's grade, cured, covered and not held.
- A batch is saved only if the manager records it, or it was made at most three days ago.
- A return or a regrade is saved only if the site has all the blocks that it names.
- A regrade is saved only if it changes each line's grade, to the one that its batch was made to or a weaker one.
- A site's correction is saved only if the old site has all of the shipment's blocks, and the new site is a different one.
- A shipment or a return is saved only after the step that changes a pallet's counts has run for each line. Two identical lines could share one run, but the database refuses that.

It's also proved that scrapping takes blocks only as broken, and only if the batch's status came out as `held` and the number given is its stock.

The compiler checks that:
- Nothing else writes a site's correction, or the lines of a shipment, a return or a regrade. A shipment is only written by adding or correcting it.
- A regrade or a site's correction takes a manager. A worker or a tester writes a batch only by recording it, or by entering a result for it.
- A downgrade, a regrade or a correction of a site or a result writes no pallet, where all the counts are kept. A site's correction writes no batch and no shipment's line either.
- No route uses the server library's own sign-in alone, which wouldn't check the token again in the request's transaction.

### Checked by the database
These are checked at run time, whichever route or program writes:
- Each pallet's blocks made equal those in stock, shipped, tested and broken. No count is negative, and the shipped count matches the shipments less the returns, and the tested count matches the tests that aren't corrections.
- A pallet's batch and its number made never change, and blocks come back into stock only with a return. A pallet is deleted only with its batch, and only if it's full. Another program could still add a pallet to a batch, and that would count as blocks made.
- A shipment's site changes only if its latest correction records just that change, and that record can't be changed or deleted. Another program could still add a correction that never happened, or move a shipment from a site that no longer has its blocks.
- A shipment's time and its saved lines can't be changed, a result keeps its pallet and strengths and stays void once it's voided, and a batch keeps the day, grade and cement that it was made with. Another program could still add a line to a shipment, or change who tested a sample and when.
- A result is never deleted, and is corrected at most once. Its correction is of the same pallet, has as many strengths, and is saved only if the old result is void.
- No site returns or regrades more of a pallet and grade than it has, no regrade is to a stronger grade than was made, and neither kind of record or its saved lines can be changed. Another program could still add a line to one, or put a return's broken blocks into stock.
- Each batch is judged by its weakest result, is never sold as stronger than it was made, and ships as its current grade.

### Only tested
- That the right batch, table, temperatures, nearest results and shipment's lines are read, and that a shipment, a return or a regrade is saved with the lines that were checked.
- That a breakage or a return saves the right counts on its pallet, such as how many are sound and how many broken.
- That a site's records are all found, so that it has what it was sent less what came back, at the right grades.
- That the `held` which scrapping goes by is the rule's answer for that batch, and that scrapping empties all of its pallets and no others.
- That a batch can't be removed if it has ever shipped, or if it's held at the grade that it was made to and isn't the last of its day.
- That a result's correction saves the strengths that were sent, and that a test which was already void keeps its reason.
- That requests which are sent together don't deadlock, whatever the order of their lines.
- That a site's correction records the right sites, reason, time and account, that the list of shipments and the reports follow it, and that it changes no batch's status.
- That the report of holds has every held block, and with `failed_batch` just that failure's, which takes reading the right results.
- That the report of doubts finds every lot at a site, judges it at the grade that the site has it as, and lists and totals it. That the two reports between them have every unfit block at a site, and none twice.
- That a valid shipment, correction, return, regrade, scrapping or batch is accepted, and that replies show what was decided.
- What day it is in the yard, the report of stock, who may do what, that a replaced token stops working, and that a name is only recorded once.

The tests also compare the server with a plain model on generated histories, which have several pallets, lines and sites, changes of table and day, returns, regrades, corrected sites and results, and scrapped and removed batches. They compare the batches' statuses, dates and counts, the lists of shipments and tests, what each site has, and the reports of holds, doubts and stock. Others try each route in each role, send the database writes that it must refuse, race requests, lose replies, and run the largest requests and the longest curing through two copies of the built program. One script, which needs `psql`, asks for the reports of holds, doubts and a site's blocks in a yard with ten years of shipments, returns and regrades from 8,000 batches.
