# Blocks Still Curing

This is an HTTP service for one yard that makes concrete blocks. Blocks need time to harden, and cold weather slows them down. Workers record what they make, the cement that comes and each day's temperature, and a tester enters the strengths of crushed samples. The service predicts when each batch can ship, and refuses to ship it any sooner.

When a sample fails, the service shows which blocks are affected, both in the yard and at customers' sites. The yard can then take them back, sell them as a weaker grade or scrap them. All of its records are kept in Postgres.

## When blocks may ship
A **batch** is blocks of one grade, made on one day from one delivery of cement, and stacked on pallets. A **grade**, such as 7N, has a strength in megapascals (MPa). A **test** crushes some of a batch's blocks, and passes only if every one of them reaches that strength. Most batches aren't tested, and depend on those that were.

- Blocks are **cured** once their batch has earned 100%. Each whole day after the one that it was made on earns the share that the yard's curing table gives for that day's temperature. A day with no temperature earns nothing.
- Blocks are **covered** when a pass vouches for them. A pass covers its own batch, and the untested ones before it that have both the same grade and the same cement delivery, back to the last tested one. It never covers a later batch.
- Blocks are **held** when a failure may affect them. Either the mix or the cement may be at fault, so batches are *related* if they were made to the same grade, or from the same delivery. Along each of those two, a failure holds its own batch and the related ones, back to the last pass and forward to the next.
- Blocks at a customer's site are **in doubt** when no failure holds them, and yet they wouldn't be allowed to ship today. For example, their pass has been voided, or a corrected temperature shows that they haven't cured.

Blocks may ship only when they're cured, covered and not held. A batch's status is the first of these that applies: `held`, `curing`, `awaiting_test` (it isn't covered) or `ready`.

Blocks are judged at the grade that they're sold as. The manager can **downgrade** a batch's stock, or **regrade** blocks that are at a site. Samples of the same mix then only have to reach the lower grade.

NOTES.md has the rules that must always hold, and the finer points that this page leaves out.

## Running it
You need Stet and Postgres 14 or later, and the example uses `openssl` and `curl`. Run this in the project's folder, to start the server on a development database:

    export ADMIN_TOKEN=$(openssl rand -hex 16)   # the first manager's token
    export TIME_ZONE=Europe/Dublin               # where the yard's days begin, or else UTC
    stet run &
    until curl -sf -o /dev/null 127.0.0.1:8080/healthz; do sleep 1; done

The example goes on in the same shell, and its ids assume that the database is empty. First a batch is made, cured, tested and shipped:

    api() { curl -s -X "$1" "127.0.0.1:8080$2" -H "Authorization: Bearer $ADMIN_TOKEN" ${3:+--json "$3"}; echo; }

    api PUT /curing-table '{"expected_celsius": 12, "bands": [{"from_celsius": 5, "percent_per_day": 10}, {"from_celsius": 15, "percent_per_day": 25}]}'
    api POST /grades '{"name": "7N", "min_mpa": 7.3}'
    api POST /grades '{"name": "3N", "min_mpa": 3.6}'
    api POST /cement-deliveries '{"supplier": "Acme", "docket": "A1", "kilograms": 28000, "delivered_on": "2026-06-01"}'
    api POST /batches '{"made_on": "2026-06-01", "grade_id": 1, "cement_delivery_id": 1, "pallets": [{"blocks": 88, "location": "bay 1"}]}'
    for day in 2 3 4 5; do api PUT /temperatures/2026-06-0$day '{"celsius": 16.5}'; done
    api POST /tests '{"pallet_id": 1, "strengths_mpa": [8.1, 7.9]}'
    api GET /batches/1                           # "status":"ready"
    api POST /sites '{"customer": "Byrne", "name": "Quay Road"}'
    api POST /shipments '{"site_id": 1, "lines": [{"pallet_id": 1, "grade_id": 1, "blocks": 50}]}'

Then a later sample fails. The stock is downgraded, 30 blocks come back, and the customer keeps the other 20 as the weaker grade:

    api POST /tests '{"pallet_id": 1, "strengths_mpa": [6.2]}'
    api GET /holds                               # "in_yard":35,"at_sites":50
    api PUT /batches/1/grade '{"grade_id": 2}'   # the stock is ready again, as 3N
    api GET /holds                               # "in_yard":0,"at_sites":50
    api POST /returns '{"site_id": 1, "reason": "recall", "lines": [{"pallet_id": 1, "grade_id": 1, "sound": 25, "broken": 5}]}'
    api POST /regrades '{"site_id": 1, "reason": "in a wall", "to_grade_id": 2, "lines": [{"pallet_id": 1, "grade_id": 1, "blocks": 20}]}'
    api GET /holds                               # "in_yard":0,"at_sites":0
    kill $!                                      # stops the server

For real use, `stet release` builds the server into out/. That runs on the database in `DATABASE_URL`, and listens on `HOST` and `PORT`. Set `HOSTS` to the names that it's called by.

## Routes
Each request carries an account's token, as in the example, which also shows the bodies that aren't given here. A tester may do all that a worker may, and a manager all that a tester may. Only `GET /healthz` needs no token, and it answers 200 while the server is up.

Every filter is optional. A list has up to 100 `items`, and its `next` goes in `?after=` to get more. A refusal has an `error`, and often a `code`. A write that's repeated with the same `Idempotency-Key` header is only done once.

A supplier's docket, a grade's name and a customer's site are each recorded once, whatever capitals they're typed in. When those names are compared, `i`, `I`, `ı` and `İ` count as one letter, however the dot is encoded. Other accents still count, so `Çimsa` matches `ÇİMSA` but not `Cimsa`. Names show as they were typed.

### Accounts
| Role | Route | What it does |
|-|-|-|
| manager | `GET /accounts` | It lists each account's name and role. |
| manager | `POST /accounts` | It adds an account, such as `{"name": "Ann", "role": "worker"}`, which has no token yet. |
| manager | `POST /accounts/:id/token` | It returns a new token for the account, and ends the last one. The first manager's is changed only by setting `ADMIN_TOKEN`. |

### Grades, curing and cement
| Role | Route | What it does |
|-|-|-|
| worker | `GET /grades` | It lists the grades and the strength that each needs. |
| manager | `POST /grades` | It adds a grade. |
| worker | `GET /curing-table` | It shows the curing table. |
| manager | `PUT /curing-table` | It replaces the curing table, along with the temperature that predictions expect. |
| worker | `GET /temperatures` | It lists the recorded temperatures, latest day first. |
| worker | `PUT /temperatures/:day` | It sets or replaces the temperature of today or any past day. |
| worker | `DELETE /temperatures/:day` | It removes a day's temperature, so that the day earns nothing. |
| worker | `GET /cement-deliveries` | It lists the deliveries of cement. |
| worker | `POST /cement-deliveries` | It records a delivery, by its supplier and docket. |

### Batches and pallets
| Role | Route | What it does |
|-|-|-|
| worker | `GET /batches/:id` | It shows a batch's status and counts. `cured_on` is the day that it was cured, or is predicted to be. `can_ship_on` is that day too, once it's covered and not held. |
| worker | `GET /batches?in_stock=true` | It lists batches in that same form. |
| worker | `POST /batches` | It records a batch and its pallets. A worker or a tester gets 403 `too_old` unless it was made today or on one of the three days before. A manager may give an earlier day. |
| manager | `PUT /batches/:id/grade` | It downgrades all of a batch's stock, or puts it back to the grade that it was made to. |
| manager | `POST /batches/:id/scrap` | It counts all of a held batch's stock as broken. The body, such as `{"blocks": 86}`, has to give exactly that stock. |
| manager | `DELETE /batches/:id` | It removes a mistaken batch. It's 409 `in_use` if any of its blocks has ever left the stock. Otherwise it's 409 `held` if a failure holds the batch at the grade that it was made to, unless it's the last of its day, which is where it would go if it were recorded again. |
| worker | `GET /pallets?batch_id=ID&location=NAME&in_stock=true` | It lists pallets, each with its location and counts. |
| worker | `GET /pallets/:id/moves` | It lists a pallet's moves. |
| worker | `POST /pallets/:id/moves` | It moves a pallet, given a body such as `{"to": "bay 2"}`. |
| worker | `POST /pallets/:id/breakages` | It counts some of a pallet's stock as broken, given a body such as `{"blocks": 3}`. |

### Tests
| Role | Route | What it does |
|-|-|-|
| worker | `GET /tests?batch_id=ID&passed=false` | It lists tests, including void ones. `passed` goes by the grade that the batch was made to. |
| tester | `POST /tests` | It records one strength for each block that was crushed, and takes those blocks from the pallet's stock. |
| manager | `POST /tests/:id/void` | It stops a result from counting, given a body such as `{"reason": "faulty press"}`. The test's blocks stay gone. |
| manager | `POST /tests/:id/correction` | It voids a mistyped test, and adds one of the same pallet that shows `corrects`. The body is like `{"strengths_mpa": [5.1], "reason": "mistyped"}`. It takes no blocks, so it needs as many strengths as the old test had, or it's 409 `wrong_count`. A second correction of one test is 409 `corrected`. |

### Sites and their blocks
| Role | Route | What it does |
|-|-|-|
| worker | `GET /sites` | It lists the customers' sites. |
| worker | `POST /sites` | It adds a customer's site. |
| worker | `GET /shipments?site_id=ID` | It lists shipments, each with its lines and any `corrections` of its site. |
| worker | `POST /shipments` | It sends a load to a site, whole or not at all. Each line's batch has to be `ready`, and the line has to name that batch's current grade. |
| manager | `PUT /shipments/:id/site` | It corrects a load that was booked to the wrong site, given a body such as `{"site_id": 2, "reason": "wrong job"}`. The whole load then counts as sent there. It's 409 `not_at_site` if the old site no longer has its blocks. |
| worker | `GET /returns?site_id=ID` | It lists returns, each with its lines. |
| worker | `POST /returns` | It takes blocks back from a site, whatever their status. Sound ones go back into their pallet's stock, and the rest count as broken. |
| worker | `GET /regrades?site_id=ID` | It lists regrades, each with its lines. |
| manager | `POST /regrades` | It changes the grade that a site has blocks as, to the one that they were made to or a weaker one than that. |

### Reports
| Role | Route | What it does |
|-|-|-|
| worker | `GET /stock` | It shows the yard's total counts, and its stock by grade and status. |
| worker | `GET /holds?failed_batch=ID` | It shows the held blocks, by pallet and by site. With `failed_batch`, it shows just those that this batch's failure holds. |
| worker | `GET /in-doubt` | It shows the blocks in doubt, by site. Each lot's `reason` is `curing` if it hasn't cured, and otherwise `awaiting_test`. |
| worker | `GET /sites/:id/blocks` | It shows what a site has, by pallet and grade, with each line's status at that grade. |

## What's proved, and what's only tested
The proofs are about the service's decisions. They hold for any curing table, temperatures and results, but they take the records as the request's own transaction read them. That the right records are read, and that a decision is saved and shown, is left to the database's checks on every write, and to the tests.

### Only blocks that are cured, covered and not held can ship
**It's proved** that blocks are `ready` exactly when they're cured, covered and not held, and that a shipment is saved only if each line's batch is `ready` and of the line's grade. A batch is saved only if a manager records it, or it was made at most three days ago.

**The database checks** that a batch keeps the day, grade and cement that it was made with, and ships as its current grade.

**It's only tested** that the right batch, table, temperatures and results are read, that the service knows what day it is in the yard, and that a shipment is saved with the lines that were checked.

### Predictions follow the table, and a missing temperature never speeds up curing
**It's proved** that `cured_on` is the first day on which the table's shares reach 100%, and that a prediction comes true if the expected temperature does. `can_ship_on` is that day if the blocks are covered and not held, and otherwise there's none. It's today or earlier exactly when they're `ready`. Leaving out temperatures never makes a batch more cured or `ready`, or either of those days earlier.

### A failure holds related batches back to the last pass
**It's proved** that:
- A failure holds each related batch back to the last passing one. Blocks are always held if their own batch's sample is weaker than they're sold as, and a downgrade never adds a hold.
- Failing a batch's first test never lifts a hold or gives cover, with one exception. For downgraded blocks, a sample of the same mix is a pass if it reaches their lower grade.
- `held_by_batches` names just the nearest failures that hold a batch, and `covered_by_batch` the pass that covers it. The nearest tested batches are enough to work out those two and its status.
- An untested batch that's the last of its day is held or not just as before when it's recorded again, at the same grade and with the same results.

**The database checks** that each batch is judged by its weakest result.

**It's only tested** that a batch can't be removed if it has ever shipped, or if it's held at the grade that it was made to and isn't the last of its day.

### The reports hide nothing
**It's proved** that blocks are exactly one of fit to ship, held and in doubt, and that a doubt's reason is `curing` exactly when they haven't cured. If no sample of their mix and cement is as strong as they were sold, they're held or in doubt. Whether one given failure holds some blocks follows the same rule of holds, and its related results from the days between the two are enough to tell.

**It's only tested** that the reports find those blocks, judge them at the grade that each site has them as, and list and total them. That includes that the report of holds has every held block, or with `failed_batch` just that failure's, and that every unfit block at a site is in just one of the reports of holds and doubts. The report of stock is only tested too.

### Blocks made equal those in stock, shipped, tested and broken
**It's proved** that:
- A pallet's new counts are worked out rightly, and the number made stays the same. Shipping, testing or breaking blocks moves just that many out of stock. A return moves its sound blocks from shipped to stock, and its broken ones from shipped to broken.
- A shipment or a return is saved only after the step that changes a pallet's counts has run for each line. Two identical lines could share one run, but the database refuses that.
- Scrapping takes blocks only as broken, and only if the batch's status came out as `held` and the number given is its stock.

**The compiler checks** that a downgrade, a regrade or a correction of a site or a result writes no pallet, where all the counts are kept.

**The database checks** that each pallet's counts add up, and that none is negative. Its shipped count matches the shipments less the returns, and its tested count matches the tests that aren't corrections. Its batch and its number made never change, and blocks come back into stock only with a return. A pallet is deleted only with its batch, and only if it's full.

**It's only tested** that a breakage or a return saves the right counts on its pallet, such as how many are sound and how many broken. It's also only tested that the `held` which scrapping goes by is the rule's answer for that batch, and that scrapping empties all of its pallets and no others.

### A site has what it was sent, less what came back
**It's proved** that a return, a regrade or a correction of a load's site is saved only if the site has all the blocks that it names. It's found to name too many exactly when its lines add up to more of some pallet and grade than the site's records show, so it never leaves a site with less than none. A load's site is only ever corrected to a different one.

**The compiler checks** that nothing else writes such a correction, or the lines of a shipment, a return or a regrade. A shipment is only written by adding it or correcting its site, and correcting its site writes no batch and no line.

**The database checks** that no site returns or regrades more of a pallet and grade than it has.

**It's only tested** that a site's records and a shipment's lines are all found, at the right grades, and that a return or a regrade is saved with the lines that were checked. It's also only tested that a correction of a site records the right sites, reason, time and account, that the lists and reports follow it, and that it changes no batch's status.

### Blocks are never sold as stronger than they were made
**It's proved** that a regrade is saved only if it changes each line's grade, to the one that its batch was made to or a weaker one.

**The database checks** that neither a batch's stock nor a regrade has a stronger grade than was made.

### Mistakes stay on record
**The database checks** that:
- A result is never deleted, keeps its pallet and strengths, and stays void once it's voided. It's corrected at most once, and only when it's void, by a result of the same pallet with as many strengths.
- A shipment's site changes only if its latest correction records just that change, and that record can't be changed or deleted.
- A shipment's time, a return, a regrade and the saved lines of all three can't be changed.

**It's only tested** that a result's correction saves the strengths that were sent, and that a test which was already void keeps its reason.

### Each role does only its own work
**The compiler checks** that a regrade or a correction of a site takes a manager, and that a worker or a tester writes a batch only by recording it or entering a result for it. No route uses the server library's own sign-in alone, which wouldn't check the token again in the request's transaction.

**It's only tested** that every other route refuses the roles that it should, and that a replaced token stops working.

### Valid requests work
**It's only tested** that a valid batch, shipment, return, regrade, correction or scrapping is accepted, that replies show what was decided, and that a name is only recorded once. It's also only tested that requests which are sent together don't deadlock, whatever the order of their lines.

### How it's tested
`stet prove` runs the proofs, and `stet test --scripts` runs the tests. Those in src/model/ compare the server's batches, shipments, tests and reports with a slow, plain model, on generated histories. Others try each route in each role, send the database writes that it must refuse, race requests and lose replies. One script runs the largest requests and the longest curing through two copies of the built program. Another, which needs `psql`, asks for the reports in a yard with ten years of shipments from 8,000 batches.

## Limits
Some slips can release blocks, or hide them from a recall:
- A slip in a past temperature can release wet blocks, and the old value isn't kept. Putting it right shows those that shipped as in doubt.
- A slip in a batch's day can't be caught if it's within the last three days, so a worker's batch can count as up to three days older than it is. Nor can a slip of a manager's, of any size.
- `A 1` and `A1` are two dockets, which splits a recall, and deliveries can't be merged. Names that were saved before they counted as matching also stay as separate records.
- A batch that's removed and recorded again can still escape a hold. That happens if it's removed before the failure is entered, or if a passing batch is recorded for its day in between.
- A mistaken return or breakage can't be undone, so a mistaken return can hide held blocks at a site.

A return or a regrade names a site and not a load, which limits how a load's site can be corrected:
- A load can't be corrected once its old site no longer has it. The manager can regrade the blocks back, correct the load, and regrade them at the right site. There's no such way round a return, so that load stays at the wrong site in the reports.
- Correcting a load's site can take another load's blocks of the same pallet off the old site.

The service trusts its managers, and anything else that can reach its database:
- A manager can take a new token for another manager's account, and act in that name.
- No other program should write to the database, whose checks don't stop everything. One could still add a pallet to a batch, which would count as blocks made, or add a line to a shipment, a return or a regrade. It could put a return's broken blocks into stock, or change who tested a sample and when. It could also record a correction of a site that never happened, or move a shipment from a site that no longer has its blocks.

Size and load have limits too:
- One request can have up to 500 pallets of 100,000 blocks, 100 lines of a shipment, a return or a regrade, 100 samples or 200 bands of a curing table.
- A write that keeps colliding with others gets 503, saves nothing, and can be sent again.
- The reports of holds, of doubts and of a site's blocks have no pages. With 8,000 batches and 350,000 lots at sites, the report of doubts took under a second, or about 4 s and 22 MB when every lot was in doubt. The report of holds took 0.1 s for one failure, or 5 s and 27 MB when every lot was held. A site with 5,000 pallets took 0.6 s.
