// Runs generated actions on the server and on a slow model, which shares none of its code. The
// model keeps the whole history in a list, and walks along it.
import json { Json }
import keys
import time { Date }
import server/scenarios { Reply, TestClient, move_clock }
import ./requests {
  Back, Kept, correct_result, correct_shipment, crush, give_back, post_batch, regrade_at,
  scrap_batch, set_grade, void_result,
}
import ./yard { manager, test_keys, with_yard }

with scenarios, Keys, keys.KeyChecks = test_keys()

table Grade | id: Int | mpa: F64 {
  standard  | 1       | 7.3
  light     | 2       | 3.6
  heavy     | 3       | 10.4
}

table Sample | mpa: F64 {
  strong     | 10.4
  fair       | 7.3
  weak       | 3.6
  crumbled   | 0.0
}

table Sky | celsius: Int {
  frost   | 0
  cool    | 5
  warm    | 15
}

// Each is a curing table, with what a cool day and a warm one earn. A frosty one earns nothing.
table Rates | cool: Int | warm: Int | expected: Sky {
  usual     | 10        | 25        | :warm
  quick     | 50        | 100       | :cool
  wintry    | 5         | 20        | :frost
  too_hot   | 35        | 15        | :warm
}

fn Rates.percent(self, sky: Sky?) -> Int {
  if sky == :warm { @warm } else if sky == :cool { @cool } else { 0 }
}

// Days are counted from the start of February, so a scene begins on day 29.
fn date(day: Int) -> Date {
  Date.from_day_number(Date { year: 2027, month: 1, day: 31 }.day_number() + day)
}

type Cement = Int where 1 <= it <= 2
type MadeOn = Int where 22 <= it <= 27
type Day = Int where 23 <= it <= 30
type BatchId = Int where 1 <= it <= 8
type PalletId = Int where 1 <= it <= 16
type TestId = Int where 1 <= it <= 10
type Site = Int where 1 <= it <= 2
type Few = Int where 1 <= it <= 4

// Every batch has a large pallet, and then one that's small enough to run out.
const pallet_sizes = [100, 4]

fn large_pallet_of(batch_id: Int) -> Int { 2 * batch_id - 1 }
fn small_pallet_of(batch_id: Int) -> Int { 2 * batch_id }
fn batch_id_of(pallet_id: Int) -> Int { (pallet_id + 1) / 2 }

data Made { day: MadeOn, grade: Grade, cement: Cement, sample: Sample? }

// A run starts with batches that are old enough to have cured.
type MadeEarly = Made where it.day <= 24

type Person = worker | tester | manager

// With no grade, it asks for the batch's own.
data Line { pallet_id: Int, blocks: Int, grade: Grade? = none }
data Order { pallet_id: PalletId, blocks: Few, grade: Grade? }

fn Order.line(self) -> Line {
  Line { pallet_id: @pallet_id, blocks: @blocks, grade: @grade }
}

type Nth = Int where 0 <= it <= 15
type Share = one | all | too_many

// A line about the site's nth block and those like it. With a grade, it names that one instead.
data Pick { nth: Nth, share: Share, broken: Nth = 0, grade: Grade? = none }

type Action =
  | make(Made, by: Person)
  | remove(BatchId)
  | crush(PalletId, Sample)
  | void(TestId)
  | correct_result(TestId, Sample, is_miscounted: Bool)
  | ship(Site, Order, Order?)
  | ship_all_ready(Site, with_one_more: PalletId?)
  | break_blocks(PalletId, Few)
  | downgrade(BatchId, Grade)
  | take_back(Site, Pick, Pick?)
  | regrade(Site, Grade, Pick, Pick?)
  | scrap(BatchId, is_miscounted: Bool)
  | correct_site(shipment: Nth, Site)
  | temperature(Day, Sky?)
  | set_table(Rates)
  | next_day

type Actions = List<Action> where it.size <= 12

data Batch { id: Int, made: Made, grade: Grade, has_shipped: Bool = false }
data Blocks is Json { made: Int, in_stock: Int, shipped: Int = 0, tested: Int = 0, broken: Int = 0 }
data Pallet is Json { id: Int, batch_id: Int, blocks: Blocks }
data Block { site: Int, pallet_id: Int, grade: Grade }
data Moved is Json { from_site_id: Int, to_site_id: Int }

data Shipment is Json {
  id: Int,
  site_id: Int,
  lines: List<LineBody>,
  corrections: List<Moved> = [],
}

data Result is Json {
  batch_id: Int,
  pallet_id: Int,
  strengths_mpa: List<F64>,
  void_reason: Text? = none,
  corrects: Int? = none,
}

data Model {
  clients: List<TestClient>,  // one for each Person
  batches: List<Batch> = [],
  last_batch_id: Int = 0,
  pallets: List<Pallet> = [],
  at_sites: List<Block> = [],  // one for each block
  shipments: List<Shipment> = [],
  results: List<Result> = [],
  skies: Map<Int, Sky> = Map(),
  rates: Rates = :usual,
  today: Int = 29,
}

// ## What the model says of a batch

fn Model.find_batch(self, id: Int) -> Batch? { copy @batches.first_where(batch => batch.id == id) }

fn Model.batch_on(self, pallet_id: Int) -> Batch? { @find_batch(batch_id_of(pallet_id)) }

fn Model.blocks_of(self, batch: Batch) -> Blocks {
  total(@pallets.filter(pallet => pallet.batch_id == batch.id))
}

fn total(pallets: [Pallet]) -> Blocks {
  Blocks {
    made: pallets.sum(pallet => pallet.blocks.made),
    in_stock: pallets.sum(pallet => pallet.blocks.in_stock),
    shipped: pallets.sum(pallet => pallet.blocks.shipped),
    tested: pallets.sum(pallet => pallet.blocks.tested),
    broken: pallets.sum(pallet => pallet.blocks.broken),
  }
}

// The related batches from `batch` outward, in one direction, starting with itself.
fn Model.walk(self, batch: Batch, is_forward: Bool, is_related: fn(Made) -> Bool) -> List<Batch> {
  var line = @batches.filter(other => is_related(other.made)).sorted_by(other => other.made.day)
  if not is_forward { line.reverse() }
  while line[0].id != batch.id { _ = line.remove(0) }
  line
}

fn Model.strengths(self, batch: Batch) -> List<F64> {
  @results
    .filter(each => each.batch_id == batch.id and each.void_reason is none)
    .flat_map(each => each.strengths_mpa)
}

fn Model.first_tested(self, line: [Batch]) -> Batch? {
  copy line.first_where(other => not @strengths(other).is_empty())
}

fn Model.has_passed(self, tested: Batch, batch: Batch, sold_as: Grade) -> Bool {
  grade = if tested.made.grade == batch.made.grade { sold_as } else { tested.made.grade }
  @strengths(tested).all(mpa => mpa >= grade.mpa)
}

// The four ways that a failure can come to `batch`.
fn Model.ways_out(self, batch: Batch) -> List<List<Batch>> {
  var lines = List<List<Batch>>()
  for is_forward in [false, true] {
    lines.push(@walk(batch, is_forward, other => other.grade == batch.made.grade))
    lines.push(@walk(batch, is_forward, other => other.cement == batch.made.cement))
  }

  lines
}

fn Model.held_by(self, batch: Batch, sold_as: Grade) -> List<Int> {
  nearest = @ways_out(batch).filter_map(line => @first_tested(line))
  @batches
    .filter(other => nearest.has(other) and not @has_passed(other, batch, sold_as))
    .sorted_by(other => other.made.day)
    .map(other => other.id)
}

fn Model.is_held(self, batch: Batch, sold_as: Grade) -> Bool {
  not @held_by(batch, sold_as).is_empty()
}

fn Model.has_failed(self, batch: Batch) -> Bool { not @has_passed(batch, batch, batch.made.grade) }

// Whether `failed` is met before any pass, on some way out from `batch`.
fn Model.is_in_reach(self, batch: Batch, sold_as: Grade, failed: Batch) -> Bool {
  @ways_out(batch).any(line => {
    tested = line.filter(other => not @strengths(other).is_empty())
    first_pass = tested.find_where(other => @has_passed(other, batch, sold_as)) else tested.size
    tested[..first_pass].has(failed)
  })
}

fn Model.covered_by(self, batch: Batch, sold_as: Grade) -> Int? {
  run = @walk(
    batch,
    true,
    other => other.grade == batch.made.grade and other.cement == batch.made.cement,
  )
  tested = try @first_tested(run)
  if @has_passed(tested, batch, sold_as) { tested.id } else { none }
}

fn Model.percent(self, batch: Batch, before: Int) -> Int {
  var percent = 0
  for day in batch.made.day + 1..before {
    percent += @rates.percent(if day < @today { @skies.get(day) } else { some(@rates.expected) })
  }

  min(percent, 100)
}

// No table here takes more than ten days from today.
fn Model.cured_on(self, batch: Batch) -> Int? {
  for day in batch.made.day..=@today + 10 {
    if @percent(batch, day) == 100 { return day }
  }

  none
}

fn Model.status(self, batch: Batch) -> Str {
  if @is_held(batch, batch.grade) { return "held" }
  if @percent(batch, @today) < 100 { return "curing" }
  if @covered_by(batch, batch.grade) is none { "awaiting_test" } else { "ready" }
}

// ## Acting on both

// This is "done" if the reply has the status `success`, and otherwise "missing" or a conflict's
// code.
fn outcome(reply: Reply, success: Int) -> Text {
  if reply.status() == success { return "done" }
  if reply.status() == 404 { return "missing" }
  expect reply.status() == 409
  reply.text_at("code")
}

// Takes blocks out of stock, counts them by `count`, and returns the outcome.
fn Model.take_blocks(edit self, pallet_id: Int, blocks: Int, count: fn(edit Blocks)) -> Text {
  edit pallet = @pallets.first_where(pallet => pallet.id == pallet_id) else return "missing"
  if blocks > pallet.blocks.in_stock { return "too_few_blocks" }
  pallet.blocks.in_stock -= blocks
  count(edit pallet.blocks)
  "done"
}

fn Model.make(edit self, made: Made, person: Person) {
  client = @clients[Int(person)]
  added = post_batch(client, "{date(made.day)}", made.grade.id, made.cement, pallet_sizes)
  if person != :manager and not [@today, @today - 1, @today - 2, @today - 3].has(made.day) {
    expect added.status() == 403 and added.text_at("code") == "too_old"
    return
  }

  @last_batch_id += 1
  id = @last_batch_id
  expect added.int_at("id") == id
  @batches.push(Batch { id, made, grade: made.grade })
  for i, size in pallet_sizes {
    blocks = Blocks { made: size, in_stock: size }
    @pallets.push(Pallet { id: large_pallet_of(id) + i, batch_id: id, blocks })
  }

  if made.sample is some(sample) {
    @crush(if id % 2 == 0 { small_pallet_of(id) } else { large_pallet_of(id) }, sample)
  }
}

fn Model.crush(edit self, pallet_id: Int, sample: Sample) {
  expected = @take_blocks(pallet_id, 1, blocks => blocks.tested += 1)
  expect outcome(crush(manager(), pallet_id, "{sample.mpa}"), 201) == expected
  if expected == "done" {
    @results.push(Result {
      batch_id: batch_id_of(pallet_id),
      pallet_id,
      strengths_mpa: [sample.mpa],
    })
  }
}

// It leaves the pallets alone, whatever they have left.
fn Model.correct_result(edit self, id: Int, sample: Sample, is_miscounted: Bool) {
  strengths = if is_miscounted { "{sample.mpa}, 9" } else { "{sample.mpa}" }
  given = outcome(correct_result(manager(), id, strengths, "lab sheet"), 201)
  wrong = copy @results.get(id - 1) else {
    expect given == "missing"
    return
  }

  is_corrected = @results.any(other => other.corrects == id)
  expect given
    == if is_corrected { "corrected" } else if is_miscounted { "wrong_count" } else { "done" }
  if given != "done" { return }

  if wrong.void_reason is none { @results[id - 1].void_reason = "lab sheet" }
  @results.push(Result { ..wrong, strengths_mpa: [sample.mpa], void_reason: none, corrects: id })
}

data LineBody is Json { pallet_id: Int, grade_id: Int, blocks: Int }

fn Model.ship(edit self, site: Int, lines: [Line]) {
  bodies = lines.map(line => {
    grade = line.grade else @batch_on(line.pallet_id)?.grade else Grade.standard
    LineBody { pallet_id: line.pallet_id, grade_id: grade.id, blocks: line.blocks }
  })

  body = json.object().put("site_id", site).put("lines", bodies).finish()
  var after = copy self
  expected = after.load(site, lines)
  expect outcome(manager().post("/shipments", body), 201) == expected
  if expected != "done" { return }

  self = after
  @shipments.push(Shipment { id: @shipments.size + 1, site_id: site, lines: bodies })
}

// Returns the outcome of a shipment, and may leave a refused one half done.
fn Model.load(edit self, site: Int, lines: [Line]) -> Text {
  for line in lines {
    taken = @take_blocks(line.pallet_id, line.blocks, blocks => blocks.shipped += line.blocks)
    if taken != "done" { return taken }
  }

  for line in lines {
    batch = @batch_on(line.pallet_id) else panic("its blocks were taken")
    if (line.grade else batch.grade) != batch.grade { return "wrong_grade" }
    if @status(batch) != "ready" { return @status(batch) }
    @at_sites.grow_by(line.blocks, Block { site, pallet_id: line.pallet_id, grade: batch.grade })
    for edit each in @batches { each.has_shipped = each.has_shipped or each.id == batch.id }
  }

  "done"
}

data Chosen { block: Block, blocks: Int, broken: Int }

fn Model.choose(self, site: Int, first: Pick, second: Pick?) -> List<Chosen> {
  var here = @at_sites.filter(block => block.site == site)
  if here.is_empty() { here.push(Block { site, pallet_id: 1, grade: :standard }) }
  [some(first), second].filter_map(each => {
    pick = try each
    block = here[pick.nth % here.size]
    alike = here.count(other => other == block)
    blocks = match pick.share {
      :one => 1
      :all => alike
      :too_many => alike + 1
    }

    named = Block { ..block, grade: pick.grade else block.grade }
    Chosen { block: named, blocks, broken: pick.broken % (blocks + 1) }
  })
}

// Takes the blocks off their site one at a time, and returns every refusal that applies.
fn Model.lift(edit self, lines: [Chosen]) -> List<Text> {
  var refusals = List<Text>()
  for line in lines {
    if @batch_on(line.block.pallet_id) is none { refusals.push("missing") }
    for _ in 0..line.blocks {
      match @at_sites.find(line.block) {
        some(at) => _ = @at_sites.remove(at)
        none => refusals.push("not_at_site")
      }
    }
  }

  refusals
}

fn expect_outcome(reply: Reply, success: Int, refusals: [Text]) {
  given = outcome(reply, success)
  expect if refusals.is_empty() { given == "done" } else { refusals.has(given) }
}

fn Model.take_back(edit self, site: Int, lines: [Chosen]) {
  bodies = lines.map(line => {
    (block, broken) = (line.block, line.broken)
    Back {
      pallet_id: block.pallet_id,
      grade_id: block.grade.id,
      sound: line.blocks - broken,
      broken,
    }
  })

  var after = copy self
  refusals = after.lift(lines)
  expect_outcome(give_back(@clients[Int(Person.worker)], site, bodies), 201, refusals)
  if not refusals.is_empty() { return }

  self = after
  for body in bodies {
    edit pallet =
      @pallets.first_where(pallet => pallet.id == body.pallet_id) else panic("it shipped")
    pallet.blocks.shipped -= body.sound + body.broken
    pallet.blocks.in_stock += body.sound
    pallet.blocks.broken += body.broken
  }
}

fn Model.regrade(edit self, site: Int, grade: Grade, lines: [Chosen]) {
  bodies = lines.map(line => {
    Kept { pallet_id: line.block.pallet_id, grade_id: line.block.grade.id, blocks: line.blocks }
  })

  var after = copy self
  var refusals = after.lift(lines)
  for line in lines {
    if line.block.grade == grade { refusals.push("same_grade") }
    if @batch_on(line.block.pallet_id) is some(batch) and grade.mpa > batch.made.grade.mpa {
      refusals.push("not_a_lower_grade")
    }

    after.at_sites.grow_by(line.blocks, Block { ..line.block, grade })
  }

  expect_outcome(regrade_at(manager(), site, grade.id, bodies), 201, refusals)
  if refusals.is_empty() { self = after }
}

fn Model.correct_site(edit self, nth: Int, site: Int) {
  if @shipments.is_empty() {
    expect correct_shipment(manager(), 1, site).status() == 404
    return
  }

  at = nth % @shipments.size
  from_site_id = @shipments[at].site_id
  lines = @shipments[at].lines.map(line => {
    grade = Grade.all[line.grade_id - 1]
    block = Block { site: from_site_id, pallet_id: line.pallet_id, grade }
    Chosen { block, blocks: line.blocks, broken: 0 }
  })

  var after = copy self
  refusals: List<Text> = if site == from_site_id { ["same_site"] } else { after.lift(lines) }
  expect_outcome(correct_shipment(manager(), at + 1, site), 200, refusals)
  if not refusals.is_empty() { return }

  self = after
  for line in lines { @at_sites.grow_by(line.blocks, Block { ..line.block, site }) }
  @shipments[at].site_id = site
  @shipments[at].corrections.push(Moved { from_site_id, to_site_id: site })
}

fn Model.scrap(edit self, id: Int, is_miscounted: Bool) {
  batch = @find_batch(id) else {
    expect scrap_batch(manager(), id, 1).status() == 404
    return
  }

  in_stock = @blocks_of(batch).in_stock
  count = if is_miscounted or in_stock == 0 { in_stock + 1 } else { in_stock }
  var refusals = List<Text>()
  if @status(batch) != "held" { refusals.push("not_held") }
  if count != in_stock { refusals.push("wrong_count") }
  expect_outcome(scrap_batch(manager(), id, count), 200, refusals)
  if not refusals.is_empty() { return }

  for edit pallet in @pallets {
    if pallet.batch_id == id {
      pallet.blocks.broken += replace(edit pallet.blocks.in_stock, 0)
    }
  }
}

fn Model.act(edit self, action: Action) {
  match action {
    :make(made, person) => @make(made, person)
    :remove(id) => {
      removed = outcome(manager().delete("/batches/{id}"), 204)
      batch = @find_batch(id) else {
        expect removed == "missing"
        return
      }

      is_unused = @blocks_of(batch).in_stock == @blocks_of(batch).made and not batch.has_shipped
      is_last = @batches.last_where(other => other.made.day == batch.made.day)?.id == id
      must_stay = @is_held(batch, batch.made.grade) and not is_last
      expect removed == if not is_unused { "in_use" } else if must_stay { "held" } else { "done" }
      if removed == "done" {
        @batches.retain(other => other.id != id)
        @pallets.retain(pallet => pallet.batch_id != id)
      }
    }
    :crush(pallet_id, sample) => @crush(pallet_id, sample)
    :void(id) => {
      voided = outcome(void_result(manager(), id, "mistyped"), 200)
      edit result = @results.get(id - 1) else {
        expect voided == "missing"
        return
      }

      expect voided == if result.void_reason is none { "done" } else { "void" }
      if voided == "done" { result.void_reason = "mistyped" }
    }
    :correct_result(id, sample, is_miscounted) => @correct_result(id, sample, is_miscounted)
    :ship(site, first, second) => {
      var lines: List<Line> = [first.line()]
      if second is some(order) { lines.push(order.line()) }
      @ship(site, lines)
    }
    :ship_all_ready(site, one_more) => {
      ready = @batches.filter(batch => @status(batch) == "ready").map(batch => batch.id)
      var lines = @pallets
        .filter(pallet => ready.has(pallet.batch_id) and pallet.blocks.in_stock > 0)
        .map(pallet => Line { pallet_id: pallet.id, blocks: 1 })

      if one_more is some(pallet_id) { lines.insert(lines.size / 2, Line { pallet_id, blocks: 1 }) }
      if not lines.is_empty() { @ship(site, lines) }
    }
    :break_blocks(pallet_id, count) => {
      reply = manager().post("/pallets/{pallet_id}/breakages", "\{\"blocks\":{count}}")
      expected = @take_blocks(pallet_id, count, blocks => blocks.broken += count)
      expect outcome(reply, 200) == expected
    }
    :downgrade(id, grade) => {
      downgraded = outcome(set_grade(manager(), id, grade.id), 200)
      edit batch = @batches.first_where(batch => batch.id == id) else {
        expect downgraded == "missing"
        return
      }

      is_allowed = grade.mpa <= batch.made.grade.mpa
      expect downgraded == if is_allowed { "done" } else { "not_a_lower_grade" }
      if is_allowed { batch.grade = grade }
    }
    :take_back(site, first, second) => @take_back(site, @choose(site, first, second))
    :regrade(site, grade, first, second) => @regrade(site, grade, @choose(site, first, second))
    :scrap(id, is_miscounted) => @scrap(id, is_miscounted)
    :correct_site(nth, site) => @correct_site(nth, site)
    :temperature(day, some(sky)) => {
      reply = manager().put("/temperatures/{date(day)}", "\{\"celsius\":{sky.celsius}}")
      expect reply.status() == if day <= @today { 200 } else { 400 }
      if day <= @today { @skies[day] = sky }
    }
    :temperature(day, none) => {
      status = if @skies.swap_remove(day) is none { 404 } else { 204 }
      expect manager().delete("/temperatures/{date(day)}").status() == status
    }
    :set_table(rates) => {
      table = """
        \{"expected_celsius": {rates.expected.celsius}, "bands": [
          \{"from_celsius": 5, "percent_per_day": {rates.cool}},
          \{"from_celsius": 15, "percent_per_day": {rates.warm}}]}
        """

      expect manager().put("/curing-table", table).status() == 200
      @rates = rates
    }
    :next_day => {
      move_clock(24h)
      @today += 1
    }
  }
}

// ## Comparing them

data ShownBatch is Json {
  id: Int,
  grade_id: Int,
  status: Text,
  cured_percent: F64,
  days_without_temperature: Int,
  cured_on: Date?,
  can_ship_on: Date?,
  covered_by_batch: Int?,
  held_by_batches: List<Int>,
  blocks: Blocks,
}

fn Model.show(self, batch: Batch) -> ShownBatch {
  cured_on = @cured_on(batch)
  is_cleared = @covered_by(batch, batch.grade) is not none and not @is_held(batch, batch.grade)
  var missing = 0
  for day in batch.made.day + 1..@today {
    if not @skies.has(day) and @percent(batch, day) < 100 { missing += 1 }
  }

  ShownBatch {
    id: batch.id,
    grade_id: batch.grade.id,
    status: @status(batch),
    cured_percent: F64(@percent(batch, @today)),
    days_without_temperature: missing,
    cured_on: cured_on.map(day => date(day)),
    can_ship_on: if is_cleared { cured_on.map(day => date(day)) } else { none },
    covered_by_batch: @covered_by(batch, batch.grade),
    held_by_batches: @held_by(batch, batch.grade),
    blocks: @blocks_of(batch),
  }
}

data Held is Json { batch_id: Int, grade_id: Int, blocks: Int, held_by_batches: List<Int> }
data HeldPallet is Json { id: Int, held: Held }
data HeldAtSite is Json { id: Int, name: Text, blocks: Int, held: List<Held> }

data Holds is Json {
  in_yard: Int,
  at_sites: Int,
  batch_ids: List<Int>,
  pallets: List<HeldPallet>,
  sites: List<HeldAtSite>,
}

const site_names: List<Text> = ["Quay", "Mill"]

fn Model.held(self, batch: Batch, sold_as: Grade, blocks: Int, failed: Batch?) -> Held? {
  if blocks == 0 or not @is_held(batch, sold_as) { return none }
  if failed is some(one) and not @is_in_reach(batch, sold_as, one) { return none }
  Held {
    batch_id: batch.id,
    grade_id: sold_as.id,
    blocks,
    held_by_batches: @held_by(batch, sold_as),
  }
}

fn Model.blocks_at(self, site: Int, batch: Batch, grade: Grade) -> Int {
  @at_sites.count(block => {
    block.site == site and batch_id_of(block.pallet_id) == batch.id and block.grade == grade
  })
}

fn Model.held_at(self, site: Int, failed: Batch?) -> List<Held> {
  @batches.flat_map(batch => {
    Grade.all.filter_map(grade => @held(batch, grade, @blocks_at(site, batch, grade), failed))
  })
}

// The report of holds, which may be narrowed to one failure.
fn Model.holds(self, failed: Batch?) -> Holds {
  pallets = @pallets.filter_map(pallet => {
    batch = try @find_batch(pallet.batch_id)
    HeldPallet {
      id: pallet.id,
      held: try @held(batch, batch.grade, pallet.blocks.in_stock, failed),
    }
  })

  var sites = List<HeldAtSite>()
  for at, name in site_names {
    held = @held_at(at + 1, failed)
    blocks = held.sum(each => each.blocks)
    if blocks > 0 { sites.push(HeldAtSite { id: at + 1, name, blocks, held }) }
  }

  all_held = pallets.map(pallet => pallet.held) + sites.flat_map(site => site.held)
  Holds {
    in_yard: pallets.sum(pallet => pallet.held.blocks),
    at_sites: sites.sum(site => site.blocks),
    batch_ids: @batches
      .map(batch => batch.id)
      .filter(id => all_held.any(held => held.batch_id == id)),
    pallets,
    sites,
  }
}

data InDoubt is Json { batch_id: Int, grade_id: Int, blocks: Int, reason: Text }
data DoubtsAtSite is Json { id: Int, name: Text, blocks: Int, lots: List<InDoubt> }
data Doubts is Json { blocks: Int, sites: List<DoubtsAtSite> }

fn Model.is_fit(self, batch: Batch, sold_as: Grade) -> Bool {
  @percent(batch, @today) == 100
    and @covered_by(batch, sold_as) is not none
    and not @is_held(batch, sold_as)
}

fn Model.in_doubt_at(self, site: Int) -> List<InDoubt> {
  @batches.flat_map(batch => {
    Grade.all.filter_map(grade => {
      blocks = @blocks_at(site, batch, grade)
      if blocks == 0 or @is_held(batch, grade) or @is_fit(batch, grade) { return none }
      reason = if @percent(batch, @today) < 100 { "curing" } else { "awaiting_test" }
      InDoubt { batch_id: batch.id, grade_id: grade.id, blocks, reason }
    })
  })
}

fn Model.doubts(self) -> Doubts {
  var sites = List<DoubtsAtSite>()
  for at, name in site_names {
    lots = @in_doubt_at(at + 1)
    blocks = lots.sum(each => each.blocks)
    if blocks > 0 { sites.push(DoubtsAtSite { id: at + 1, name, blocks, lots }) }
  }

  Doubts { blocks: sites.sum(site => site.blocks), sites }
}

fn Model.shipped_and_fit(self) -> Int {
  @at_sites.count(
    block => @batch_on(block.pallet_id) is some(batch) and @is_fit(batch, block.grade)
  )
}

data SiteLine is Json { pallet_id: Int, batch_id: Int, grade_id: Int, blocks: Int, status: Text }
data SiteBlocks is Json { blocks: Int, lines: List<SiteLine> }

fn Model.site_blocks(self, site: Int) -> SiteBlocks {
  lines = @pallets.flat_map(pallet => {
    Grade.all.filter_map(grade => {
      blocks = @at_sites.count(block => block == Block { site, pallet_id: pallet.id, grade })
      if blocks == 0 { return none }
      status = @status(Batch { ..try @batch_on(pallet.id), grade })
      SiteLine {
        pallet_id: pallet.id,
        batch_id: pallet.batch_id,
        grade_id: grade.id,
        blocks,
        status,
      }
    })
  })

  SiteBlocks { blocks: @at_sites.count(block => block.site == site), lines }
}

data GradeStock is Json { grade_id: Int, ready: Int, curing: Int, awaiting_test: Int, held: Int }
data Stock is Json { blocks: Blocks, in_stock: List<GradeStock> }

fn Model.stock_of(self, grade: Grade, status: Str) -> Int {
  batches = @batches.filter(batch => batch.grade == grade and @status(batch) == status)
  batches.sum(batch => @blocks_of(batch).in_stock)
}

fn Model.stock(self) -> Stock {
  grades = Grade.all.filter(grade => {
    @batches.any(batch => batch.grade == grade and @blocks_of(batch).in_stock > 0)
  })

  in_stock = grades.map(grade => {
    GradeStock {
      grade_id: grade.id,
      ready: @stock_of(grade, "ready"),
      curing: @stock_of(grade, "curing"),
      awaiting_test: @stock_of(grade, "awaiting_test"),
      held: @stock_of(grade, "held"),
    }
  })

  Stock { blocks: total(@pallets), in_stock }
}

fn Model.compare(self) {
  listed = json.decode<List<ShownBatch>>(manager().get("/batches").json_at("items"))
  expect listed.reversed() == @batches.map(batch => @show(batch))
  expect json.decode<List<Pallet>>(manager().get("/pallets").json_at("items")) == @pallets
  expect json.decode<List<Result>>(manager().get("/tests").json_at("items")).reversed() == @results
  expect json.decode<Stock>(manager().get("/stock").body) == @stock()
  shipments = json.decode<List<Shipment>>(manager().get("/shipments").json_at("items"))
  expect shipments.reversed() == @shipments
  for site in 1..=site_names.size {
    expect json.decode<SiteBlocks>(manager().get("/sites/{site}/blocks").body) == @site_blocks(site)
  }

  holds = json.decode<Holds>(manager().get("/holds").body)
  doubts = json.decode<Doubts>(manager().get("/in-doubt").body)
  expect holds == @holds(none)
  expect doubts == @doubts()
  expect @shipped_and_fit() + holds.at_sites + doubts.blocks == total(@pallets).shipped
  for failed in @batches.filter(batch => @has_failed(batch)) {
    expect json.decode<Holds>(manager().get("/holds?failed_batch={failed.id}").body)
      == @holds(failed)
  }
}

fn run_both(history: [MadeEarly; 8], actions: [Action]) {
  with_yard(yard => {
    var model = Model { clients: [yard.worker, yard.tester, manager()] }
    for day in 23..=28 { model.act(:temperature(day, :warm)) }
    for at, made in history {
      model.make(made, :manager)

      // Ship whatever can go, so that later failures find blocks at the sites.
      if made.sample is not none {
        for id in 1..=at + 1 {
          model.ship(1 + at % 2, [Line { pallet_id: large_pallet_of(id), blocks: 1 }])
        }
      }
    }

    model.compare()
    for action in actions {
      model.act(action)
      model.compare()
    }
  })
}

test "the server agrees with a plain model" (history: [MadeEarly; 8], actions: Actions) {
  set_time_limit(5m)
  run_both(history, actions)
}

// Generated runs are short, and seldom get this far.
test "they agree as shipped blocks are failed, downgraded and cleared" {
  plain = Made { day: 22, grade: :standard, cement: 1, sample: none }
  history: [MadeEarly; 8] = [
    Made { ..plain, day: 23 },
    Made { ..plain, sample: :fair },
    Made { ..plain, day: 23, grade: :heavy },
    Made { ..plain, day: 24, sample: :strong },
    Made { ..plain, day: 23, cement: 2 },
    Made { ..plain, day: 24, grade: :heavy, sample: :strong },
    Made { ..plain, day: 24, cement: 2, sample: :fair },
    Made { ..plain, day: 24, grade: :light, cement: 2 },
  ]

  set_time_limit(2m)
  run_both(history, [
    :ship_all_ready(1, with_one_more: 15),
    :ship_all_ready(1, with_one_more: 1),
    :crush(7, :weak),
    :downgrade(1, :light),
    :downgrade(4, :light),
    :ship_all_ready(2, with_one_more: none),
    :crush(11, :fair),
    :break_blocks(6, 3),
    :void(5),
    :downgrade(1, :standard),
    :remove(8),
    :remove(1),
    :set_table(:too_hot),
    :ship_all_ready(2, with_one_more: 13),
    :temperature(29, :cool),
    :make(Made { ..plain, day: 26 }, by: :worker),
    :next_day,
    :make(Made { ..plain, day: 26 }, by: :tester),
    :ship_all_ready(2, with_one_more: none),
    :temperature(25, none),
    :set_table(:wintry),
    :make(Made { ..plain, sample: :crumbled }, by: :manager),
  ])
}

test "they agree as shipped blocks go from fit to in doubt to held, and back" {
  plain = Made { day: 23, grade: :standard, cement: 1, sample: none }
  history: [MadeEarly; 8] = [
    Made { ..plain, day: 22 },
    Made { ..plain, day: 22, cement: 2 },
    Made { ..plain, day: 22, grade: :light },
    plain,
    Made { ..plain, day: 24, sample: :fair },
    Made { ..plain, day: 24, cement: 2, sample: :strong },
    Made { ..plain, day: 24, grade: :light, sample: :weak },
    Made { ..plain, day: 24, grade: :heavy, cement: 2, sample: :strong },
  ]

  set_time_limit(2m)
  run_both(history, [
    :void(1),
    :crush(3, :fair),
    :crush(5, :weak),

    // Batch 4 fails. The last two passes keep that from holding batch 1, but don't cover it.
    :crush(7, :weak),
    :downgrade(1, :light),
    :ship_all_ready(2, with_one_more: none),
    :set_table(:wintry),
    :void(6),
    :temperature(25, none),
    :set_table(:usual),
    :temperature(29, :warm),
    :next_day,
    :void(7),
    :crush(9, :strong),
  ])
}

test "they agree as a recall brings blocks back, regrades them and scraps them" {
  plain = Made { day: 23, grade: :standard, cement: 1, sample: none }
  history: [MadeEarly; 8] = [
    Made { ..plain, day: 22 },
    Made { ..plain, sample: :fair },
    Made { ..plain, day: 22, grade: :heavy, cement: 2 },
    Made { ..plain, grade: :heavy, cement: 2, sample: :strong },
    plain,
    Made { ..plain, day: 24, sample: :fair },
    Made { ..plain, day: 24, grade: :light, cement: 2 },
    Made { ..plain, day: 24, grade: :light, cement: 2, sample: :weak },
  ]

  (one, all) = (Pick { nth: 0, share: :one }, Pick { nth: 0, share: :all })
  set_time_limit(2m)
  run_both(history, [
    :ship_all_ready(1, with_one_more: none),
    :take_back(2, all, none),
    :take_back(1, all, one),
    :take_back(1, one, none),
    :remove(1),
    :scrap(2, is_miscounted: false),
    :crush(3, :weak),
    :crush(7, :fair),
    :regrade(1, :standard, Pick { ..one, nth: 3 }, Pick { ..one, nth: 4 }),
    :regrade(1, :light, one, Pick { ..all, nth: 3 }),
    :regrade(1, :heavy, one, none),
    :regrade(2, :light, Pick { ..all, share: :too_many }, none),
    :regrade(2, :light, one, one),
    :downgrade(2, :light),
    :take_back(2, Pick { ..one, broken: 1 }, Pick { ..one, grade: :light }),
    :scrap(3, is_miscounted: true),
    :scrap(3, is_miscounted: false),
    :take_back(2, Pick { ..all, broken: 1 }, none),
    :void(6),
    :void(2),
    :regrade(1, :heavy, Pick { ..one, nth: 12 }, none),
    :ship_all_ready(2, with_one_more: none),
  ])
}

test "they agree as loads are corrected before and after returns and regrades" {
  plain = Made { day: 23, grade: :standard, cement: 1, sample: none }
  history: [MadeEarly; 8] = [
    Made { ..plain, day: 22 },
    Made { ..plain, sample: :fair },
    Made { ..plain, day: 24, grade: :heavy, cement: 2, sample: :strong },
    Made { ..plain, day: 24 },
    Made { ..plain, day: 24, cement: 2 },
    Made { ..plain, day: 24, grade: :heavy },
    Made { ..plain, day: 24, grade: :light },
    Made { ..plain, day: 24, grade: :light, cement: 2 },
  ]

  // Shipments 1 and 2 took a block each of pallets 1 and 3 to site 2, and 3 to 5 went to site 1.
  one = Pick { nth: 0, share: :one }
  set_time_limit(2m)
  run_both(history, [
    :correct_site(0, 2),
    :take_back(2, one, none),
    :correct_site(0, 1),
    :correct_site(2, 2),
    :correct_site(0, 1),
    :correct_site(2, 1),
    :ship_all_ready(1, with_one_more: 1),
    :crush(3, :weak),
    :downgrade(1, :light),
    :ship_all_ready(1, with_one_more: none),
    :correct_site(5, 2),
    :correct_site(6, 2),
    :regrade(2, :light, Pick { ..one, share: :all }, none),
    :correct_site(5, 1),
    :void(2),
    :correct_site(6, 1),
    :correct_site(4, 2),
  ])
}

data Fix { id: TestId, sample: Sample, is_miscounted: Bool, is_voided_first: Bool }

// Every batch is sampled, and the even ones' samples are from pallets that are then emptied.
test "they agree as results are corrected, with or without stock" (
  made: [MadeEarly; 8],
  fixes: [Fix; 6],
) {
  var history = made
  for i, each in made {
    history[i] = Made { ..each, sample: each.sample else Sample.strong }
  }

  var actions: List<Action> = [2, 4, 6, 8].map(id => Action.break_blocks(small_pallet_of(id), 3))
  for fix in fixes {
    if fix.is_voided_first { actions.push(:void(fix.id)) }
    actions.push(:correct_result(fix.id, fix.sample, fix.is_miscounted))
  }

  set_time_limit(5m)
  run_both(history, actions)
}
