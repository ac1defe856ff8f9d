// Runs generated actions on the server and on a slow model, which shares none of its code. The
// model keeps the whole history in a list, and walks along it.
import json { Json }
import keys
import time { Date }
import server/scenarios { Reply, move_clock }
import ./requests {
  Back, Kept, Sent, correct_result, correct_shipment, crush, give_back, post_batch, post_breakage,
  put_temperature, regrade_at, scrap_batch, send_load, set_grade, void_result,
}
import ./yard { Yard, manager, test_keys, with_yard }

with scenarios, Keys, keys.KeyChecks = test_keys()

table Grade | id: Int | mpa: F64 {
  standard  | 1       | 7.3
  light     | 2       | 3.6
  heavy     | 3       | 10.4
}

table Sample | mpa: F64 {
  strong     | 10.4
  fair       | 7.3
  weak       | 3.6
  crumbled   | 0.0
}

table Sky | celsius: Int {
  frost   | 0
  cool    | 5
  warm    | 15
}

// Each is a curing table, with what a cool day and a warm one earn. A frosty one earns nothing.
table Rates | cool: Int | warm: Int | expected: Sky {
  usual     | 10        | 25        | :warm
  quick     | 50        | 100       | :cool
  wintry    | 5         | 20        | :frost
  too_hot   | 35        | 15        | :warm
}

fn Rates.percent(self, sky: Sky?) -> Int {
  if sky == :warm { @warm } else if sky == :cool { @cool } else { 0 }
}

// Days are counted from the start of February, so a scene begins on day 29.
fn date(day: Int) -> Date {
  Date.from_day_number(Date { year: 2027, month: 1, day: 31 }.day_number() + day)
}

type Cement = Int where 1 <= it <= 2
type MadeOn = Int where 22 <= it <= 27
type Day = Int where 23 <= it <= 30
type BatchId = Int where 1 <= it <= 8
type PalletId = Int where 1 <= it <= 16
type TestId = Int where 1 <= it <= 10
type Site = Int where 1 <= it <= 2
type Few = Int where 1 <= it <= 4

// Every batch has a large pallet, and then one that's small enough to run out.
const pallet_sizes = [100, 4]

fn large_pallet_of(batch_id: Int) -> Int { 2 * batch_id - 1 }
fn small_pallet_of(batch_id: Int) -> Int { 2 * batch_id }
fn batch_id_of(pallet_id: Int) -> Int { (pallet_id + 1) / 2 }

data Made { day: MadeOn, grade: Grade, cement: Cement, sample: Sample? }

// A run starts with batches that are old enough to have cured.
type MadeEarly = Made where it.day <= 24

type Person = worker | tester | manager

// A line of a shipment. With no grade, it asks for the batch's own.
data Order { pallet_id: PalletId, blocks: Few, grade: Grade? }

type Nth = Int where 0 <= it <= 15
type Share = one | all | too_many

// A line about the site's nth block and those like it. With a grade, it names that one instead.
data Pick { nth: Nth, share: Share, broken: Nth = 0, grade: Grade? = none }

type Action =
  | make(Made, by: Person)
  | remove(BatchId)
  | crush(PalletId, Sample)
  | void(TestId)
  | correct_result(TestId, Sample, is_miscounted: Bool)
  | ship(Site, Order, Order?)
  | ship_all_ready(Site, with_one_more: PalletId?)
  | break_blocks(PalletId, Few)
  | downgrade(BatchId, Grade)
  | take_back(Site, Pick, Pick?)
  | regrade(Site, Grade, Pick, Pick?)
  | scrap(BatchId, is_miscounted: Bool)
  | correct_site(shipment: Nth, Site)
  | temperature(Day, Sky?)
  | set_table(Rates)
  | next_day

type Actions = List<Action> where it.size <= 12

data Batch { id: Int, made: Made, grade: Grade, has_shipped: Bool = false }
data Blocks is Json { made: Int, in_stock: Int, shipped: Int = 0, tested: Int = 0, broken: Int = 0 }
data Pallet is Json { id: Int, batch_id: Int, blocks: Blocks }
data Block { site: Int, pallet_id: Int, grade: Grade }
data SiteCorrection is Json { from_site_id: Int, to_site_id: Int }

data Shipment is Json {
  id: Int,
  site_id: Int,
  lines: List<Sent>,
  corrections: List<SiteCorrection> = [],
}

data Result is Json {
  batch_id: Int,
  pallet_id: Int,
  strengths_mpa: List<F64>,
  void_reason: Text? = none,
  corrects: Int? = none,
}

data Model {
  batches: List<Batch> = [],
  last_batch_id: Int = 0,
  pallets: List<Pallet> = [],
  at_sites: List<Block> = [],  // one for each block
  shipments: List<Shipment> = [],
  results: List<Result> = [],
  skies: Map<Int, Sky> = Map(),
  rates: Rates = :usual,
  today: Int = 29,
}

// ## What the model says of a batch

fn Model.find_batch(self, id: Int) -> Batch? { copy @batches.first_where(batch => batch.id == id) }

fn Model.batch_on(self, pallet_id: Int) -> Batch? { @find_batch(batch_id_of(pallet_id)) }

fn Model.blocks_of(self, batch: Batch) -> Blocks {
  total(@pallets.filter(pallet => pallet.batch_id == batch.id))
}

fn total(pallets: [Pallet]) -> Blocks {
  Blocks {
    made: pallets.sum(pallet => pallet.blocks.made),
    in_stock: pallets.sum(pallet => pallet.blocks.in_stock),
    shipped: pallets.sum(pallet => pallet.blocks.shipped),
    tested: pallets.sum(pallet => pallet.blocks.tested),
    broken: pallets.sum(pallet => pallet.blocks.broken),
  }
}

// The related batches from `batch` outward, in one direction, starting with itself.
fn Model.walk(self, batch: Batch, is_forward: Bool, is_related: fn(Made) -> Bool) -> List<Batch> {
  var line = @batches.filter(other => is_related(other.made)).sorted_by(other => other.made.day)
  if not is_forward { line.reverse() }
  while line[0].id != batch.id { _ = line.remove(0) }
  line
}

fn Model.strengths(self, batch: Batch) -> List<F64> {
  @results
    .filter(each => each.batch_id == batch.id and each.void_reason is none)
    .flat_map(each => each.strengths_mpa)
}

fn Model.first_tested(self, line: [Batch]) -> Batch? {
  copy line.first_where(other => not @strengths(other).is_empty())
}

fn Model.has_passed(self, tested: Batch, batch: Batch, sold_as: Grade) -> Bool {
  grade = if tested.made.grade == batch.made.grade { sold_as } else { tested.made.grade }
  @strengths(tested).all(mpa => mpa >= grade.mpa)
}

// The four ways that a failure can come to `batch`.
fn Model.ways_out(self, batch: Batch) -> List<List<Batch>> {
  var lines = List<List<Batch>>()
  for is_forward in [false, true] {
    lines.push(@walk(batch, is_forward, other => other.grade == batch.made.grade))
    lines.push(@walk(batch, is_forward, other => other.cement == batch.made.cement))
  }

  lines
}

fn Model.held_by(self, batch: Batch, sold_as: Grade) -> List<Int> {
  nearest = @ways_out(batch).filter_map(line => @first_tested(line))
  @batches
    .filter(other => nearest.has(other) and not @has_passed(other, batch, sold_as))
    .sorted_by(other => other.made.day)
    .map(other => other.id)
}

fn Model.is_held(self, batch: Batch, sold_as: Grade) -> Bool {
  not @held_by(batch, sold_as).is_empty()
}

fn Model.has_failed(self, batch: Batch) -> Bool { not @has_passed(batch, batch, batch.made.grade) }

// Whether `failed` is met before any pass, on some way out from `batch`.
fn Model.is_in_reach(self, batch: Batch, sold_as: Grade, failed: Batch) -> Bool {
  @ways_out(batch).any(line => {
    tested = line.filter(other => not @strengths(other).is_empty())
    first_pass = tested.find_where(other => @has_passed(other, batch, sold_as)) else tested.size
    tested[..first_pass].has(failed)
  })
}

fn Model.covered_by(self, batch: Batch, sold_as: Grade) -> Int? {
  run = @walk(
    batch,
    true,
    other => other.grade == batch.made.grade and other.cement == batch.made.cement,
  )
  tested = try @first_tested(run)
  if @has_passed(tested, batch, sold_as) { tested.id } else { none }
}

fn Model.percent(self, batch: Batch, before: Int) -> Int {
  var percent = 0
  for day in batch.made.day + 1..before {
    percent += @rates.percent(if day < @today { @skies.get(day) } else { some(@rates.expected) })
  }

  min(percent, 100)
}

// No table here takes more than ten days from today.
fn Model.cured_on(self, batch: Batch) -> Int? {
  for day in batch.made.day..=@today + 10 {
    if @percent(batch, day) == 100 { return day }
  }

  none
}

fn Model.status(self, batch: Batch) -> Str {
  if @is_held(batch, batch.grade) { return "held" }
  if @percent(batch, @today) < 100 { return "curing" }
  if @covered_by(batch, batch.grade) is none { "awaiting_test" } else { "ready" }
}

// ## What each request does to the model
//
// Each returns the refusals that the server may give, and is done if there are none. One that's
// refused may be left half done, so it's tried on a copy.

// A refusal's name is its reply's code, except that a 404 has none.
table Refusal       | status: Int {
  bad_day           | 400
  too_old           | 403
  not_found         | 404
  in_use            | 409
  too_few_blocks    | 409
  wrong_grade       | 409
  held              | 409
  curing            | 409
  awaiting_test     | 409
  void              | 409
  corrected         | 409
  wrong_count       | 409
  not_held          | 409
  not_a_lower_grade | 409
  not_at_site       | 409
  same_grade        | 409
  same_site         | 409
}

fn Model.set_temperature(edit self, day: Int, sky: Sky) -> List<Refusal> {
  if day > @today { return [:bad_day] }
  @skies[day] = sky
  []
}

fn Model.remove_temperature(edit self, day: Int) -> List<Refusal> {
  if @skies.swap_remove(day) is none { [:not_found] } else { [] }
}

fn Model.make(edit self, made: Made, person: Person) -> List<Refusal> {
  is_recent = [@today, @today - 1, @today - 2, @today - 3].has(made.day)
  if person != :manager and not is_recent { return [:too_old] }

  @last_batch_id += 1
  id = @last_batch_id
  @batches.push(Batch { id, made, grade: made.grade })
  for i, size in pallet_sizes {
    blocks = Blocks { made: size, in_stock: size }
    @pallets.push(Pallet { id: large_pallet_of(id) + i, batch_id: id, blocks })
  }

  []
}

fn Model.remove(edit self, id: Int) -> List<Refusal> {
  batch = @find_batch(id) else return [:not_found]
  if @blocks_of(batch).in_stock != @blocks_of(batch).made or batch.has_shipped { return [:in_use] }

  is_last = @batches.last_where(other => other.made.day == batch.made.day)?.id == id
  if @is_held(batch, batch.made.grade) and not is_last { return [:held] }

  @batches.retain(other => other.id != id)
  @pallets.retain(pallet => pallet.batch_id != id)
  []
}

fn Model.downgrade(edit self, id: Int, grade: Grade) -> List<Refusal> {
  edit batch = @batches.first_where(batch => batch.id == id) else return [:not_found]
  if grade.mpa > batch.made.grade.mpa { return [:not_a_lower_grade] }
  batch.grade = grade
  []
}

fn Model.scrap(edit self, id: Int, count: Int) -> List<Refusal> {
  batch = @find_batch(id) else return [:not_found]
  var refusals = List<Refusal>()
  if @status(batch) != "held" { refusals.push(:not_held) }
  if count != @blocks_of(batch).in_stock { refusals.push(:wrong_count) }

  for edit pallet in @pallets {
    if pallet.batch_id == id {
      pallet.blocks.broken += replace(edit pallet.blocks.in_stock, 0)
    }
  }

  refusals
}

// Takes blocks out of stock, and counts them by `count`.
fn Model.take_blocks(
  edit self,
  pallet_id: Int,
  blocks: Int,
  count: fn(edit Blocks),
) -> List<Refusal> {
  edit pallet = @pallets.first_where(pallet => pallet.id == pallet_id) else return [:not_found]
  if blocks > pallet.blocks.in_stock { return [:too_few_blocks] }
  pallet.blocks.in_stock -= blocks
  count(edit pallet.blocks)
  []
}

fn Model.break_blocks(edit self, pallet_id: Int, count: Int) -> List<Refusal> {
  @take_blocks(pallet_id, count, blocks => blocks.broken += count)
}

fn Model.crush(edit self, pallet_id: Int, sample: Sample) -> List<Refusal> {
  @results.push(Result { batch_id: batch_id_of(pallet_id), pallet_id, strengths_mpa: [sample.mpa] })
  @take_blocks(pallet_id, 1, blocks => blocks.tested += 1)
}

fn Model.void(edit self, id: Int, reason: Str) -> List<Refusal> {
  edit result = @results.get(id - 1) else return [:not_found]
  if result.void_reason is not none { return [:void] }
  result.void_reason = reason
  []
}

// It leaves the pallets alone, whatever they have left.
fn Model.correct_result(edit self, id: Int, strengths_mpa: [F64], reason: Str) -> List<Refusal> {
  wrong = copy @results.get(id - 1) else return [:not_found]
  if @results.any(other => other.corrects == id) { return [:corrected] }
  if strengths_mpa.size != wrong.strengths_mpa.size { return [:wrong_count] }

  if wrong.void_reason is none { @results[id - 1].void_reason = reason }
  @results.push(Result { ..wrong, strengths_mpa, void_reason: none, corrects: id })
  []
}

fn Model.ship(edit self, site: Int, lines: [Sent]) -> List<Refusal> {
  for line in lines {
    refusals = @take_blocks(line.pallet_id, line.blocks, blocks => blocks.shipped += line.blocks)
    if not refusals.is_empty() { return refusals }
  }

  for line in lines {
    batch = @batch_on(line.pallet_id) else panic("its blocks were taken")
    if line.grade_id != batch.grade.id { return [:wrong_grade] }
    if @status(batch) != "ready" {
      return [Refusal.from_name(@status(batch)) else panic("any other status is a refusal")]
    }

    @at_sites.grow_by(line.blocks, Block { site, pallet_id: line.pallet_id, grade: batch.grade })
    for edit each in @batches { each.has_shipped = each.has_shipped or each.id == batch.id }
  }

  @shipments.push(Shipment { id: @shipments.size + 1, site_id: site, lines })
  []
}

// A line that names `blocks` like `block`. In a return, `broken` of those are broken.
data Chosen { block: Block, blocks: Int, broken: Int = 0 }

// Takes the blocks off their site one at a time.
fn Model.take_off_site(edit self, lines: [Chosen]) -> List<Refusal> {
  var refusals = List<Refusal>()
  for line in lines {
    if @batch_on(line.block.pallet_id) is none { refusals.push(:not_found) }
    for _ in 0..line.blocks {
      match @at_sites.find(line.block) {
        some(at) => _ = @at_sites.remove(at)
        none => refusals.push(:not_at_site)
      }
    }
  }

  refusals
}

fn Model.take_back(edit self, lines: [Chosen]) -> List<Refusal> {
  refusals = @take_off_site(lines)
  if not refusals.is_empty() { return refusals }

  for line in lines {
    edit pallet =
      @pallets.first_where(pallet => pallet.id == line.block.pallet_id) else panic("it shipped")
    pallet.blocks.shipped -= line.blocks
    pallet.blocks.in_stock += line.blocks - line.broken
    pallet.blocks.broken += line.broken
  }

  []
}

fn Model.regrade(edit self, grade: Grade, lines: [Chosen]) -> List<Refusal> {
  var refusals = @take_off_site(lines)
  for line in lines {
    if line.block.grade == grade { refusals.push(:same_grade) }
    if @batch_on(line.block.pallet_id) is some(batch) and grade.mpa > batch.made.grade.mpa {
      refusals.push(:not_a_lower_grade)
    }

    @at_sites.grow_by(line.blocks, Block { ..line.block, grade })
  }

  refusals
}

fn Model.correct_site(edit self, id: Int, site: Int) -> List<Refusal> {
  before = copy @shipments.get(id - 1) else return [:not_found]
  if site == before.site_id { return [:same_site] }

  lines = before.lines.map(line => {
    grade = Grade.all[line.grade_id - 1]
    block = Block { site: before.site_id, pallet_id: line.pallet_id, grade }
    Chosen { block, blocks: line.blocks }
  })

  refusals = @take_off_site(lines)
  for line in lines { @at_sites.grow_by(line.blocks, Block { ..line.block, site }) }
  @shipments[id - 1].site_id = site
  @shipments[id - 1].corrections.push(SiteCorrection {
    from_site_id: before.site_id,
    to_site_id: site,
  })

  refusals
}

// ## Acting on both

data Driver { yard: Yard, model: Model = Model {} }

fn Driver.act(edit self, action: Action) {
  match action {
    :make(made, person) => @make(made, person)
    :remove(id) => @remove(id)
    :crush(pallet_id, sample) => @crush(pallet_id, sample)
    :void(id) => @void(id)
    :correct_result(id, sample, is_miscounted) => @correct_result(id, sample, is_miscounted)
    :ship(site, first, second) => @ship_orders(site, first, second)
    :ship_all_ready(site, one_more) => @ship_all_ready(site, one_more)
    :break_blocks(pallet_id, count) => @break_blocks(pallet_id, count)
    :downgrade(id, grade) => @downgrade(id, grade)
    :take_back(site, first, second) => @take_back(site, @choose(site, first, second))
    :regrade(site, grade, first, second) => @regrade(site, grade, @choose(site, first, second))
    :scrap(id, is_miscounted) => @scrap(id, is_miscounted)
    :correct_site(nth, site) => @correct_site(nth, site)
    :temperature(day, some(sky)) => @set_temperature(day, sky)
    :temperature(day, none) => @remove_temperature(day)
    :set_table(rates) => @set_table(rates)
    :next_day => @next_day()
  }
}

// Expects a refusal that the model allows, or else `success`, and then keeps the model's change.
fn Driver.expect_same(
  edit self,
  reply: Reply,
  success: Int,
  change: fn(edit Model) -> List<Refusal>,
) {
  var after = copy @model
  refusals = change(edit after).map(refusal => "{refusal.status} {refusal.name}")
  if refusals.is_empty() {
    expect reply.status() == success
    @model = after
  } else {
    code = if reply.status() == 404 { "not_found" } else { reply.text_at("code") }
    expect refusals.has("{reply.status()} {code}")
  }
}

fn Driver.next_day(edit self) {
  move_clock(24h)
  @model.today += 1
}

fn Driver.set_table(edit self, rates: Rates) {
  table = """
    \{"expected_celsius": {rates.expected.celsius}, "bands": [
      \{"from_celsius": 5, "percent_per_day": {rates.cool}},
      \{"from_celsius": 15, "percent_per_day": {rates.warm}}]}
    """

  expect manager().put("/curing-table", table).status() == 200
  @model.rates = rates
}

fn Driver.set_temperature(edit self, day: Int, sky: Sky) {
  reply = put_temperature(manager(), "{date(day)}", sky.celsius)
  @expect_same(reply, 200, model => model.set_temperature(day, sky))
}

fn Driver.remove_temperature(edit self, day: Int) {
  reply = manager().delete("/temperatures/{date(day)}")
  @expect_same(reply, 204, model => model.remove_temperature(day))
}

fn Driver.make(edit self, made: Made, person: Person) {
  client = match person {
    :worker => @yard.worker
    :tester => @yard.tester
    :manager => manager()
  }

  reply = post_batch(client, "{date(made.day)}", made.grade.id, made.cement, pallet_sizes)
  @expect_same(reply, 201, model => model.make(made, person))
  if reply.status() != 201 { return }

  id = @model.last_batch_id
  expect reply.int_at("id") == id
  if made.sample is some(sample) {
    @crush(if id % 2 == 0 { small_pallet_of(id) } else { large_pallet_of(id) }, sample)
  }
}

fn Driver.remove(edit self, id: Int) {
  @expect_same(manager().delete("/batches/{id}"), 204, model => model.remove(id))
}

fn Driver.downgrade(edit self, id: Int, grade: Grade) {
  @expect_same(set_grade(manager(), id, grade.id), 200, model => model.downgrade(id, grade))
}

fn Driver.scrap(edit self, id: Int, is_miscounted: Bool) {
  in_stock = @model.find_batch(id).map(batch => @model.blocks_of(batch).in_stock) else 0
  count = if is_miscounted or in_stock == 0 { in_stock + 1 } else { in_stock }
  @expect_same(scrap_batch(manager(), id, count), 200, model => model.scrap(id, count))
}

fn Driver.break_blocks(edit self, pallet_id: Int, count: Int) {
  reply = post_breakage(manager(), pallet_id, count)
  @expect_same(reply, 200, model => model.break_blocks(pallet_id, count))
}

fn Driver.crush(edit self, pallet_id: Int, sample: Sample) {
  reply = crush(manager(), pallet_id, "{sample.mpa}")
  @expect_same(reply, 201, model => model.crush(pallet_id, sample))
}

fn Driver.void(edit self, id: Int) {
  @expect_same(void_result(manager(), id, "mistyped"), 200, model => model.void(id, "mistyped"))
}

fn Driver.correct_result(edit self, id: Int, sample: Sample, is_miscounted: Bool) {
  strengths: List<F64> = if is_miscounted { [sample.mpa, 9.0] } else { [sample.mpa] }
  reply = correct_result(manager(), id, strengths.map(mpa => "{mpa}").join(", "), "lab sheet")
  @expect_same(reply, 201, model => model.correct_result(id, strengths, "lab sheet"))
}

// With no grade, it asks for the batch's own.
fn Driver.line(self, pallet_id: Int, blocks: Int = 1, grade: Grade? = none) -> Sent {
  asked = grade else @model.batch_on(pallet_id)?.grade else Grade.standard
  Sent { pallet_id, grade_id: asked.id, blocks }
}

fn Driver.ship(edit self, site: Int, lines: [Sent]) {
  @expect_same(send_load(manager(), site, lines), 201, model => model.ship(site, lines))
}

fn Driver.ship_orders(edit self, site: Int, first: Order, second: Order?) {
  lines = [some(first), second].filter_map(each => {
    each.map(order => @line(order.pallet_id, order.blocks, order.grade))
  })

  @ship(site, lines)
}

// Ships a block from each pallet that's ready, with one from `one_more` in the middle of the load.
fn Driver.ship_all_ready(edit self, site: Int, one_more: Int?) {
  ready = @model.batches.filter(batch => @model.status(batch) == "ready").map(batch => batch.id)
  var lines = @model.pallets
    .filter(pallet => ready.has(pallet.batch_id) and pallet.blocks.in_stock > 0)
    .map(pallet => @line(pallet.id))

  if one_more is some(pallet_id) { lines.insert(lines.size / 2, @line(pallet_id)) }
  if not lines.is_empty() { @ship(site, lines) }
}

// Turns picks into lines, by what the site has now.
fn Driver.choose(self, site: Int, first: Pick, second: Pick?) -> List<Chosen> {
  var here = @model.at_sites.filter(block => block.site == site)
  if here.is_empty() { here.push(Block { site, pallet_id: 1, grade: :standard }) }
  [some(first), second].filter_map(each => {
    pick = try each
    block = here[pick.nth % here.size]
    alike = here.count(other => other == block)
    blocks = match pick.share {
      :one => 1
      :all => alike
      :too_many => alike + 1
    }

    named = Block { ..block, grade: pick.grade else block.grade }
    Chosen { block: named, blocks, broken: pick.broken % (blocks + 1) }
  })
}

fn Driver.take_back(edit self, site: Int, lines: [Chosen]) {
  bodies = lines.map(line => {
    Chosen { block, blocks, broken } = line
    Back { pallet_id: block.pallet_id, grade_id: block.grade.id, sound: blocks - broken, broken }
  })

  @expect_same(give_back(@yard.worker, site, bodies), 201, model => model.take_back(lines))
}

fn Driver.regrade(edit self, site: Int, grade: Grade, lines: [Chosen]) {
  bodies = lines.map(line => {
    Kept { pallet_id: line.block.pallet_id, grade_id: line.block.grade.id, blocks: line.blocks }
  })

  reply = regrade_at(manager(), site, grade.id, bodies)
  @expect_same(reply, 201, model => model.regrade(grade, lines))
}

fn Driver.correct_site(edit self, nth: Int, site: Int) {
  id = if @model.shipments.is_empty() { 1 } else { 1 + nth % @model.shipments.size }
  @expect_same(correct_shipment(manager(), id, site), 200, model => model.correct_site(id, site))
}

// ## Comparing them

data ShownBatch is Json {
  id: Int,
  grade_id: Int,
  status: Text,
  cured_percent: F64,
  days_without_temperature: Int,
  cured_on: Date?,
  can_ship_on: Date?,
  covered_by_batch: Int?,
  held_by_batches: List<Int>,
  blocks: Blocks,
}

fn Model.show(self, batch: Batch) -> ShownBatch {
  cured_on = @cured_on(batch)
  is_cleared = @covered_by(batch, batch.grade) is not none and not @is_held(batch, batch.grade)
  var missing = 0
  for day in batch.made.day + 1..@today {
    if not @skies.has(day) and @percent(batch, day) < 100 { missing += 1 }
  }

  ShownBatch {
    id: batch.id,
    grade_id: batch.grade.id,
    status: @status(batch),
    cured_percent: F64(@percent(batch, @today)),
    days_without_temperature: missing,
    cured_on: cured_on.map(day => date(day)),
    can_ship_on: if is_cleared { cured_on.map(day => date(day)) } else { none },
    covered_by_batch: @covered_by(batch, batch.grade),
    held_by_batches: @held_by(batch, batch.grade),
    blocks: @blocks_of(batch),
  }
}

data Held is Json { batch_id: Int, grade_id: Int, blocks: Int, held_by_batches: List<Int> }
data HeldPallet is Json { id: Int, held: Held }
data HeldAtSite is Json { id: Int, name: Text, blocks: Int, held: List<Held> }

data Holds is Json {
  in_yard: Int,
  at_sites: Int,
  batch_ids: List<Int>,
  pallets: List<HeldPallet>,
  sites: List<HeldAtSite>,
}

const site_names: List<Text> = ["Quay", "Mill"]

fn Model.held(self, batch: Batch, sold_as: Grade, blocks: Int, failed: Batch?) -> Held? {
  if blocks == 0 or not @is_held(batch, sold_as) { return none }
  if failed is some(one) and not @is_in_reach(batch, sold_as, one) { return none }
  Held {
    batch_id: batch.id,
    grade_id: sold_as.id,
    blocks,
    held_by_batches: @held_by(batch, sold_as),
  }
}

fn Model.blocks_at(self, site: Int, batch: Batch, grade: Grade) -> Int {
  @at_sites.count(block => {
    block.site == site and batch_id_of(block.pallet_id) == batch.id and block.grade == grade
  })
}

fn Model.held_at(self, site: Int, failed: Batch?) -> List<Held> {
  @batches.flat_map(batch => {
    Grade.all.filter_map(grade => @held(batch, grade, @blocks_at(site, batch, grade), failed))
  })
}

// The report of holds, which may be narrowed to one failure.
fn Model.holds(self, failed: Batch?) -> Holds {
  pallets = @pallets.filter_map(pallet => {
    batch = try @find_batch(pallet.batch_id)
    HeldPallet {
      id: pallet.id,
      held: try @held(batch, batch.grade, pallet.blocks.in_stock, failed),
    }
  })

  var sites = List<HeldAtSite>()
  for at, name in site_names {
    held = @held_at(at + 1, failed)
    blocks = held.sum(each => each.blocks)
    if blocks > 0 { sites.push(HeldAtSite { id: at + 1, name, blocks, held }) }
  }

  all_held = pallets.map(pallet => pallet.held) + sites.flat_map(site => site.held)
  Holds {
    in_yard: pallets.sum(pallet => pallet.held.blocks),
    at_sites: sites.sum(site => site.blocks),
    batch_ids: @batches
      .map(batch => batch.id)
      .filter(id => all_held.any(held => held.batch_id == id)),
    pallets,
    sites,
  }
}

data InDoubt is Json { batch_id: Int, grade_id: Int, blocks: Int, reason: Text }
data DoubtsAtSite is Json { id: Int, name: Text, blocks: Int, lots: List<InDoubt> }
data Doubts is Json { blocks: Int, sites: List<DoubtsAtSite> }

fn Model.is_fit(self, batch: Batch, sold_as: Grade) -> Bool {
  @percent(batch, @today) == 100
    and @covered_by(batch, sold_as) is not none
    and not @is_held(batch, sold_as)
}

fn Model.in_doubt_at(self, site: Int) -> List<InDoubt> {
  @batches.flat_map(batch => {
    Grade.all.filter_map(grade => {
      blocks = @blocks_at(site, batch, grade)
      if blocks == 0 or @is_held(batch, grade) or @is_fit(batch, grade) { return none }
      reason = if @percent(batch, @today) < 100 { "curing" } else { "awaiting_test" }
      InDoubt { batch_id: batch.id, grade_id: grade.id, blocks, reason }
    })
  })
}

fn Model.doubts(self) -> Doubts {
  var sites = List<DoubtsAtSite>()
  for at, name in site_names {
    lots = @in_doubt_at(at + 1)
    blocks = lots.sum(each => each.blocks)
    if blocks > 0 { sites.push(DoubtsAtSite { id: at + 1, name, blocks, lots }) }
  }

  Doubts { blocks: sites.sum(site => site.blocks), sites }
}

fn Model.shipped_and_fit(self) -> Int {
  @at_sites.count(
    block => @batch_on(block.pallet_id) is some(batch) and @is_fit(batch, block.grade)
  )
}

data SiteLine is Json { pallet_id: Int, batch_id: Int, grade_id: Int, blocks: Int, status: Text }
data SiteBlocks is Json { blocks: Int, lines: List<SiteLine> }

fn Model.site_blocks(self, site: Int) -> SiteBlocks {
  lines = @pallets.flat_map(pallet => {
    Grade.all.filter_map(grade => {
      blocks = @at_sites.count(block => block == Block { site, pallet_id: pallet.id, grade })
      if blocks == 0 { return none }
      status = @status(Batch { ..try @batch_on(pallet.id), grade })
      SiteLine {
        pallet_id: pallet.id,
        batch_id: pallet.batch_id,
        grade_id: grade.id,
        blocks,
        status,
      }
    })
  })

  SiteBlocks { blocks: @at_sites.count(block => block.site == site), lines }
}

data GradeStock is Json { grade_id: Int, ready: Int, curing: Int, awaiting_test: Int, held: Int }
data Stock is Json { blocks: Blocks, in_stock: List<GradeStock> }

fn Model.stock_of(self, grade: Grade, status: Str) -> Int {
  batches = @batches.filter(batch => batch.grade == grade and @status(batch) == status)
  batches.sum(batch => @blocks_of(batch).in_stock)
}

fn Model.stock(self) -> Stock {
  grades = Grade.all.filter(grade => {
    @batches.any(batch => batch.grade == grade and @blocks_of(batch).in_stock > 0)
  })

  in_stock = grades.map(grade => {
    GradeStock {
      grade_id: grade.id,
      ready: @stock_of(grade, "ready"),
      curing: @stock_of(grade, "curing"),
      awaiting_test: @stock_of(grade, "awaiting_test"),
      held: @stock_of(grade, "held"),
    }
  })

  Stock { blocks: total(@pallets), in_stock }
}

// Expects each of the server's lists and reports to be the model's.
fn expect_agreement(model: Model) {
  listed = json.decode<List<ShownBatch>>(manager().get("/batches").json_at("items"))
  expect listed.reversed() == model.batches.map(batch => model.show(batch))
  expect json.decode<List<Pallet>>(manager().get("/pallets").json_at("items")) == model.pallets
  expect json.decode<List<Result>>(manager().get("/tests").json_at("items")).reversed()
    == model.results
  expect json.decode<Stock>(manager().get("/stock").body) == model.stock()
  shipments = json.decode<List<Shipment>>(manager().get("/shipments").json_at("items"))
  expect shipments.reversed() == model.shipments
  for site in 1..=site_names.size {
    expect json.decode<SiteBlocks>(manager().get("/sites/{site}/blocks").body)
      == model.site_blocks(site)
  }

  holds = json.decode<Holds>(manager().get("/holds").body)
  doubts = json.decode<Doubts>(manager().get("/in-doubt").body)
  expect holds == model.holds(none)
  expect doubts == model.doubts()
  expect model.shipped_and_fit() + holds.at_sites + doubts.blocks == total(model.pallets).shipped
  for failed in model.batches.filter(batch => model.has_failed(batch)) {
    expect json.decode<Holds>(manager().get("/holds?failed_batch={failed.id}").body)
      == model.holds(failed)
  }
}

fn run_both(history: [MadeEarly; 8], actions: [Action]) {
  with_yard(yard => {
    var driver = Driver { yard }
    for day in 23..=28 { driver.act(:temperature(day, :warm)) }
    for at, made in history {
      driver.act(:make(made, by: :manager))

      // Ship whatever can go, so that later failures find blocks at the sites.
      if made.sample is not none {
        for id in 1..=at + 1 {
          order = Order { pallet_id: large_pallet_of(id), blocks: 1, grade: none }
          driver.act(:ship(1 + at % 2, order, none))
        }
      }
    }

    expect_agreement(driver.model)
    for action in actions {
      driver.act(action)
      expect_agreement(driver.model)
    }
  })
}

test "the server agrees with a plain model" (history: [MadeEarly; 8], actions: Actions) {
  set_time_limit(5m)
  run_both(history, actions)
}

// Generated runs are short, and seldom get this far.
test "they agree as shipped blocks are failed, downgraded and cleared" {
  plain = Made { day: 22, grade: :standard, cement: 1, sample: none }
  history: [MadeEarly; 8] = [
    Made { ..plain, day: 23 },
    Made { ..plain, sample: :fair },
    Made { ..plain, day: 23, grade: :heavy },
    Made { ..plain, day: 24, sample: :strong },
    Made { ..plain, day: 23, cement: 2 },
    Made { ..plain, day: 24, grade: :heavy, sample: :strong },
    Made { ..plain, day: 24, cement: 2, sample: :fair },
    Made { ..plain, day: 24, grade: :light, cement: 2 },
  ]

  set_time_limit(2m)
  run_both(history, [
    :ship_all_ready(1, with_one_more: 15),
    :ship_all_ready(1, with_one_more: 1),
    :crush(7, :weak),
    :downgrade(1, :light),
    :downgrade(4, :light),
    :ship_all_ready(2, with_one_more: none),
    :crush(11, :fair),
    :break_blocks(6, 3),
    :void(5),
    :downgrade(1, :standard),
    :remove(8),
    :remove(1),
    :set_table(:too_hot),
    :ship_all_ready(2, with_one_more: 13),
    :temperature(29, :cool),
    :make(Made { ..plain, day: 26 }, by: :worker),
    :next_day,
    :make(Made { ..plain, day: 26 }, by: :tester),
    :ship_all_ready(2, with_one_more: none),
    :temperature(25, none),
    :set_table(:wintry),
    :make(Made { ..plain, sample: :crumbled }, by: :manager),
  ])
}

test "they agree as shipped blocks go from fit to in doubt to held, and back" {
  plain = Made { day: 23, grade: :standard, cement: 1, sample: none }
  history: [MadeEarly; 8] = [
    Made { ..plain, day: 22 },
    Made { ..plain, day: 22, cement: 2 },
    Made { ..plain, day: 22, grade: :light },
    plain,
    Made { ..plain, day: 24, sample: :fair },
    Made { ..plain, day: 24, cement: 2, sample: :strong },
    Made { ..plain, day: 24, grade: :light, sample: :weak },
    Made { ..plain, day: 24, grade: :heavy, cement: 2, sample: :strong },
  ]

  set_time_limit(2m)
  run_both(history, [
    :void(1),
    :crush(3, :fair),
    :crush(5, :weak),

    // Batch 4 fails. The last two passes keep that from holding batch 1, but don't cover it.
    :crush(7, :weak),
    :downgrade(1, :light),
    :ship_all_ready(2, with_one_more: none),
    :set_table(:wintry),
    :void(6),
    :temperature(25, none),
    :set_table(:usual),
    :temperature(29, :warm),
    :next_day,
    :void(7),
    :crush(9, :strong),
  ])
}

test "they agree as a recall brings blocks back, regrades them and scraps them" {
  plain = Made { day: 23, grade: :standard, cement: 1, sample: none }
  history: [MadeEarly; 8] = [
    Made { ..plain, day: 22 },
    Made { ..plain, sample: :fair },
    Made { ..plain, day: 22, grade: :heavy, cement: 2 },
    Made { ..plain, grade: :heavy, cement: 2, sample: :strong },
    plain,
    Made { ..plain, day: 24, sample: :fair },
    Made { ..plain, day: 24, grade: :light, cement: 2 },
    Made { ..plain, day: 24, grade: :light, cement: 2, sample: :weak },
  ]

  (one, all) = (Pick { nth: 0, share: :one }, Pick { nth: 0, share: :all })
  set_time_limit(2m)
  run_both(history, [
    :ship_all_ready(1, with_one_more: none),
    :take_back(2, all, none),
    :take_back(1, all, one),
    :take_back(1, one, none),
    :remove(1),
    :scrap(2, is_miscounted: false),
    :crush(3, :weak),
    :crush(7, :fair),
    :regrade(1, :standard, Pick { ..one, nth: 3 }, Pick { ..one, nth: 4 }),
    :regrade(1, :light, one, Pick { ..all, nth: 3 }),
    :regrade(1, :heavy, one, none),
    :regrade(2, :light, Pick { ..all, share: :too_many }, none),
    :regrade(2, :light, one, one),
    :downgrade(2, :light),
    :take_back(2, Pick { ..one, broken: 1 }, Pick { ..one, grade: :light }),
    :scrap(3, is_miscounted: true),
    :scrap(3, is_miscounted: false),
    :take_back(2, Pick { ..all, broken: 1 }, none),
    :void(6),
    :void(2),
    :regrade(1, :heavy, Pick { ..one, nth: 12 }, none),
    :ship_all_ready(2, with_one_more: none),
  ])
}

test "they agree as loads are corrected before and after returns and regrades" {
  plain = Made { day: 23, grade: :standard, cement: 1, sample: none }
  history: [MadeEarly; 8] = [
    Made { ..plain, day: 22 },
    Made { ..plain, sample: :fair },
    Made { ..plain, day: 24, grade: :heavy, cement: 2, sample: :strong },
    Made { ..plain, day: 24 },
    Made { ..plain, day: 24, cement: 2 },
    Made { ..plain, day: 24, grade: :heavy },
    Made { ..plain, day: 24, grade: :light },
    Made { ..plain, day: 24, grade: :light, cement: 2 },
  ]

  // Shipments 1 and 2 took a block each of pallets 1 and 3 to site 2, and 3 to 5 went to site 1.
  one = Pick { nth: 0, share: :one }
  set_time_limit(2m)
  run_both(history, [
    :correct_site(0, 2),
    :take_back(2, one, none),
    :correct_site(0, 1),
    :correct_site(2, 2),
    :correct_site(0, 1),
    :correct_site(2, 1),
    :ship_all_ready(1, with_one_more: 1),
    :crush(3, :weak),
    :downgrade(1, :light),
    :ship_all_ready(1, with_one_more: none),
    :correct_site(5, 2),
    :correct_site(6, 2),
    :regrade(2, :light, Pick { ..one, share: :all }, none),
    :correct_site(5, 1),
    :void(2),
    :correct_site(6, 1),
    :correct_site(4, 2),
  ])
}

data Fix { id: TestId, sample: Sample, is_miscounted: Bool, is_voided_first: Bool }

// Every batch is sampled, and the even ones' samples are from pallets that are then emptied.
test "they agree as results are corrected, with or without stock" (
  made: [MadeEarly; 8],
  fixes: [Fix; 6],
) {
  var history = made
  for i, each in made {
    history[i] = Made { ..each, sample: each.sample else Sample.strong }
  }

  var actions: List<Action> = [2, 4, 6, 8].map(id => Action.break_blocks(small_pallet_of(id), 3))
  for fix in fixes {
    if fix.is_voided_first { actions.push(:void(fix.id)) }
    actions.push(:correct_result(fix.id, fix.sample, fix.is_miscounted))
  }

  set_time_limit(5m)
  run_both(history, actions)
}
