// Sends each action to the server, does it to the model, and expects both to give the same answer.
import server/scenarios { Reply, move_clock }
import ../requests {
  Back, Kept, Sent, correct_result, correct_shipment, crush, give_back, post_batch, post_breakage,
  put_temperature, regrade_at, scrap_batch, send_load, set_grade, void_result,
}
import ../yard { Yard, manager, with_yard }
import ./actions {
  Action, Grade, Made, MadeEarly, Order, Person, Pick, Rates, Sample, Sky, date, large_pallet_of,
  pallet_sizes, small_pallet_of,
}
import ./comparison { expect_agreement }
import ./model { Block, Chosen, Model, Refusal }

// Makes the history's batches, and then runs the actions, comparing the two after each.
pub fn run_both(history: [MadeEarly; 8], actions: [Action]) {
  with_yard(yard => {
    var driver = Driver { yard }
    for day in 23..=28 { driver.act(:temperature(day, :warm)) }
    for at, made in history {
      driver.act(:make(made, by: :manager))

      // Ship whatever can go, so that later failures find blocks at the sites.
      if made.sample is not none {
        for id in 1..=at + 1 {
          order = Order { pallet_id: large_pallet_of(id), blocks: 1, grade: none }
          driver.act(:ship(1 + at % 2, order, none))
        }
      }
    }

    expect_agreement(driver.model)
    for action in actions {
      driver.act(action)
      expect_agreement(driver.model)
    }
  })
}

data Driver { yard: Yard, model: Model = Model {} }

fn Driver.act(edit self, action: Action) {
  match action {
    :make(made, person) => @make(made, person)
    :remove(id) => @remove(id)
    :crush(pallet_id, sample) => @crush(pallet_id, sample)
    :void(id) => @void(id)
    :correct_result(id, sample, is_miscounted) => @correct_result(id, sample, is_miscounted)
    :ship(site, first, second) => @ship_orders(site, first, second)
    :ship_all_ready(site, one_more) => @ship_all_ready(site, one_more)
    :break_blocks(pallet_id, count) => @break_blocks(pallet_id, count)
    :downgrade(id, grade) => @downgrade(id, grade)
    :take_back(site, first, second) => @take_back(site, @choose(site, first, second))
    :regrade(site, grade, first, second) => @regrade(site, grade, @choose(site, first, second))
    :scrap(id, is_miscounted) => @scrap(id, is_miscounted)
    :correct_site(nth, site) => @correct_site(nth, site)
    :temperature(day, some(sky)) => @set_temperature(day, sky)
    :temperature(day, none) => @remove_temperature(day)
    :set_table(rates) => @set_table(rates)
    :next_day => @next_day()
  }
}

// Expects a refusal that the model allows, or else `success`, and then keeps the model's change.
fn Driver.expect_same(
  edit self,
  reply: Reply,
  success: Int,
  change: fn(edit Model) -> List<Refusal>,
) {
  var after = copy @model
  refusals = change(edit after).map(refusal => "{refusal.status} {refusal.name}")
  if refusals.is_empty() {
    expect reply.status() == success
    @model = after
  } else {
    code = if reply.status() == 404 { "not_found" } else { reply.text_at("code") }
    expect refusals.has("{reply.status()} {code}")
  }
}

fn Driver.next_day(edit self) {
  move_clock(24h)
  @model.today += 1
}

fn Driver.set_table(edit self, rates: Rates) {
  table = """
    \{"expected_celsius": {rates.expected.celsius}, "bands": [
      \{"from_celsius": 5, "percent_per_day": {rates.cool}},
      \{"from_celsius": 15, "percent_per_day": {rates.warm}}]}
    """

  expect manager().put("/curing-table", table).status() == 200
  @model.rates = rates
}

fn Driver.set_temperature(edit self, day: Int, sky: Sky) {
  reply = put_temperature(manager(), "{date(day)}", sky.celsius)
  @expect_same(reply, 200, model => model.set_temperature(day, sky))
}

fn Driver.remove_temperature(edit self, day: Int) {
  reply = manager().delete("/temperatures/{date(day)}")
  @expect_same(reply, 204, model => model.remove_temperature(day))
}

fn Driver.make(edit self, made: Made, person: Person) {
  client = match person {
    :worker => @yard.worker
    :tester => @yard.tester
    :manager => manager()
  }

  reply = post_batch(client, "{date(made.day)}", made.grade.id, made.cement, pallet_sizes)
  @expect_same(reply, 201, model => model.make(made, person))
  if reply.status() != 201 { return }

  id = @model.last_batch_id
  expect reply.int_at("id") == id
  if made.sample is some(sample) {
    @crush(if id % 2 == 0 { small_pallet_of(id) } else { large_pallet_of(id) }, sample)
  }
}

fn Driver.remove(edit self, id: Int) {
  @expect_same(manager().delete("/batches/{id}"), 204, model => model.remove(id))
}

fn Driver.downgrade(edit self, id: Int, grade: Grade) {
  @expect_same(set_grade(manager(), id, grade.id), 200, model => model.downgrade(id, grade))
}

fn Driver.scrap(edit self, id: Int, is_miscounted: Bool) {
  in_stock = @model.find_batch(id).map(batch => @model.blocks_of(batch).in_stock) else 0
  count = if is_miscounted or in_stock == 0 { in_stock + 1 } else { in_stock }
  @expect_same(scrap_batch(manager(), id, count), 200, model => model.scrap(id, count))
}

fn Driver.break_blocks(edit self, pallet_id: Int, count: Int) {
  reply = post_breakage(manager(), pallet_id, count)
  @expect_same(reply, 200, model => model.break_blocks(pallet_id, count))
}

fn Driver.crush(edit self, pallet_id: Int, sample: Sample) {
  reply = crush(manager(), pallet_id, "{sample.mpa}")
  @expect_same(reply, 201, model => model.crush(pallet_id, sample))
}

fn Driver.void(edit self, id: Int) {
  @expect_same(void_result(manager(), id, "mistyped"), 200, model => model.void(id, "mistyped"))
}

fn Driver.correct_result(edit self, id: Int, sample: Sample, is_miscounted: Bool) {
  strengths: List<F64> = if is_miscounted { [sample.mpa, 9.0] } else { [sample.mpa] }
  reply = correct_result(manager(), id, strengths.map(mpa => "{mpa}").join(", "), "lab sheet")
  @expect_same(reply, 201, model => model.correct_result(id, strengths, "lab sheet"))
}

// With no grade, it asks for the batch's own.
fn Driver.line(self, pallet_id: Int, blocks: Int = 1, grade: Grade? = none) -> Sent {
  asked = grade else @model.batch_on(pallet_id)?.grade else Grade.standard
  Sent { pallet_id, grade_id: asked.id, blocks }
}

fn Driver.ship(edit self, site: Int, lines: [Sent]) {
  @expect_same(send_load(manager(), site, lines), 201, model => model.ship(site, lines))
}

fn Driver.ship_orders(edit self, site: Int, first: Order, second: Order?) {
  lines = [some(first), second].filter_map(each => {
    each.map(order => @line(order.pallet_id, order.blocks, order.grade))
  })

  @ship(site, lines)
}

// Ships a block from each pallet that's ready, with one from `one_more` in the middle of the load.
fn Driver.ship_all_ready(edit self, site: Int, one_more: Int?) {
  ready = @model.batches.filter(batch => @model.status(batch) == "ready").map(batch => batch.id)
  var lines = @model.pallets
    .filter(pallet => ready.has(pallet.batch_id) and pallet.blocks.in_stock > 0)
    .map(pallet => @line(pallet.id))

  if one_more is some(pallet_id) { lines.insert(lines.size / 2, @line(pallet_id)) }
  if not lines.is_empty() { @ship(site, lines) }
}

// Turns picks into lines, by what the site has now.
fn Driver.choose(self, site: Int, first: Pick, second: Pick?) -> List<Chosen> {
  var here = @model.at_sites.filter(block => block.site == site)
  if here.is_empty() { here.push(Block { site, pallet_id: 1, grade: :standard }) }
  [some(first), second].filter_map(each => {
    pick = try each
    block = here[pick.nth % here.size]
    alike = here.count(other => other == block)
    blocks = match pick.share {
      :one => 1
      :all => alike
      :too_many => alike + 1
    }

    named = Block { ..block, grade: pick.grade else block.grade }
    Chosen { block: named, blocks, broken: pick.broken % (blocks + 1) }
  })
}

fn Driver.take_back(edit self, site: Int, lines: [Chosen]) {
  bodies = lines.map(line => {
    Chosen { block, blocks, broken } = line
    Back { pallet_id: block.pallet_id, grade_id: block.grade.id, sound: blocks - broken, broken }
  })

  @expect_same(give_back(@yard.worker, site, bodies), 201, model => model.take_back(lines))
}

fn Driver.regrade(edit self, site: Int, grade: Grade, lines: [Chosen]) {
  bodies = lines.map(line => {
    Kept { pallet_id: line.block.pallet_id, grade_id: line.block.grade.id, blocks: line.blocks }
  })

  reply = regrade_at(manager(), site, grade.id, bodies)
  @expect_same(reply, 201, model => model.regrade(grade, lines))
}

fn Driver.correct_site(edit self, nth: Int, site: Int) {
  id = if @model.shipments.is_empty() { 1 } else { 1 + nth % @model.shipments.size }
  @expect_same(correct_shipment(manager(), id, site), 200, model => model.correct_site(id, site))
}
