// A slow model of the yard, which shares none of the server's code. It keeps the whole history in
// lists, and walks along them.
import json { Json }
import ../requests { Sent }
import ./actions {
  Grade, Made, Person, Rates, Sample, Sky, batch_id_of, large_pallet_of, pallet_sizes,
}

pub data Batch { id: Int, made: Made, grade: Grade, has_shipped: Bool = false }

pub data Blocks is Json {
  made: Int,
  in_stock: Int,
  shipped: Int = 0,
  tested: Int = 0,
  broken: Int = 0,
}

pub data Pallet is Json { id: Int, batch_id: Int, blocks: Blocks }
pub data Block { site: Int, pallet_id: Int, grade: Grade }
pub data SiteCorrection is Json { from_site_id: Int, to_site_id: Int }

pub data Shipment is Json {
  id: Int,
  site_id: Int,
  lines: List<Sent>,
  corrections: List<SiteCorrection> = [],
}

pub data Result is Json {
  batch_id: Int,
  pallet_id: Int,
  strengths_mpa: List<F64>,
  void_reason: Text? = none,
  corrects: Int? = none,
}

pub data Model {
  batches: List<Batch> = [],
  last_batch_id: Int = 0,
  pallets: List<Pallet> = [],
  at_sites: List<Block> = [],  // one for each block
  shipments: List<Shipment> = [],
  results: List<Result> = [],
  skies: Map<Int, Sky> = Map(),
  rates: Rates = :usual,
  today: Int = 29,
}

// ## What the model says of a batch

pub fn Model.find_batch(self, id: Int) -> Batch? {
  copy @batches.first_where(batch => batch.id == id)
}

pub fn Model.batch_on(self, pallet_id: Int) -> Batch? { @find_batch(batch_id_of(pallet_id)) }

pub fn Model.blocks_of(self, batch: Batch) -> Blocks {
  total(@pallets.filter(pallet => pallet.batch_id == batch.id))
}

pub fn total(pallets: [Pallet]) -> Blocks {
  Blocks {
    made: pallets.sum(pallet => pallet.blocks.made),
    in_stock: pallets.sum(pallet => pallet.blocks.in_stock),
    shipped: pallets.sum(pallet => pallet.blocks.shipped),
    tested: pallets.sum(pallet => pallet.blocks.tested),
    broken: pallets.sum(pallet => pallet.blocks.broken),
  }
}

// The related batches from `batch` outward, in one direction, starting with itself.
fn Model.walk(self, batch: Batch, is_forward: Bool, is_related: fn(Made) -> Bool) -> List<Batch> {
  var line = @batches.filter(other => is_related(other.made)).sorted_by(other => other.made.day)
  if not is_forward { line.reverse() }
  while line[0].id != batch.id { _ = line.remove(0) }
  line
}

fn Model.strengths(self, batch: Batch) -> List<F64> {
  @results
    .filter(each => each.batch_id == batch.id and each.void_reason is none)
    .flat_map(each => each.strengths_mpa)
}

fn Model.first_tested(self, line: [Batch]) -> Batch? {
  copy line.first_where(other => not @strengths(other).is_empty())
}

fn Model.has_passed(self, tested: Batch, batch: Batch, sold_as: Grade) -> Bool {
  grade = if tested.made.grade == batch.made.grade { sold_as } else { tested.made.grade }
  @strengths(tested).all(mpa => mpa >= grade.mpa)
}

// The four ways that a failure can come to `batch`.
fn Model.ways_out(self, batch: Batch) -> List<List<Batch>> {
  var lines = List<List<Batch>>()
  for is_forward in [false, true] {
    lines.push(@walk(batch, is_forward, other => other.grade == batch.made.grade))
    lines.push(@walk(batch, is_forward, other => other.cement == batch.made.cement))
  }

  lines
}

pub fn Model.held_by(self, batch: Batch, sold_as: Grade) -> List<Int> {
  nearest = @ways_out(batch).filter_map(line => @first_tested(line))
  @batches
    .filter(other => nearest.has(other) and not @has_passed(other, batch, sold_as))
    .sorted_by(other => other.made.day)
    .map(other => other.id)
}

pub fn Model.is_held(self, batch: Batch, sold_as: Grade) -> Bool {
  not @held_by(batch, sold_as).is_empty()
}

pub fn Model.has_failed(self, batch: Batch) -> Bool {
  not @has_passed(batch, batch, batch.made.grade)
}

// Whether `failed` is met before any pass, on some way out from `batch`.
pub fn Model.is_in_reach(self, batch: Batch, sold_as: Grade, failed: Batch) -> Bool {
  @ways_out(batch).any(line => {
    tested = line.filter(other => not @strengths(other).is_empty())
    first_pass = tested.find_where(other => @has_passed(other, batch, sold_as)) else tested.size
    tested[..first_pass].has(failed)
  })
}

pub fn Model.covered_by(self, batch: Batch, sold_as: Grade) -> Int? {
  run = @walk(
    batch,
    true,
    other => other.grade == batch.made.grade and other.cement == batch.made.cement,
  )
  tested = try @first_tested(run)
  if @has_passed(tested, batch, sold_as) { tested.id } else { none }
}

pub fn Model.percent(self, batch: Batch, before: Int) -> Int {
  var percent = 0
  for day in batch.made.day + 1..before {
    percent += @rates.percent(if day < @today { @skies.get(day) } else { some(@rates.expected) })
  }

  min(percent, 100)
}

// No table here takes more than ten days from today.
pub fn Model.cured_on(self, batch: Batch) -> Int? {
  for day in batch.made.day..=@today + 10 {
    if @percent(batch, day) == 100 { return day }
  }

  none
}

pub fn Model.status(self, batch: Batch) -> Str {
  if @is_held(batch, batch.grade) { return "held" }
  if @percent(batch, @today) < 100 { return "curing" }
  if @covered_by(batch, batch.grade) is none { "awaiting_test" } else { "ready" }
}

// ## What each request does to the model
//
// Each returns the refusals that the server may give, and is done if there are none. One that's
// refused may be left half done, so it's tried on a copy.

// A refusal's name is its reply's code, except that a 404 has none.
pub table Refusal   | status: Int {
  bad_day           | 400
  too_old           | 403
  not_found         | 404
  in_use            | 409
  too_few_blocks    | 409
  wrong_grade       | 409
  held              | 409
  curing            | 409
  awaiting_test     | 409
  void              | 409
  corrected         | 409
  wrong_count       | 409
  not_held          | 409
  not_a_lower_grade | 409
  not_at_site       | 409
  same_grade        | 409
  same_site         | 409
}

pub fn Model.set_temperature(edit self, day: Int, sky: Sky) -> List<Refusal> {
  if day > @today { return [:bad_day] }
  @skies[day] = sky
  []
}

pub fn Model.remove_temperature(edit self, day: Int) -> List<Refusal> {
  if @skies.swap_remove(day) is none { [:not_found] } else { [] }
}

pub fn Model.make(edit self, made: Made, person: Person) -> List<Refusal> {
  is_recent = [@today, @today - 1, @today - 2, @today - 3].has(made.day)
  if person != :manager and not is_recent { return [:too_old] }

  @last_batch_id += 1
  id = @last_batch_id
  @batches.push(Batch { id, made, grade: made.grade })
  for i, size in pallet_sizes {
    blocks = Blocks { made: size, in_stock: size }
    @pallets.push(Pallet { id: large_pallet_of(id) + i, batch_id: id, blocks })
  }

  []
}

pub fn Model.remove(edit self, id: Int) -> List<Refusal> {
  batch = @find_batch(id) else return [:not_found]
  if @blocks_of(batch).in_stock != @blocks_of(batch).made or batch.has_shipped { return [:in_use] }

  is_last = @batches.last_where(other => other.made.day == batch.made.day)?.id == id
  if @is_held(batch, batch.made.grade) and not is_last { return [:held] }

  @batches.retain(other => other.id != id)
  @pallets.retain(pallet => pallet.batch_id != id)
  []
}

pub fn Model.downgrade(edit self, id: Int, grade: Grade) -> List<Refusal> {
  edit batch = @batches.first_where(batch => batch.id == id) else return [:not_found]
  if grade.mpa > batch.made.grade.mpa { return [:not_a_lower_grade] }
  batch.grade = grade
  []
}

pub fn Model.scrap(edit self, id: Int, count: Int) -> List<Refusal> {
  batch = @find_batch(id) else return [:not_found]
  var refusals = List<Refusal>()
  if @status(batch) != "held" { refusals.push(:not_held) }
  if count != @blocks_of(batch).in_stock { refusals.push(:wrong_count) }

  for edit pallet in @pallets {
    if pallet.batch_id == id {
      pallet.blocks.broken += replace(edit pallet.blocks.in_stock, 0)
    }
  }

  refusals
}

// Takes blocks out of stock, and counts them by `count`.
fn Model.take_blocks(
  edit self,
  pallet_id: Int,
  blocks: Int,
  count: fn(edit Blocks),
) -> List<Refusal> {
  edit pallet = @pallets.first_where(pallet => pallet.id == pallet_id) else return [:not_found]
  if blocks > pallet.blocks.in_stock { return [:too_few_blocks] }
  pallet.blocks.in_stock -= blocks
  count(edit pallet.blocks)
  []
}

pub fn Model.break_blocks(edit self, pallet_id: Int, count: Int) -> List<Refusal> {
  @take_blocks(pallet_id, count, blocks => blocks.broken += count)
}

pub fn Model.crush(edit self, pallet_id: Int, sample: Sample) -> List<Refusal> {
  @results.push(Result { batch_id: batch_id_of(pallet_id), pallet_id, strengths_mpa: [sample.mpa] })
  @take_blocks(pallet_id, 1, blocks => blocks.tested += 1)
}

pub fn Model.void(edit self, id: Int, reason: Str) -> List<Refusal> {
  edit result = @results.get(id - 1) else return [:not_found]
  if result.void_reason is not none { return [:void] }
  result.void_reason = reason
  []
}

// It leaves the pallets alone, whatever they have left.
pub fn Model.correct_result(
  edit self,
  id: Int,
  strengths_mpa: [F64],
  reason: Str,
) -> List<Refusal> {
  wrong = copy @results.get(id - 1) else return [:not_found]
  if @results.any(other => other.corrects == id) { return [:corrected] }
  if strengths_mpa.size != wrong.strengths_mpa.size { return [:wrong_count] }

  if wrong.void_reason is none { @results[id - 1].void_reason = reason }
  @results.push(Result { ..wrong, strengths_mpa, void_reason: none, corrects: id })
  []
}

pub fn Model.ship(edit self, site: Int, lines: [Sent]) -> List<Refusal> {
  for line in lines {
    refusals = @take_blocks(line.pallet_id, line.blocks, blocks => blocks.shipped += line.blocks)
    if not refusals.is_empty() { return refusals }
  }

  for line in lines {
    batch = @batch_on(line.pallet_id) else panic("its blocks were taken")
    if line.grade_id != batch.grade.id { return [:wrong_grade] }
    if @status(batch) != "ready" {
      return [Refusal.from_name(@status(batch)) else panic("any other status is a refusal")]
    }

    @at_sites.grow_by(line.blocks, Block { site, pallet_id: line.pallet_id, grade: batch.grade })
    for edit each in @batches { each.has_shipped = each.has_shipped or each.id == batch.id }
  }

  @shipments.push(Shipment { id: @shipments.size + 1, site_id: site, lines })
  []
}

// A line that names `blocks` like `block`. In a return, `broken` of those are broken.
pub data Chosen { block: Block, blocks: Int, broken: Int = 0 }

// Takes the blocks off their site one at a time.
fn Model.take_off_site(edit self, lines: [Chosen]) -> List<Refusal> {
  var refusals = List<Refusal>()
  for line in lines {
    if @batch_on(line.block.pallet_id) is none { refusals.push(:not_found) }
    for _ in 0..line.blocks {
      match @at_sites.find(line.block) {
        some(at) => _ = @at_sites.remove(at)
        none => refusals.push(:not_at_site)
      }
    }
  }

  refusals
}

pub fn Model.take_back(edit self, lines: [Chosen]) -> List<Refusal> {
  refusals = @take_off_site(lines)
  if not refusals.is_empty() { return refusals }

  for line in lines {
    edit pallet =
      @pallets.first_where(pallet => pallet.id == line.block.pallet_id) else panic("it shipped")
    pallet.blocks.shipped -= line.blocks
    pallet.blocks.in_stock += line.blocks - line.broken
    pallet.blocks.broken += line.broken
  }

  []
}

pub fn Model.regrade(edit self, grade: Grade, lines: [Chosen]) -> List<Refusal> {
  var refusals = @take_off_site(lines)
  for line in lines {
    if line.block.grade == grade { refusals.push(:same_grade) }
    if @batch_on(line.block.pallet_id) is some(batch) and grade.mpa > batch.made.grade.mpa {
      refusals.push(:not_a_lower_grade)
    }

    @at_sites.grow_by(line.blocks, Block { ..line.block, grade })
  }

  refusals
}

pub fn Model.correct_site(edit self, id: Int, site: Int) -> List<Refusal> {
  before = copy @shipments.get(id - 1) else return [:not_found]
  if site == before.site_id { return [:same_site] }

  lines = before.lines.map(line => {
    grade = Grade.all[line.grade_id - 1]
    block = Block { site: before.site_id, pallet_id: line.pallet_id, grade }
    Chosen { block, blocks: line.blocks }
  })

  refusals = @take_off_site(lines)
  for line in lines { @at_sites.grow_by(line.blocks, Block { ..line.block, site }) }
  @shipments[id - 1].site_id = site
  @shipments[id - 1].corrections.push(SiteCorrection {
    from_site_id: before.site_id,
    to_site_id: site,
  })

  refusals
}
