// Works out each list and report from the model, and compares it with the server's.
import json { Json }
import time { Date }
import ../yard { manager }
import ./actions { Grade, batch_id_of, date }
import ./model { Batch, Block, Blocks, Model, Pallet, Result, Shipment, total }

// Expects each of the server's lists and reports to be the model's.
pub fn expect_agreement(model: Model) {
  listed = json.decode<List<ShownBatch>>(manager().get("/batches").json_at("items"))
  expect listed.reversed() == model.batches.map(batch => model.show(batch))
  expect json.decode<List<Pallet>>(manager().get("/pallets").json_at("items")) == model.pallets
  expect json.decode<List<Result>>(manager().get("/tests").json_at("items")).reversed()
    == model.results
  expect json.decode<Stock>(manager().get("/stock").body) == model.stock()
  shipments = json.decode<List<Shipment>>(manager().get("/shipments").json_at("items"))
  expect shipments.reversed() == model.shipments
  for site in 1..=site_names.size {
    expect json.decode<SiteBlocks>(manager().get("/sites/{site}/blocks").body)
      == model.site_blocks(site)
  }

  holds = json.decode<Holds>(manager().get("/holds").body)
  doubts = json.decode<Doubts>(manager().get("/in-doubt").body)
  expect holds == model.holds(none)
  expect doubts == model.doubts()
  expect model.shipped_and_fit() + holds.at_sites + doubts.blocks == total(model.pallets).shipped
  for failed in model.batches.filter(batch => model.has_failed(batch)) {
    expect json.decode<Holds>(manager().get("/holds?failed_batch={failed.id}").body)
      == model.holds(failed)
  }
}

// ## A batch

data ShownBatch is Json {
  id: Int,
  grade_id: Int,
  status: Text,
  cured_percent: F64,
  days_without_temperature: Int,
  cured_on: Date?,
  can_ship_on: Date?,
  covered_by_batch: Int?,
  held_by_batches: List<Int>,
  blocks: Blocks,
}

fn Model.show(self, batch: Batch) -> ShownBatch {
  cured_on = @cured_on(batch)
  is_cleared = @covered_by(batch, batch.grade) is not none and not @is_held(batch, batch.grade)
  var missing = 0
  for day in batch.made.day + 1..@today {
    if not @skies.has(day) and @percent(batch, day) < 100 { missing += 1 }
  }

  ShownBatch {
    id: batch.id,
    grade_id: batch.grade.id,
    status: @status(batch),
    cured_percent: F64(@percent(batch, @today)),
    days_without_temperature: missing,
    cured_on: cured_on.map(day => date(day)),
    can_ship_on: if is_cleared { cured_on.map(day => date(day)) } else { none },
    covered_by_batch: @covered_by(batch, batch.grade),
    held_by_batches: @held_by(batch, batch.grade),
    blocks: @blocks_of(batch),
  }
}

// ## The report of holds

data Held is Json { batch_id: Int, grade_id: Int, blocks: Int, held_by_batches: List<Int> }
data HeldPallet is Json { id: Int, held: Held }
data HeldAtSite is Json { id: Int, name: Text, blocks: Int, held: List<Held> }

data Holds is Json {
  in_yard: Int,
  at_sites: Int,
  batch_ids: List<Int>,
  pallets: List<HeldPallet>,
  sites: List<HeldAtSite>,
}

const site_names: List<Text> = ["Quay", "Mill"]

fn Model.held(self, batch: Batch, sold_as: Grade, blocks: Int, failed: Batch?) -> Held? {
  if blocks == 0 or not @is_held(batch, sold_as) { return none }
  if failed is some(one) and not @is_in_reach(batch, sold_as, one) { return none }
  Held {
    batch_id: batch.id,
    grade_id: sold_as.id,
    blocks,
    held_by_batches: @held_by(batch, sold_as),
  }
}

fn Model.blocks_at(self, site: Int, batch: Batch, grade: Grade) -> Int {
  @at_sites.count(block => {
    block.site == site and batch_id_of(block.pallet_id) == batch.id and block.grade == grade
  })
}

fn Model.held_at(self, site: Int, failed: Batch?) -> List<Held> {
  @batches.flat_map(batch => {
    Grade.all.filter_map(grade => @held(batch, grade, @blocks_at(site, batch, grade), failed))
  })
}

// It may be narrowed to one failure.
fn Model.holds(self, failed: Batch?) -> Holds {
  pallets = @pallets.filter_map(pallet => {
    batch = try @find_batch(pallet.batch_id)
    HeldPallet {
      id: pallet.id,
      held: try @held(batch, batch.grade, pallet.blocks.in_stock, failed),
    }
  })

  var sites = List<HeldAtSite>()
  for at, name in site_names {
    held = @held_at(at + 1, failed)
    blocks = held.sum(each => each.blocks)
    if blocks > 0 { sites.push(HeldAtSite { id: at + 1, name, blocks, held }) }
  }

  all_held = pallets.map(pallet => pallet.held) + sites.flat_map(site => site.held)
  Holds {
    in_yard: pallets.sum(pallet => pallet.held.blocks),
    at_sites: sites.sum(site => site.blocks),
    batch_ids: @batches
      .map(batch => batch.id)
      .filter(id => all_held.any(held => held.batch_id == id)),
    pallets,
    sites,
  }
}

// ## The report of blocks in doubt

data InDoubt is Json { batch_id: Int, grade_id: Int, blocks: Int, reason: Text }
data DoubtsAtSite is Json { id: Int, name: Text, blocks: Int, lots: List<InDoubt> }
data Doubts is Json { blocks: Int, sites: List<DoubtsAtSite> }

fn Model.is_fit(self, batch: Batch, sold_as: Grade) -> Bool {
  @percent(batch, @today) == 100
    and @covered_by(batch, sold_as) is not none
    and not @is_held(batch, sold_as)
}

fn Model.in_doubt_at(self, site: Int) -> List<InDoubt> {
  @batches.flat_map(batch => {
    Grade.all.filter_map(grade => {
      blocks = @blocks_at(site, batch, grade)
      if blocks == 0 or @is_held(batch, grade) or @is_fit(batch, grade) { return none }
      reason = if @percent(batch, @today) < 100 { "curing" } else { "awaiting_test" }
      InDoubt { batch_id: batch.id, grade_id: grade.id, blocks, reason }
    })
  })
}

fn Model.doubts(self) -> Doubts {
  var sites = List<DoubtsAtSite>()
  for at, name in site_names {
    lots = @in_doubt_at(at + 1)
    blocks = lots.sum(each => each.blocks)
    if blocks > 0 { sites.push(DoubtsAtSite { id: at + 1, name, blocks, lots }) }
  }

  Doubts { blocks: sites.sum(site => site.blocks), sites }
}

fn Model.shipped_and_fit(self) -> Int {
  @at_sites.count(
    block => @batch_on(block.pallet_id) is some(batch) and @is_fit(batch, block.grade)
  )
}

// ## A site's blocks

data SiteLine is Json { pallet_id: Int, batch_id: Int, grade_id: Int, blocks: Int, status: Text }
data SiteBlocks is Json { blocks: Int, lines: List<SiteLine> }

fn Model.site_blocks(self, site: Int) -> SiteBlocks {
  lines = @pallets.flat_map(pallet => {
    Grade.all.filter_map(grade => {
      blocks = @at_sites.count(block => block == Block { site, pallet_id: pallet.id, grade })
      if blocks == 0 { return none }
      status = @status(Batch { ..try @batch_on(pallet.id), grade })
      SiteLine {
        pallet_id: pallet.id,
        batch_id: pallet.batch_id,
        grade_id: grade.id,
        blocks,
        status,
      }
    })
  })

  SiteBlocks { blocks: @at_sites.count(block => block.site == site), lines }
}

// ## The stock

data GradeStock is Json { grade_id: Int, ready: Int, curing: Int, awaiting_test: Int, held: Int }
data Stock is Json { blocks: Blocks, in_stock: List<GradeStock> }

fn Model.stock_of(self, grade: Grade, status: Str) -> Int {
  batches = @batches.filter(batch => batch.grade == grade and @status(batch) == status)
  batches.sum(batch => @blocks_of(batch).in_stock)
}

fn Model.stock(self) -> Stock {
  grades = Grade.all.filter(grade => {
    @batches.any(batch => batch.grade == grade and @blocks_of(batch).in_stock > 0)
  })

  in_stock = grades.map(grade => {
    GradeStock {
      grade_id: grade.id,
      ready: @stock_of(grade, "ready"),
      curing: @stock_of(grade, "curing"),
      awaiting_test: @stock_of(grade, "awaiting_test"),
      held: @stock_of(grade, "held"),
    }
  })

  Stock { blocks: total(@pallets), in_stock }
}
