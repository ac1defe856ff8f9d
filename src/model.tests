// Runs generated actions on the server and on a slow model, which shares none of its code. The
// model keeps the whole history in a list, and walks along it.
import json { Json }
import keys
import time { Date }
import server/scenarios { move_clock }
import ./yard { crush, manager, open_site, post_batch, send, set_grade, test_keys, with_yard }

with scenarios, Keys, keys.KeyChecks = test_keys()

table Grade | id: Int | mpa: F64 {
  standard  | 1       | 7.0
  light     | 2       | 3.5
  heavy     | 3       | 10.0
}

table Sample | mpa: F64 {
  strong     | 10.0
  fair       | 7.0
  weak       | 3.5
  crumbled   | 0.0
}

table Sky | celsius: Int {
  frost   | 0
  cool    | 5
  warm    | 15
}

// Each is a curing table, with what a cool day and a warm one earn. A frosty one earns nothing.
table Rates | cool: Int | warm: Int | expected: Sky {
  usual     | 10        | 25        | :warm
  quick     | 50        | 100       | :cool
  wintry    | 5         | 20        | :frost
  too_hot   | 35        | 15        | :warm
}

fn Rates.percent(self, sky: Sky?) -> Int {
  if sky == :warm { @warm } else if sky == :cool { @cool } else { 0 }
}

// Days are counted from the start of February, so a scene begins on day 29.
fn date(day: Int) -> Date {
  Date.from_day_number(Date { year: 2027, month: 1, day: 31 }.day_number() + day)
}

type Cement = Int where 1 <= it <= 2
type MadeOn = Int where 22 <= it <= 24
type Day = Int where 23 <= it <= 30
type Pick = Int where 0 <= it < 8

data Made { day: MadeOn, grade: Grade, cement: Cement, sample: Sample? }

type Action =
  | test_one(Pick, Sample)
  | void(Pick)
  | ship(Pick)
  | break_some(Pick)
  | regrade(Pick, Grade)
  | temperature(Day, Sky?)
  | set_table(Rates)
  | next_day

type Actions = List<Action> where it.size <= 12

data Lot { id: Int, made: Made, grade: Grade, in_stock: Int = 100, shipped: List<Grade> = [] }
data Result { batch_id: Int, mpa: F64, is_void: Bool = false }

data Model {
  lots: List<Lot> = [],
  results: List<Result> = [],
  skies: Map<Int, Sky> = Map(),
  rates: Rates = :usual,
  today: Int = 29,
}

// ## What the model says of a batch

// The related batches from `lot` outward, in one direction, starting with itself.
fn Model.walk(self, lot: Lot, is_forward: Bool, is_related: fn(Made) -> Bool) -> List<Lot> {
  var line = @lots.filter(other => is_related(other.made)).sorted_by(other => other.made.day)
  if not is_forward { line.reverse() }
  while line[0].id != lot.id { _ = line.remove(0) }
  line
}

fn Model.strengths(self, lot: Lot) -> List<F64> {
  @results.filter(each => each.batch_id == lot.id and not each.is_void).map(each => each.mpa)
}

fn Model.first_tested(self, line: [Lot]) -> Lot? {
  copy line.first_where(other => not @strengths(other).is_empty())
}

fn Model.has_passed(self, tested: Lot, lot: Lot, sold_as: Grade) -> Bool {
  grade = if tested.made.grade == lot.made.grade { sold_as } else { tested.made.grade }
  @strengths(tested).all(mpa => mpa >= grade.mpa)
}

// The four ways that a failure can come to `lot`.
fn Model.ways_out(self, lot: Lot) -> List<List<Lot>> {
  var lines = List<List<Lot>>()
  for is_forward in [false, true] {
    lines.push(@walk(lot, is_forward, other => other.grade == lot.made.grade))
    lines.push(@walk(lot, is_forward, other => other.cement == lot.made.cement))
  }

  lines
}

fn Model.held_by(self, lot: Lot, sold_as: Grade) -> List<Int> {
  nearest = @ways_out(lot).filter_map(line => @first_tested(line))
  @lots
    .filter(other => nearest.has(other) and not @has_passed(other, lot, sold_as))
    .sorted_by(other => other.made.day)
    .map(other => other.id)
}

fn Model.is_held(self, lot: Lot, sold_as: Grade) -> Bool { not @held_by(lot, sold_as).is_empty() }

fn Model.covered_by(self, lot: Lot) -> Int? {
  run = @walk(lot, true, other => other.grade == lot.made.grade and other.cement == lot.made.cement)
  tested = try @first_tested(run)
  if @has_passed(tested, lot, lot.grade) { tested.id } else { none }
}

fn Model.percent(self, lot: Lot, before: Int) -> Int {
  var percent = 0
  for day in lot.made.day + 1..before {
    percent += @rates.percent(if day < @today { @skies.get(day) } else { some(@rates.expected) })
  }

  min(percent, 100)
}

// No table here takes more than ten days from today.
fn Model.cured_on(self, lot: Lot) -> Int? {
  for day in lot.made.day..=@today + 10 {
    if @percent(lot, day) == 100 { return day }
  }

  none
}

fn Model.status(self, lot: Lot) -> Str {
  if @is_held(lot, lot.grade) { return "held" }
  if @percent(lot, @today) < 100 { return "curing" }
  if @covered_by(lot) is none { "awaiting_test" } else { "ready" }
}

// ## Acting on both

// Each batch has one pallet, with the same id.
fn Model.act(edit self, action: Action) {
  match action {
    :test_one(at, sample) => {
      expect crush(manager(), at + 1, "{sample.mpa}").status() == 201
      @results.push(Result { batch_id: at + 1, mpa: sample.mpa })
      @lots[at].in_stock -= 1
    }
    :void(at) => if at < @results.size {
      status = manager().post("/tests/{at + 1}/void", `{"reason":"mistyped"}`).status()
      expect status == if @results[at].is_void { 409 } else { 200 }
      @results[at].is_void = true
    }
    :ship(at) => {
      (status, grade) = (copy @status(@lots[at]), @lots[at].grade)
      reply = send(manager(), at + 1, 1, grade: grade.id)
      if status != "ready" {
        expect reply.text_at("code") == status
        return
      }

      expect reply.status() == 201
      @lots[at].in_stock -= 1
      @lots[at].shipped.push(grade)
    }
    :break_some(at) => {
      expect manager().post("/pallets/{at + 1}/breakages", `{"blocks":2}`).status() == 200
      @lots[at].in_stock -= 2
    }
    :regrade(at, grade) => {
      is_allowed = grade.mpa <= @lots[at].made.grade.mpa
      expect set_grade(manager(), at + 1, grade.id).status() == if is_allowed { 200 } else { 409 }
      if is_allowed { @lots[at].grade = grade }
    }
    :temperature(day, some(sky)) => {
      reply = manager().put("/temperatures/{date(day)}", "\{\"celsius\":{sky.celsius}}")
      expect reply.status() == if day <= @today { 200 } else { 400 }
      if day <= @today { @skies[day] = sky }
    }
    :temperature(day, none) => {
      status = if @skies.swap_remove(day) is none { 404 } else { 204 }
      expect manager().delete("/temperatures/{date(day)}").status() == status
    }
    :set_table(rates) => {
      table = """
        \{"expected_celsius": {rates.expected.celsius}, "bands": [
          \{"from_celsius": 5, "percent_per_day": {rates.cool}},
          \{"from_celsius": 15, "percent_per_day": {rates.warm}}]}
        """

      expect manager().put("/curing-table", table).status() == 200
      @rates = rates
    }
    :next_day => {
      move_clock(24h)
      @today += 1
    }
  }
}

// ## Comparing them

data ShownBatch is Json {
  id: Int,
  grade_id: Int,
  status: Text,
  cured_percent: F64,
  days_without_temperature: Int,
  cured_on: Date?,
  can_ship_on: Date?,
  covered_by_batch: Int?,
  held_by_batches: List<Int>,
}

fn Model.show(self, lot: Lot) -> ShownBatch {
  cured_on = @cured_on(lot)
  is_cleared = @covered_by(lot) is not none and not @is_held(lot, lot.grade)
  var missing = 0
  for day in lot.made.day + 1..@today {
    if not @skies.has(day) and @percent(lot, day) < 100 { missing += 1 }
  }

  ShownBatch {
    id: lot.id,
    grade_id: lot.grade.id,
    status: @status(lot),
    cured_percent: F64(@percent(lot, @today)),
    days_without_temperature: missing,
    cured_on: cured_on.map(day => date(day)),
    can_ship_on: if is_cleared { cured_on.map(day => date(day)) } else { none },
    covered_by_batch: @covered_by(lot),
    held_by_batches: @held_by(lot, lot.grade),
  }
}

fn Model.compare(self) {
  listed = json.decode<List<ShownBatch>>(manager().get("/batches").json_at("items"))
  expect listed.reversed() == @lots.map(lot => @show(lot))

  holds = manager().get("/holds")
  in_yard = @lots.filter(lot => @is_held(lot, lot.grade)).sum(lot => lot.in_stock)
  expect holds.int_at("in_yard") == in_yard
  expect holds.int_at("at_sites") == @lots.sum(lot => lot.shipped.count(as => @is_held(lot, as)))

  stock = manager().get("/stock")
  expect stock.int_at("blocks.made") == 100 * @lots.size
  expect stock.int_at("blocks.in_stock") == @lots.sum(lot => lot.in_stock)
  expect stock.int_at("blocks.shipped") == @lots.sum(lot => lot.shipped.size)
  expect stock.int_at("blocks.tested") == @results.size
}

fn run_both(history: [Made; 8], actions: [Action]) {
  with_yard(_ => {
    open_site("Quay")
    var model = Model {}
    for day in 23..=28 { model.act(:temperature(day, :warm)) }
    for at, made in history {
      _ = post_batch(manager(), "2027-02-{made.day}", made.grade.id, made.cement)
      model.lots.push(Lot { id: at + 1, made, grade: made.grade })
      if made.sample is some(sample) {
        model.act(:test_one(at, sample))

        // Ship whatever can go, so that later failures find blocks at the site.
        for earlier in 0..=at { model.act(:ship(earlier)) }
      }
    }

    model.compare()
    for action in actions {
      model.act(action)
      model.compare()
    }
  })
}

test "the server agrees with a plain model" (history: [Made; 8], actions: Actions) {
  set_time_limit(5m)
  run_both(history, actions)
}
