// Runs generated actions on the server and on a slow model, which shares none of its code. The
// model keeps the whole history in a list, and walks along it.
import keys
import server/scenarios
import ./yard { crush, manager, open_site, post_batch, send, set_grade, test_keys, with_yard }

with scenarios, Keys, keys.KeyChecks = test_keys()

table Grade | id: Int | mpa: F64 {
  standard  | 1       | 7.0
  light     | 2       | 3.5
  heavy     | 3       | 10.0
}

table Sample | mpa: F64 {
  strong     | 10.0
  fair       | 7.0
  weak       | 3.5
  crumbled   | 0.0
}

table Sky | celsius: Int | percent: Int {
  frost   | 0            | 0
  cool    | 5            | 10
  warm    | 15           | 25
}

type Cement = Int where 1 <= it <= 2
type MadeOn = Int where 22 <= it <= 24  // in February, and today is March 1
type Day = Int where 23 <= it <= 28
type Pick = Int where 0 <= it < 8

data Made { day: MadeOn, grade: Grade, cement: Cement, sample: Sample? }

type Action =
  | test_one(Pick, Sample)
  | void(Pick)
  | ship(Pick)
  | break_some(Pick)
  | regrade(Pick, Grade)
  | temperature(Day, Sky?)

type Actions = List<Action> where it.size <= 12

data Lot { id: Int, made: Made, grade: Grade, in_stock: Int = 100, shipped: List<Grade> = [] }
data Result { batch_id: Int, mpa: F64, is_void: Bool = false }
data Model { lots: List<Lot> = [], results: List<Result> = [], percents: Map<Int, Int> = Map() }

// The related batches from `lot` outward, in one direction, starting with itself.
fn Model.walk(self, lot: Lot, is_forward: Bool, is_related: fn(Made) -> Bool) -> List<Lot> {
  var line = @lots.filter(other => is_related(other.made)).sorted_by(other => other.made.day)
  if not is_forward { line.reverse() }
  while line[0].id != lot.id { _ = line.remove(0) }
  line
}

// Whether the first of these to have been tested passed.
fn Model.first_result(self, line: [Lot], lot: Lot, sold_as: Grade) -> Bool? {
  for other in line {
    results = @results.filter(each => each.batch_id == other.id and not each.is_void)
    grade = if other.made.grade == lot.made.grade { sold_as } else { other.made.grade }
    if not results.is_empty() { return results.all(each => each.mpa >= grade.mpa) }
  }

  none
}

fn Model.is_held(self, lot: Lot, sold_as: Grade) -> Bool {
  [false, true].any(is_forward => {
    same_grade = @walk(lot, is_forward, other => other.grade == lot.made.grade)
    same_cement = @walk(lot, is_forward, other => other.cement == lot.made.cement)
    @first_result(same_grade, lot, sold_as) == false
      or @first_result(same_cement, lot, sold_as) == false
  })
}

fn Model.status(self, lot: Lot) -> Str {
  if @is_held(lot, lot.grade) { return "held" }

  var percent = 0
  for day in lot.made.day + 1..=28 { percent += @percents.get(day) else 0 }
  if percent < 100 { return "curing" }

  run = @walk(lot, true, other => other.grade == lot.made.grade and other.cement == lot.made.cement)
  if @first_result(run, lot, lot.grade) == true { "ready" } else { "awaiting_test" }
}

// Each batch has one pallet, with the same id.
fn Model.act(edit self, action: Action) {
  match action {
    :test_one(at, sample) => {
      expect crush(manager(), at + 1, "{sample.mpa}").status() == 201
      @results.push(Result { batch_id: at + 1, mpa: sample.mpa })
      @lots[at].in_stock -= 1
    }
    :void(at) => if at < @results.size {
      status = manager().post("/tests/{at + 1}/void", `{"reason":"mistyped"}`).status()
      expect status == if @results[at].is_void { 409 } else { 200 }
      @results[at].is_void = true
    }
    :ship(at) => {
      (status, grade) = (copy @status(@lots[at]), @lots[at].grade)
      reply = send(manager(), at + 1, 1, grade: grade.id)
      if status != "ready" {
        expect reply.text_at("code") == status
        return
      }

      expect reply.status() == 201
      @lots[at].in_stock -= 1
      @lots[at].shipped.push(grade)
    }
    :break_some(at) => {
      expect manager().post("/pallets/{at + 1}/breakages", `{"blocks":2}`).status() == 200
      @lots[at].in_stock -= 2
    }
    :regrade(at, grade) => {
      is_allowed = grade.mpa <= @lots[at].made.grade.mpa
      expect set_grade(manager(), at + 1, grade.id).status() == if is_allowed { 200 } else { 409 }
      if is_allowed { @lots[at].grade = grade }
    }
    :temperature(day, sky) => {
      path = "/temperatures/2027-02-{day}"
      _ = match sky {
        some(seen) => manager().put(path, "\{\"celsius\":{seen.celsius}}")
        none => manager().delete(path)
      }

      @percents[day] = sky?.percent else 0
    }
  }
}

fn Model.compare(self) {
  expect yard.statuses() == @lots.map(lot => @status(lot)).join(" ")

  holds = manager().get("/holds")
  in_yard = @lots.filter(lot => @is_held(lot, lot.grade)).sum(lot => lot.in_stock)
  expect holds.int_at("in_yard") == in_yard
  expect holds.int_at("at_sites") == @lots.sum(lot => lot.shipped.count(as => @is_held(lot, as)))

  stock = manager().get("/stock")
  expect stock.int_at("blocks.made") == 100 * @lots.size
  expect stock.int_at("blocks.in_stock") == @lots.sum(lot => lot.in_stock)
  expect stock.int_at("blocks.shipped") == @lots.sum(lot => lot.shipped.size)
  expect stock.int_at("blocks.tested") == @results.size
}

fn run_both(history: [Made; 8], actions: [Action]) {
  with_yard(_ => {
    open_site("Quay")
    var model = Model {}
    for day in 23..=28 { model.act(:temperature(day, :warm)) }
    for at, made in history {
      _ = post_batch(manager(), "2027-02-{made.day}", made.grade.id, made.cement)
      model.lots.push(Lot { id: at + 1, made, grade: made.grade })
      if made.sample is some(sample) {
        model.act(:test_one(at, sample))

        // Ship whatever can go, so that later failures find blocks at the site.
        for earlier in 0..=at { model.act(:ship(earlier)) }
      }
    }

    model.compare()
    for action in actions {
      model.act(action)
      model.compare()
    }
  })
}

test "the server agrees with a plain model" (history: [Made; 8], actions: Actions) {
  set_time_limit(5m)
  run_both(history, actions)
}
