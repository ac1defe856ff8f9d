// What the model's tests can do, and the few grades, days and amounts that they draw from.
import time { Date }

pub table Grade | id: Int | mpa: F64 {
  standard      | 1       | 7.3
  light         | 2       | 3.6
  heavy         | 3       | 10.4
}

pub table Sample | mpa: F64 {
  strong         | 10.4
  fair           | 7.3
  weak           | 3.6
  crumbled       | 0.0
}

pub table Sky | celsius: Int {
  frost       | 0
  cool        | 5
  warm        | 15
}

// Each is a curing table, with what a cool day and a warm one earn. A frosty one earns nothing.
pub table Rates | cool: Int | warm: Int | expected: Sky {
  usual         | 10        | 25        | :warm
  quick         | 50        | 100       | :cool
  wintry        | 5         | 20        | :frost
  too_hot       | 35        | 15        | :warm
}

pub fn Rates.percent(self, sky: Sky?) -> Int {
  if sky == :warm { @warm } else if sky == :cool { @cool } else { 0 }
}

// Days are counted from the start of February, so a scene begins on day 29.
pub fn date(day: Int) -> Date {
  Date.from_day_number(Date { year: 2027, month: 1, day: 31 }.day_number() + day)
}

pub type Cement = Int where 1 <= it <= 2
pub type MadeOn = Int where 22 <= it <= 27
pub type Day = Int where 23 <= it <= 30
pub type BatchId = Int where 1 <= it <= 8
pub type PalletId = Int where 1 <= it <= 16
pub type TestId = Int where 1 <= it <= 10
pub type Site = Int where 1 <= it <= 2
pub type Few = Int where 1 <= it <= 4

// Every batch has a large pallet, and then one that's small enough to run out.
pub const pallet_sizes = [100, 4]

pub fn large_pallet_of(batch_id: Int) -> Int { 2 * batch_id - 1 }
pub fn small_pallet_of(batch_id: Int) -> Int { 2 * batch_id }
pub fn batch_id_of(pallet_id: Int) -> Int { (pallet_id + 1) / 2 }

pub data Made { day: MadeOn, grade: Grade, cement: Cement, sample: Sample? }

// A run starts with batches that are old enough to have cured.
pub type MadeEarly = Made where it.day <= 24

pub type Person = worker | tester | manager

// A line of a shipment. With no grade, it asks for the batch's own.
pub data Order { pallet_id: PalletId, blocks: Few, grade: Grade? }

pub type Nth = Int where 0 <= it <= 15
pub type Share = one | all | too_many

// A line about the site's nth block and those like it. With a grade, it names that one instead.
pub data Pick { nth: Nth, share: Share, broken: Nth = 0, grade: Grade? = none }

pub type Action =
  | make(Made, by: Person)
  | remove(BatchId)
  | crush(PalletId, Sample)
  | void(TestId)
  | correct_result(TestId, Sample, is_miscounted: Bool)
  | ship(Site, Order, Order?)
  | ship_all_ready(Site, with_one_more: PalletId?)
  | break_blocks(PalletId, Few)
  | downgrade(BatchId, Grade)
  | take_back(Site, Pick, Pick?)
  | regrade(Site, Grade, Pick, Pick?)
  | scrap(BatchId, is_miscounted: Bool)
  | correct_site(shipment: Nth, Site)
  | temperature(Day, Sky?)
  | set_table(Rates)
  | next_day

pub type Actions = List<Action> where it.size <= 12
