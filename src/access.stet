// Who is calling, and which tables they may write. Everyone who's signed in works at the one yard,
// and may read its records. To write a table, a handler has to show a caller whose role allows it.

import error
import json { Json }
import keys
import sql { Row }
import server/auth
import server/db { Tx }
import server/http { SignedIn }
import server/row_ids
import server/tables
import server/verbs

// ## Callers

// In order of rank, since the library knows a role by its number. Each may do what those before it
// may.
pub type Role = worker | tester | manager
pub Role is Json
pub Role is Row

// The first migration adds this account, which is a manager.
pub const admin_id = 1

// The admin's token is a setting. Every other is stored, as its hash.
pub type Bearer = admin | stored(account_id: Int, token_hash: [u8; 32])

fn Bearer.account_id(self) -> Int {
  match self {
    :admin => admin_id
    :stored(id, _) => id
  }
}

data TokenOwner is Row { id: Int, role: Role }

pub fn sign_in(request: http.SignInRequest, admin_token: keys.Key) -> auth.SignIn<Bearer> {
  proof = auth.verify_key("ADMIN_TOKEN", request.bearer(), admin_token) catch e {
    return auth.key_unavailable(e)
  }

  if proof is not none {
    return auth.by_proof_lookup_with_id(
      proof,
      _ => :found(Bearer.admin, Int(Role.manager)),
      bearer => "{bearer.account_id()}",
    )
  }

  auth.by_hash_with_id(request.bearer(), find_bearer, bearer => "{bearer.account_id()}")
}

fn find_bearer(take hash: [u8; 32]) -> auth.LookupResult<Bearer> {
  owner = Accounts.whole().find_by_token<TokenOwner>("token_hash", hash) else return :unknown
  if owner.id == admin_id { return :unknown }  // An older build may have stored one.
  :found(Bearer.stored(owner.id, hash), Int(owner.role))
}

// Each of these is someone whose token still works, as the request's own transaction sees it.
pub check Worker { pub readonly account_id: Int, pub readonly role: Role }
pub check Tester { pub readonly worker: Worker }
pub check Manager { pub readonly worker: Worker }

pub Worker is verbs.Caller<Bearer> {
  checks = ["token"]
  fn admit(take by: SignedIn<Bearer>, _given: (), edit tx: Tx) -> Worker { confirm(edit tx, by) }
}

pub Tester is verbs.Caller<Bearer> {
  checks = ["token"]
  role = Int(Role.tester)
  fn admit(take by: SignedIn<Bearer>, _given: (), edit tx: Tx) -> Tester {
    Tester { worker: confirm(edit tx, by) }
  }
}

pub Manager is verbs.Caller<Bearer> {
  checks = ["token"]
  role = Int(Role.manager)
  fn admit(take by: SignedIn<Bearer>, _given: (), edit tx: Tx) -> Manager {
    Manager { worker: confirm(edit tx, by) }
  }
}

// `sign_in` runs before the transaction, so the token may have been replaced since.
fn confirm(edit tx: Tx, by: SignedIn<Bearer>) -> Worker {
  if by.id is :stored(id, hash) {
    _ = tx.one<Int>("select id from {Accounts.rows()} where id = {id} and token_hash = {hash}")
      else fail error.new(401, "that token has been replaced", code: "token_replaced")
  }

  Worker { account_id: by.id.account_id(), role: Role.all[by.role] }
}

// ## Tables

// What a role gets of a table that it may write.
pub type Writable<T: sql.Named> = sql.Writable<T, sql.Everyone>

pub type Accounts {}
Accounts is tables.Shared { name = "account" }

pub fn accounts_to_write(_: Manager) -> Writable<Accounts> { Accounts.rows() }

pub type Grades {}
Grades is tables.Shared { name = "grade" }

// This allows an `Id<Grades>`. A change that replies with a row's text needs one, so that the reply
// isn't repeated after the row has been deleted.
pub Grades is row_ids.Table {
  Key = Int
  fn column() -> row_ids.Column { Grades.whole().ids_in("id") }
}

pub fn grades() -> sql.Rows<Grades> { Grades.rows().read_only() }
pub fn grades_to_write(_: Manager) -> Writable<Grades> { Grades.rows() }

pub type CuringBands {}
CuringBands is tables.Shared { name = "curing_band" }

pub fn curing_bands() -> sql.Rows<CuringBands> { CuringBands.rows().read_only() }
pub fn curing_bands_to_write(_: Manager) -> Writable<CuringBands> { CuringBands.rows() }

pub type Forecast {}
Forecast is tables.Shared { name = "forecast" }

pub fn forecast() -> sql.Rows<Forecast> { Forecast.rows().read_only() }
pub fn forecast_to_write(_: Manager) -> Writable<Forecast> { Forecast.rows() }

pub type Temperatures {}
Temperatures is tables.Shared { name = "temperature" }

pub fn temperatures() -> sql.Rows<Temperatures> { Temperatures.rows().read_only() }
pub fn temperatures_to_write(_: Worker) -> Writable<Temperatures> { Temperatures.rows() }

pub type CementDeliveries {}
CementDeliveries is tables.Shared { name = "cement_delivery" }

pub CementDeliveries is row_ids.Table {
  Key = Int
  fn column() -> row_ids.Column { CementDeliveries.whole().ids_in("id") }
}

pub fn cement_deliveries() -> sql.Rows<CementDeliveries> { CementDeliveries.rows().read_only() }

pub fn cement_deliveries_to_write(_: Worker) -> Writable<CementDeliveries> {
  CementDeliveries.rows()
}

pub type Batches {}

Batches is tables.Shared {
  name = "batch"
  fixed = ["made_on", "made_grade_id", "cement_delivery_id"]
}

pub fn batches() -> sql.Rows<Batches> { Batches.rows().read_only() }
pub fn batches_to_write(_: Worker) -> Writable<Batches> { Batches.rows() }
pub fn batches_to_correct(_: Manager) -> Writable<Batches> { Batches.rows() }

pub type Pallets {}

Pallets is tables.Shared {
  name = "pallet"
  fixed = ["batch_id", "made"]
}

pub Pallets is row_ids.Table {
  Key = Int
  fn column() -> row_ids.Column { Pallets.whole().ids_in("id") }
}

pub fn pallets() -> sql.Rows<Pallets> { Pallets.rows().read_only() }
pub fn pallets_to_write(_: Worker) -> Writable<Pallets> { Pallets.rows() }

pub type PalletMoves {}
PalletMoves is tables.Shared { name = "pallet_move" }

pub fn pallet_moves() -> sql.Rows<PalletMoves> { PalletMoves.rows().read_only() }
pub fn pallet_moves_to_write(_: Worker) -> Writable<PalletMoves> { PalletMoves.rows() }

pub type StrengthTests {}

StrengthTests is tables.Shared {
  name = "strength_test"
  fixed = ["pallet_id", "strengths_mpa", "weakest_mpa", "corrects"]
}

pub StrengthTests is row_ids.Table {
  Key = Int
  fn column() -> row_ids.Column { StrengthTests.whole().ids_in("id") }
}

pub fn strength_tests() -> sql.Rows<StrengthTests> { StrengthTests.rows().read_only() }
pub fn strength_tests_to_write(_: Tester) -> Writable<StrengthTests> { StrengthTests.rows() }
pub fn strength_tests_to_correct(_: Manager) -> Writable<StrengthTests> { StrengthTests.rows() }

pub type Sites {}
Sites is tables.Shared { name = "site" }

pub Sites is row_ids.Table {
  Key = Int
  fn column() -> row_ids.Column { Sites.whole().ids_in("id") }
}

pub fn sites() -> sql.Rows<Sites> { Sites.rows().read_only() }
pub fn sites_to_write(_: Worker) -> Writable<Sites> { Sites.rows() }

pub type Shipments {}

Shipments is tables.Shared {
  name = "shipment"
  fixed = ["shipped_at"]
}

pub fn shipments() -> sql.Rows<Shipments> { Shipments.rows().read_only() }
pub fn shipments_to_write(_: Worker) -> Writable<Shipments> { Shipments.rows() }
pub fn shipments_to_correct(_: Manager) -> Writable<Shipments> { Shipments.rows() }

pub type ShipmentLines {}
ShipmentLines is tables.Shared { name = "shipment_line" }

pub fn shipment_lines() -> sql.Rows<ShipmentLines> { ShipmentLines.rows().read_only() }
pub fn shipment_lines_to_write(_: Worker) -> Writable<ShipmentLines> { ShipmentLines.rows() }

pub type SiteCorrections {}
SiteCorrections is tables.Shared { name = "correction" }

pub fn site_corrections() -> sql.Rows<SiteCorrections> { SiteCorrections.rows().read_only() }
pub fn site_corrections_to_write(_: Manager) -> Writable<SiteCorrections> { SiteCorrections.rows() }

pub type Returns {}
Returns is tables.Shared { name = "site_return" }

pub Returns is row_ids.Table {
  Key = Int
  fn column() -> row_ids.Column { Returns.whole().ids_in("id") }
}

pub fn returns() -> sql.Rows<Returns> { Returns.rows().read_only() }
pub fn returns_to_write(_: Worker) -> Writable<Returns> { Returns.rows() }

pub type ReturnLines {}
ReturnLines is tables.Shared { name = "return_line" }

pub fn return_lines() -> sql.Rows<ReturnLines> { ReturnLines.rows().read_only() }
pub fn return_lines_to_write(_: Worker) -> Writable<ReturnLines> { ReturnLines.rows() }

pub type Regrades {}
Regrades is tables.Shared { name = "regrade" }

pub Regrades is row_ids.Table {
  Key = Int
  fn column() -> row_ids.Column { Regrades.whole().ids_in("id") }
}

pub fn regrades() -> sql.Rows<Regrades> { Regrades.rows().read_only() }
pub fn regrades_to_write(_: Manager) -> Writable<Regrades> { Regrades.rows() }

pub type RegradeLines {}
RegradeLines is tables.Shared { name = "regrade_line" }

pub fn regrade_lines() -> sql.Rows<RegradeLines> { RegradeLines.rows().read_only() }
pub fn regrade_lines_to_write(_: Manager) -> Writable<RegradeLines> { RegradeLines.rows() }
