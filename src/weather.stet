// The routes for what curing depends on: the yard's curing table, and each day's temperature.
import error
import json { Json }
import sql { Row }
import time { Date }
import server/db { Page, Tx }
import server/http
import server/verbs { Verbs }
import ./access { Manager, Worker }
import ./calendar
import ./curing { Band, Bands, Table, Temperatures }
import ./units { Celsius, Paging }

pub fn add_routes(edit router: http.Router<access.Bearer>) {
  router.query("GET /curing-table", show_table)
  router.change("PUT /curing-table", set_table)
  router.read("GET /temperatures", list_temperatures)
  router.change("PUT /temperatures/:day", set_temperature)
  router.change("DELETE /temperatures/:day", remove_temperature)
}

// There's none until the manager sets one.
pub fn find_table(edit tx: Tx) -> Table? {
  expected_celsius = try tx.one<Celsius>("select expected_celsius from {access.forecast()}")
  bands = tx.all<Band>("select * from {access.curing_bands()} order by from_celsius")
  Table { bands: Bands.of(bands) else panic("a table is saved with its bands"), expected_celsius }
}

fn show_table(_: Worker, edit tx: Tx) -> Table { error.found(find_table(edit tx)) }

fn set_table(manager: Manager, edit tx: Tx, table: Table) -> Table {
  bands = access.curing_bands_to_write(manager)
  tx.execute("delete from {bands}")
  _ = tx.insert_all(bands, table.bands)
  tx.execute("""
    insert into {access.forecast_to_write(manager)} (expected_celsius)
    values ({table.expected_celsius})
    on conflict (is_only_row) do update set expected_celsius = excluded.expected_celsius
    """)

  table
}

data Temperature is Json, Row { day: Date, celsius: Celsius }

pub fn temperatures_after(edit tx: Tx, day: Date) -> Temperatures {
  rows = tx.all<Temperature>("select * from {access.temperatures()} where day > {day}")
  Map.of(rows, row => (Int(row.day.day_number()), row.celsius))
}

fn list_temperatures(_: Worker, paging: Paging) -> Page<Temperature> {
  db.page<Temperature>(access.temperatures(), "day desc", paging.page())
}

data Reading is Json { celsius: Celsius }

// A day has one temperature, so sending another corrects it.
fn set_temperature(worker: Worker, edit tx: Tx, day: Date, reading: Reading) -> Temperature {
  calendar.check_has_begun(day)
  tx.execute("""
    insert into {access.temperatures_to_write(worker)} (day, celsius)
    values ({day}, {reading.celsius})
    on conflict (day) do update set celsius = excluded.celsius
    """)

  Temperature { day, celsius: reading.celsius }
}

fn remove_temperature(worker: Worker, edit tx: Tx, day: Date) {
  tx.must_change("delete from {access.temperatures_to_write(worker)} where day = {day}")
}
