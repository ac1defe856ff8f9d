// A helper for each request that writes. Each returns the reply, for the scene to judge.
import json { Json }
import server/scenarios { Reply, TestClient }
import ./yard { standard }

// ## Grades, weather and cement

pub fn post_grade(client: TestClient, name: Str, min_mpa: Str) -> Reply {
  client.post("/grades", "\{\"name\":{json.quote(name)},\"min_mpa\":{min_mpa}}")
}

pub fn put_temperature(client: TestClient, day: Str, celsius: Int) -> Reply {
  client.put("/temperatures/{day}", json.object().put("celsius", celsius).finish())
}

pub fn post_delivery(
  client: TestClient,
  docket: Str,
  supplier: Str = "Acme",
  delivered_on: Str = "2027-02-09",
) -> Reply {
  body = json.object()
    .put("supplier", supplier)
    .put("docket", docket)
    .put("kilograms", 28_000)
    .put("delivered_on", delivered_on)

  client.post("/cement-deliveries", body.finish())
}

// ## Batches and pallets

data NewPallet is Json { blocks: Int, location: Text }

pub fn post_batch(
  client: TestClient,
  made_on: Str,
  grade: Int = standard,
  cement: Int = 1,
  pallets: [Int] = [100],
) -> Reply {
  body = json.object()
    .put("made_on", made_on)
    .put("grade_id", grade)
    .put("cement_delivery_id", cement)
    .put("pallets", pallets.map(blocks => NewPallet { blocks, location: "bay 1" }))

  client.post("/batches", body.finish())
}

pub fn set_grade(client: TestClient, batch_id: Int, grade: Int) -> Reply {
  client.put("/batches/{batch_id}/grade", json.object().put("grade_id", grade).finish())
}

pub fn scrap_batch(client: TestClient, batch_id: Int, blocks: Int) -> Reply {
  client.post("/batches/{batch_id}/scrap", json.object().put("blocks", blocks).finish())
}

pub fn post_move(client: TestClient, pallet_id: Int, to: Str) -> Reply {
  client.post("/pallets/{pallet_id}/moves", json.object().put("to", to).finish())
}

pub fn post_breakage(client: TestClient, pallet_id: Int, blocks: Int) -> Reply {
  client.post("/pallets/{pallet_id}/breakages", json.object().put("blocks", blocks).finish())
}

// ## Results

// `strengths` is a list such as "7.5, 8".
pub fn crush(client: TestClient, pallet_id: Int, strengths: Str) -> Reply {
  client.post("/tests", "\{\"pallet_id\":{pallet_id},\"strengths_mpa\":[{strengths}]}")
}

pub fn void_result(client: TestClient, test_id: Int, reason: Str = "mistyped") -> Reply {
  client.post("/tests/{test_id}/void", json.object().put("reason", reason).finish())
}

pub fn correct_result(
  client: TestClient,
  test_id: Int,
  strengths: Str,
  reason: Str = "mistyped",
) -> Reply {
  body = "\{\"strengths_mpa\":[{strengths}],\"reason\":{json.quote(reason)}}"
  client.post("/tests/{test_id}/correction", body)
}

// ## Sites and their blocks

pub fn post_site(client: TestClient, name: Str, customer: Str = "Byrne") -> Reply {
  client.post("/sites", json.object().put("customer", customer).put("name", name).finish())
}

// A line of a shipment.
pub data Sent is Json { pallet_id: Int = 1, grade_id: Int = standard, blocks: Int }

pub fn send_load(client: TestClient, site: Int, lines: [Sent]) -> Reply {
  client.post("/shipments", json.object().put("site_id", site).put("lines", lines).finish())
}

// Sends a load of one line.
pub fn send(
  client: TestClient,
  pallet_id: Int,
  blocks: Int,
  site: Int = 1,
  grade: Int = standard,
) -> Reply {
  send_load(client, site, [Sent { pallet_id, grade_id: grade, blocks }])
}

// A line of a return.
pub data Back is Json {
  pallet_id: Int = 1,
  grade_id: Int = standard,
  sound: Int = 0,
  broken: Int = 0,
}

pub fn give_back(client: TestClient, site: Int, lines: [Back], reason: Str = "recall") -> Reply {
  body = json.object().put("site_id", site).put("reason", reason).put("lines", lines)
  client.post("/returns", body.finish())
}

// A line of a regrade.
pub data Kept is Json { pallet_id: Int = 1, grade_id: Int = standard, blocks: Int }

pub fn regrade_at(client: TestClient, site: Int, to_grade: Int, lines: [Kept]) -> Reply {
  body = json.object()
    .put("site_id", site)
    .put("reason", "engineer's letter")
    .put("to_grade_id", to_grade)
    .put("lines", lines)

  client.post("/regrades", body.finish())
}

// Corrects a shipment's site.
pub fn correct_shipment(
  client: TestClient,
  shipment_id: Int,
  site: Int,
  reason: Str = "wrong job",
) -> Reply {
  body = json.object().put("site_id", site).put("reason", reason)
  client.put("/shipments/{shipment_id}/site", body.finish())
}
