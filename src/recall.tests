// What the scenes about blocks at sites share: one start, and a helper for each request.
import json { Json }
import server/scenarios { Reply, TestClient }
import ./yard {
  Yard, add_person, crush, manager, open_site, post_batch, record_temperatures, send, with_server,
}

// Batches 1 and 2 were 88 blocks of 7N each, on pallets 1 and 2, and test 1, from pallet 2, covers
// both. From pallet 1, site 1 has been sent 30 and 20, and site 2 has been sent 10.
pub fn with_sixty_shipped(scene: fn(Yard)) {
  with_server(() => {
    table = `{"expected_celsius":15,"bands":[{"from_celsius":15,"percent_per_day":25}]}`
    expect manager().put("/curing-table", table).status() == 200
    record_temperatures(19, 28, celsius: 16)
    for (name, min_mpa) in [("7N", "7.3"), ("3N", "3.6"), ("10N", "10.4")] {
      grade = "\{\"name\":\"{name}\",\"min_mpa\":{min_mpa}}"
      expect manager().post("/grades", grade).status() == 201
    }

    delivery = `{"supplier":"Acme","docket":"A1","kilograms":28000,"delivered_on":"2027-02-09"}`
    expect manager().post("/cement-deliveries", delivery).status() == 201
    for day in [21, 22] {
      expect post_batch(manager(), "2027-02-{day}", pallets: [88]).status() == 201
    }

    expect crush(manager(), 2, "8.0").status() == 201
    for name in ["Quay", "Mill"] { open_site(name) }
    for (site, blocks) in [(1, 30), (1, 20), (2, 10)] {
      expect send(manager(), 1, blocks, site).status() == 201
    }

    scene(Yard { worker: add_person("ann", :worker), tester: add_person("tess", :tester) })
  })
}

// This holds both batches as 7N, but not as 3N.
pub fn enter_the_failure() { expect crush(manager(), 2, "5.0").status() == 201 }

data SiteLine is Json { pallet_id: Int, grade_id: Int, blocks: Int, status: Text }

// A site's lines, each like "50 of pallet 1 as grade 1, ready".
pub fn lines_at(site: Int) -> List<Text> {
  json.decode<List<SiteLine>>(manager().get("/sites/{site}/blocks").json_at("lines")).map(line => {
    "{line.blocks} of pallet {line.pallet_id} as grade {line.grade_id}, {line.status}"
  })
}

// A line of a return.
pub data Back is Json { pallet_id: Int = 1, grade_id: Int = 1, sound: Int = 0, broken: Int = 0 }

pub fn give_back(client: TestClient, site: Int, lines: [Back], reason: Str = "recall") -> Reply {
  body = json.object().put("site_id", site).put("reason", reason).put("lines", lines)
  client.post("/returns", body.finish())
}

// A line of a regrade.
pub data Kept is Json { pallet_id: Int = 1, grade_id: Int = 1, blocks: Int }

pub fn regrade_at(client: TestClient, site: Int, to_grade: Int, lines: [Kept]) -> Reply {
  body = json.object()
    .put("site_id", site)
    .put("reason", "engineer's letter")
    .put("to_grade_id", to_grade)
    .put("lines", lines)

  client.post("/regrades", body.finish())
}

pub fn rebook(client: TestClient, shipment_id: Int, site: Int, reason: Str = "wrong job") -> Reply {
  body = json.object().put("site_id", site).put("reason", reason)
  client.put("/shipments/{shipment_id}/site", body.finish())
}

pub fn scrap_batch(client: TestClient, batch_id: Int, blocks: Int) -> Reply {
  client.post("/batches/{batch_id}/scrap", json.object().put("blocks", blocks).finish())
}

pub fn counts_of(pallet_id: Int) -> Text {
  manager().get("/pallets").json_at("items.{pallet_id - 1}.blocks")
}

// How many blocks are held in the yard, and how many at sites.
pub fn held() -> (Int, Int) {
  report = manager().get("/holds")
  (report.int_at("in_yard"), report.int_at("at_sites"))
}

pub fn in_doubt() -> Int { manager().get("/in-doubt").int_at("blocks") }
