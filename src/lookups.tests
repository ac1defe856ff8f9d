// What the scenes read back from the server, in short forms that are easy to compare.
import json { Json }
import ./yard { manager }

// Each batch's status, in the order that they were recorded.
pub fn statuses() -> Text {
  listed = manager().get("/batches")
  List
    .filled_by(listed.int_at("items.size"), i => listed.text_at("items.{i}.status"))
    .reversed()
    .join(" ")
}

data SiteLine is Json { pallet_id: Int, grade_id: Int, blocks: Int, status: Text }

// A site's lines, each like "50 of pallet 1 as grade 1, ready".
pub fn lines_at(site: Int) -> List<Text> {
  json.decode<List<SiteLine>>(manager().get("/sites/{site}/blocks").json_at("lines")).map(line => {
    "{line.blocks} of pallet {line.pallet_id} as grade {line.grade_id}, {line.status}"
  })
}

pub fn counts_of(pallet_id: Int) -> Text {
  manager().get("/pallets").json_at("items.{pallet_id - 1}.blocks")
}

// How many blocks are held in the yard, and how many at sites.
pub fn held() -> (Int, Int) {
  report = manager().get("/holds")
  (report.int_at("in_yard"), report.int_at("at_sites"))
}

pub fn in_doubt() -> Int { manager().get("/in-doubt").int_at("blocks") }
