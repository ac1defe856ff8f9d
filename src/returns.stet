// Blocks that come back from a customer's site.
import json { Json }
import sql { Row }
import server/db { Page, Tx }
import server/http { Created }
import server/row
import server/row_ids { Id }
import server/verbs { Verbs }
import ./access { Returns, Worker }
import ./pallets
import ./records { LineRow, Lines, Record }
import ./site_blocks { Named }
import ./sites { Site }
import ./units { Count, Name, Paging }

pub fn add_routes(edit router: http.Router<access.Bearer>) {
  router.query("GET /returns", list_returns)
  router.change("POST /returns", take_back)
}

data Line is Json, Row { pallet_id: Int, grade_id: Int, sound: Count, broken: Count }
  where sound > 0 or broken > 0, "must have some blocks"

fn Line.named(self) -> Named {
  claim result.pallet_id == @pallet_id and result.grade_id == @grade_id
  claim result.blocks == @sound + @broken

  Named { pallet_id: @pallet_id, grade_id: @grade_id, blocks: i128(@sound) + @broken }
}

data SavedLine is Row { return_id: Id<Returns>, line: Line }

data Header is Json, Row {
  id: Id<Returns>,
  site_id: Int,
  reason: Text,
  recorded_at: Moment,
  recorded_by: Int,
}

Header is records.Header {
  fn record_id(self) -> Int { @id.value }
}

type Return = Record<Header, Line>

fn list_returns(_: Worker, edit tx: Tx, filter: records.Filter, paging: Paging) -> Page<Return> {
  lines: sql.Rows<LineRow<Line>> = "select *, return_id as record_id from {access.return_lines()}"
  records.list(edit tx, access.returns(), lines, filter, paging)
}

data NewReturn is Json { site_id: Int, reason: Name, lines: Lines<Line> }

// No status matters here. Sound blocks join their batch's stock, and are judged with it.
fn take_back(worker: Worker, edit tx: Tx, new: NewReturn) -> Created<Return> {
  site = sites.find(edit tx, new.site_id)
  pallets.lock(worker, edit tx, new.lines.map(line => line.pallet_id))
  site_blocks.check_has(edit tx, site, new.lines.map(line => line.named()))
  for line in new.lines {
    pallets.put_back(worker, edit tx, line.pallet_id, line.sound, line.broken)
  }

  Created(save_return(worker, edit tx, site, new.reason, new.lines))
}

// main.stet has the rule that any caller of this has to keep.
fn save_return(worker: Worker, edit tx: Tx, site: Site, reason: Str, lines: [Line]) -> Return {
  header = row.required(tx.execute_one<Header>("""
    insert into {access.returns_to_write(worker)} (site_id, reason, recorded_by)
    values ({site.id}, {reason}, {worker.account_id}) returning *
    """))

  rows = lines.map(line => SavedLine { return_id: header.id, line })
  _ = tx.insert_all(access.return_lines_to_write(worker), rows)
  records.of(header, lines)
}

// The site had all of the lines' blocks, and each line's were put back on its pallet.
pub spec fn were_taken_back(site: Site, lines: [Line]) -> Bool {
  site_blocks.was_seen_to_have(site, lines.map(line => line.named())) and every line in lines {
    any pallets.put_back(_, _, id, sound, broken) returned _ {
      id == line.pallet_id and sound == line.sound and broken == line.broken
    }
  }
}
