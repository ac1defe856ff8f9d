// Blocks that stay at a site, and that its customer accepts as another grade.
import error
import json { Json }
import sql { Row }
import server/db { Page, Tx }
import server/http { Created }
import server/row
import server/row_ids { Id }
import server/verbs { Verbs }
import ./access { Manager, Regrades, Worker }
import ./grades { Grade }
import ./pallets
import ./records { LineRow, Lines, Record }
import ./site_blocks { Named }
import ./sites { Site }
import ./standings
import ./units { Count, Name, Paging }

pub fn add_routes(edit router: http.Router<access.Bearer>) {
  router.query("GET /regrades", list_regrades)
  router.change("POST /regrades", regrade)
}

data Line is Json, Row { pallet_id: Int, grade_id: Int, blocks: Count }
  where blocks > 0, "must have some blocks"

fn Line.named(self) -> Named {
  claim result.pallet_id == @pallet_id and result.grade_id == @grade_id and result.blocks == @blocks

  Named { pallet_id: @pallet_id, grade_id: @grade_id, blocks: @blocks }
}

data SavedLine is Row { regrade_id: Id<Regrades>, line: Line }

data Header is Json, Row {
  id: Id<Regrades>,
  site_id: Int,
  reason: Text,
  to_grade_id: Int,
  recorded_at: Moment,
  recorded_by: Int,
}

Header is records.Header {
  fn record_id(self) -> Int { @id.value }
}

type Regrade = Record<Header, Line>

fn list_regrades(_: Worker, edit tx: Tx, filter: records.Filter, paging: Paging) -> Page<Regrade> {
  lines: sql.Rows<LineRow<Line>> = "select *, regrade_id as record_id from {access.regrade_lines()}"
  records.list(edit tx, access.regrades(), lines, filter, paging)
}

data NewRegrade is Json { site_id: Int, reason: Name, to_grade_id: Int, lines: Lines<Line> }

// Like a downgrade, this clears nothing by itself, since the tests have to reach the new grade.
fn regrade(manager: Manager, edit tx: Tx, new: NewRegrade) -> Created<Regrade> {
  claim never uses access.pallets_to_write

  site = sites.find(edit tx, new.site_id)
  grade = grades.find(edit tx, new.to_grade_id)
  site_blocks.check_has(edit tx, site, new.lines.map(line => line.named()))
  for line in new.lines { check_new_grade(edit tx, line, grade) }

  Created(save_regrade(manager, edit tx, site, new.reason, grade, new.lines))
}

fn check_new_grade(edit tx: Tx, line: Line, grade: Grade) {
  claim if succeeds { was_allowed(line, grade) }

  if line.grade_id == grade.id.value {
    fail error.conflict("the site already has them as grade {grade.id}", code: "same_grade")
  }

  batch = standings.find_batch(edit tx, pallets.find(edit tx, line.pallet_id).batch_id)
  grades.check_may_sell_as(grades.find(edit tx, batch.origin.made_grade_id), grade)
}

// main.stet has the rule that any caller of this has to keep.
fn save_regrade(
  manager: Manager,
  edit tx: Tx,
  site: Site,
  reason: Str,
  grade: Grade,
  lines: [Line],
) -> Regrade {
  header = row.required(tx.execute_one<Header>("""
    insert into {access.regrades_to_write(manager)} (site_id, reason, to_grade_id, recorded_by)
    values ({site.id}, {reason}, {grade.id}, {manager.worker.account_id}) returning *
    """))

  rows = lines.map(line => SavedLine { regrade_id: header.id, line })
  _ = tx.insert_all(access.regrade_lines_to_write(manager), rows)
  records.of(header, lines)
}

// ## What has to come before a regrade is saved

pub spec fn was_checked(site: Site, grade: Grade, lines: [Line]) -> Bool {
  site_blocks.was_seen_to_have(site, lines.map(line => line.named()))
    and every line in lines { was_allowed(line, grade) }
}

// The grade isn't the line's own, and is what its pallet's batch was made to, or weaker than that.
spec fn was_allowed(line: Line, grade: Grade) -> Bool {
  line.grade_id != grade.id.value and any pallets.find(_, pallet_id) returned pallet {
    pallet_id == line.pallet_id and any standings.find_batch(_, batch_id) returned batch {
      batch_id == pallet.batch_id and any grades.find(_, made_id) returned made {
        made_id == batch.origin.made_grade_id
          and (grade.id == made.id or grade.min_mpa < made.min_mpa)
      }
    }
  }
}
