// The report of where all the yard's blocks have got to, and how much of its stock can be sold.
import json { Json }
import server/db { Tx }
import server/http
import server/row
import server/verbs { Verbs }
import ./access { Worker }
import ./counts { Counts }
import ./standings { Batch }

pub fn add_routes(edit router: http.Router<access.Bearer>) {
  router.query("GET /stock", show_stock)
}

data Report is Json { blocks: Counts, in_stock: List<GradeStock> }

data GradeStock is Json {
  grade_id: Int,
  ready: Int = 0,
  curing: Int = 0,
  awaiting_test: Int = 0,
  held: Int = 0,
}

fn show_stock(_: Worker, edit tx: Tx) -> Report {
  blocks = row.required(tx.one<Counts>("select {standings.summed_counts} from {access.pallets()}"))
  batches = tx.all<Batch>("select * from {standings.batches_in_stock()} b order by grade_id")

  var by_grade = Map<Int, GradeStock>()
  for i, standing in standings.of_batches(edit tx, batches) {
    (grade_id, in_stock) = (batches[i].grade_id, batches[i].blocks.in_stock)
    edit stock = by_grade.get_or_insert(grade_id, GradeStock { grade_id })
    match standing.status {
      :ready => stock.ready += in_stock
      :curing => stock.curing += in_stock
      :awaiting_test => stock.awaiting_test += in_stock
      :held => stock.held += in_stock
    }
  }

  Report { blocks, in_stock: by_grade.values() }
}
