// The grades that the yard makes and sells. Each has a strength that every sample has to reach.
import error
import json { Json }
import sql { Row }
import server/db { Page, Tx }
import server/http { Created }
import server/row
import server/row_ids { Id }
import server/verbs { Verbs }
import ./access { Grades, Manager, Worker }
import ./units { Name, Paging, Strength, name_key }

pub fn add_routes(edit router: http.Router<access.Bearer>) {
  router.read("GET /grades", list_grades)
  router.change("POST /grades", add_grade)
}

pub data Grade is Json, Row { id: Id<Grades>, name: Text, min_mpa: Strength }

pub fn find(edit tx: Tx, id: Int) -> Grade {
  tx.find<Grade>(access.grades(), id) else fail error.not_found("there's no grade {id}")
}

// Blocks may be sold as the grade that they were made to, or as a weaker one.
pub fn check_may_sell_as(made: Grade, grade: Grade) {
  if grade.id != made.id and grade.min_mpa >= made.min_mpa {
    fail error.conflict("that isn't below the grade that was made", code: "not_a_lower_grade")
  }
}

fn list_grades(_: Worker, paging: Paging) -> Page<Grade> {
  db.page<Grade>(access.grades(), "id", paging.page())
}

type MinStrength = Strength where it > 0
data NewGrade is Json { name: Name, min_mpa: MinStrength }

fn add_grade(manager: Manager, edit tx: Tx, new: NewGrade) -> Created<Grade> {
  key = name_key(new.name)
  if tx.all<Text>("select name from {access.grades()}").any(name => name_key(name) == key) {
    fail error.conflict("a grade already has that name", code: "name_taken")
  }

  Created(row.required(tx.execute_one<Grade>("""
    insert into {access.grades_to_write(manager)} (name, min_mpa) values ({new.name}, {new.min_mpa})
    returning *
    """)))
}
