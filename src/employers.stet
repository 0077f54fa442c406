// The provider's customers.
import json { Json }
import sql { Row }
import server/db { Page, Tx }
import server/http { Created }
import server/row
import server/row_ids { Id }
import server/verbs { Verbs }
import ./access { Admin, Employers, Staff }
import ./fields { Name, Paging }

pub fn add_routes(edit router: http.Router<Text>) {
  router.query("GET /employers", list_employers)
  router.change("POST /employers", add_employer)
}

data NewEmployer is Json { name: Name }
data Employer is Json, Row { id: Id<Employers>, name: Text }

fn list_employers(staff: Staff, edit tx: Tx, paging: Paging) -> Page<Employer> {
  tx.page<Employer>(access.all_employers(staff), "id", paging.page())
}

fn add_employer(admin: Admin, edit tx: Tx, new: NewEmployer) -> Created<Employer> {
  Created(
    row.required(
      tx.execute_one<Employer>(
        "insert into {access.editable_employers(admin)} (name) values ({new.name}) returning *"
      )
    )
  )
}
