// The provider's customers.
import json { Json }
import sql { Row }
import server/db { Tx }
import server/http { Created, SignedIn }
import server/row
import server/row_ids { Id }
import server/verbs { Verbs }
import ./access { Employers }
import ./fields { Name }

pub fn add_routes(edit router: http.Router<Text>) { router.change("POST /employers", add_employer) }

data NewEmployer is Json { name: Name }
data Employer is Json, Row { id: Id<Employers>, name: Text }

fn add_employer(admin: SignedIn<Text>, edit tx: Tx, new: NewEmployer) -> Created<Employer> {
  Created(
    row.required(
      tx.execute_one<Employer>(
        "insert into {access.editable_employers(admin)} (name) values ({new.name}) returning *"
      )
    )
  )
}
