// The people whom an employer pays.
import error
import json { Json }
import sql { Row }
import server/db { Page, Tx }
import server/http { Created }
import server/row
import server/row_ids { Id }
import server/verbs { Verbs }
import ./access { Employees, Submitter, Viewer }
import ./fields { Name, Paging, Reference }
import ./locks

// This counts those who have left. pay_runs.stet limits how many are paid in one year.
const max_employees = 50_000

pub fn add_routes(edit router: http.Router<Text>) {
  router.query("GET /employers/:employer_id/employees", list_employees)
  router.change("POST /employers/:employer_id/employees", add_employee)
}

data Employee is Json, Row { id: Id<Employees>, reference: Text, name: Text }

fn list_employees(viewer: Viewer, edit tx: Tx, paging: Paging) -> Page<Employee> {
  tx.page<Employee>(access.employees(viewer), "id", paging.page())
}

data NewEmployee is Json { reference: Reference, name: Name }

// Someone who was entered twice would get two ceilings, so a reference can only be used once.
fn add_employee(submitter: Submitter, edit tx: Tx, new: NewEmployee) -> Created<Employee> {
  locks.hiring(edit tx, submitter)
  employees = access.editable_employees(submitter)
  if row.required(tx.one<Int>("select count(*) from {employees}")) >= max_employees {
    fail error.conflict(
      "an employer can have {max_employees} employees",
      code: "too_many_employees",
    )
  }

  added = tx.execute_one<Employee>("""
    insert into {employees} (employer_id, reference, name)
    values ({submitter.viewer.employer_id}, {new.reference}, {new.name})
    on conflict (employer_id, reference) do nothing returning *
    """)
  Created(added else fail error.conflict("an employee has that reference", code: "reference_taken"))
}
