// Helpers for the tests that run the real server beside an empty database, on a simulated network
// and clock. The clock starts on 2027-03-01, so all of 2026 can be filed.
import json
import keys { FakeKeys }
import server/db { Schema }
import server/scenarios { Reply, TestClient, as_user }
import server/test_db
import ./database
import ./main

const admin_token: Str = "the admin's token for tests"

// The test database accepts any client, so its password is empty.
pub fn test_keys() -> FakeKeys {
  FakeKeys.with_keys([("DATABASE_URL", "".bytes), ("ADMIN_TOKEN", admin_token.bytes)])
}

pub fn with_server(scene: fn()) { test_db.run(main.main, database.Migrations.steps, scene) }

pub fn with_token(name: Str, token: Str) -> TestClient {
  as_user(name).with_header("authorization", "Bearer {token}")
}

pub fn admin() -> TestClient { with_token("admin", admin_token) }

pub fn add_account(name: Str, role: Str, employer_id: Int? = none) -> TestClient {
  var body = json.object().put("name", name).put("role", role)
  if employer_id is some(id) { body = body.put("employer_id", id) }
  id = admin().post("/accounts", body.finish()).int_at("id")
  with_token(name, admin().post("/accounts/{id}/token", "").text_at("token"))
}

// An employer, and its own account.
pub data Company { path: Text, owner: TestClient }

pub fn add_company(name: Str) -> Company {
  id = admin().post("/employers", json.object().put("name", name).finish()).int_at("id")
  Company { path: "/employers/{id}", owner: add_account(name, "employer", id) }
}

pub fn Company.hire(self, name: Str) -> Reply {
  @owner.post("{@path}/employees", json.object().put("reference", name).put("name", name).finish())
}

// Each check is an employee's id and an amount.
pub fn Company.pay(
  self,
  reference: Str,
  paid_on: Str,
  checks: [(Int, Str)],
  kind: Str = "regular",
) -> Reply {
  list = checks.map(((id, gross)) => "\{\"employee_id\":{id},\"gross\":{gross}}").join(",")
  @owner.post(
    "{@path}/pay-runs",
    """
      \{"reference":"{reference}","kind":"{kind}","paid_on":"{paid_on}","checks":[{list}]}
      """,
  )
}
