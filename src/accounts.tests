import keys
import server/scenarios
import ./scene { Company, Office, admin, test_keys, with_server }

with scenarios
with keys.Keys, keys.KeyChecks = test_keys()

test "only the admin hands out tokens, and a token ends when it's replaced or revoked" {
  with_server(() => {
    (sam, rita) = (scene.add_account("sam", "specialist"), scene.add_account("rita", "reviewer"))
    expect sam.get("/employers").status() == 200 and rita.get("/employers").status() == 200
    expect sam.post("/accounts/3/token", "").status() == 403
    expect admin().post("/accounts/2/token", "").status() == 201
    expect admin().delete("/accounts/3/token").status() == 204
    expect sam.get("/employers").status() == 401 and rita.get("/employers").status() == 401
    expect admin().get("/accounts").int_at("items.size") == 2
  })
}

test "there's no second way to be the admin" {
  with_server(() => {
    expect admin().post("/accounts", `{"name":"x","role":"admin"}`).status() == 400
    expect admin().post("/accounts/1/token", "").status() == 404
  })
}

test "an employer's account belongs to one employer, and can't list the others" {
  with_server(() => {
    for (body, status) in [
      (`{"name":"x","role":"employer"}`, 400),
      (`{"name":"x","role":"reviewer","employer_id":1}`, 400),
      (`{"name":"x","role":"employer","employer_id":1}`, 404),
    ] {
      expect admin().post("/accounts", body).status() == status
    }

    id = admin().post("/employers", `{"name":"Acme"}`).int_at("id")
    expect scene.add_account("ann", "employer", id).get("/employers").status() == 403
  })
}

test "a token is new each time, even under the same idempotency key" {
  with_server(() => {
    _ = scene.add_account("sam", "specialist")
    keyed = admin().with_header("idempotency-key", "k")
    first = keyed.post("/accounts/2/token", "").text_at("token")
    second = keyed.post("/accounts/2/token", "").text_at("token")
    expect first != second
    expect scene.with_token("first", first).get("/employers").status() == 401
    expect scene.with_token("second", second).get("/employers").status() == 200
  })
}

test "each run, filing, void and statement names the account that made it" {
  with_server(() => {
    office = scene.new_office("acme")
    sue = scene.add_account("sue", "specialist")
    (owner_id, sam_id, rita_id, sue_id) = (2, 3, 4, 5)
    (acme, ann) = (office.company, office.company.hire("ann").int_at("id"))
    expect acme.pay("march", "2026-03-30", [(ann, "3000")]).int_at("submitted_by") == owner_id
    june = Company { ..acme, owner: office.specialist }.pay("june", "2026-06-30", [(ann, "3000")])
    expect june.int_at("submitted_by") == sam_id
    for quarter in 1..=4 { expect office.file(quarter).int_at("filed_by") == sam_id }

    expect Company { ..acme, owner: sue }.void(1).int_at("voided_by") == sue_id
    amended = Office { ..office, specialist: sue }.amend()
    expect amended.int_at("items.size") == 1 and amended.int_at("items.0.filed_by") == sue_id
    expect amended.int_at("items.0.quarter") == 1 and amended.int_at("items.0.number") == 1

    expect office.release().json_at("released") == "[{ann}]"
    statements = office.get("statements")
    expect statements.json_at("items.0.entries.0.figures") == scene.figures(3000, 3000, 18)
    expect statements.int_at("items.0.released_by") == rita_id
  })
}
