import keys
import server/scenarios
import ./scene { admin, test_keys, with_server }

with scenarios
with keys.Keys, keys.KeyChecks = test_keys()

test "only the admin hands out tokens, and a token ends when it's replaced or revoked" {
  with_server(() => {
    (sam, rita) = (scene.add_account("sam", "specialist"), scene.add_account("rita", "reviewer"))
    expect sam.get("/employers").status() == 200 and rita.get("/employers").status() == 200
    expect sam.post("/accounts/3/token", "").status() == 403
    expect admin().post("/accounts/2/token", "").status() == 201
    expect admin().delete("/accounts/3/token").status() == 204
    expect sam.get("/employers").status() == 401 and rita.get("/employers").status() == 401
    expect admin().get("/accounts").int_at("items.size") == 2
  })
}

test "there's no second way to be the admin" {
  with_server(() => {
    expect admin().post("/accounts", `{"name":"x","role":"admin"}`).status() == 400
    expect admin().post("/accounts/1/token", "").status() == 404
  })
}

test "an employer's account belongs to one employer, and can't list the others" {
  with_server(() => {
    for (body, status) in [
      (`{"name":"x","role":"employer"}`, 400),
      (`{"name":"x","role":"reviewer","employer_id":1}`, 400),
      (`{"name":"x","role":"employer","employer_id":1}`, 404),
    ] {
      expect admin().post("/accounts", body).status() == status
    }

    id = admin().post("/employers", `{"name":"Acme"}`).int_at("id")
    expect scene.add_account("ann", "employer", id).get("/employers").status() == 403
  })
}
