import keys
import server/scenarios { anonymous }
import ./scene { admin, test_keys, with_server }

with scenarios
with Keys, keys.KeyChecks = test_keys()

test "the admin adds an employer" {
  with_server(() => {
    expect admin().post("/employers", `{"name":"Acme"}`).body == `{"id":1,"name":"Acme"}`
    expect admin().post("/employers", `{"name":" "}`).status() == 400
    expect anonymous().post("/employers", `{"name":"Acme"}`).status() == 401
  })
}
