import json
import keys
import server/scenarios { Reply }
import ./scene { Company, test_keys, with_server }

with scenarios
with keys.Keys, keys.KeyChecks = test_keys()

fn Company.hire_as(self, reference: Str, name: Str) -> Reply {
  body = json.object().put("reference", reference).put("name", name)
  @owner.post("{@path}/employees", body.finish())
}

test "a reference has up to 64 characters, and its case matters" {
  with_server(() => {
    acme = scene.add_company("acme")
    expect acme.hire_as("E1", "Ann").int_at("id") == 1
      and acme.hire_as("e1", "Ann").int_at("id") == 2
    expect acme.hire_as("a".repeat(64), "Ann").status() == 201
    expect acme.hire_as("a".repeat(65), "Ann").status() == 400
  })
}

test "a name has up to 200 characters, however many bytes they take" {
  with_server(() => {
    acme = scene.add_company("acme")
    expect acme.hire_as("a", "é".repeat(200)).status() == 201
    expect acme.hire_as("b", "é".repeat(201)).status() == 400
  })
}

test "a tax's code has up to 40 characters, and no capitals" {
  with_server(() => {
    opened = scene.new_office("acme")
    office = opened.turn_to(opened.company, 2020)
    expect office.set_tax("a".repeat(40), "0.006", "7000").status() == 200
    expect office.set_tax("a".repeat(41), "0.006", "7000").status() == 404
    expect office.set_tax("FUTA", "0.006", "7000").status() == 404
  })
}
