import keys
import tasks
import server/scenarios
import ./scene { is_conflict, test_keys, with_server }

with scenarios
with keys.Keys, keys.KeyChecks = test_keys()

test "an employee is entered once for each employer" {
  with_server(() => {
    (acme, bolt) = (scene.add_company("acme"), scene.add_company("bolt"))
    expect acme.hire("ann").status() == 201 and bolt.hire("ann").status() == 201
    expect is_conflict(acme.hire("ann"), "reference_taken") and acme.hire("ann ").status() == 400
    expect acme.owner.get("{acme.path}/employees").json_at("items")
      == `[{"id":1,"reference":"ann","name":"ann"}]`
  })
}

test "employees are seen by their employer and by staff, and a reviewer can't add one" {
  with_server(() => {
    (acme, bolt) = (scene.add_company("acme"), scene.add_company("bolt"))
    (sam, rita) = (scene.add_account("sam", "specialist"), scene.add_account("rita", "reviewer"))
    (path, ann) = ("{acme.path}/employees", `{"reference":"1","name":"Ann"}`)
    expect bolt.owner.get(path).status() == 404 and bolt.owner.post(path, ann).status() == 404
    expect rita.post(path, ann).status() == 403 and sam.post(path, ann).status() == 201
    expect rita.get(path).int_at("items.size") == 1
    expect rita.get("/employers/9/employees").status() == 404
  })
}

test "two hires at once can't both take an employer's last place" {
  with_server(() => {
    acme = scene.add_company("acme")
    scene.insert_employees(49_999)
    expect tasks.map_index(2, i => acme.hire("last{i}").status()).sorted() == [201, 409]
    expect is_conflict(acme.hire("another"), "too_many_employees")
    expect scene.add_company("bolt").hire("another").status() == 201
  })
}

test "people who were paid in earlier years don't stop an employer from hiring and paying" {
  with_server(() => {
    acme = scene.add_company("acme")
    scene.insert_employees(5000)
    expect acme.pay_all("a", "2024-06-30", 1, 2500).status() == 201
    expect acme.pay_all("b", "2025-06-30", 2501, 5000).status() == 201
    hired = acme.hire("cy")
    expect hired.status() == 201
    expect acme.pay("c", "2026-01-15", [(hired.int_at("id"), "1")]).status() == 201
  })
}
