import keys
import tasks
import server/scenarios { Reply }
import ./scene { Office, ann, figures, is_conflict, open_office, test_keys, with_server }

with scenarios
with keys.Keys, keys.KeyChecks = test_keys()

fn Office.anns_statements(self) -> Reply {
  @company.owner.get("{@year_path}/statements?employee_id={ann}")
}

test "a reviewer releases the statements once all four quarters are filed" {
  with_server(() => {
    office = open_office(filed_quarters: 3)
    expect is_conflict(office.release(), "year_not_filed")
    expect office.file(4).status() == 201
    for other in [office.specialist, office.company.owner, scene.admin()] {
      expect other.post("{office.year_path}/statements", "").status() == 403
    }

    expect office.release().body == `{"released":[1,2],"held":[]}`
    expect office.release().body == `{"released":[],"held":[]}`
    expect office.anns_statements().json_at("items.0.entries.0.figures")
      == figures(12_000, 7000, 42)
  })
}

test "an unfiled difference holds up only that employee's statement" {
  with_server(() => {
    office = open_office(filed_quarters: 4)
    office.bonus("2026-12-31", ann, "0.01")
    expect office.release().body == `{"released":[2],"held":[1]}`
    expect office.anns_statements().int_at("items.size") == 0
    expect office.amend().status() == 201
    expect office.release().body == `{"released":[1],"held":[]}`
  })
}

test "a correction after the release leads to a second statement, and the first stays" {
  with_server(() => {
    office = open_office(filed_quarters: 4)
    _ = office.release()
    for check_id in [1, 3, 5, 7] { expect office.company.void(check_id).status() == 200 }
    expect office.release().body == `{"released":[],"held":[1]}`
    expect office.amend().status() == 201
    expect office.release().body == `{"released":[1],"held":[]}`
    expect office.release().body == `{"released":[],"held":[]}`

    both = office.anns_statements()
    expect both.json_at("items.0.entries.0.figures") == figures(12_000, 7000, 42)
    expect both.int_at("items.1.number") == 2
    expect both.json_at("items.1.entries.0.figures") == figures(0, 0, 0)
  })
}

test "two releases at once give each employee one statement" {
  with_server(() => {
    office = open_office(filed_quarters: 4)
    expect tasks.map_index(2, _ => office.release().int_at("released.size")).sorted() == [0, 2]
  })
}

test "a new tax doesn't outdate a statement of zeros" {
  with_server(() => {
    office = open_office(filed_quarters: 4)
    _ = office.release()
    for check_id in [1, 3, 5, 7] { expect office.company.void(check_id).status() == 200 }
    expect office.amend().status() == 201 and office.release().json_at("released") == "[{ann}]"

    expect office.set_tax("city", "0.01", "null").status() == 200 and office.amend().status() == 201
    expect office.release().body == `{"released":[2],"held":[]}`
  })
}
