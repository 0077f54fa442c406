// The order of the lists that aren't sorted by id, as a client sees it by following `next`.
import keys
import server/scenarios { Reply, TestClient }
import ./scene { ann, bo, figures, test_keys, with_server }

with scenarios
with keys.Keys, keys.KeyChecks = test_keys()

// Each page's items. An item is the JSON of these fields, with spaces between them.
fn pages(client: TestClient, path: Str, fields: [Str]) -> List<List<Text>> {
  var found = List<List<Text>>(), reply = client.get(path)
  loop {
    found.push(List.filled_by(Size(reply.int_at("items.size")), i => {
      fields.map(field => reply.json_at("items.{i}.{field}")).join(" ")
    }))

    if not reply.contains(`"next":"`) { return found }
    reply = client.get("{path}&after={reply.text_at("next")}")
  }
}

test "filings are in order of quarter, and lines and statements in order of employee" {
  with_server(() => {
    office = scene.new_office("acme")
    (acme, reviewer) = (office.company, office.reviewer)
    expect acme.hire("ann").int_at("id") == ann and acme.hire("bo").int_at("id") == bo
    expect acme.pay("march", "2026-03-30", [(bo, "100"), (ann, "3000")]).status() == 201
    for quarter in 1..=4 { expect office.file(quarter).status() == 201 }
    expect office.release().status() == 200
    office.bonus("2026-02-14", ann, "500")
    expect office.amend().status() == 201 and office.release().status() == 200

    expect pages(reviewer, "{office.year_path}/filings?limit=2", ["quarter", "number"])
      == [["1 0", "1 1"], ["2 0", "3 0"], ["4 0"]]

    (anns, bos) = (figures(3000, 3000, 18), figures(100, 100, 0.60))
    expect pages(reviewer, "{acme.path}/filings/1/lines?limit=1", ["employee_id", "after"])
      == [["{ann} {anns}"], ["{bo} {bos}"]]

    fields: List<Str> = ["employee_id", "number", "entries.0.figures"]
    expect pages(reviewer, "{office.year_path}/statements?limit=1", fields)
      == [["{ann} 1 {anns}"], ["{ann} 2 {figures(3500, 3500, 21)}"], ["{bo} 1 {bos}"]]
  })
}

test "the reviewers' list is in order of employer and then year" {
  with_server(() => {
    office = scene.new_office("acme")
    (acme, bolt) = (office.company, scene.add_company("bolt"))
    expect acme.hire("ann").int_at("id") == ann and bolt.hire("bo").int_at("id") == bo
    expect bolt.pay("a", "2025-06-01", [(bo, "1")]).status() == 201
    for day in ["2026-06-01", "2025-06-01"] { office.bonus(day, ann, "1") }

    expect pages(office.reviewer, "/differences?limit=1", ["name", "year", "unfiled_quarters"])
      == [[`"acme" 2025 4`], [`"acme" 2026 4`], [`"bolt" 2025 4`]]
  })
}
