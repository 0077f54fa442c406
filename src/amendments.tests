import keys
import tasks
import server/scenarios { Reply }
import ./scene { ann, bo, figures, is_conflict, open_office, test_keys, with_server }

with scenarios
with keys.Keys, keys.KeyChecks = test_keys()

// The quarter and number of each amendment in a list.
fn numbers(reply: Reply, list: Str = "amendments") -> List<(Int, Int)> {
  List.filled_by(Size(reply.int_at("{list}.size")), i => {
    (reply.int_at("{list}.{i}.quarter"), reply.int_at("{list}.{i}.number"))
  })
}

test "a late bonus drafts amendments for its quarter and the one where the ceiling is reached" {
  with_server(() => {
    office = open_office(filed_quarters: 4)
    expect numbers(office.draft()) == [] and is_conflict(office.amend(), "nothing_to_amend")

    office.bonus("2026-02-01", ann, "500")
    draft = office.draft()
    expect numbers(draft) == [(1, 1), (3, 1)]
    expect draft.json_at("amendments.0.lines.0.after") == figures(3500, 3500, 21)
    expect draft.json_at("amendments.1.changes")
      == `[{"tax_id":1,"wages":0.00,"taxable":-500.00,"tax":-3.00}]`

    filed = office.file_draft(draft)
    expect numbers(filed, "items") == [(1, 1), (3, 1)] and numbers(office.draft()) == []
    expect office.lines_of(filed.int_at("items.1.id")).json_at("items")
      == draft.json_at("amendments.1.lines")
    expect office.lines_of(1).json_at("items.0.after") == figures(3000, 3000, 18)
  })
}

test "each quarter numbers its own amendments, and each starts from the last" {
  with_server(() => {
    office = open_office(filed_quarters: 4)
    office.bonus("2026-02-01", ann, "500")
    expect office.amend().status() == 201 and office.company.void(3).status() == 200
    draft = office.draft()
    expect numbers(draft) == [(2, 1), (3, 2), (4, 1)]
    expect draft.json_at("amendments.1.lines.0.before") == figures(3000, 500, 3)
    expect numbers(office.file_draft(draft), "items") == [(2, 1), (3, 2), (4, 1)]
  })
}

test "corrections that cancel out need no amendment" {
  with_server(() => {
    office = open_office(filed_quarters: 4)
    expect office.company.void(1).status() == 200
    office.bonus("2026-01-01", ann, "3000")
    expect numbers(office.draft()) == []
  })
}

test "a corrected ceiling or a forgotten tax is amended too" {
  with_server(() => {
    office = open_office(filed_quarters: 3)
    _ = office.set_tax("futa", "0.006", "5000")
    expect numbers(office.amend(), "items") == [(2, 1), (3, 1)]
    _ = office.set_tax("medicare", "0.0145", "null")
    expect numbers(office.amend(), "items") == [(1, 1), (2, 2), (3, 2)]
    expect office.file(4).int_at("line_count") == 4
  })
}

test "a draft that changed after it was read isn't filed" {
  with_server(() => {
    office = open_office(filed_quarters: 2)
    office.bonus("2026-02-01", bo, "5")
    stale = office.draft()
    office.bonus("2026-02-02", bo, "5")
    expect is_conflict(office.file_draft(stale), "draft_changed")

    // Pay in a quarter that isn't filed yet leaves the draft alone.
    draft = office.draft()
    office.bonus("2026-12-01", bo, "5")
    expect office.file_draft(draft).status() == 201
  })
}

test "a draft that's filed twice at once is filed once" {
  with_server(() => {
    office = open_office(filed_quarters: 4)
    office.bonus("2026-02-01", ann, "500")
    draft = office.draft()
    expect tasks.map_index(3, _ => office.file_draft(draft).status()).sorted() == [201, 409, 409]
    expect office.get("filings").int_at("items.size") == 6
  })
}

test "a draft's lines come in pages" {
  with_server(() => {
    office = open_office(filed_quarters: 2)
    _ = office.set_tax("futa", "0.008", "7000")
    (first, last) = (office.draft("?limit=3"), office.draft("?after=3&limit=1"))
    expect first.int_at("amendments.0.lines.size") == 2 and first.int_at("next") == 3
    expect first.int_at("amendments.1.lines.size") == 1
      and first.int_at("amendments.1.line_count") == 2
    expect last.int_at("amendments.0.lines.size") == 0 and not last.contains("next")
    expect last.int_at("amendments.1.lines.0.employee_id") == bo
  })
}

test "a draft has changed even if only its wages have, or only its quarter" {
  with_server(() => {
    office = open_office(filed_quarters: 4)

    // Ann is past the ceiling by then.
    office.bonus("2026-12-01", ann, "5")
    fewer_wages = office.draft()
    office.bonus("2026-12-02", ann, "5")
    expect is_conflict(office.file_draft(fewer_wages), "draft_changed")
    expect office.amend().status() == 201

    // Bo has the same figures in each quarter. The first of these bonuses is the eleventh check.
    office.bonus("2026-02-01", bo, "5")
    first_quarter = office.draft()
    expect office.company.void(11).status() == 200
    office.bonus("2026-05-01", bo, "5")
    lines = "amendments.0.lines"
    expect office.draft().json_at(lines) == first_quarter.json_at(lines)
    expect is_conflict(office.file_draft(first_quarter), "draft_changed")
  })
}

test "an approval that has been used doesn't file a later amendment with the same lines" {
  with_server(() => {
    office = open_office(filed_quarters: 1)
    office.bonus("2026-02-01", bo, "5")
    first = office.draft()
    expect office.file_draft(first).status() == 201
    expect office.company.void(9).status() == 200 and office.amend().status() == 201

    office.bonus("2026-02-02", bo, "5")
    expect is_conflict(office.file_draft(first), "draft_changed")
    expect numbers(office.amend(), "items") == [(1, 3)]
  })
}

test "an amendment's changes and a year's totals can pass one employee's limit on wages" {
  with_server(() => {
    office = scene.new_office("acme")
    acme = office.company
    expect acme.hire("ann").int_at("id") == ann and acme.hire("bo").int_at("id") == bo
    expect office.file(1).int_at("line_count") == 0
    expect acme.pay("a", "2026-03-30", [(ann, "1000000000"), (bo, "1000000000")]).status() == 201

    draft = office.draft()
    expect numbers(draft) == [(1, 1)] and draft.int_at("amendments.0.lines.size") == 2
    expect draft.json_at("amendments.0.changes")
      == `[{"tax_id":1,"wages":2000000000.00,"taxable":14000.00,"tax":84.00}]`

    expect office.file_draft(draft).status() == 201
    totals = office.get("quarters")
    for side in ["due", "filed"] {
      expect totals.json_at("taxes.0.year.{side}") == figures(2_000_000_000, 14_000, 84)
    }
  })
}
