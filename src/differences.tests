import keys
import server/scenarios { wait }
import ./scene { Office, ann, bo, open_office, test_keys, with_server }

with scenarios
with keys.Keys, keys.KeyChecks = test_keys()

// The list once the job has caught up. Each item is an employer's name, then its unfiled quarters,
// draft lines and outdated statements.
fn Office.listed(self, query: Str = "") -> List<Text> {
  wait(2s)
  reply = @reviewer.get("/differences{query}")
  List.filled_by(Size(reply.int_at("items.size")), i => {
    counts = ["unfiled_quarters", "draft_lines", "outdated_statements"].map(
      field => reply.json_at("items.{i}.{field}")
    )
    "{reply.text_at("items.{i}.name")} {counts.join(" ")}"
  })
}

test "an employer is listed from a correction until it's amended and its statements are right" {
  with_server(() => {
    office = open_office(filed_quarters: 4)
    _ = office.release()
    expect office.listed() == []

    // It's listed at once, before the job has counted anything.
    office.bonus("2026-02-01", ann, "500")
    expect office.reviewer.get("/differences").int_at("items.size") == 1
    expect office.listed() == ["acme 0 2 1"]
    expect office.acme.void(2).status() == 200 and office.listed() == ["acme 0 3 2"]
    expect office.amend().status() == 201 and office.listed() == ["acme 0 0 2"]
    expect office.release().status() == 200 and office.listed() == []
    expect office.acme.owner.get("/differences").status() == 403
  })
}

test "a quarter is listed as unfiled once it has ended" {
  with_server(() => {
    office = open_office(filed_quarters: 1)
    office.bonus("2027-01-15", bo, "5")
    expect office.listed() == ["acme 3 0 0"]

    scenarios.kill()
    wait(scenarios.day * 31)
    scenarios.start([])
    expect office.listed() == ["acme 3 0 0", "acme 1 0 0"]
    expect office.listed("?year=2027") == ["acme 1 0 0"]
  })
}

test "a corrected ceiling lists only the employers whose figures it changes" {
  with_server(() => {
    (office, bolt) = (open_office(filed_quarters: 4), scene.add_company("bolt"))
    expect bolt.pay("a", "2026-05-01", [(bolt.hire("cy").int_at("id"), "10")]).status() == 201
    for quarter in 1..=4 {
      _ = office.specialist.post("{bolt.path}/years/2026/filings", "\{\"quarter\":{quarter}}")
    }

    expect office.set_tax("futa", "0.006", "8000").status() == 200
    expect office.listed() == ["acme 0 1 0"]
    expect office.set_tax("futa", "0.006", "7000").status() == 200
    expect office.listed() == []
  })
}

test "an employer is listed for a difference that changes no tax" {
  with_server(() => {
    office = open_office(filed_quarters: 4)

    // Ann is past the ceiling by then, so only her wages change.
    office.bonus("2026-12-01", ann, "500")
    expect office.listed() == ["acme 0 1 0"]
    expect office.amend().status() == 201 and office.listed() == []

    // Only her taxable wages change, by too little to move the tax.
    expect office.set_tax("futa", "0.006", "7000.01").status() == 200
    expect office.listed() == ["acme 0 1 0"]
  })
}

test "a change that the job hadn't counted when the server died is still listed" {
  with_server(() => {
    office = open_office(filed_quarters: 4)
    office.bonus("2026-02-01", bo, "5")
    scenarios.kill()
    scenarios.start([])
    expect office.reviewer.get("/differences").int_at("items.size") == 1
    expect office.listed() == ["acme 0 1 0"]
  })
}

test "an ordinary pay run, or one that's refused, doesn't put its employer on the list" {
  with_server(() => {
    office = open_office(filed_quarters: 4)
    expect office.acme.void(2).status() == 200 and office.amend().status() == 201
    expect office.listed() == []

    office.bonus("2027-01-15", ann, "5")
    expect office.acme.pay("2026-03-31", "2026-03-31", [(ann, "5")]).contains("reference_taken")
    expect office.acme.void(2).contains("already_voided")
    expect office.reviewer.get("/differences").int_at("items.size") == 0
  })
}

test "a check that was dated in the wrong year, and voided, takes that year off the list" {
  with_server(() => {
    office = open_office(filed_quarters: 4)
    office.bonus("2006-02-01", ann, "500")
    expect office.listed() == ["acme 4 0 0"]
    expect office.acme.void(9).status() == 200
    expect office.listed() == []
  })
}

test "a year that has a filing stays listed when all of its checks are voided" {
  with_server(() => {
    office = open_office(filed_quarters: 1)
    for check_id in 1..=8 { expect office.acme.void(check_id).status() == 200 }
    expect office.listed() == ["acme 3 2 0"]

    // Acme's filing and wages don't keep Bolt's year on the list.
    bolt = scene.add_company("bolt")
    expect bolt.pay("a", "2026-05-01", [(bolt.hire("cy").int_at("id"), "10")]).status() == 201
    office.bonus("2026-12-01", ann, "5")
    expect office.listed() == ["acme 3 2 0", "bolt 4 0 0"]
    expect bolt.void(9).status() == 200 and office.listed() == ["acme 3 2 0"]
  })
}
