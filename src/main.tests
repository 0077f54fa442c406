// Tests that span the routes: who may do what, races, and failures.
import tasks
import server/access_test { Customer }
import server/scenarios { TestClient, wait }
import ./scene { Office, ann, bo, figures, is_conflict, open_office, test_keys, with_server }

with scenarios
with keys.Keys, keys.KeyChecks = test_keys()

// An employer with a whole year behind it, and a draft that's waiting.
fn set_up_employer(name: Str) -> Customer {
  office = scene.new_office(name)
  (acme, owner) = (office.company, office.company.owner)
  employee = acme.hire("{name}-worker").int_at("id")
  _ = acme.hire("{name}-helper")
  _ = acme.pay("{name}-1", "2026-01-31", [(employee, "1234.56")])
  expect office.set_rates("futa", scene.exempt).status() == 200
  expect office.remove_rates("futa").status() == 204
  for quarter in 1..=4 { _ = office.file(quarter) }
  _ = office.release()
  _ = acme.pay("{name}-2", "2026-02-28", [(employee, "78.90")], "bonus")
  _ = office.amend()
  run = acme.pay("{name}-3", "2026-03-31", [(employee, "45.67")], "bonus").int_at("id")
  expect acme.correct(run, "2026-03-30", "{name}-typo").status() == 200
  _ = office.specialist.put("/years/2027/taxes/typo", `{"name":"A","rate":0,"ceiling":0}`)
  expect office.specialist.delete("/years/2027/taxes/typo").status() == 204
  expect office.set_rates("futa", `0.01,0.02,"standard",0`).status() == 200
  for page in ["taxes", "draft", "quarters", "reconciliation", "statements", "filings"] {
    expect owner.get("{office.year_path}/{page}").status() == 200
  }

  Customer {
    people: [owner],
    staff: [scene.admin(), office.specialist, office.reviewer],
    staff_only: [
      "/accounts/*",
      "/employers",
      "/differences",
      "PUT DELETE /years/:year/taxes/:code",
      "POST PUT DELETE /employers/:employer_id/years/*",
    ],
  }
}

// This finds each route by itself, including any that's added later.
test "each route keeps employers apart" {
  set_time_limit(5m)
  access_test.run(with_server, set_up_employer, [:shared("GET /years/:year/taxes")])
}

// The test above knows a leak by its text, and these lines have only numbers.
test "an employer can't read another's filed lines" {
  with_server(() => {
    (office, bolt) = (open_office(filed_quarters: 1), scene.add_company("bolt"))
    expect office.lines_of(1).status() == 200
    expect bolt.owner.get("{office.company.path}/filings/1/lines").status() == 404
    expect bolt.owner.get("{bolt.path}/filings/1/lines").status() == 404
  })
}

test "each role makes only its own kinds of change" {
  with_server(() => {
    office = open_office(filed_quarters: 0)
    (acme, year) = (office.company.path, office.year_path)
    roles: List<(Str, TestClient)> = [
      ("admin", scene.admin()),
      ("specialist", office.specialist),
      ("reviewer", office.reviewer),
      ("employer", office.company.owner),
    ]

    for (path, allowed) in [
      ("/accounts", "admin"),
      ("/employers", "admin"),
      ("{acme}/employees", "specialist employer"),
      ("{acme}/pay-runs", "specialist employer"),
      ("{acme}/checks/1/void", "specialist employer"),
      ("{acme}/pay-runs/1/date", "specialist employer"),
      ("{year}/filings", "specialist"),
      ("{year}/amendments", "specialist"),
      ("{year}/statements", "reviewer"),
    ] {
      for (role, client) in roles {
        expect (client.post(path, `{}`).status() != 403) == allowed.contains(role)
      }
    }
  })
}

fn Office.is_listed(self) -> Bool {
  wait(2s)
  @reviewer.get("/differences").int_at("items.0.draft_lines") > 0
}

test "a bonus that races its quarter's filing is either in it, or listed as a difference" {
  set_time_limit(5m)
  with_server(() => {
    office = open_office(filed_quarters: 0)
    simulate(only: [], () => {
      _ = tasks.map_index(2, i => {
        if i == 0 {
          office.bonus("2026-01-01", bo, "1")
        } else {
          expect office.file(1).status() == 201
        }
      })
    })

    is_filed = office.lines_of(office.get("filings").int_at("items.0.id")).json_at("items.1.after")
      == figures(101, 101, 0.61)
    expect office.is_listed() == not is_filed
  })
}

test "a new rate that races a filing is either in it, or listed as a difference" {
  set_time_limit(5m)
  with_server(() => {
    office = open_office(filed_quarters: 0)
    simulate(only: [], () => {
      statuses = tasks.map_index(2, i => {
        if i == 0 {
          office.set_tax("futa", "0.01", "7000").status()
        } else {
          office.file(1).status()
        }
      })

      expect statuses == [200, 201]
    })

    is_filed = office.lines_of(1).json_at("items.1.after") == figures(100, 100, 1)
    expect office.is_listed() == not is_filed
  })
}

test "whichever order a filing and the loss of its taxes come in, one of them is refused" {
  set_time_limit(5m)
  with_server(() => {
    office = open_office(filed_quarters: 0)
    expect office.set_tax("city", "0.01", "null").status() == 200
    replies = simulate(only: [], () => tasks.map_index(3, i => match i {
      0 => office.file(1)
      1 => office.set_rates("futa", scene.exempt)
      else => office.set_tax("city", "0.01", "null", "assigned")
    }))

    expect replies.count(reply => reply.status() is 200 | 201) == 2
    expect is_conflict(replies[0], "no_taxes")
      or replies[1..].any(reply => is_conflict(reply, "year_has_filings"))

    // If the filing came before a change, that's listed as a difference.
    has_draft = office.draft().int_at("amendments.size") > 0
    expect office.is_listed() == has_draft
  })
}

test "corrections, a new ceiling, an amendment and a release can all come at once" {
  set_time_limit(5m)
  with_server(() => {
    office = open_office(filed_quarters: 4)
    office.bonus("2026-01-01", ann, "500")
    draft = office.draft()
    simulate(only: [], () => {
      _ = tasks.map_index(5, i => match i {
        0 => expect office.company.void(3).status() == 200
        1 => office.bonus("2026-07-01", bo, "1")
        2 => expect office.set_tax("futa", "0.006", "5000").status() == 200
        3 => expect office.file_draft(draft).status() is 201 | 409
        else => expect office.release().status() == 200
      })
    })

    expect office.amend().status() == 201 and office.release().int_at("held.size") == 0
    shown = office.get("reconciliation")
    expect shown.json_at("items.0.agrees") == "true" and shown.json_at("items.1.agrees") == "true"
    expect shown.json_at("items.0.statement.entries.0.figures") == figures(9500, 5000, 30)
    expect shown.json_at("items.1.statement.entries.0.figures") == figures(401, 401, 2.41)
    wait(2s)
    expect office.reviewer.get("/differences").int_at("items.size") == 0
  })
}

test "whatever fails, a year's amendments are filed once, and all or none" {
  set_time_limit(10m)
  with_server(() => {
    opened = open_office(filed_quarters: 4)
    opened.bonus("2026-01-01", ann, "500")
    office = Office { ..opened, specialist: opened.specialist.with_header("idempotency-key", "k") }
    draft = office.draft()
    _ = simulate(() => office.file_draft(draft))
    expect office.get("filings").int_at("items.size") is 4 | 6

    expect office.file_draft(draft).int_at("items.size") == 2
    expect office.get("filings").int_at("items.size") == 6
    expect office.release().int_at("released.size") == 2
    expect scenarios.becomes_true(
      5m,
      () => office.reviewer.get("/differences").int_at("items.size") == 0,
    )
  })
}

test "the health check needs no token" {
  with_server(() => expect scenarios.anonymous().get("/healthz").status() == 200)
}
