// The access test knows a leak by the text in it, and a payroll is mostly numbers. This plays a
// scene twice, with two different payrolls for Acme, and fails if Bolt is sent anything different
// by any route, even in a count, a total or a refusal.
//
// Every route is tried with each id and word in the scene, so keep it small.
import keys
import server/scenarios
import server/two_worlds
import ./scene { ann, test_keys, with_server }

with scenarios
with keys.Keys, keys.KeyChecks = test_keys()

test "an employer can't tell whom another has hired, or what it has paid, voided or filed" {
  set_time_limit(5m)
  two_worlds.run(with_server, worlds => {
    office = scene.new_office("acme")
    (acme, bolt) = (office.company, scene.add_company("bolt"))

    // All employers' ids come from the same counters (see NOTES.md), so both add as many rows.
    _ = worlds.secretly_either(
      owner: acme.owner,
      outsiders: [bolt.owner],
      () => {
        expect acme.hire("ann").status() == 201
        acme.pay("a", "2026-01-01", [(ann, "1000000000")])
      },
      () => {
        expect acme.hire("bo").status() == 201
        expect acme.pay("b", "2026-12-31", [(ann, "1")], "bonus").status() == 201
        acme.void(1)
      },
    )

    // So only the first world has filed lines and a statement.
    for quarter in 1..=4 { expect office.file(quarter).status() == 201 }
    expect office.release().status() == 200

    // Bolt tries Acme's references, its employee, its check and its run.
    own = bolt.hire("ann").int_at("id")
    _ = bolt.pay("a", "2026-01-01", [(own, "1")])
    _ = bolt.pay("b", "2026-01-01", [(ann, "1")])
    _ = bolt.void(1)
    _ = bolt.correct(1, "2026-01-01")
    _ = bolt.correct(2, "2026-01-01")
  })
}

// With these rates to copy, the search for a PUT that Bolt may send outgrows what a test can hold.
// The test above tries that route, and here Bolt sends it by hand.
test "an employer can't tell another's rates, even from its own figures" {
  set_time_limit(5m)
  two_worlds.run(
    with_server,
    worlds => {
      (office, bolt) = (scene.new_office("acme"), scene.add_company("bolt"))
      _ = bolt.pay("a", "2026-01-01", [(bolt.hire("bo").int_at("id"), "100")])
      _ = worlds.secretly(
        owner: office.company.owner,
        outsiders: [bolt.owner],
        () => office.set_rates("futa", `0.054,"exempt",0,0`),
      )

      _ = bolt.owner.put("{office.year_path}/taxes/futa", `{"rates":[0,0,0,0]}`)
    },
    except: ["PUT /employers/:employer_id/years/:year/taxes/:code"],
  )
}
