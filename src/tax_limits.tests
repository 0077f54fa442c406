import keys
import tasks
import server/scenarios
import ./scene { Office, exempt, is_conflict, open_office, standard, test_keys, with_server }

with scenarios
with keys.Keys, keys.KeyChecks = test_keys()

// Adds taxes whose codes are all1, all2 and so on, or else assigned1.
fn Office.insert_taxes(self, count: Int, applies_to: Str) {
  scene.run_sql("""
    insert into tax (year, code, name, rate, applies_to)
    select {@year}, {applies_to}::text || n, 'A tax', 0.01, {applies_to}::text
    from generate_series(1, {count}::int) n
    """)
}

test "a year has 200 taxes, and an employer's year 20" {
  with_server(() => {
    opened = scene.new_office("acme")
    office = opened.turn_to(opened.company, 2025)
    office.insert_taxes(19, "all")
    office.insert_taxes(180, "assigned")
    expect office.set_tax("last", "0.01", "null", "assigned").status() == 200
    expect is_conflict(office.set_tax("more", "0.01", "null", "assigned"), "too_many_taxes")

    expect office.set_rates("assigned1", standard).status() == 200
    before = [office.reviewer.get("/years/2025/taxes"), office.get("taxes")]
    expect is_conflict(office.set_rates("assigned2", standard), "too_many_taxes")
    expect is_conflict(office.set_tax("assigned3", "0.02", "null", "all"), "too_many_taxes")
    expect office.reviewer.get("/years/2025/taxes").body == before[0].body
    expect office.get("taxes").body == before[1].body

    // A tax counts until it's exempt all year.
    expect office.set_rates("all1", `"exempt","exempt","exempt",0`).status() == 200
    expect is_conflict(office.set_rates("assigned2", standard), "too_many_taxes")
    expect office.set_rates("all1", exempt).status() == 200
    expect office.set_rates("assigned2", standard).status() == 200
    expect is_conflict(office.remove_rates("all1"), "too_many_taxes")

    // Other employers, and other years, have their own 20.
    bolt = office.turn_to(scene.add_company("bolt"), 2025)
    expect bolt.set_rates("assigned3", standard).status() == 200
    expect opened.set_tax("city", "0.01", "null").status() == 200
  })
}

test "20 taxes can apply to all, even if no employer owes them" {
  with_server(() => {
    office = scene.new_office("acme")
    office.insert_taxes(19, "all")
    expect office.set_rates("futa", exempt).status() == 200
    expect is_conflict(office.set_tax("city", "0.01", "null"), "too_many_taxes")
    expect office.set_tax("city", "0.01", "null", "assigned").status() == 200
    expect is_conflict(office.set_tax("city", "0.01", "null", "all"), "too_many_taxes")
  })
}

test "a tax that's on file counts once toward an employer's 20, even if it's no longer owed" {
  with_server(() => {
    office = open_office(filed_quarters: 0)
    office.insert_taxes(19, "all")
    office.insert_taxes(1, "assigned")
    expect office.file(1).int_at("line_count") == 40
    expect office.set_tax("all1", "0.01", "null", "assigned").status() == 200
    expect is_conflict(office.set_tax("city", "0.01", "null"), "too_many_taxes")

    expect office.set_rates("futa", exempt).status() == 200 and office.amend().status() == 201
    expect is_conflict(office.set_rates("assigned1", standard), "too_many_taxes")
    expect office.set_rates("assigned1", exempt).status() == 200
    expect office.set_rates("all1", standard).status() == 200
  })
}

test "an employer's last place goes to one of the changes that race for it" {
  set_time_limit(5m)
  with_server(() => {
    office = scene.new_office("acme")
    office.insert_taxes(18, "all")
    office.insert_taxes(2, "assigned")
    statuses = simulate(only: [], () => tasks.map_index(3, i => match i {
      0 => office.set_tax("city", "0.01", "null").status()
      else => office.set_rates("assigned{i}", standard).status()
    }))

    expect statuses.sorted() == [200, 409, 409]
    expect office.get("taxes").int_at("items.size") == 20
  })
}
