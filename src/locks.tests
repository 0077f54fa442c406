// Each test keeps a transaction of its own open, and sends a request in the meantime. So it doesn't
// depend on a lucky order of tasks, as a race between two requests does.
import keys
import tasks
import server/db
import server/scenarios { Reply, wait }
import server/test_db
import ./scene { Company, ann, figures, is_conflict, open_office, test_keys, with_server }

with scenarios
with keys.Keys, keys.KeyChecks = test_keys()

pub type Work =
  | void_first_check
  | raise_rate
  | assign_taxes
  | exempt_from_first_tax
  | file_empty_quarter
  | pay_5000th_person
  | move_first_run_to_2025
  | hold(Sql)

// The lock that `employers_year` takes. Only a request has the Viewer that it needs.
fn lock_year(edit tx: Tx) {
  tx.execute(db.unchecked("select id from summary for update"))
}

// Each takes the locks that its route does.
fn Work.begin(self, edit tx: Tx) {
  match self {
    :void_first_check => {
      lock_year(edit tx)
      tx.execute(db.unchecked("""
        update pay_check set voided_at = now(), voided_by = 1, void_reason = 'lost' where id = 1
        """))
    }
    :raise_rate => {
      lock_taxes(edit tx, 2026)
      tx.execute(db.unchecked("update tax set rate = 0.01"))
    }
    :assign_taxes => {
      lock_taxes(edit tx, 2026)
      tx.execute(db.unchecked("update tax set applies_to = 'assigned'"))
    }
    :exempt_from_first_tax => {
      taxes_shared(edit tx, 2026)
      lock_year(edit tx)
      tx.execute(db.unchecked("""
        insert into employer_rate values (1, 2026, 1, '["exempt", "exempt", "exempt", "exempt"]')
        """))
    }
    :file_empty_quarter => {
      taxes_shared(edit tx, 2026)
      lock_year(edit tx)
      tx.execute(db.unchecked("insert into filing values (9, 1, 2026, 1, 0, null, 0, 1)"))
    }
    :pay_5000th_person => {
      lock_year(edit tx)
      tx.execute(db.unchecked("insert into pay_check values (9999, 1, 1, 5000, 1)"))
    }
    :move_first_run_to_2025 => {
      tx.execute(db.unchecked("select id from pay_run where id = 1 for no key update"))
      lock_year(edit tx)
      tx.execute(db.unchecked("""
        update pay_run set paid_on = '2025-03-30', year = 2025, quarter = 1, first_paid_on = paid_on,
          date_changed_by = 1, date_changed_at = now(), date_change_reason = 'typo'
        where id = 1
        """))
    }
    :hold(lock) => tx.execute(db.unchecked(lock))
  }
}

// Begins the work, and commits it after `seconds`. `meanwhile` starts one second in.
pub fn during<T>(work: Work, seconds: Int = 2, meanwhile: concurrent fn() -> T) -> T {
  (_, answer) = tasks.all(
    () => with db.Pool = db.new_pool(), db.Db = test_db.of_scene() {
      db.transaction_no_retry(tx => {
        work.begin(edit tx)
        for _ in 0..seconds {
          _ = tasks.sleep(1s)
          tx.execute("select 1")  // A transaction that's idle for 3 s is ended.
        }
      })
    },
    () => {
      wait(1s)
      meanwhile()
    },
  )

  answer
}

test "a release waits for a void that's under way, and holds that statement" {
  with_server(() => {
    office = open_office(filed_quarters: 4)
    expect during(:void_first_check, () => office.release()).body == `{"released":[2],"held":[1]}`
  })
}

test "a release waits for a new rate that's under way, and holds every statement" {
  with_server(() => {
    office = open_office(filed_quarters: 4)
    expect during(:raise_rate, () => office.release()).body == `{"released":[],"held":[1,2]}`
  })
}

test "a filing waits for a void or a new rate that's under way, and has it" {
  with_server(() => {
    office = open_office(filed_quarters: 0)
    expect during(:void_first_check, () => office.file(1)).int_at("line_count") == 1
    expect is_conflict(during(:raise_rate, () => office.file(2)), "unfiled_differences")
  })
}

test "an amendment waits for a void that's under way, and finds that its draft has changed" {
  with_server(() => {
    office = open_office(filed_quarters: 4)
    office.bonus("2026-02-01", ann, "500")
    draft = office.draft()
    wait(2s)
    expect is_conflict(during(:void_first_check, () => office.file_draft(draft)), "draft_changed")
  })
}

test "pay waits for a filing that's under way, and is then listed as a difference" {
  with_server(() => {
    office = scene.new_office("acme")
    expect office.company.hire("ann").status() == 201
    office.bonus("2026-12-01", ann, "1")
    late = during(:file_empty_quarter, () => office.company.pay("late", "2026-01-01", [(ann, "1")]))
    expect late.status() == 201
    wait(2s)
    expect office.reviewer.get("/differences").int_at("items.0.draft_lines") == 1
  })
}

test "a pay run waits for one that's under way, and finds the year's last place taken" {
  with_server(() => {
    acme = scene.add_company("acme")
    scene.insert_employees(5001)
    expect acme.pay_all("a", "2026-01-01", 1, 4999).status() == 201
    late = during(:pay_5000th_person, () => acme.pay("b", "2026-12-01", [(5001, "1")]))
    expect is_conflict(late, "too_many_paid")
  })
}

test "a void waits for a correction that's under way, and is listed in the run's new year" {
  with_server(() => {
    office = scene.new_office("acme")
    office.bonus("2026-12-30", office.company.hire("ann").int_at("id"), "100")
    earlier = office.turn_to(office.company, 2025)
    expect earlier.set_tax("futa", "0.006", "7000").status() == 200
    expect earlier.file(1).status() == 201

    // This stands for what the job would count once the run has moved. The void makes it wrong.
    scene.run_sql("update summary set draft_lines = 1 where year = 2025")
    expect during(:move_first_run_to_2025, () => office.company.void(1)).status() == 200
    expect earlier.listed() == ["acme 3 0 0 0"]
  })
}

test "a correction waits for a filing that's under way, and is then listed as a difference" {
  paid_on = each("2025-12-01", "2026-12-01", "2027-01-01")
  with_server(() => {
    office = scene.new_office("acme")
    office.bonus(paid_on, office.company.hire("ann").int_at("id"), "1")
    office.bonus("2026-12-31", ann, "1")
    expect during(:file_empty_quarter, () => office.company.correct(1, "2026-01-01")).status()
      == 200
    expect office.listed() == ["acme 3 1 0 0"]
  })
}

test "a correction waits for a pay run that's under way, and finds the year's last place taken" {
  with_server(() => {
    acme = scene.add_company("acme")
    scene.insert_employees(5001)
    expect acme.pay_all("a", "2026-01-01", 1, 4999).status() == 201
    expect acme.pay_all("b", "2025-01-01", 5001, 5001).status() == 201
    late = during(:pay_5000th_person, () => acme.correct(2, "2026-12-01"))
    expect is_conflict(late, "too_many_paid")
  })
}

// If it held the later year while it waited, it could deadlock with one that's going the other way.
test "a correction that's waiting for the earlier of its years leaves the later one free" {
  (run_id, paid_on) = each((1, "2026-06-01"), (2, "2025-06-01"))
  with_server(() => {
    office = scene.new_office("acme")
    office.bonus("2025-01-01", office.company.hire("ann").int_at("id"), "1")
    office.bonus("2026-01-01", ann, "1")
    corrected = during(:hold("select id from summary where year = 2025 for update"), () => {
      (reply, _) = tasks.all(
        () => office.company.correct(run_id, paid_on),
        () => {
          wait(100ms)
          began = Clock.monotonic()
          office.bonus("2026-12-01", ann, "1")
          expect Clock.monotonic() - began < 500ms
        },
      )

      reply
    })

    expect corrected.status() == 200
  })
}

test "a tax isn't removed from under a filing that's under way" {
  with_server(() => {
    office = open_office(filed_quarters: 0)
    removal = during(:file_empty_quarter, () => office.specialist.delete("/years/2026/taxes/futa"))
    expect is_conflict(removal, "year_has_filings")
  })
}

test "an employer's last tax isn't taken from under a filing that's under way" {
  is_by_rates = each(true, false)
  with_server(() => {
    office = open_office(filed_quarters: 0)
    change = during(:file_empty_quarter, () => if is_by_rates {
      office.set_rates("futa", scene.exempt)
    } else {
      office.set_tax("futa", "0.006", "7000", "assigned")
    })

    expect is_conflict(change, "year_has_filings")
  })
}

test "a filing waits for a change that's under way, and finds that it owes no tax" {
  work = each(Work.assign_taxes, :exempt_from_first_tax)
  with_server(() => {
    office = open_office(filed_quarters: 0)
    expect is_conflict(during(work, () => office.file(1)), "no_taxes")
  })
}

test "two changes that each leave a filed quarter one tax can't leave it none" {
  (work, is_by_rates) = each(
    (Work.exempt_from_first_tax, true),
    (Work.exempt_from_first_tax, false),
    (Work.assign_taxes, true),
  )

  with_server(() => {
    office = open_office(filed_quarters: 1)
    expect office.set_tax("city", "0.01", "null").status() == 200
    if is_by_rates {
      expect office.set_rates("city", scene.standard).status() == 200
    }

    second = during(work, () => if is_by_rates {
      office.set_rates("city", scene.exempt)
    } else {
      office.specialist.delete("/years/2026/taxes/city")
    })

    expect is_conflict(second, "year_has_filings")
  })
}

// Sends 30 requests at once, which is more than there are connections, while their year is locked.
// Another employer mustn't have to wait for that lock.
fn expect_unhindered(other: Company, request: concurrent fn(Int) -> Reply) {
  _ = during(:void_first_check, () => {
    (_, reply) = tasks.all(
      () => tasks.map_index(30, i => request(i).status()),
      () => {
        wait(100ms)
        began = Clock.monotonic()
        hired = other.hire("cy")
        expect hired.status() == 201 and Clock.monotonic() - began < 500ms
        hired
      },
    )

    reply
  })
}

test "an employer's voids that wait for its year don't hold up another employer" {
  with_server(() => {
    office = open_office(filed_quarters: 0)
    expect_unhindered(scene.add_company("bolt"), _ => office.company.void(2))
  })
}

type Flood = pay_runs | dates | many_accounts | filings | releases | taxes | rates

test "nobody's requests hold up another employer, whatever they are and however many accounts" {
  flood = each(Flood.all)
  with_server(() => {
    office = open_office(filed_quarters: 0)
    clerks = List.filled_by(10, i => Company {
      ..office.company,
      owner: scene.add_account("clerk{i}", "employer", 1),
    })

    expect_unhindered(scene.add_company("bolt"), i => match flood {
      :pay_runs => office.company.pay("r{i}", "2026-01-01", [(ann, "1")])
      :dates => office.company.correct(1, "2026-01-01")
      :many_accounts => clerks[i % clerks.size].void(2)
      :filings => office.file(1)
      :releases => office.release()
      :taxes => office.set_tax("futa", "0.01", "7000")
      :rates => office.set_rates("futa", scene.standard)
    })
  })
}

test "an employer and a specialist can each have six requests waiting, and a seventh is sent back" {
  with_server(() => {
    office = open_office(filed_quarters: 0)
    senders = [copy office.company, Company { ..office.company, owner: office.specialist }]
    seventh = during(:void_first_check, () => {
      (statuses, reply) = tasks.all(
        () => tasks.map_index(
          12,
          i => senders[i % 2].pay("r{i}", "2026-01-01", [(ann, "1")]).status(),
        ),
        () => {
          wait(100ms)
          expect office.reviewer.get("/employers").status() == 200
          office.company.void(2)
        },
      )

      expect statuses.all(status => status == 201)
      reply
    })

    expect seventh.status() == 429 and seventh.contains("retry-after")
    expect office.company.void(2).status() == 200
  })
}
