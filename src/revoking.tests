// The admin ends a token while one of its requests is under way. That request is stopped just
// before its commit, when it holds every lock that it will ever take.
import keys
import sql
import tasks
import server/scenarios { Reply, TestClient, wait }
import ./locks { during }
import ./scene { Office, admin, ann, test_keys, with_server, with_token }

with scenarios
with keys.Keys, keys.KeyChecks = test_keys()

// The accounts' ids.
const owner_id = 2
const specialist_id = 3
const reviewer_id = 4

type Ending = revoke | replace

// The admin gets an answer within two seconds, and from then on the old token is refused.
fn Ending.expect_prompt(self, account_id: Int, old_token: TestClient) {
  (path, began) = ("/accounts/{account_id}/token", Clock.monotonic())
  reply = if self == :revoke { admin().delete(path) } else { admin().post(path, "") }
  expect reply.status() == if self == :revoke { 204 } else { 201 }
  expect Clock.monotonic() - began < 2s

  expect old_token.get("/employers").status() == 401
  expect old_token.post("/employers/2/years/2026/amendments", "\{}").status() == 401
  if self == :replace {
    expect with_token("new", reply.text_at("token")).get("/years/2026/taxes").status() == 200
  }
}

// Postgres takes this lock on an account for any new row that names it, in whatever table.
test "a token can be ended while rows that name its account are being saved" {
  ending = each(Ending.all)
  with_server(() => {
    office = scene.new_office("acme")
    during(:hold("select id from account for key share"), seconds: 12, () => {
      ending.expect_prompt(owner_id, office.company.owner)
    })
  })
}

// From here on, a write to any table but the accounts waits at its commit for advisory lock 1.
const stop_at_commit: Sql = """
  do $$ declare name text; begin
    create function stop() returns trigger language plpgsql
      as 'begin perform pg_advisory_xact_lock_shared(1); return null; end';
    for name in
      select tablename from pg_tables
      where schemaname = 'public' and tablename <> 'account' and tablename not like 'st\\_%'
      order by tablename
    loop
      execute 'create constraint trigger stop after insert or update or delete on ' || name
        || ' initially deferred for each row execute function stop()';
    end loop;
  end $$
  """

table Write   | account_id: Int | status: Int {
  hire        | owner_id        | 201
  pay         | owner_id        | 201
  void        | owner_id        | 200
  correct     | owner_id        | 200
  set_tax     | specialist_id   | 200
  remove_tax  | specialist_id   | 204
  set_rates   | specialist_id   | 200
  clear_rates | specialist_id   | 204
  file        | specialist_id   | 201
  amend       | specialist_id   | 201
  release     | reviewer_id     | 200
}

fn Write.send(self, office: Office) -> Reply {
  match self {
    :hire => office.company.hire("cy")
    :pay => office.company.pay("more", "2026-02-01", [(ann, "1")])
    :void => office.company.void(1)
    :correct => office.company.correct(1, "2025-03-31")
    :set_tax => office.set_tax("futa", "0.01", "7000")
    :remove_tax => office.specialist.delete("/years/2026/taxes/ny")
    :set_rates => office.set_rates("ny", scene.standard)
    :clear_rates => office.remove_rates("ny")
    :file => office.file(4)
    :amend => office.amend()
    :release => office.release()
  }
}

// Leaves something for that write to save.
fn open_for(write: Write) -> Office {
  office = scene.open_office(filed_quarters: if write == :file { 3 } else { 4 })
  _ = scene.add_company("bolt")
  expect office.set_tax("ny", "0.01", "null", "assigned").status() == 200
  expect office.set_rates("ny", scene.exempt).status() == 200
  if write == :amend { office.bonus("2026-01-01", ann, "500") }
  wait(2s)
  office
}

test "a token can be ended in the middle of any of its writes, which then finishes" {
  set_time_limit(5m)
  (ending, write) = (each(Ending.all), each(Write.all))
  with_server(() => {
    office = open_for(write)
    sender = [office.company.owner, office.specialist, office.reviewer][write.account_id - owner_id]
    scene.run_sql(stop_at_commit)
    during(:hold("select pg_advisory_xact_lock(1)"), seconds: 12, () => {
      _ = tasks.all(
        () => {
          began = Clock.monotonic()
          expect write.send(office).status() == write.status
          expect Clock.monotonic() - began > 10s
        },
        () => {
          wait(1s)
          ending.expect_prompt(write.account_id, sender)
        },
      )
    })

    if write == :amend {
      expect admin().get("{office.year_path}/draft").int_at("amendments.size") == 0
    }
  })
}
