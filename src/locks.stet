// Transactions run at read committed, so these locks are what keeps a handler's checks true until
// it commits. Serializable won't do: a large filing conflicts with other employers' pay runs on
// every try.
//
// Take a lock before reading what it covers. To avoid deadlocks, a year's taxes or a run's date
// come before an employer's year, and an earlier year before a later one.
import error
import sql { Row }
import server/db { Tx }
import server/row
import ./access { Specialist, Submitter, Viewer }
import ./calendar { Quarter, Year }

// The first half of an advisory lock's key. The second is the year.
const taxes_key = 941

// A change to a tax holds up the year's other writers while it waits. So it waits only this long at
// a time, and then lets them go ahead and queues again. Small filings end well within that. Those
// who waited may then spend 3 s behind the largest amendment's commit, and are promised 6 s in all.
const patience = 1500ms

// Together these come to about the 10 s that any other writer waits.
const max_tries = 7

// Postgres's code for a wait that has reached its lock_timeout.
const lock_not_available: Str = "55P03"

// Waits for everything that's under way in that year to end, for all employers, and keeps anything
// new from starting.
pub fn change_taxes(edit tx: Tx, specialist: Specialist, year: Year) {
  // However many tries it takes, the last one got both locks.
  claim if succeeds {
    last lock_taxes(_, year) returned _ and last access.lock_summaries(_, _, year) returned _
  }

  usual = row.required(tx.one<Text>("select current_setting('lock_timeout')"))
  set_lock_timeout(edit tx, "{patience.ms()}ms")
  for tries in 1..=max_tries {
    // A savepoint that fails gives up the locks that it took.
    tx.savepoint(attempt => {
      lock_taxes(edit attempt, year)
      access.lock_summaries(edit attempt, specialist, year)
    }) catch e {
      if e.code == lock_not_available and tries < max_tries { continue }
      fail e
    }

    break
  }

  set_lock_timeout(edit tx, usual)
}

fn set_lock_timeout(edit tx: Tx, limit: Str) {
  tx.execute("select set_config('lock_timeout', {limit}, true)")
}

fn lock_taxes(edit tx: Tx, year: Year) {
  tx.execute("select pg_advisory_xact_lock({taxes_key}::int, {year}::int)")
}

// Any number of employers can hold this at once.
pub fn keep_taxes(edit tx: Tx, year: Year) {
  tx.execute("select pg_advisory_xact_lock_shared({taxes_key}::int, {year}::int)")
}

// When a run's wages count as paid.
pub data Period is Row { year: Year, quarter: Quarter }

// Waits for that run's voids and corrections to end, and keeps new ones from starting.
pub fn change_date(edit tx: Tx, submitter: Submitter, run_id: Int) -> Period {
  runs = access.editable_pay_runs(submitter)
  error.found(tx.one<Period>("select year, quarter from {runs} where id = {run_id} for update"))
}

// Waits for a correction to the run's date, and keeps another from starting. Until then, there's no
// telling which year to lock for its checks. Any number of voids can hold this at once.
pub fn keep_date(edit tx: Tx, submitter: Submitter, run_id: Int) -> Period {
  runs = access.editable_pay_runs(submitter)
  error.found(tx.one<Period>("select year, quarter from {runs} where id = {run_id} for share"))
}

// Covers the year's rates, checks, filings and statements. The lock is on its summary, so that the
// job which fills that in takes its turn too. A year that has no summary yet has nothing on file.
pub fn employers_year(edit tx: Tx, viewer: Viewer, year: Year) {
  summaries = access.summaries(viewer)
  tx.execute("""
    insert into {summaries}
      (employer_id, year, draft_lines, outdated_statements, unreleased_statements)
    values ({viewer.employer_id}, {year}, 0, 0, 0) on conflict (employer_id, year) do nothing
    """)
  _ = row.required(tx.one<Int>("select id from {summaries} where year = {year} for update"))
}
