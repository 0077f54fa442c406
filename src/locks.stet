// How writers take turns. Every lock that a route asks for is taken here.
//
// Transactions run at read committed, so these locks are what keeps a handler's checks true until
// it commits. Serializable won't do: a large filing conflicts with other employers' pay runs on
// every try.
//
// Take a lock before reading what it covers. To avoid deadlocks, a year's taxes or a run's date
// come before an employer's year, and an earlier year before a later one.
//
// A lock that's `exclusive` is for changing what it covers. One that's `shared` only keeps that
// from changing, and any number of transactions can hold it at once.
import error
import sql { Row }
import server/db { Tx }
import server/row
import ./access { Specialist, Submitter, Viewer }
import ./calendar { Quarter, Year }

// A writer that's waiting holds a connection, so after this long it gives up, with a 503.
pub const max_wait = 10s

// ## A year's taxes

// The first half of an advisory lock's key. The second is the year.
const taxes_key = 941

// A change to a tax holds up the year's other writers while it waits. So it waits only this long at
// a time, and then lets them go ahead and queues again. Small filings end well within that. Those
// who waited may then spend 3 s behind the largest amendment's commit, and are promised 6 s in all.
const patience = 1500ms

const max_tries = max_wait.ms().ceil_div(patience.ms())

// Postgres's code for a wait that has reached its lock_timeout.
const lock_not_available: Str = "55P03"

// Waits for everything that's under way in that year to end, for all employers, and keeps anything
// new from starting.
pub fn taxes_exclusive(edit tx: Tx, specialist: Specialist, year: Year) {
  // However many tries it takes, the last one got both locks.
  claim if succeeds {
    last lock_taxes(_, year) returned _ and last lock_summaries(_, _, year) returned _
  }

  usual = row.required(tx.one<Text>("select current_setting('lock_timeout')"))
  set_lock_timeout(edit tx, "{patience.ms()}ms")
  for tries in 1..=max_tries {
    // A savepoint that fails gives up the locks that it took.
    tx.savepoint(attempt => {
      lock_taxes(edit attempt, year)
      lock_summaries(edit attempt, specialist, year)
    }) catch e {
      if e.code == lock_not_available and tries < max_tries { continue }
      fail e
    }

    break
  }

  set_lock_timeout(edit tx, usual)
}

fn set_lock_timeout(edit tx: Tx, limit: Str) {
  tx.execute("select set_config('lock_timeout', {limit}, true)")
}

fn lock_taxes(edit tx: Tx, year: Year) {
  tx.execute("select pg_advisory_xact_lock({taxes_key}::int, {year}::int)")
}

// Takes every employer's turn in that year.
fn lock_summaries(edit tx: Tx, specialist: Specialist, year: Year) {
  _ = tx.all<Int>("select id from {access.summaries_to_lock(specialist, year)} for update")
}

pub fn taxes_shared(edit tx: Tx, year: Year) {
  tx.execute("select pg_advisory_xact_lock_shared({taxes_key}::int, {year}::int)")
}

// ## A run's date

// When a run's wages count as paid.
pub data Period is Row { year: Year, quarter: Quarter }

// Waits for that run's voids and corrections to end, and keeps new ones from starting.
pub fn date_exclusive(edit tx: Tx, submitter: Submitter, run_id: Int) -> Period {
  runs = access.editable_pay_runs(submitter)
  error.found(tx.one<Period>("select year, quarter from {runs} where id = {run_id} for update"))
}

// Waits for a correction to the run's date, and keeps another from starting. Until then, there's no
// telling which year to lock for its checks.
pub fn date_shared(edit tx: Tx, submitter: Submitter, run_id: Int) -> Period {
  runs = access.editable_pay_runs(submitter)
  error.found(tx.one<Period>("select year, quarter from {runs} where id = {run_id} for share"))
}

// ## One employer

// Covers the year's rates, checks, filings and statements. The lock is on its summary, so that the
// job which fills that in takes its turn too. A year that has no summary yet has nothing on file.
pub fn employers_year(edit tx: Tx, viewer: Viewer, year: Year) {
  summaries = access.summaries(viewer)
  tx.execute("""
    insert into {summaries}
      (employer_id, year, draft_lines, outdated_statements, unreleased_statements)
    values ({viewer.employer_id}, {year}, 0, 0, 0) on conflict (employer_id, year) do nothing
    """)
  _ = row.required(tx.one<Int>("select id from {summaries} where year = {year} for update"))
}

// Has an employer's hires take turns, so that they can be counted.
pub fn hiring(edit tx: Tx, submitter: Submitter) {
  employer = access.employer_to_lock(submitter)
  _ = row.required(tx.one<Int>("select id from {employer} for no key update"))
}
