// A payroll service that matches pay runs to quarterly filings and annual statements. Any number of
// copies can share the database. NOTES.md lists the rules that must always hold.

import cores
import keys
import settings
import system
import time
import server/config
import server/db { Db, Tx }
import server/http
import ./access
import ./accounts
import ./amendments
import ./book
import ./database
import ./differences
import ./employees
import ./employers
import ./filings
import ./loader
import ./locks
import ./pay_runs
import ./rates
import ./reconciliation
import ./statements
import ./summary
import ./summary_job
import ./taxes

// The rules below cover every route, including any that's added later. SQL can only write to a
// payroll table by taking it from one of access.stet's `editable_` functions.

// Nothing is filed unless its transaction has locked that employer's year. What's filed is exactly
// the difference that it then read.
claim never uses access.editable_filings except [filings.save]
claim never uses access.editable_filing_lines except [filings.save]

claim before filings.save(_, filer, year, filing, _) inside db.change {
  last loader.lock_and_load(_, filer.viewer, year) returned current
    and book.is_exact(filing, current)
}

// Whether a quarter has ended is judged by the clock's own date, in UTC.
claim before book.Book.original_filing(_, _, today) inside db.change {
  last Clock.now() returned now and today == time.date(now)
}

// No statement is released without that lock either. Each is the total of that employee's four
// amended quarters, as they were then read.
claim never uses access.editable_statements except [statements.save]
claim never uses access.editable_statement_entries except [statements.save]

claim before statements.save(_, releaser, year, releases) inside db.change {
  last loader.lock_and_load(_, releaser.viewer, year) returned current
    and every release in releases { statements.is_cleared(release, current) }
}

// No check is added or voided unless its transaction has told the reviewers' list, with that
// employer's year locked.
claim before access.editable_checks(submitter) inside db.change {
  summary.note_pay(_, submitter.viewer, _, _) returned _
}

claim before summary.note_pay(_, viewer, year, _) inside db.change {
  locks.employers_year(_, viewer, year) returned _
}

// Only a new run or a void can write to a check, and only a new run or a correction to a run. The
// two locks just read it.
claim never uses access.editable_checks except [pay_runs.add_pay_run, pay_runs.void_check]

claim never uses access.editable_pay_runs except [
  pay_runs.add_pay_run,
  pay_runs.save_date,
  locks.date_exclusive,
  locks.date_shared,
]

// No date is changed unless its transaction has locked the run, and told the list of both the
// quarter that it was then in and the new date's.
claim before pay_runs.save_date(_, submitter, id, new, to) inside db.change {
  last locks.date_exclusive(_, submitter, id) returned from
    and summary.note_pay(_, submitter.viewer, from.year, from.quarter) returned _
    and summary.note_pay(_, submitter.viewer, to.year, to.quarter) returned _
    and to.year == new.paid_on.year
    and 3 * to.quarter - 2 <= new.paid_on.month <= 3 * to.quarter
}

// No request locks a year after a later one, so corrections that cross can't each wait for the
// other. A transaction that's run again starts with no locks, by reading its caller's account.
claim before locks.employers_year(_, _, year) inside db.change {
  after locks.employers_year(_, _, held) returned _ { held <= year or access.account_of called }
}

// No tax changes unless the list has been told, with its year's taxes locked.
claim before access.editable_taxes(_, year) inside db.change {
  summary.note_tax_change(_, _, year) returned _
}

claim before summary.note_tax_change(_, _, year) inside db.change {
  locks.taxes_exclusive(_, _, year) returned _
}

// And for an employer's rates, with the year's taxes held still.
claim before access.editable_rates(setter, year) inside db.change {
  locks.taxes_shared(_, year) returned _
    and locks.employers_year(_, setter.viewer, year) returned _
    and summary.note_change(_, setter.viewer, year) returned _
}

// Only a change to a tax puts other employers on the list.
claim never uses summary.note_tax_change except [taxes.set_tax, taxes.remove_tax]

// Only the job fills in a year's counts, so no route can take an employer off the list.
claim never uses access.summaries except [
  locks.employers_year,
  summary.note_change,
  summary_job.recalculate,
]

claim never uses access.summaries_for_tax_change except [summary.note_tax_change]

// Rows that are handed out to be locked go to nothing but their lock.
claim never uses access.summaries_to_lock except [locks.lock_summaries]
claim never uses access.employer_to_lock except [locks.hiring]

fn add_routes(edit router: http.Router<Text>) {
  employers.add_routes(edit router)
  accounts.add_routes(edit router)
  taxes.add_routes(edit router)
  rates.add_routes(edit router)
  employees.add_routes(edit router)
  pay_runs.add_routes(edit router)
  filings.add_routes(edit router)
  amendments.add_routes(edit router)
  statements.add_routes(edit router)
  differences.add_routes(edit router)
  reconciliation.add_routes(edit router)
  summary_job.add_job(edit router)
  router.health("/healthz", () => true)
}

// HOSTS lists the names that the server answers to, and DATABASE_URL names the database.
fn main() {
  system.private_file_modes()  // so that this machine's other users can't read what it saves
  host = settings.host("HOST") else "127.0.0.1"
  port = settings.port("PORT") else 8080
  admin_token = Keys.get("ADMIN_TOKEN") else fail config.invalid("ADMIN_TOKEN", "it isn't set")
  if not keys.has_min_size(admin_token, 16) {
    fail config.invalid("ADMIN_TOKEN", "it's under 16 bytes, so it could be guessed")
  }

  // A request holds one of 16 connections, even while it waits for a lock. So one caller, or two,
  // mustn't be able to take them all.
  http_config = http.Config { max_body: 65_536, calls_per_tenant: 6 }

  // Check the settings first, since a migration can't be undone.
  http_config.validate(host)

  // locks.stet says how writers take turns.
  var opened = db.open_from_settings(db.all_read_committed())
  opened.lock_timeout = locks.max_wait
  opened.migrate<database.Migrations>()

  // Up to four cores serve requests. They share what's created above, and the database's
  // connections. Each has its own copy of anything that's created inside this call.
  cores.each(config.core_count(port), _ => {
    with Db = opened {
      http.serve(
        host,
        port,
        http_config,
        request => access.sign_in(request, admin_token),
        http.json_errors,
        add_routes,
      )
    }
  })
}
