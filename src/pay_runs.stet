// Pay runs and their checks. A late bonus is a pay run too, dated when it was paid.
import error
import json { Json }
import sql { Row }
import time { Date }
import server/db { Page, Tx }
import server/http { Created }
import server/row
import server/row_ids { Id }
import server/verbs { Verbs }
import ./access { Checks, PayRuns, Submitter, Viewer }
import ./calculation { Usd, Wages, max_wages }
import ./calendar { Quarter, Year }
import ./fields { Paging, Reason, Reference }
import ./locks { Period }
import ./summary

// A year is recalculated in memory, in one request.
const max_paid_per_year = 5000
const max_checks_per_year = 1_000_000

pub fn add_routes(edit router: http.Router<Text>) {
  router.query("GET /employers/:employer_id/pay-runs", list_pay_runs)
  router.query("GET /employers/:employer_id/checks", list_checks)
  router.change("POST /employers/:employer_id/checks/:id/void", void_check)
  router.change("POST /employers/:employer_id/pay-runs/:id/date", correct_date)
  router.with(http.Options { max_body: 1 << 20 }, group => {
    group.change("POST /employers/:employer_id/pay-runs", add_pay_run)
  })
}

type Kind = regular | bonus
Kind is Json
Kind is Row

// Only a run whose date has been corrected has the last four fields.
data PayRun is Json, Row {
  id: Id<PayRuns>,
  reference: Text,
  kind: Kind,
  paid_on: Date,
  check_count: Int,
  submitted_by: Int,
  submitted_at: Moment,
  first_paid_on: Date?,
  date_changed_by: Int?,
  date_changed_at: Moment?,
  date_change_reason: Text?,
}

fn list_pay_runs(viewer: Viewer, edit tx: Tx, paging: Paging) -> Page<PayRun> {
  tx.page<PayRun>(access.pay_runs(viewer), "id", paging.page())
}

data Check is Json, Row {
  id: Id<Checks>,
  pay_run_id: Int,
  employee_id: Int,
  gross: Usd,
  voided_at: Moment?,
  voided_by: Int?,
  void_reason: Text?,
}

data CheckFilter is http.Query { pay_run_id: Int?, employee_id: Int? }

fn list_checks(viewer: Viewer, edit tx: Tx, filter: CheckFilter, paging: Paging) -> Page<Check> {
  var checks = access.checks(viewer)
  if filter.pay_run_id is some(id) { checks = checks.where("pay_run_id = {id}") }
  if filter.employee_id is some(id) { checks = checks.where("employee_id = {id}") }
  tx.page<Check>(checks, "id", paging.page())
}

type Gross = Wages where it > 0

data NewCheck is Json { employee_id: Int, gross: Gross }
type NewChecks = List<NewCheck> where 1 <= it.size <= max_paid_per_year
data NewPayRun is Json { reference: Reference, kind: Kind, paid_on: Date, checks: NewChecks }

data CheckRow is Row { employer_id: Int, pay_run_id: Int, employee_id: Int, gross: Usd }

fn period_of(paid_on: Date) -> Period {
  claim if succeeds {
    result.year == paid_on.year and 3 * result.quarter - 2 <= paid_on.month <= 3 * result.quarter
  }

  year = Year.of(paid_on.year) else fail error.bad_request("paid_on must be from 2000 to today")
  error.check(paid_on <= time.date(Clock.now()), "paid_on must be from 2000 to today")
  Period { year, quarter: calendar.quarter_of(paid_on) }
}

fn add_pay_run(submitter: Submitter, edit tx: Tx, new: NewPayRun) -> Created<PayRun> {
  viewer = submitter.viewer
  Period { year, quarter } = period_of(new.paid_on)
  check_employees(edit tx, viewer, new.checks)
  locks.employers_year(edit tx, viewer, year)
  summary.note_pay(edit tx, viewer, year, quarter)

  run = tx.execute_one<PayRun>("""
    insert into {access.editable_pay_runs(submitter)}
      (employer_id, reference, kind, paid_on, year, quarter, check_count, submitted_by)
    values ({viewer.employer_id}, {new.reference}, {new.kind}, {new.paid_on}, {year},
      {quarter}, {new.checks.size}, {submitter.account_id})
    on conflict (employer_id, reference) do nothing returning *
    """)
    else fail error.conflict("a pay run has that reference", code: "reference_taken")

  _ = tx.insert_all(
    access.editable_checks(submitter),
    new.checks.map(each => CheckRow {
      employer_id: viewer.employer_id,
      pay_run_id: run.id.value,
      employee_id: each.employee_id,
      gross: each.gross,
    }),
  )

  check_yearly_limits(edit tx, viewer, year, new.checks.map(each => each.employee_id))
  Created(run)
}

// Statements pick out a run's people by the range of their ids. Given the list, Postgres might go
// through it for every row.
fn id_range(employee_ids: [Int]) -> (Int, Int) {
  first = employee_ids.min() else panic("a pay run has a check")
  last = employee_ids.max() else panic("a pay run has a check")
  (first, last)
}

// Each check has to be for a different one of this employer's employees.
fn check_employees(edit tx: Tx, viewer: Viewer, checks: [NewCheck]) {
  ids = checks.map(each => each.employee_id)
  error.check(Set.of(ids).size == ids.size, "a pay run has at most one check for each employee")

  (first, last) = id_range(ids)
  employees = access.employees(viewer)
  known = Set.of(tx.all<Int>("select id from {employees} where id between {first} and {last}"))
  if ids.find_where(id => not known.has(id)) is some(at) {
    fail error.bad_request("checks[{at}] isn't for one of your employees", code: "unknown_employee")
  }
}

// A run's people are only picked out by their ids if those span fewer than this. It changes how
// long the check on wages takes, and never its answer.
const narrow_id_range = 1000

// Call this once the checks are in that year. If it fails, the change is rolled back.
fn check_yearly_limits(edit tx: Tx, viewer: Viewer, year: Year, employee_ids: [Int]) {
  runs = access.pay_runs(viewer).where("year = {year}")
  check_count = row.required(tx.one<Int>("select coalesce(sum(check_count), 0) from {runs}"))
  if check_count > max_checks_per_year {
    fail error.conflict("a year can have {max_checks_per_year} checks", code: "too_many_checks")
  }

  // This is shaped for Postgres's planner. With a `limit`, it would count on finding someone early,
  // and could take minutes to find nobody. With a wide range, it might read every year's checks for
  // all who have left. Adding up other people does no harm, as they were within the limit already.
  var checks = access.checks(viewer)
  (first, last) = id_range(employee_ids)
  if last - first < narrow_id_range {
    checks = checks.where("employee_id between {first} and {last}")
  }

  overpaid = tx.all<Int>("""
    select employee_id from {checks} join {runs} on pay_run.id = pay_run_id
    where voided_at is null group by employee_id having sum(gross) > {max_wages}
    """)
  if overpaid.first() is some(id) {
    fail error.conflict("employee {id} would be paid over the yearly limit", code: "wages_too_high")
  }

  paid = row.required(tx.one<Int>("select count(*) from {access.payees(viewer, year)}"))
  if paid > max_paid_per_year {
    fail error.conflict("{max_paid_per_year} people can be paid in a year", code: "too_many_paid")
  }
}

data Void is Json { reason: Reason }

// The check's wages leave the quarter in which it was paid, whenever it's voided.
fn void_check(submitter: Submitter, edit tx: Tx, id: Int, void: Void) -> Check {
  // The list is told of the quarter that the run is in once its date can't change.
  claim before access.editable_checks(_) {
    last locks.date_shared(_, submitter, _) returned held
      and summary.note_pay(_, submitter.viewer, held.year, held.quarter) returned _
  }

  found = error.found(tx.find<Check>(access.checks(submitter.viewer), id))
  paid = locks.date_shared(edit tx, submitter, found.pay_run_id)
  locks.employers_year(edit tx, submitter.viewer, paid.year)
  summary.note_pay(edit tx, submitter.viewer, paid.year, paid.quarter)

  tx.execute_one<Check>("""
    update {access.editable_checks(submitter)}
    set voided_at = now(), voided_by = {submitter.account_id}, void_reason = {void.reason}
    where id = {id} and voided_at is null returning *
    """)
    else fail error.conflict("that check has been voided", code: "already_voided")
}

data NewDate is Json { paid_on: Date, reason: Reason }

// A check has no date of its own, so the run's checks move with it and aren't written to.
fn correct_date(submitter: Submitter, edit tx: Tx, id: Int, new: NewDate) -> PayRun {
  claim never uses access.editable_checks

  // A run only moves to another year if that year's limits have been checked.
  claim if succeeds {
    last locks.date_exclusive(_, submitter, id) returned before_change
      and (before_change.year == new.paid_on.year
        or any check_yearly_limits(_, _, year, _) returned _ { year == new.paid_on.year })
  }

  viewer = submitter.viewer
  to = period_of(new.paid_on)
  from = locks.date_exclusive(edit tx, submitter, id)
  locks.employers_year(edit tx, viewer, min(from.year, to.year))
  locks.employers_year(edit tx, viewer, max(from.year, to.year))
  summary.note_pay(edit tx, viewer, from.year, from.quarter)
  summary.note_pay(edit tx, viewer, to.year, to.quarter)

  run = save_date(edit tx, submitter, id, new, to)
  if to.year != from.year {
    paid = tx.all<Int>("select employee_id from {access.checks(viewer)} where pay_run_id = {id}")
    check_yearly_limits(edit tx, viewer, to.year, paid)
  }

  run
}

fn save_date(edit tx: Tx, submitter: Submitter, id: Int, new: NewDate, to: Period) -> PayRun {
  tx.execute_one<PayRun>("""
    update {access.editable_pay_runs(submitter)}
    set paid_on = {new.paid_on}, year = {to.year}, quarter = {to.quarter},
      first_paid_on = coalesce(first_paid_on, paid_on), date_changed_by = {submitter.account_id},
      date_changed_at = now(), date_change_reason = {new.reason}
    where id = {id} and paid_on <> {new.paid_on} returning *
    """)
    else fail error.conflict("the pay run already has that date", code: "same_date")
}
