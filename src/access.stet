// Who is calling, and which rows they may reach. A statement can't name a table, and has to take
// it from one of these functions, so a handler can't forget whose rows it may touch.
import error
import json { Json }
import keys
import sql { Row }
import server/auth
import server/db { Tx }
import server/http { SignedIn }
import server/jobs_sql
import server/row
import server/row_ids
import server/tables
import server/verbs
import ./calendar { Year }

// ## Roles

// Everyone but an employer works for the provider, and may read every employer's payroll.
pub type Role = employer | reviewer | specialist | admin
pub Role is Json
pub Role is Row

type Right = manage_accounts | see_all_employers | set_taxes | submit_pay | file | release

table may(role: Role, right: Right) -> Bool {
  :admin                             | :manage_accounts   => true
  :admin or :specialist or :reviewer | :see_all_employers => true
  :specialist                        | :set_taxes         => true
  :specialist or :employer           | :submit_pay        => true
  :specialist                        | :file              => true
  :reviewer                          | :release           => true
  _                                  | _                  => false
}

// An employer only submits pay, and nobody both files a year and releases its statements.
claim every right: Right { may(:employer, right) == (right == :submit_pay) }
claim every role: Role { not (may(role, :file) and may(role, :release)) }

fn roles_without(right: Right) -> List<Str> {
  Role.all.filter(role => not may(role, right)).map(role => role.name)
}

// ## Signing in

// Only an employer's account has an employer_id.
data Account is Row { id: Int, role: Role, employer_id: Int? }

// The migration that creates the accounts adds this one.
const admin_id: Str = "1"

// The admin's token is a setting. Every other is stored, as its hash.
pub fn sign_in(request: http.SignInRequest, admin_token: keys.Key) -> auth.SignIn<Text> {
  proof = auth.verify_key("ADMIN_TOKEN", request.bearer(), admin_token) catch e {
    return auth.key_unavailable(e)
  }

  if proof is not none {
    return auth.by_proof_lookup(proof, _ => :found(copy admin_id, Int(Role.admin)))
  }

  // An employer's accounts share one limit on requests at once. With no tenant, each has its own.
  var tenant = ""
  signed_in = auth.by_hash(request.bearer(), hash => {
    owner = Accounts.whole().find_by_token<Account>("token_hash", hash) else return :unknown
    if owner.employer_id is some(id) { tenant = "employer:{id}" }
    :found("{owner.id}", Int(owner.role))
  })

  signed_in.limit_by_tenant(_ => tenant)
}

fn account_of(edit tx: Tx, caller: SignedIn<Text>) -> Account {
  id = caller.id.to_int() else panic("sign_in gives an account's id")
  row.required(tx.find<Account>(Accounts.rows(), id))
}

fn account_with(edit tx: Tx, caller: SignedIn<Text>, right: Right) -> Account {
  account = account_of(edit tx, caller)
  if not may(account.role, right) { fail error.forbidden("your role may not do that") }
  account
}

// ## Callers
// A handler's first parameter is one of these, and only this module can make them.

pub check Admin {}

pub Admin is verbs.Caller<Text> {
  checks = roles_without(:manage_accounts)
  fn admit(take by: SignedIn<Text>, _: (), edit tx: Tx) -> Admin {
    _ = account_with(edit tx, by, :manage_accounts)
    Admin {}
  }
}

// Anyone who works for the provider.
pub check Staff {}

pub Staff is verbs.Caller<Text> {
  checks = roles_without(:see_all_employers)
  fn admit(take by: SignedIn<Text>, _: (), edit tx: Tx) -> Staff {
    _ = account_with(edit tx, by, :see_all_employers)
    Staff {}
  }
}

pub check Specialist {}

pub Specialist is verbs.Caller<Text> {
  checks = roles_without(:set_taxes)
  fn admit(take by: SignedIn<Text>, _: (), edit tx: Tx) -> Specialist {
    _ = account_with(edit tx, by, :set_taxes)
    Specialist {}
  }
}

pub fn Specialist.staff(self) -> Staff { Staff {} }

data InEmployer { employer_id: Int }

// Someone who may read the payroll of the employer in the path.
pub check Viewer { pub readonly employer_id: Int }

// Another employer gets 404, just as if there were none with that id.
fn Account.view(self, edit tx: Tx, employer_id: Int) -> Viewer {
  claim if succeeds {
    result.employer_id == employer_id and (@role != :employer or @employer_id == some(employer_id))
  }

  if not may(@role, :see_all_employers) and @employer_id != some(employer_id) {
    fail error.not_found()
  }

  _ = error.found(tx.one<Int>("select id from {Employers.rows()} where id = {employer_id}"))
  Viewer { employer_id }
}

pub Viewer is verbs.Caller<Text> {
  checks = ["sees_employer"]
  fn admit(take by: SignedIn<Text>, given: InEmployer, edit tx: Tx) -> Viewer {
    account_of(edit tx, by).view(edit tx, given.employer_id)
  }
}

// The four callers below each need one right at that employer. They're separate types so that a
// handler which was admitted for one can't reach another's tables. A missing right gets its 403
// before an unknown employer gets its 404. The Int is the account's id.
fn admit_to_employer(
  edit tx: Tx,
  caller: SignedIn<Text>,
  given: InEmployer,
  right: Right,
) -> (Viewer, Int) {
  account = account_with(edit tx, caller, right)
  (account.view(edit tx, given.employer_id), account.id)
}

// Someone who may add to that employer's employees and pay.
pub check Submitter { pub readonly viewer: Viewer, pub readonly account_id: Int }

pub Submitter is verbs.Caller<Text> {
  checks = roles_without(:submit_pay)
  fn admit(take by: SignedIn<Text>, given: InEmployer, edit tx: Tx) -> Submitter {
    (viewer, account_id) = admit_to_employer(edit tx, by, given, :submit_pay)
    Submitter { viewer, account_id }
  }
}

// Someone who may file that employer's quarters and amendments.
pub check Filer { pub readonly viewer: Viewer, pub readonly account_id: Int }

pub Filer is verbs.Caller<Text> {
  checks = roles_without(:file)
  fn admit(take by: SignedIn<Text>, given: InEmployer, edit tx: Tx) -> Filer {
    (viewer, account_id) = admit_to_employer(edit tx, by, given, :file)
    Filer { viewer, account_id }
  }
}

// Someone who may release that employer's annual statements.
pub check Releaser { pub readonly viewer: Viewer, pub readonly account_id: Int }

pub Releaser is verbs.Caller<Text> {
  checks = roles_without(:release)
  fn admit(take by: SignedIn<Text>, given: InEmployer, edit tx: Tx) -> Releaser {
    (viewer, account_id) = admit_to_employer(edit tx, by, given, :release)
    Releaser { viewer, account_id }
  }
}

// Someone who may set that employer's rates.
pub check RateSetter { pub readonly viewer: Viewer }

pub RateSetter is verbs.Caller<Text> {
  checks = roles_without(:set_taxes)
  fn admit(take by: SignedIn<Text>, given: InEmployer, edit tx: Tx) -> RateSetter {
    (viewer, _) = admit_to_employer(edit tx, by, given, :set_taxes)
    RateSetter { viewer }
  }
}

// ## Accounts and employers

pub type Accounts {}

Accounts is tables.Shared {
  name = "account"
  fixed = ["role", "employer_id"]
}

// A change that replies with a row's text has to give that row's `Id`, which this allows.
pub Accounts is row_ids.Table {
  Key = Int
  fn column() -> row_ids.Column { Accounts.whole().ids_in("id") }
}

// The admin's own account is left out, so that changing ADMIN_TOKEN ends all access to it.
pub fn editable_accounts(_: Admin) -> sql.Writable<Accounts, sql.Everyone> {
  Accounts.rows().restrict_to("role <> 'admin'")
}

pub type Employers {}
Employers is tables.Shared { name = "employer" }

pub Employers is row_ids.Table {
  Key = Int
  fn column() -> row_ids.Column { Employers.whole().ids_in("id") }
}

pub fn all_employers(_: Staff) -> sql.Rows<Employers> { Employers.rows().read_only() }

pub fn editable_employers(_: Admin) -> sql.Writable<Employers, sql.Everyone> { Employers.rows() }

// A statement can only lock rows that it could write. main.stet keeps this to its one lock.
pub fn employer_to_lock(submitter: Submitter) -> sql.Writable<Employers, sql.Everyone> {
  Employers.rows().restrict_to("id = {submitter.viewer.employer_id}")
}

// ## Taxes

pub type Taxes {}

Taxes is tables.Shared {
  name = "tax"
  fixed = ["year", "code"]
}

pub Taxes is row_ids.Table {
  Key = Int
  fn column() -> row_ids.Column { Taxes.whole().ids_in("id") }
}

pub fn taxes() -> sql.Rows<Taxes> { Taxes.rows().read_only() }

pub fn editable_taxes(_: Specialist, year: Year) -> sql.Writable<Taxes, sql.Everyone> {
  Taxes.rows().restrict_to("year = {year}")
}

pub type TaxesOnFile {}
TaxesOnFile is tables.Shared { name = "tax_on_file" }

// The taxes in each employer's filings or statements. The database adds them with their lines and
// entries.
pub fn all_taxes_on_file(_: Staff, year: Year) -> sql.Rows<TaxesOnFile> {
  TaxesOnFile.rows().read_only().where("year = {year}")
}

pub fn taxes_on_file(viewer: Viewer, year: Year) -> sql.Rows<TaxesOnFile> {
  viewer.own(TaxesOnFile.rows()).read_only().where("year = {year}")
}

pub type EmployerRates {}

EmployerRates is tables.Shared {
  name = "employer_rate"
  fixed = ["employer_id", "year", "tax_id"]
}

pub fn all_rates(_: Staff, year: Year) -> sql.Rows<EmployerRates> {
  EmployerRates.rows().read_only().where("year = {year}")
}

pub fn rates(viewer: Viewer, year: Year) -> sql.Rows<EmployerRates> {
  viewer.own(EmployerRates.rows()).read_only().where("year = {year}")
}

pub fn editable_rates(setter: RateSetter, year: Year) -> sql.Writable<EmployerRates, sql.Everyone> {
  setter.viewer.own(EmployerRates.rows()).restrict_to("year = {year}")
}

// ## One employer's payroll

fn Viewer.own<T: sql.Named>(
  self,
  take rows: sql.Writable<T, sql.Everyone>,
) -> sql.Writable<T, sql.Everyone> {
  rows.restrict_to("employer_id = {@employer_id}")
}

pub type Employees {}

Employees is tables.Shared {
  name = "employee"
  fixed = ["employer_id"]
}

pub Employees is row_ids.Table {
  Key = Int
  fn column() -> row_ids.Column { Employees.whole().ids_in("id") }
}

pub fn employees(viewer: Viewer) -> sql.Rows<Employees> { viewer.own(Employees.rows()).read_only() }

pub fn editable_employees(submitter: Submitter) -> sql.Writable<Employees, sql.Everyone> {
  submitter.viewer.own(Employees.rows())
}

pub type PayRuns {}

PayRuns is tables.Shared {
  name = "pay_run"
  fixed = ["employer_id", "reference", "kind", "check_count", "submitted_by", "submitted_at"]
}

pub PayRuns is row_ids.Table {
  Key = Int
  fn column() -> row_ids.Column { PayRuns.whole().ids_in("id") }
}

pub fn pay_runs(viewer: Viewer) -> sql.Rows<PayRuns> { viewer.own(PayRuns.rows()).read_only() }

pub fn editable_pay_runs(submitter: Submitter) -> sql.Writable<PayRuns, sql.Everyone> {
  submitter.viewer.own(PayRuns.rows())
}

pub type Checks {}

Checks is tables.Shared {
  name = "pay_check"
  fixed = ["employer_id", "pay_run_id", "employee_id", "gross"]
}

pub Checks is row_ids.Table {
  Key = Int
  fn column() -> row_ids.Column { Checks.whole().ids_in("id") }
}

pub fn checks(viewer: Viewer) -> sql.Rows<Checks> { viewer.own(Checks.rows()).read_only() }

pub fn editable_checks(submitter: Submitter) -> sql.Writable<Checks, sql.Everyone> {
  submitter.viewer.own(Checks.rows())
}

pub type Payees {}
Payees is tables.Shared { name = "payee" }

// Those who have a check in the year, even a voided one, or are in its filings or statements. The
// database keeps them in step with the checks and their runs' dates.
pub fn payees(viewer: Viewer, year: Year) -> sql.Rows<Payees> {
  viewer.own(Payees.rows()).read_only().where("year = {year}")
}

pub type Filings {}
Filings is tables.Shared { name = "filing" }

pub Filings is row_ids.Table {
  Key = Int
  fn column() -> row_ids.Column { Filings.whole().ids_in("id") }
}

pub fn filings(viewer: Viewer) -> sql.Rows<Filings> { viewer.own(Filings.rows()).read_only() }

pub fn editable_filings(filer: Filer) -> sql.Writable<Filings, sql.Everyone> {
  filer.viewer.own(Filings.rows())
}

pub type FilingLines {}
FilingLines is tables.Shared { name = "filing_line" }

pub fn filing_lines(viewer: Viewer) -> sql.Rows<FilingLines> {
  viewer.own(FilingLines.rows()).read_only()
}

pub fn editable_filing_lines(filer: Filer) -> sql.Writable<FilingLines, sql.Everyone> {
  filer.viewer.own(FilingLines.rows())
}

pub type Statements {}
Statements is tables.Shared { name = "statement" }

pub fn statements(viewer: Viewer) -> sql.Rows<Statements> {
  viewer.own(Statements.rows()).read_only()
}

pub fn editable_statements(releaser: Releaser) -> sql.Writable<Statements, sql.Everyone> {
  releaser.viewer.own(Statements.rows())
}

pub type Entries {}
Entries is tables.Shared { name = "statement_entry" }

pub fn statement_entries(viewer: Viewer) -> sql.Rows<Entries> {
  viewer.own(Entries.rows()).read_only()
}

pub fn editable_statement_entries(releaser: Releaser) -> sql.Writable<Entries, sql.Everyone> {
  releaser.viewer.own(Entries.rows())
}

// ## The reviewers' list

pub fn all_filings(_: Staff) -> sql.Rows<Filings> { Filings.rows().read_only() }

// Those that have a check which isn't voided.
pub fn all_runs_with_wages(_: Staff) -> sql.Rows<PayRuns> {
  PayRuns.rows().read_only().where("""
    exists (
      select 1 from {Checks.rows()}
      where pay_check.employer_id = pay_run.employer_id and pay_check.pay_run_id = pay_run.id
        and pay_check.voided_at is null)
    """)
}

pub type Summaries {}

Summaries is tables.Shared {
  name = "summary"
  fixed = ["employer_id", "year"]
}

pub fn summaries(viewer: Viewer) -> sql.Writable<Summaries, sql.Everyone> {
  viewer.own(Summaries.rows())
}

pub fn all_summaries(_: Staff) -> sql.Rows<Summaries> { Summaries.rows().read_only() }

pub fn summaries_for_tax_change(_: Specialist) -> sql.Writable<Summaries, sql.Everyone> {
  Summaries.rows()
}

// Like employer_to_lock.
pub fn summaries_to_lock(_: Specialist, year: Year) -> sql.Writable<Summaries, sql.Everyone> {
  Summaries.rows().restrict_to("year = {year}")
}

pub fn summaries_due() -> jobs_sql.Times<Summaries, tables.Nobody> {
  jobs_sql.times(Summaries.whole(), "recalculate_at", key: "id")
}

// The job has no caller. package.stet lets only summary_job.stet use this.
pub fn viewer_for_job(edit tx: Tx, summary_id: Int) -> Viewer {
  found = tx.one<Int>("select employer_id from {Summaries.rows()} where id = {summary_id}")
  Viewer { employer_id: row.required(found) }
}
