// Sets the pay runs beside the filings and the statements, to show whether they agree.
import json { Json }
import sql { Row }
import server/db { Page, Tx }
import server/http
import server/owned
import server/verbs { Verbs }
import ./access { Viewer }
import ./book { Ledger, Payee }
import ./calculation { Figures, Usd }
import ./calendar { Quarter, Year, all_quarters }
import ./liability { EmployerTax }
import ./loader
import ./statement_rules { Released, Standing }

pub fn add_routes(edit router: http.Router<Text>) {
  router.with(loader.whole_year, group => {
    group.query("GET /employers/:employer_id/years/:year/quarters", show_quarters)
  })

  router.query("GET /employers/:employer_id/years/:year/reconciliation", reconcile_employees)
}

// Unlike Figures, this can hold more than one employee's wages.
data Totals is Json { wages: Usd = 0, taxable: Usd = 0, tax: Usd = 0 }

fn Totals.add(edit self, figures: Figures) {
  @wages += figures.wages
  @taxable += figures.taxable
  @tax += figures.tax
}

// What the pay runs come to, and what's on file after all amendments.
data Comparison is Json { due: Totals = Totals {}, filed: Totals = Totals {} }

fn Comparison.add(edit self, ledger: Ledger, quarter: Quarter) {
  @due.add(ledger.due(quarter))
  @filed.add(ledger.filed[quarter - 1])
}

// One tax, for one employee or for them all.
data TaxYear is Json {
  tax_id: Int,
  quarters: [Comparison; 4] = [Comparison {}; 4],
  year: Comparison = Comparison {},
}

fn TaxYear.add(edit self, ledger: Ledger) {
  for quarter in all_quarters {
    @quarters[quarter - 1].add(ledger, quarter)
    @year.add(ledger, quarter)
  }
}

// A book's taxes, added up over some of its payees. With none, they're all zeros.
fn tax_years(taxes: [EmployerTax], payees: [Payee]) -> List<TaxYear> {
  claim result.map(shown => shown.tax_id) == taxes.map(each => each.id)

  var totals = taxes.map(each => TaxYear { tax_id: each.id })
  for payee in payees {
    for i, ledger in payee.ledgers { totals[i].add(ledger) }
  }

  totals
}

data EmployerYear is Json { filed_quarters: Int, taxes: List<TaxYear> }

fn show_quarters(viewer: Viewer, edit tx: Tx, year: Year) -> EmployerYear {
  // The totals have each of the employer's taxes and no other, whether or not anyone was paid.
  claim if succeeds {
    last loader.load(_, viewer, year, none) returned current
      and result.taxes.map(shown => shown.tax_id) == current.taxes.map(each => each.id)
  }

  current = loader.load(edit tx, viewer, year)
  EmployerYear {
    filed_quarters: current.filed_quarters,
    taxes: tax_years(current.taxes, current.payees),
  }
}

data Employee is Json, Row { id: Int, reference: Text, name: Text }

data EmployeeYear is Json {
  employee: Employee,
  agrees: Bool,
  taxes: List<TaxYear>,
  statement_is: Standing,
  statement: Released?,
}

data EmployeeFilter is http.Query { employee_id: Int? }

// Lists the employees who have a check in the year, even a voided one, or anything on file for it.
fn reconcile_employees(
  viewer: Viewer,
  edit tx: Tx,
  year: Year,
  filter: EmployeeFilter,
  paging: owned.Wanted<100>,
) -> Page<EmployeeYear> {
  payees = access.payees(viewer, year)
  var paid = access.employees(viewer).where("id in (select payee.employee_id from {payees})")
  if filter.employee_id is some(id) { paid = paid.where("id = {id}") }
  page = tx.page<Employee>(paid, "id", paging.page())

  ids = page.items.map(employee => employee.id)
  current = loader.load(edit tx, viewer, year, only: ids)
  statements = loader.latest_statements(edit tx, viewer, year, only: ids)
  items = page.items.map(employee => {
    payee = current.payees.first_where(each => each.employee_id == employee.id)
      else panic("the page and the book have the same payees")
    latest = copy statements.get(employee.id)
    EmployeeYear {
      employee,
      agrees: statement_rules.agrees(current.filed_quarters, payee, latest),
      taxes: tax_years(current.taxes, [payee]),
      statement_is: statement_rules.standing(payee, latest?.entries),
      statement: latest,
    }
  })

  Page { items, next: page.next }
}
