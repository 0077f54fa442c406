// Reads an employer's year from the database. It's worked out afresh from the checks, the taxes and
// the filings each time, so it's never out of date.
import sql { Row }
import server/db { Tx }
import server/http
import server/row
import ./access { Viewer }
import ./book { Book, Ledger, Payee }
import ./calculation { Figures, Pay, Wages }
import ./calendar { Quarter, QuarterCount, Year }
import ./liability { EmployerTax }
import ./locks
import ./statement_rules { Entry, Released }

// For a route that works on a whole year. The largest has 400,000 lines, which take about half a
// minute to file.
pub const whole_year = http.Options { time_limit: 5m, cpu: 10s, memory: 512 << 20 }

data QuarterPay is Row { employee_id: Int, quarter: Quarter, wages: Wages }
data QuarterFiled is Row { employee_id: Int, tax_id: Int, quarter: Quarter, figures: Figures }

pub fn filed_quarters(edit tx: Tx, viewer: Viewer, year: Year) -> QuarterCount {
  row.required(
    tx.one<QuarterCount>(
      "select count(*) from {access.filings(viewer)} where year = {year} and number = 0"
    )
  )
}

fn among<T: sql.Named>(take rows: sql.Rows<T>, employee_ids: [Int]?) -> sql.Rows<T> {
  if employee_ids is some(ids) { rows.where("employee_id = any({ids})") } else { rows }
}

// All of the year's taxes in order of id, including those that aren't the employer's.
pub fn years_taxes(edit tx: Tx, viewer: Viewer, year: Year) -> List<EmployerTax> {
  tx.all<EmployerTax>("""
    select tax.*, employer_rate.rates as chosen,
      id in (select tax_on_file.tax_id from {access.taxes_on_file(viewer, year)}) as is_on_file
    from {access.taxes()} left join {access.rates(viewer, year)} on tax_id = id
    where tax.year = {year} order by id
    """)
}

// `only` limits the payees to some employees.
pub fn load(edit tx: Tx, viewer: Viewer, year: Year, only: [Int]? = none) -> Book {
  // The book has all of this employer's taxes, and no other.
  claim if succeeds {
    last years_taxes(_, viewer, year) returned found
      and result.taxes == found.filter(each => each.is_reported())
  }

  // Everyone has a ledger for each of those, on this employer's terms.
  claim if succeeds {
    every payee in result.payees {
      payee.ledgers.size == result.taxes.size and every i, each in result.taxes {
        payee.ledgers[i].tax_id == each.id and payee.ledgers[i].terms == each.terms()
      }
    }
  }

  taxes = years_taxes(edit tx, viewer, year).filter(each => each.is_reported())
  filed = filed_by_ledger(edit tx, viewer, year, only)

  payees = pay_by_employee(edit tx, viewer, year, only).map((employee_id, quarters) => Payee {
    employee_id,
    ledgers: taxes.map(each => Ledger {
      tax_id: each.id,
      terms: each.terms(),
      pay: Pay { quarters },
      filed: filed.get((employee_id, each.id)) else [Figures {}; 4],
    }),
  })

  // Figures that are in no ledger would never be compared with the pay runs, or amended.
  found = payees.sum(payee => {
    payee.ledgers.count(ledger => filed.has((payee.employee_id, ledger.tax_id)))
  })

  if found != filed.size {
    panic("all that's on file is for that year's payees and taxes")
  }

  Book { year, filed_quarters: filed_quarters(edit tx, viewer, year), taxes, payees }
}

// Nobody else can change what this returns until the transaction ends.
pub fn lock_and_load(edit tx: Tx, viewer: Viewer, year: Year) -> Book {
  claim before locks.employers_year(_, _, _) { locks.taxes_shared(_, year) returned _ }
  claim before load(_, _, _, _) {
    locks.taxes_shared(_, year) returned _ and locks.employers_year(_, viewer, year) returned _
  }

  claim if succeeds {
    last load(_, viewer, year, none) returned loaded and result == loaded
  }

  locks.taxes_shared(edit tx, year)
  locks.employers_year(edit tx, viewer, year)
  load(edit tx, viewer, year)
}

// Every payee is listed. One whose checks have all been voided, or have moved to another year, may
// still have figures on file.
fn pay_by_employee(edit tx: Tx, viewer: Viewer, year: Year, only: [Int]?) -> Map<Int, [Wages; 4]> {
  var pay = Map<Int, [Wages; 4]>()
  payees = among(access.payees(viewer, year), only)
  for id in tx.all<Int>("select employee_id from {payees} order by employee_id") {
    pay[id] = [0; 4]
  }

  rows = tx.all<QuarterPay>("""
    select employee_id, quarter, coalesce(sum(gross) filter (where voided_at is null), 0) as wages
    from {among(access.checks(viewer), only)}
      join {access.pay_runs(viewer)} on pay_run.id = pay_run_id
    where year = {year}
    group by employee_id, quarter order by employee_id
    """)

  for each in rows {
    edit quarters = pay.get(each.employee_id) else panic("whoever has a check is a payee")
    quarters[each.quarter - 1] = each.wages
  }

  pay
}

// A quarter's figures are what its original filing and its amendments add up to.
fn filed_by_ledger(
  edit tx: Tx,
  viewer: Viewer,
  year: Year,
  only: [Int]?,
) -> Map<(Int, Int), [Figures; 4]> {
  rows = tx.all<QuarterFiled>("""
    select employee_id, tax_id, quarter,
      sum(wages_after - wages_before) as wages,
      sum(taxable_after - taxable_before) as taxable,
      sum(tax_after - tax_before) as tax
    from {among(access.filing_lines(viewer), only)}
      join {access.filings(viewer)} on filing.id = filing_id
    where year = {year}
    group by employee_id, tax_id, quarter
    """)

  var filed = Map<(Int, Int), [Figures; 4]>()
  for each in rows {
    edit quarters = filed.get_or_insert((each.employee_id, each.tax_id), [Figures {}; 4])
    quarters[each.quarter - 1] = each.figures
  }

  filed
}

data ReleasedEntry is Row { employee_id: Int, number: Int, entry: Entry }

// Each employee's latest statement, by their id.
pub fn latest_statements(
  edit tx: Tx,
  viewer: Viewer,
  year: Year,
  only: [Int]? = none,
) -> Map<Int, Released> {
  rows = tx.all<ReleasedEntry>("""
    select * from (
      select *, max(number) over (partition by employee_id) as latest
      from {among(access.statement_entries(viewer), only)} where year = {year}) entry
    where number = latest order by employee_id, tax_id
    """)

  var latest = Map<Int, Released>()
  for each in rows {
    edit released =
      latest.get_or_insert(each.employee_id, Released { number: each.number, entries: [] })
    released.entries.push(each.entry)
  }

  latest
}
