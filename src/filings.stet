// Quarterly filings. A quarter's original has the number 0, and its amendments count from 1.
import error
import json { Json }
import sql { Row }
import time
import server/db { Page, Tx }
import server/http { Created }
import server/owned
import server/row
import server/row_ids { Id }
import server/verbs { Verbs }
import ./access { Filer, Filings, Viewer }
import ./book { Filing, Line, Refusal }
import ./calculation { Figures, Wages }
import ./calendar { Quarter, Year }
import ./fields { Paging }
import ./loader
import ./summary

pub fn add_routes(edit router: http.Router<Text>) {
  router.query("GET /employers/:employer_id/years/:year/filings", list_filings)
  router.query("GET /employers/:employer_id/filings/:id/lines", list_lines)
  router.with(loader.whole_year, group => {
    group.change("POST /employers/:employer_id/years/:year/filings", file_quarter)
  })
}

pub data Filed is Json, Row {
  id: Id<Filings>,
  quarter: Int,
  number: Int,
  reason: Text?,
  line_count: Int,
  filed_by: Int,
  filed_at: Moment,
}

fn list_filings(viewer: Viewer, edit tx: Tx, year: Year, paging: Paging) -> Page<Filed> {
  tx.page<Filed>(access.filings(viewer).where("year = {year}"), "quarter, number", paging.page())
}

data LineRow is Row {
  employer_id: Int,
  filing_id: Int,
  employee_id: Int,
  tax_id: Int,
  wages_before: Wages,
  taxable_before: Wages,
  tax_before: Wages,
  wages_after: Wages,
  taxable_after: Wages,
  tax_after: Wages,
}

fn LineRow.line(self) -> Line {
  Line {
    employee_id: @employee_id,
    tax_id: @tax_id,
    before: Figures { wages: @wages_before, taxable: @taxable_before, tax: @tax_before },
    after: Figures { wages: @wages_after, taxable: @taxable_after, tax: @tax_after },
  }
}

fn row_of(line: Line, employer_id: Int, filing_id: Int) -> LineRow {
  claim result.line() == line

  LineRow {
    employer_id,
    filing_id,
    employee_id: line.employee_id,
    tax_id: line.tax_id,
    wages_before: line.before.wages,
    taxable_before: line.before.taxable,
    tax_before: line.before.tax,
    wages_after: line.after.wages,
    taxable_after: line.after.taxable,
    tax_after: line.after.tax,
  }
}

fn list_lines(viewer: Viewer, edit tx: Tx, id: Int, paging: owned.Wanted<1000>) -> Page<Line> {
  _ = error.found(tx.find<Filed>(access.filings(viewer), id))
  lines = access.filing_lines(viewer).where("filing_id = {id}")
  page = tx.page<LineRow>(lines, "employee_id, tax_id", paging.page())
  Page { items: page.items.map(each => each.line()), next: page.next }
}

data NewFiling is Json { quarter: Quarter }

fn file_quarter(filer: Filer, edit tx: Tx, year: Year, new: NewFiling) -> Created<Filed> {
  claim if succeeds and new.quarter == 4 { summary.note_change(_, filer.viewer, year) returned _ }

  claim before save(_, _, _, filing, _) {
    last loader.lock_and_load(_, filer.viewer, year) returned current
      and any each in current.taxes { each.is_owed(filing.quarter) }
  }

  current = loader.lock_and_load(edit tx, filer.viewer, year)
  filing = current.original_filing(new.quarter, time.date(Clock.now())) catch refusal {
    fail conflict(refusal)
  }

  // The year's statements are now due.
  if filing.quarter == 4 { summary.note_change(edit tx, filer.viewer, year) }
  Created(save(edit tx, filer, year, filing, reason: none))
}

fn conflict(refusal: Refusal) -> error.Error {
  match refusal {
    :no_taxes => error.conflict("the employer owes no tax in that quarter", code: "no_taxes")
    :already_filed => error.conflict("that quarter has been filed", code: "already_filed")
    :earlier_quarter_unfiled =>
      error.conflict("file the earlier quarters first", code: "earlier_quarter_unfiled")
    :quarter_not_over => error.conflict("that quarter hasn't ended", code: "quarter_not_over")
    :unfiled_differences =>
      error.conflict("file the drafted amendments first", code: "unfiled_differences")
  }
}

pub fn next_number(edit tx: Tx, viewer: Viewer, year: Year, quarter: Quarter) -> Int {
  filings = access.filings(viewer)
  row.required(
    tx.one<Int>("select count(*) from {filings} where year = {year} and quarter = {quarter}")
  )
}

// Saves a filing under its quarter's next number. An amendment has a reason, and an original none.
pub fn save(edit tx: Tx, filer: Filer, year: Year, filing: Filing, reason: Str?) -> Filed {
  (employer_id, filings) = (filer.viewer.employer_id, access.editable_filings(filer))
  number = next_number(edit tx, filer.viewer, year, filing.quarter)
  filed = row.required(tx.execute_one<Filed>("""
    insert into {filings} (employer_id, year, quarter, number, reason, line_count, filed_by)
    values ({employer_id}, {year}, {filing.quarter}, {number}, {reason}, {filing.lines.size},
      {filer.account_id})
    returning *
    """))

  rows = filing.lines.map(line => row_of(line, employer_id, filed.id.value))
  _ = tx.insert_all(access.editable_filing_lines(filer), rows)
  filed
}
