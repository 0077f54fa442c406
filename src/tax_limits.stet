// What a change to a tax, or to an employer's rates, has to leave true. Call one of these once the
// change has been made, with its locks held. If it fails, the change is rolled back.
//
// A tax can affect every employer, so these ask the database, and don't load each one's taxes. Each
// count starts from the taxes that apply to all, and allows for where an employer differs.
import error
import sql
import server/db { Tx }
import server/row
import ./access { EmployerRates, Filings, Staff, TaxesOnFile, Viewer }
import ./calendar { Year }

const max_per_year = 200
const max_for_all = 20

// An employer's year is recalculated in memory, in one request.
const max_per_employer = 20

pub fn check_employer(edit tx: Tx, viewer: Viewer, year: Year) {
  (for_all, rates) = (taxes_for_all(edit tx, year), access.rates(viewer, year))
  check_filed_quarters(edit tx, for_all, rates, access.filings(viewer).where("year = {year}"))
  check_tax_counts(edit tx, for_all, rates, access.taxes_on_file(viewer, year))
}

pub fn check_all_employers(edit tx: Tx, staff: Staff, year: Year) {
  (for_all, rates) = (taxes_for_all(edit tx, year), access.all_rates(staff, year))
  check_filed_quarters(edit tx, for_all, rates, access.all_filings(staff).where("year = {year}"))

  count = row.required(tx.one<Int>("select count(*) from {access.taxes()} where year = {year}"))
  if count > max_per_year or for_all.size > max_for_all {
    fail error.conflict(
      "a year can have {max_per_year} taxes, of which {max_for_all} can apply to all",
      code: "too_many_taxes",
    )
  }

  check_tax_counts(edit tx, for_all, rates, access.all_taxes_on_file(staff, year))
}

fn taxes_for_all(edit tx: Tx, year: Year) -> List<Int> {
  tx.all<Int>("select id from {access.taxes()} where year = {year} and applies_to = 'all'")
}

// Wages are compared tax by tax. With no tax, late pay in a filed quarter would go unnoticed.
fn check_filed_quarters(
  edit tx: Tx,
  for_all: [Int],
  rates: sql.Rows<EmployerRates>,
  filings: sql.Rows<Filings>,
) {
  untaxed = tx.all<Int>("""
    select employer_id from {filings}
    where number = 0 and {for_all.size} + (
      select count(*) filter (where employer_rate.rates ->> (filing.quarter - 1) <> 'exempt')
        - count(*) filter (where employer_rate.tax_id = any({for_all}))
      from {rates} where employer_rate.employer_id = filing.employer_id) = 0
    """)
  if untaxed.first() is some(id) {
    fail error.conflict(
      "employer {id} needs a tax in each quarter that it has filed",
      code: "year_has_filings",
    )
  }
}

fn check_tax_counts(
  edit tx: Tx,
  for_all: [Int],
  rates: sql.Rows<EmployerRates>,
  on_file: sql.Rows<TaxesOnFile>,
) {
  overtaxed = tx.all<Int>("""
    select employer_id from (
      select employer_id, tax_id, rates <> '["exempt", "exempt", "exempt", "exempt"]' as is_reported
      from {rates}
      union all
      select employer_id, tax_id, true from {on_file}) own
    group by employer_id
    having {for_all.size} + count(distinct tax_id) filter (where is_reported)
      - count(distinct tax_id) filter (where tax_id = any({for_all})) > {max_per_employer}
    """)
  if overtaxed.first() is some(id) {
    fail error.conflict(
      "employer {id} can have {max_per_employer} taxes in a year",
      code: "too_many_taxes",
    )
  }
}
