// What a change to a tax, or to an employer's rates, has to leave true. Call one of these once the
// change has been made, with its locks held. If it fails, the change is rolled back.
//
// A tax can affect every employer, so these ask the database, and don't load each one's taxes.
import error
import sql
import server/db { Tx }
import ./access { EmployerRates, Filings, Staff, Viewer }
import ./book { Year }

pub fn check_employer(edit tx: Tx, viewer: Viewer, year: Year) {
  check_filed_quarters(edit tx, year, access.filings(viewer), access.rates(viewer, year))
}

pub fn check_all_employers(edit tx: Tx, staff: Staff, year: Year) {
  check_filed_quarters(edit tx, year, access.all_filings(staff), access.all_rates(staff, year))
}

// Wages are compared tax by tax. With no tax, late pay in a filed quarter would go unnoticed.
fn check_filed_quarters(
  edit tx: Tx,
  year: Year,
  filings: sql.Rows<Filings>,
  rates: sql.Rows<EmployerRates>,
) {
  for_all =
    tx.all<Int>("select id from {access.taxes()} where year = {year} and applies_to = 'all'")

  // Start from the taxes that apply to all, and put each that has rates right.
  untaxed = tx.all<Int>("""
    select employer_id from {filings}
    where year = {year} and number = 0 and {for_all.size} + (
      select count(*) filter (where employer_rate.rates ->> (filing.quarter - 1) <> 'exempt')
        - count(*) filter (where employer_rate.tax_id = any({for_all}))
      from {rates} where employer_rate.employer_id = filing.employer_id) = 0
    """)
  if untaxed.first() is some(id) {
    fail error.conflict(
      "employer {id} needs a tax in each quarter that it has filed",
      code: "year_has_filings",
    )
  }
}
