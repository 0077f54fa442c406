// Specialists enter each year's taxes. liability.stet says which of them an employer owes.
import error
import json { Json }
import sql { Row }
import server/db { Tx }
import server/http
import server/row
import server/row_ids { Id }
import server/verbs { Verbs }
import ./access { Specialist, Taxes }
import ./calculation { Rate, Wages }
import ./calendar { Year }
import ./fields { Code, Name }
import ./liability { AppliesTo }
import ./locks
import ./summary
import ./tax_limits

pub fn add_routes(edit router: http.Router<Text>) {
  router.query("GET /years/:year/taxes", list_taxes)
  router.change("PUT /years/:year/taxes/:code", set_tax)
  router.change("DELETE /years/:year/taxes/:code", remove_tax)
}

data Tax is Row {
  id: Id<Taxes>,
  year: Int,
  code: Text,
  name: Text,
  rate: Rate,
  ceiling: Wages?,
  applies_to: AppliesTo,
}

Tax is Json { writes_null = true }

data TaxList is Json { items: List<Tax> }

fn list_taxes(_: http.SignedIn<Text>, edit tx: Tx, year: Year) -> TaxList {
  TaxList { items: tx.all<Tax>("select * from {access.taxes()} where year = {year} order by id") }
}

// The ceiling has to be sent even if it's null, so that nobody lifts one by leaving it out.
data NewTax { name: Name, rate: Rate, ceiling: Wages??, applies_to: AppliesTo? }
NewTax is Json { null_is_none = false }

fn set_tax(specialist: Specialist, edit tx: Tx, year: Year, code: Code, new: NewTax) -> Tax {
  ceiling = error.check_field("ceiling", new.ceiling, "is needed, and is null if there's none")
  locks.taxes_exclusive(edit tx, specialist, year)
  applied_to = tx.one<AppliesTo>(
    "select applies_to from {access.taxes()} where year = {year} and code = {code}"
  )
  applies_to = new.applies_to else applied_to else :everyone

  summary.note_tax_change(edit tx, specialist, year)
  saved = row.required(tx.execute_one<Tax>("""
    insert into {access.editable_taxes(specialist, year)}
      (year, code, name, rate, ceiling, applies_to)
    values ({year}, {code}, {new.name}, {new.rate}, {ceiling}, {applies_to})
    on conflict (year, code)
    do update set name = excluded.name, rate = excluded.rate, ceiling = excluded.ceiling,
      applies_to = excluded.applies_to
    returning *
    """))

  // A new name, rate or ceiling doesn't change who owes the tax.
  if applied_to != some(applies_to) {
    tax_limits.check_all_employers(edit tx, specialist.staff(), year)
  }

  saved
}

// This is for a tax that was entered by mistake. Once it's on file, only an amendment can take it
// back, so it has to stay. Its employers' rates go with it.
fn remove_tax(specialist: Specialist, edit tx: Tx, year: Year, code: Code) {
  locks.taxes_exclusive(edit tx, specialist, year)
  taxes = access.taxes()
  id = error.found(tx.one<Int>("select id from {taxes} where year = {year} and code = {code}"))
  on_file = access.all_taxes_on_file(specialist.staff(), year)
  if tx.one<Int>("select tax_id from {on_file} where tax_id = {id} limit 1") is not none {
    fail error.conflict(
      "that tax is on file, so make it assigned, delete its rates and amend",
      code: "year_has_filings",
    )
  }

  summary.note_tax_change(edit tx, specialist, year)
  tx.must_change("delete from {access.editable_taxes(specialist, year)} where id = {id}")
  tax_limits.check_all_employers(edit tx, specialist.staff(), year)
}
