// Specialists set an employer's own rates for a year's taxes, or exempt it from them.
import error
import json { Json }
import server/db { Tx }
import server/http
import server/row_ids { Id }
import server/verbs { Verbs }
import ./access { RateSetter, Taxes, Viewer }
import ./calculation { Wages }
import ./calendar { Year }
import ./fields { Code }
import ./liability { Choices, EmployerTax }
import ./loader
import ./locks
import ./summary
import ./tax_limits

pub fn add_routes(edit router: http.Router<Text>) {
  router.query("GET /employers/:employer_id/years/:year/taxes", list_rates)
  router.change("PUT /employers/:employer_id/years/:year/taxes/:code", set_rates)
  router.change("DELETE /employers/:employer_id/years/:year/taxes/:code", remove_rates)
}

data RatedTax { id: Id<Taxes>, code: Text, name: Text, ceiling: Wages?, rates: Choices }
RatedTax is Json { writes_null = true }

fn rated(each: EmployerTax, rates: Choices) -> RatedTax {
  RatedTax { id: Id(each.id), code: each.code, name: each.name, ceiling: each.ceiling, rates }
}

data RatedTaxList is Json { items: List<RatedTax> }

fn list_rates(viewer: Viewer, edit tx: Tx, year: Year) -> RatedTaxList {
  shown = loader.years_taxes(edit tx, viewer, year)
    .filter(each => each.is_reported() or each.chosen is not none)
  RatedTaxList { items: shown.map(each => rated(each, each.choices())) }
}

// Call this before changing an employer's rates for a tax. It holds up no other employer.
fn begin_change(edit tx: Tx, viewer: Viewer, year: Year, code: Code) -> EmployerTax {
  locks.taxes_shared(edit tx, year)
  locks.employers_year(edit tx, viewer, year)
  summary.note_change(edit tx, viewer, year)
  taxes = loader.years_taxes(edit tx, viewer, year)
  error.found(copy taxes.first_where(each => each.code == code))
}

data NewRates is Json { rates: Choices }

fn set_rates(setter: RateSetter, edit tx: Tx, year: Year, code: Code, new: NewRates) -> RatedTax {
  changed = begin_change(edit tx, setter.viewer, year, code)
  tx.execute("""
    insert into {access.editable_rates(setter, year)} (employer_id, year, tax_id, rates)
    values ({setter.viewer.employer_id}, {year}, {changed.id}, {json.AsText(new.rates)})
    on conflict (year, employer_id, tax_id) do update set rates = excluded.rates
    """)

  tax_limits.check_employer(edit tx, setter.viewer, year)
  rated(changed, new.rates)
}

fn remove_rates(setter: RateSetter, edit tx: Tx, year: Year, code: Code) {
  changed = begin_change(edit tx, setter.viewer, year, code)
  if changed.chosen is none { fail error.not_found() }
  tx.must_change("delete from {access.editable_rates(setter, year)} where tax_id = {changed.id}")
  tax_limits.check_employer(edit tx, setter.viewer, year)
}
