// The reviewers' list of employers with something left to file, correct or release.
// It shows the saved summaries, which summary.stet explains.
import json { Json }
import sql { Row }
import time
import server/db { Page, Tx }
import server/http
import server/verbs { Verbs }
import ./access { Staff }
import ./calendar { Year }
import ./fields { Paging }

pub fn add_routes(edit router: http.Router<Text>) {
  router.query("GET /differences", list_differences)
}

// The last three counts are null while the year is being recalculated.
data Difference is Row {
  employer_id: Int,
  name: Text,
  year: Int,
  unfiled_quarters: Int,
  draft_lines: Int?,
  outdated_statements: Int?,
  unreleased_statements: Int?,
}

Difference is Json { writes_null = true }

data YearFilter is http.Query { year: Year? }

fn list_differences(
  staff: Staff,
  edit tx: Tx,
  filter: YearFilter,
  paging: Paging,
) -> Page<Difference> {
  today = time.date(Clock.now())
  ended_this_year = calendar.quarter_of(today) - 1

  // A year whose checks were all voided before anything was filed has nothing to file.
  years: sql.Rows<Difference> = """
    select employer_id, employer.name, year, draft_lines, outdated_statements, unreleased_statements,
      case when year < {Int(today.year)} then 4 else {ended_this_year} end - (
        select count(*) from {access.all_filings(staff)}
        where filing.employer_id = summary.employer_id and filing.year = summary.year
          and filing.number = 0) as unfiled_quarters
    from {access.all_summaries(staff)} join {access.all_employers(staff)} on employer.id = employer_id
    where exists (
        select 1 from {access.all_filings(staff)}
        where filing.employer_id = summary.employer_id and filing.year = summary.year)
      or exists (
        select 1 from {access.all_runs_with_wages(staff)}
        where pay_run.employer_id = summary.employer_id and pay_run.year = summary.year)
    """

  var open = years.where("""
    draft_lines is null or draft_lines > 0 or outdated_statements > 0 or unreleased_statements > 0
      or unfiled_quarters > 0
    """)
  if filter.year is some(year) { open = open.where("year = {year}") }
  tx.page<Difference>(open, "employer_id, year", paging.page())
}
