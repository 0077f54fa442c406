// The notes that writers leave for the reviewers' list.
//
// A corrected tax can affect every employer, which is too much to recalculate in one request. So
// each employer's year has a saved summary. A change wipes its counts in the same transaction, and
// summary_job.stet fills them in again. The year is listed in between, so a difference is never
// hidden. Nothing is filed or released on the strength of a summary.
import sql
import server/db { Tx }
import ./access { Specialist, Viewer }
import ./calendar { Quarter, Year }
import ./loader

const wipe_counts: sql.Sql = """
  draft_lines = null, outdated_statements = null, unreleased_statements = null,
  recalculate_at = now()
  """

// Call this before a check enters or leaves a quarter. Pay in one that isn't filed can't change one
// that is, since it's later, so an ordinary pay run doesn't put its employer on the list.
pub fn note_pay(edit tx: Tx, viewer: Viewer, year: Year, quarter: Quarter) {
  claim if succeeds {
    note_change(_, viewer, year) returned _
      or (last loader.filed_quarters(_, viewer, year) returned filed and quarter > filed)
  }

  if quarter <= loader.filed_quarters(edit tx, viewer, year) { note_change(edit tx, viewer, year) }
}

// Call this with anything else that changes an employer's draft or statements.
pub fn note_change(edit tx: Tx, viewer: Viewer, year: Year) {
  tx.execute("update {access.summaries(viewer)} set {wipe_counts} where year = {year}")
}

pub fn note_tax_change(edit tx: Tx, specialist: Specialist, year: Year) {
  tx.execute(
    "update {access.summaries_for_tax_change(specialist)} set {wipe_counts} where year = {year}"
  )
}
