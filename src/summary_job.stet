// Fills in the counts of each summary that a change has wiped.
import server/db { Tx }
import server/http
import server/row
import ./access { Viewer }
import ./calendar { Year }
import ./loader
import ./outstanding { Counts }

pub fn add_job(edit router: http.Router<Text>) {
  router.background(() => access.summaries_due().when_due(recalculate))
}

fn recalculate(_: Text, edit tx: Tx, key: Str) {
  // What's saved is the count of the whole year, as it has just been read.
  claim before save_counts(_, viewer, year, counts) {
    last loader.load(_, viewer, year, none) returned current
      and last loader.latest_statements(_, viewer, year, none) returned latest
      and counts == outstanding.counts_of(current, latest)
  }

  id = key.to_int() else panic("a summary's key is its id")
  viewer = access.viewer_for_job(edit tx, id)
  year = row.required(tx.one<Year>("select year from {access.summaries(viewer)} where id = {id}"))

  current = loader.load(edit tx, viewer, year)
  latest = loader.latest_statements(edit tx, viewer, year)
  save_counts(edit tx, viewer, year, outstanding.counts_of(current, latest))
}

fn save_counts(edit tx: Tx, viewer: Viewer, year: Year, counts: Counts) {
  tx.must_change("""
    update {access.summaries(viewer)}
    set draft_lines = {counts.draft_lines}, outdated_statements = {counts.outdated},
      unreleased_statements = {counts.unreleased}, recalculate_at = null
    where year = {year}
    """)
}
