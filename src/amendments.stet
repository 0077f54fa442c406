// The amendments that a year needs. Anyone who sees the employer can read the draft, and a
// specialist files it.
import codec
import error
import json { Json }
import sha256
import server/db { Tx }
import server/http { Created }
import server/verbs { Verbs }
import ./access { Filer, Viewer }
import ./book { Filing, Line }
import ./calculation { Usd }
import ./calendar { Year }
import ./fields { Reason }
import ./filings { Filed }
import ./loader
import ./summary

pub fn add_routes(edit router: http.Router<Text>) {
  router.with(loader.whole_year, group => {
    group.query("GET /employers/:employer_id/years/:year/draft", show_draft)
    group.change("POST /employers/:employer_id/years/:year/amendments", file_amendments)
  })
}

// How much an amendment adds to one tax, over all employees. It's negative for a refund.
data Change is Json { tax_id: Int, wages: Usd = 0, taxable: Usd = 0, tax: Usd = 0 }

fn changes_by_tax(lines: [Line]) -> List<Change> {
  var changes = Map<Int, Change>()
  for line in lines {
    edit change = changes.get_or_insert(line.tax_id, Change { tax_id: line.tax_id })
    change.wages += line.after.wages - line.before.wages
    change.taxable += line.after.taxable - line.before.taxable
    change.tax += line.after.tax - line.before.tax
  }

  changes.values().sorted_by(change => change.tax_id)
}

// Names a draft by its numbers and lines, so that a specialist files just what they have read,
// once.
fn fingerprint_of(edit tx: Tx, viewer: Viewer, year: Year, amendments: [Filing]) -> Text {
  var hash = sha256.Sha256.new()
  for amendment in amendments {
    number = filings.next_number(edit tx, viewer, year, amendment.quarter)
    hash.add("{amendment.quarter}.{number}")
    for line in amendment.lines { hash.add(json.encode(line)) }
  }

  codec.hex(hash.digest())
}

// `lines` has just this page's share, and the other fields cover the whole amendment.
data Drafted is Json {
  quarter: Int,
  number: Int,
  line_count: Int,
  changes: List<Change>,
  lines: List<Line>,
}

data Draft is Json { fingerprint: Text, amendments: List<Drafted>, next: Int? }

// Pages count lines, through all of the amendments in order.
type PageSize = Int where 1 <= it <= 10_000
data DraftPage is http.Query { after: Size = 0, limit: PageSize = 1000 }

fn show_draft(viewer: Viewer, edit tx: Tx, year: Year, page: DraftPage) -> Draft {
  amendments = loader.load(edit tx, viewer, year).draft_amendments()
  end = page.after + page.limit

  var drafted = List<Drafted>(), earlier_lines = 0
  for amendment in amendments {
    size = amendment.lines.size
    from = (page.after - earlier_lines).clamp(0, size)
    to = (end - earlier_lines).clamp(0, size)
    drafted.push(Drafted {
      quarter: amendment.quarter,
      number: filings.next_number(edit tx, viewer, year, amendment.quarter),
      line_count: size,
      changes: changes_by_tax(amendment.lines),
      lines: copy amendment.lines[from..to],
    })

    earlier_lines += size
  }

  Draft {
    fingerprint: fingerprint_of(edit tx, viewer, year, amendments),
    amendments: drafted,
    next: if end < earlier_lines { end } else { none },
  }
}

data Approval is Json { fingerprint: Text, reason: Reason }
data Amended is Json { items: List<Filed> }

fn file_amendments(filer: Filer, edit tx: Tx, year: Year, approval: Approval) -> Created<Amended> {
  // No quarter that needs an amendment is left out.
  claim if succeeds {
    last loader.lock_and_load(_, filer.viewer, year) returned current
      and every quarter in 1..=current.filed_quarters {
        book.is_up_to_date(current, quarter)
          or any filings.save(_, _, _, filing, _) returned _ { filing.quarter == quarter }
      }
  }

  amendments = loader.lock_and_load(edit tx, filer.viewer, year).draft_amendments()
  if amendments.is_empty() {
    fail error.conflict("the filed quarters agree with the pay runs", code: "nothing_to_amend")
  }

  if fingerprint_of(edit tx, filer.viewer, year, amendments) != approval.fingerprint {
    fail error.conflict("the draft has changed, so read it again", code: "draft_changed")
  }

  var items = List<Filed>()
  for amendment in amendments {
    items.push(filings.save(edit tx, filer, year, amendment, approval.reason))
  }

  summary.note_change(edit tx, filer.viewer, year)
  Created(Amended { items })
}
