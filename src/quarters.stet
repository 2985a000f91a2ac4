// The routes for a quarter's review.
import error
import json { Json }
import server/http { Request, Response, SignedIn }
import server/private_rows { Private }
import server/verbs { Verbs }
import ./access { Viewer }
import ./calendar { Quarter }
import ./state { database, Draft, State }
import ./triangle { Age, Paid, Year }
import ./triangle_csv

pub fn add_routes(edit router: http.Router<Text>) {
  router.with(http.Options { max_body: 1 << 20 }, group => {
    group.write("PUT /books/:book/quarters/:quarter/table", load_table)
    group.read("GET /books/:book/quarters/:quarter/table", show_table)
    group.write("DELETE /books/:book/quarters/:quarter", discard)
  })
}

fn draft_of(state: State, viewer: Viewer, quarter: Quarter) -> Draft {
  draft = error.found(viewer.draft(state))
  if draft.quarter != quarter { fail error.not_found() }
  draft
}

data Loaded is Json { version: Text }

// Opens the quarter, or replaces its table.
fn load_table(
  caller: SignedIn<Text>,
  request: Request,
  book: Str,
  quarter: Quarter,
  body: http.Body,
) -> Response {
  text = body.bytes.utf8() else fail error.bad_request("the table isn't UTF-8", code: "bad_table")
  table = triangle_csv.parse(text)
  database.write(request, caller, (state, tx) => {
    viewer = access.viewer_for(state, caller, book, :load_table)
    if viewer.draft(state) is some(open) and open.quarter != quarter {
      fail error.conflict("another quarter has to be signed or discarded", code: "other_draft")
    }

    draft = Draft { quarter, table, loaded_by: viewer.own_name(), version: tx.new_id() }
    state.drafts.put(book, Private(book, draft))
    http.json_of(200, Loaded { version: draft.version })
  })
}

data RowView is Json { year: Year, paid_cents: List<Paid> }
data TableView is Json { ages: List<Age>, years: List<RowView> }

fn show_table(caller: SignedIn<Text>, request: Request, book: Str, quarter: Quarter) -> TableView {
  database.read(request, state => {
    table = draft_of(state, access.viewer_for(state, caller, book, :see_book), quarter).table
    years = table.rows.map(row => RowView { year: row.year, paid_cents: row.paid })
    TableView { ages: table.ages, years }
  })
}

fn discard(caller: SignedIn<Text>, request: Request, book: Str, quarter: Quarter) -> Response {
  database.write(request, caller, (state, _) => {
    _ = draft_of(state, access.viewer_for(state, caller, book, :discard), quarter)
    state.drafts.remove(book)
    http.empty(204)
  })
}
