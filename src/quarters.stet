// The routes for a quarter's review.
import error
import json { Json }
import server/http { Request, Response, SignedIn }
import server/private_rows { Private }
import server/verbs { Verbs }
import ./access { Viewer }
import ./calendar { has_begun, Quarter }
import ./choices { Choice, Subject }
import ./decisions { basis_for, Decision, Note }
import ./growth { TooLarge }
import ./questions { questions_for }
import ./report { Report, report_on }
import ./review { Review }
import ./state { answer_key, database, Draft, Signature, State }
import ./triangle { Triangle }
import ./triangle_csv
import ./views { Progress, QuestionList, ReportView, TableView, Worksheet }

pub fn add_routes(edit router: http.Router<Text>) {
  // The slowest request is signing the largest table, with every question answered at length. That
  // has taken 1.5 s in all, which is why these need more than the usual CPU time.
  router.with(http.Options { max_body: 1 << 20, cpu: 2s }, group => {
    group.write("PUT /books/:book/quarters/:quarter/table", load_table)
    group.read("GET /books/:book/quarters/:quarter/table", show_table)
    group.read("GET /books/:book/quarters/:quarter/next", show_next)
    group.read("GET /books/:book/quarters/:quarter/questions", list_questions)
    group.write("POST /books/:book/quarters/:quarter/answers", answer)
    group.read("GET /books/:book/quarters/:quarter/report", show_report)
    group.write("POST /books/:book/quarters/:quarter/signature", sign)
    group.write("DELETE /books/:book/quarters/:quarter", discard)
  })

  // A worksheet shows every lapsed decision, which takes several times what saving them did.
  router.with(http.Options { max_body: 1 << 20, cpu: 2s, memory: 1 << 30 }, group => {
    group.read("GET /books/:book/quarters/:quarter/worksheet", show_worksheet)
  })
}

fn too_large() -> error.Error {
  error.new(422, "that makes a ratio or a forecast too large to work with", code: "too_large")
}

fn draft_of(state: State, viewer: Viewer, quarter: Quarter) -> Draft {
  if state.signed.has((viewer.book(), quarter)) {
    fail error.conflict("that quarter is signed", code: "signed")
  }

  draft = error.found(viewer.draft(state))
  if draft.quarter != quarter { fail error.not_found() }
  draft
}

// An actuary's judgment is about what they saw, so it's refused if the draft has changed since.
fn draft_as_seen(state: State, viewer: Viewer, quarter: Quarter, version: Str) -> Draft {
  draft = draft_of(state, viewer, quarter)
  if draft.version != version {
    fail error.conflict("the draft has changed, so look at it again", code: "stale_version")
  }

  draft
}

fn review_of(state: State, viewer: Viewer, draft: Draft) -> Review {
  claim if succeeds { result.table == draft.table }

  // Only the decisions that stood when the last quarter was signed can carry into this one.
  claim if succeeds {
    every decision in result.decisions {
      viewer.answers(state).has(decision)
        or (viewer.last_signed(state) is some(last) and last.report.decisions.has(decision))
    }
  }

  carried = viewer.last_signed(state)?.report.decisions else []
  Review(draft.table, carried + viewer.answers(state)) catch TooLarge { fail too_large() }
}

fn report_of(state: State, viewer: Viewer, draft: Draft, review: Review) -> Report {
  claim succeeds
  claim result.quarter == draft.quarter and result.is_of(review) and viewer.leads_to(state, result)

  report_on(review, draft.quarter, viewer.last_signed(state)?.report)
}

// This fails if the draft can't be forecast, so a draft that's saved can always be read.
fn save_draft(edit state: State, viewer: Viewer, draft: Draft) -> Response {
  review = review_of(state, viewer, draft)
  state.drafts.put(viewer.book(), Private(viewer.book(), draft))
  http.json_of(200, views.progress(review, draft.version))
}

fn check_is_newest(state: State, book: Str, quarter: Quarter) {
  if not state.signed_quarters(book).all(signed => signed < quarter) {
    fail error.conflict("that quarter or a later one is signed", code: "signed")
  }
}

// A year with no premium can't be asked about, so its loss ratio would end unnoticed.
fn check_premiums(state: State, viewer: Viewer, table: Triangle) {
  year = viewer.year_needing_premium(state, table) else return
  fail error.new(
    422,
    "{year} is on a loss ratio, so give its premium, or first choose the chain ladder for it",
    code: "premium_needed",
  )
}

// Any other refusal comes first, so this is a change's last step. Failing discards its edits.
fn check_has_begun(quarter: Quarter, now: Moment) {
  if not has_begun(quarter, now) {
    fail error.new(422, "that quarter hasn't begun", code: "future_quarter")
  }
}

// Opens the quarter, or replaces its table. Answers are kept, and stand if their figures do.
fn load_table(
  caller: SignedIn<Text>,
  request: Request,
  book: Str,
  quarter: Quarter,
  body: http.Body,
) -> Response {
  text = body.bytes.utf8() else fail error.bad_request("the table isn't UTF-8", code: "bad_table")
  table = triangle_csv.parse(text, quarter)
  database.write(request, caller, (state, tx) => {
    viewer = access.writer_for(state, tx, book, :load_table)
    if viewer.draft(state) is some(open) and open.quarter != quarter {
      fail error.conflict("another quarter has to be signed or discarded", code: "other_draft")
    }

    check_is_newest(state, book, quarter)
    check_premiums(state, viewer, table)
    draft = Draft { quarter, table, loaded_by: viewer.own_name(), version: tx.new_id() }
    reply = save_draft(edit state, viewer, draft)
    check_has_begun(quarter, tx.now)
    reply
  })
}

fn show_table(caller: SignedIn<Text>, request: Request, book: Str, quarter: Quarter) -> TableView {
  database.read(request, state => {
    views.table_view(table_of(state, access.viewer_for(state, caller, book, :see_book), quarter))
  })
}

fn table_of(state: State, viewer: Viewer, quarter: Quarter) -> Triangle {
  if viewer.signed(state, quarter) is some(signed) { return signed.report.table }
  draft_of(state, viewer, quarter).table
}

fn show_worksheet(
  caller: SignedIn<Text>,
  request: Request,
  book: Str,
  quarter: Quarter,
) -> Worksheet {
  database.read(request, state => {
    worksheet_of(state, access.viewer_for(state, caller, book, :see_book), quarter)
  })
}

fn worksheet_of(state: State, viewer: Viewer, quarter: Quarter) -> Worksheet {
  claim if viewer.signed(state, quarter) is some(signed) {
    succeeds and result == views.signed_worksheet(signed)
  }

  if viewer.signed(state, quarter) is some(signed) { return views.signed_worksheet(signed) }
  views.draft_worksheet(review_of(state, viewer, draft_of(state, viewer, quarter)))
}

fn show_next(caller: SignedIn<Text>, request: Request, book: Str, quarter: Quarter) -> Progress {
  database.read(request, state => {
    viewer = access.viewer_for(state, caller, book, :see_draft)
    draft = draft_of(state, viewer, quarter)
    views.progress(review_of(state, viewer, draft), draft.version)
  })
}

fn list_questions(
  caller: SignedIn<Text>,
  request: Request,
  book: Str,
  quarter: Quarter,
) -> QuestionList {
  database.read(request, state => {
    viewer = access.viewer_for(state, caller, book, :see_draft)
    draft = draft_of(state, viewer, quarter)
    views.question_list(review_of(state, viewer, draft), draft.version)
  })
}

// Most control characters take six bytes in JSON. A stored note may still have them.
type NewNote = Note
  where it.bytes.all(byte => byte >= ' ' or byte is '\t' | '\n' | '\r'),
    "can't have a control character, other than a tab or a line's end"

data Answer { subject: Subject, choice: Choice, note: NewNote? }
type AnswerList = List<Answer> where 1 <= it.size <= 1_000, "must have 1 to 1,000 answers"
data Answers is Json { version: Text, answers: AnswerList }

fn answer(
  caller: SignedIn<Text>,
  request: Request,
  book: Str,
  quarter: Quarter,
  body: Answers,
) -> Response {
  database.write(request, caller, (state, tx) => {
    viewer = access.writer_for(state, tx, book, :decide)
    draft = draft_as_seen(state, viewer, quarter, body.version)
    for given in body.answers {
      decision = decision_from(given, draft, viewer.own_name(), tx.now)
      state.answers.put(answer_key(book, decision.subject), Private(book, decision))
    }

    save_draft(edit state, viewer, Draft { ..draft, version: tx.new_id() })
  })
}

fn decision_from(given: Answer, draft: Draft, by: Str, now: Moment) -> Decision {
  Answer { subject, choice, note } = given
  basis = basis_for(draft.table, subject) else fail error.new(
    422,
    "the table has no such ratio, span or year with a premium",
    code: "no_such_subject",
  )

  if not choice.suits(subject) {
    fail error.new(
      422,
      "a ratio takes keep, exclude or explain, a span an average or a factor over 0, the tail a factor of at least 1, and a year chain_ladder or a loss_ratio of up to 10",
      code: "wrong_choice",
    )
  }

  if choice == :explain and note is none {
    fail error.new(422, "an explanation needs a note", code: "needs_note")
  }

  Decision(subject, choice, note, basis, by, now, draft.quarter)
}

// This is read as text, since an Int would take a sign, as in +5 or -0.
data ReportQuery { min_cents: Text? }
ReportQuery is http.Query { null_is_none = false }

fn read_min_cents(text: Str) -> Int {
  cents = text.bytes.parse_digits_max(10, 1_000_000_000_000_000)
  error.check_field("min_cents", cents, "must be 0 to 1000000000000000, in digits")
}

fn show_report(
  caller: SignedIn<Text>,
  request: Request,
  book: Str,
  quarter: Quarter,
  query: ReportQuery,
) -> ReportView {
  claim if succeeds { result.adds_up() }

  min_cents = query.min_cents.map(text => read_min_cents(text))
  database.read(request, state => {
    full = report_view_of(state, access.viewer_for(state, caller, book, :see_book), quarter)
    if min_cents is some(cents) { views.shortened(full, cents) } else { full }
  })
}

fn report_view_of(state: State, viewer: Viewer, quarter: Quarter) -> ReportView {
  claim if succeeds {
    result.adds_up()
      and result.keeps_paid(table_of(state, viewer, quarter))
      and result.is_within_expected()
  }

  // A signed report is always there to read, and starts where it did when it was signed.
  claim if viewer.signed(state, quarter) is some(signed) {
    succeeds and result.previous_estimate_cents == signed.report.account.opening
  }

  if viewer.signed(state, quarter) is some(signed) {
    return views.report_view(signed.report, signed.loaded_by, signed.signature)
  }

  draft = draft_of(state, viewer, quarter)
  report = report_of(state, viewer, draft, review_of(state, viewer, draft))
  views.report_view(report, draft.loaded_by, none)
}

data Seen is Json { version: Text }
data SignedReply is Json { quarter: Quarter, estimate_cents: Int, signature: Signature }

fn sign(
  caller: SignedIn<Text>,
  request: Request,
  book: Str,
  quarter: Quarter,
  seen: Seen,
) -> Response {
  database.write(request, caller, (state, tx) => {
    viewer = access.writer_for(state, tx, book, :sign)
    draft = draft_as_seen(state, viewer, quarter, seen.version)
    check_is_newest(state, book, quarter)
    review = review_of(state, viewer, draft)
    if not questions_for(review).is_empty() {
      fail error.conflict("some questions are still open", code: "open_questions")
    }

    report = report_of(state, viewer, draft, review)
    signature = Signature { by: viewer.own_name(), at: tx.now }
    reply = SignedReply { quarter, estimate_cents: report.forecast.estimate(), signature }
    state.sign(book, review, report, draft.loaded_by, signature)

    // The store's rules check the quotas too, but only after this returns. By then `future_quarter`
    // would have been sent, and it has to come after every other refusal.
    state.check_signing_quotas(book, viewer.own_name(), edit tx)
    check_has_begun(quarter, tx.now)
    http.json_of(201, reply)
  })
}

fn discard(caller: SignedIn<Text>, request: Request, book: Str, quarter: Quarter) -> Response {
  database.write(request, caller, (state, tx) => {
    _ = draft_of(state, access.writer_for(state, tx, book, :discard), quarter)
    state.remove_draft(book)
    http.empty(204)
  })
}
