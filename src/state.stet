// The stored data, and the rules that every change to it has to follow.
import bytes
import server/private_rows { Private, Reader }
import server/saved_state { Tx }
import server/store
import ./calendar { has_begun, Quarter }
import ./choices { Choices, Subject, year_subject }
import ./decisions { choices_of, Decision }
import ./growth { rated_steps, RatedStep }
import ./questions { is_open }
import ./report { Report }
import ./review { Review }
import ./triangle { Triangle, Year }

pub type BookName = Text
  where not it.is_blank() and it.char_count() <= 200, "must be 1 to 200 characters"

// A line of business whose claims are estimated together, such as "Motor liability".
pub data Book { name: BookName, created_by: Text }

pub data BookIndexes { creator: store.Index<Text> }

pub BookIndexes is store.Indexes<Text, Private<Book>> {
  fn add_keys(edit self, _id: Text, stored: Private<Book>) {
    @creator.add(stored.read_for_index(@creator).created_by)
  }
}

pub type Role = analyst | actuary | reviewer

// A member's place in a book. Members can't change their names, so this one stays right.
pub data Seat { name: Text, role: Role }

pub data SeatIndexes { member: store.Index<Text> }

pub SeatIndexes is store.Indexes<(Text, Text), Seat> {
  fn add_keys(edit self, key: (Text, Text), _seat: Seat) { @member.add(key.1) }
}

// The quarter that a book's people are working on. Each change to it gives it a new `version`.
pub data Draft { quarter: Quarter, table: Triangle, loaded_by: Text, version: Text }

pub data Signature { by: Text, at: Moment }

// `steps` is the part of the worksheet that the report doesn't have. The first release didn't save
// it.
pub data Signed { report: Report, steps: List<RatedStep>?, loaded_by: Text, signature: Signature }

// A book, and then a subject's year and ages, with 0 for those that it doesn't have.
pub type AnswerKey = (Text, Int, Int, Int)

pub fn answer_key(book: Str, subject: Subject) -> AnswerKey {
  match subject {
    :ratio(id) => (book, id.year, id.from, id.to)
    :average(span) => (book, 0, span.from, span.to)
    :tail => (book, 0, 0, 0)
    :year(id) => (book, id.year, 0, 0)
  }
}

// These add up the bytes that each member has stored, by their name.
pub data AnswerIndexes { decider: store.Index<Text> }
pub data SignedIndexes { signer: store.Index<Text> }

pub AnswerIndexes is store.Indexes<AnswerKey, Private<Decision>> {
  fn add_keys(edit self, _key: AnswerKey, stored: Private<Decision>) {
    decision = stored.read_for_index(@decider)
    @decider.add_amount(decision.by, size_of(decision))
  }
}

pub SignedIndexes is store.Indexes<(Text, Text), Private<Signed>> {
  fn add_keys(edit self, _key: (Text, Text), stored: Private<Signed>) {
    signed = stored.read_for_index(@signer)
    @signer.add_amount(signed.signature.by, size_of(signed))
  }
}

fn size_of<T: Owned>(row: T) -> Size { bytes.memory_size(row) else panic("a row is plain data") }

// Enough to sign all 400 of a book's quarters, with the largest table and each span and year
// decided.
const max_bytes_per_member = 640 << 20

// Every key begins with a book's id, and that book is the owner of each `Private` row.
pub type State {
  pub books: store.Table<Text, Private<Book>, store.InMemory, BookIndexes> = store.Table(),

  // By book and member.
  pub seats: store.Table<(Text, Text), Seat, store.InMemory, SeatIndexes> = store.Table(),

  pub drafts: store.Table<Text, Private<Draft>> = store.Table(),

  // The decisions that were made in each draft, including any that have since lapsed.
  pub answers: store.Table<AnswerKey, Private<Decision>, store.InMemory, AnswerIndexes> =
    store.Table(),

  // By book and quarter. Other modules can only add to it through `sign`.
  pub readonly signed: store.Table<(Text, Text), Private<Signed>, store.InMemory, SignedIndexes> =
    store.Table(),
}

pub State is store.Tables

pub const database = saved_state.Database<State>.new()

pub fn State.role(self, book: Str, member: Str) -> Role? { @seats.get((book, member))?.role }

spec fn State.is_signed(self, book: Str, quarter: Str) -> Bool {
  @signed.row((book, quarter)) is not none
}

// Oldest first.
pub fn State.signed_quarters(self, book: Str) -> List<Text> {
  claim every quarter: Text { result.has(quarter) == @is_signed(book, quarter) }

  claim every i in 1..result.size { result[i - 1] < result[i] }

  @signed.all().under(book).keys().map(key => key.1)
}

pub fn State.last_quarter(self, book: Str) -> Text? {
  claim if result is some(last) { @is_signed(book, last) }
  claim every other: Text {
    if @is_signed(book, other) { result is some(last) and other <= last }
  }

  @signed_quarters(book).last()
}

// Whether `report` starts where the last one of the reader's book ended, or at zero if there's
// none.
pub fn State.leads_to(self, report: Report, reader: Reader) -> Bool {
  quarter =
    @last_quarter(reader.owner) else return report.since is none and report.account.opening == 0
  last = @signed.get((reader.owner, quarter))?.read(reader)?.report else return false
  report.since == last.quarter and report.account.opening == last.account.closing
}

fn State.last_signed_choices(self, reader: Reader) -> Choices? {
  last = try @signed.get((reader.owner, try @last_quarter(reader.owner)))?.read(reader)
  choices_of(last.report.decisions)
}

// The oldest year that `table` gives no premium, though its latest decision in the reader's book is
// a loss ratio. That decision may have lapsed.
pub fn State.year_needing_premium(self, table: Triangle, reader: Reader) -> Year? {
  carried = @last_signed_choices(reader) else Choices()
  table.rows.first_where(row => {
    subject = year_subject(row.year)
    answered = @answers.get(answer_key(reader.owner, subject))?.read(reader)?.choice
    row.premium is none and (answered else carried.get(subject)) is some(:loss_ratio(_))
  })?.year
}

// Makes the book's draft final.
pub fn State.sign(
  edit self,
  book: Str,
  review: Review,
  take report: Report,
  loaded_by: Str,
  take signature: Signature,
) {
  // Nothing is signed with a question open.
  proved require report.is_of(review) and every subject: Subject { not is_open(review, subject) }

  key = (Text(book), Text(report.quarter))
  steps = rated_steps(review.steps)
  @signed.insert(key, Private(book, Signed { report, steps, loaded_by, signature }))
  @remove_draft(book)
}

pub fn State.remove_draft(edit self, book: Str) {
  @drafts.remove(book)
  _ = @answers.remove_range(:under(book))
}

pub State is saved_state.Stored {
  keeps_members = true

  fn rules(before: State, after: State, edit tx: Tx) {
    // A new table won't compile until it's listed here.
    State { books, seats: _, drafts, answers, signed } = after

    // These are proved of every route, and checked as well.
    kept_books =
      tx.keeps_rule("a book is never changed", books.all_old_rows(before.books, _ => false))
    proved require kept_books

    by_an_actuary = may_choose_people(before, after, tx.user_id)
    kept_people = tx.keeps_rule("only a book's actuaries choose its people", by_an_actuary)
    proved require kept_people

    by_the_team = drafts.all_changes(before.drafts, (book, _, _) => {
      before.role(book, tx.user_id) is some(:analyst | :actuary)
    })

    kept_drafts =
      tx.keeps_rule("only a book's analysts and actuaries change its draft", by_the_team)
    proved require kept_drafts

    has_premiums = drafts.all_changes(before.drafts, (book, _, row) => {
      keeps_premiums(before, book, row else return true)
    })

    kept_premiums =
      tx.keeps_rule("no table takes the premium from a year on a loss ratio", has_premiums)
    proved require kept_premiums

    may_decide = answers.all_changes(before.answers, (key, _, _) => {
      before.role(key.0, tx.user_id) == :actuary
    })

    kept_answers = tx.keeps_rule("only a book's actuaries decide", may_decide)
    proved require kept_answers

    may_sign = signed.all_changes(before.signed, ((book, _), _, _) => {
      before.role(book, tx.user_id) == :actuary
    })

    kept_signers = tx.keeps_rule("only a book's actuaries sign", may_sign)
    proved require kept_signers

    is_final = signed.all_old_rows(before.signed, _ => false)
    kept_final = tx.keeps_rule("a signed quarter never changes", is_final)
    proved require kept_final

    // Each report starts from the one before it, so none may be slipped in between.
    in_order = signed.all_changes(before.signed, ((book, quarter), _, _) => {
      before.signed_quarters(book).all(earlier => earlier < quarter)
    })

    kept_order = tx.keeps_rule("quarters are signed in order", in_order)
    proved require kept_order

    // Since they're in order, one from the future would shut out every quarter until then.
    in_time = signed.all_changes(before.signed, ((_, quarter), _, _) => has_begun(quarter, tx.now))
    kept_time = tx.keeps_rule("no quarter is signed before it has begun", in_time)
    proved require kept_time

    follows_on = signed.all_changes(before.signed, ((book, quarter), _, row) => {
      is_one_more = signed.count_under(book) == before.signed.count_under(book) + 1
      is_one_more and row is some(stored) and follows_last(before, book, quarter, stored)
    })

    kept_chain = tx.keeps_rule("a report opens at the book's last signed estimate", follows_on)
    proved require kept_chain

    guard_limits(before, after, edit tx)
  }
}

fn may_choose_people(before: State, after: State, user: Str) -> Bool {
  after.seats.all_changes(before.seats, ((book, member), _, seat) => {
    is_creating_or_leaving = member == user and (seat is none or not before.books.has(book))
    is_creating_or_leaving or before.role(book, user) == :actuary
  })
}

// Only a new table is tested, since earlier releases stored drafts that had lost a premium.
fn keeps_premiums(before: State, book: Str, stored: Private<Draft>) -> Bool {
  reader = private_rows.read_as(book)
  table = stored.read(reader)?.table else return false
  before.drafts.get(book)?.read(reader)?.table == table
    or before.year_needing_premium(table, reader) is none
}

fn follows_last(before: State, book: Str, quarter: Str, stored: Private<Signed>) -> Bool {
  reader = private_rows.read_as(book)
  report = stored.read(reader)?.report else return false
  report.quarter == quarter and before.leads_to(report, reader)
}

// A request may break these, so each has a message, which is sent with a 409.
fn guard_limits(before: State, after: State, edit tx: Tx) {
  has_an_actuary = after.seats.all_changes(before.seats, ((book, _), _, _) => {
    after.seats.all().under(book).values().any(seat => seat.role == :actuary)
  })

  tx.guard_rule("a book has an actuary", has_an_actuary, message: "A book needs an actuary.")

  few_people =
    after.seats.all_changes(before.seats, ((book, _), _, _) => after.seats.count_under(book) <= 200)
  tx.guard_rule("people quota", few_people, message: "A book can have 200 people.")

  few_books = after.books.count_by(it => it.creator, tx.user_id) <= 1_000
  tx.guard_rule("book quota", few_books, message: "A member can create 1,000 books.")

  // A table has under 15,000 subjects, but each table that replaces it may have others.
  few_answers = after.drafts.all_changes(
    before.drafts,
    (book, _, _) => after.answers.count_under(book) <= 20_000,
  )
  tx.guard_rule("answer quota", few_answers, message: "A draft can have 20,000 answers.")

  few_quarters =
    after.signed.all_changes(before.signed, ((book, _), _, _) => after.has_few_quarters(book))
  guard_signing_quotas(few_quarters, has_room(before, after), edit tx)
}

fn guard_signing_quotas(few_quarters: Bool, few_bytes: Bool, edit tx: Tx) {
  tx.guard_rule("quarter quota", few_quarters, message: "A book can have 400 quarters.")

  // Counting rows isn't enough, since each signed quarter saves every carried decision again.
  tx.guard_rule(
    "storage quota",
    few_bytes,
    message: "A member's answers and signed quarters can take 640 MiB.",
  )
}

// The rules enforce these quotas, but only when the change ends. This gives the same refusal
// earlier, so that the route can put it ahead of `future_quarter`.
pub fn State.check_signing_quotas(self, book: Str, signer: Str, edit tx: Tx) {
  guard_signing_quotas(@has_few_quarters(book), @is_within_quota(signer), edit tx)
  if tx.broken_rule is some(refusal) { fail refusal }
}

fn State.has_few_quarters(self, book: Str) -> Bool { @signed.count_under(book) <= 400 }

// Whether each member who adds an answer or a signed quarter is within their quota.
fn has_room(before: State, after: State) -> Bool {
  after.answers.all_changes(before.answers, (key, _, row) => {
    after.is_within_quota(row?.read(private_rows.read_as(key.0))?.by else return true)
  })
    and after.signed.all_changes(before.signed, ((book, _), _, row) => {
      after.is_within_quota(row?.read(private_rows.read_as(book))?.signature.by else return true)
    })
}

fn State.is_within_quota(self, name: Str) -> Bool {
  @answers.sum_by(it => it.decider, name) + @signed.sum_by(it => it.signer, name)
    <= max_bytes_per_member
}
