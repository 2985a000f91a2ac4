// Who may do what. Handlers look inside a book's rows only through a Viewer.
import error
import server/http
import server/private_rows { Private, Reader }
import server/saved_state { Tx }
import ./decisions { Decision }
import ./report { Report }
import ./state { Draft, Role, Seat, Signed, State }
import ./triangle { Triangle, Year }

pub type Action = see_book | see_draft | load_table | decide | sign | discard | choose_people

table may(role: Role, action: Action) -> Bool {
  :actuary | _                         => true
  :analyst | :see_draft or :load_table => true
  _        | :see_book                 => true
  _        | _                         => false
}

// One of a book's people.
pub check Viewer { reader: Reader, member: Text, name: Text, role: Role }

pub fn viewer_for(state: State, caller: http.SignedIn<Text>, book: Str, action: Action) -> Viewer {
  claim if succeeds {
    result.book() == book
      and state.role(book, caller.id) == result.role
      and may(result.role, action)
  }

  admit(state, caller.id, book, action)
}

// A change uses this, since the store's rules are about `tx.user_id`.
pub fn writer_for(state: State, tx: Tx, book: Str, action: Action) -> Viewer {
  claim if succeeds {
    result.book() == book
      and state.role(book, tx.user_id) == result.role
      and may(result.role, action)
  }

  admit(state, tx.user_id, book, action)
}

// An outsider gets 404, as if the book didn't exist.
fn admit(state: State, member: Str, book: Str, action: Action) -> Viewer {
  Seat { name, role } = error.found(state.seats.get((book, member)))
  viewer = Viewer { reader: private_rows.read_as(book), member, name, role }
  viewer.permit(action)
  viewer
}

pub fn Viewer.book(self) -> Str { @reader.owner }

pub fn Viewer.own_name(self) -> Str { @name }

pub fn Viewer.own_role(self) -> Role { @role }

fn Viewer.permit(self, action: Action) {
  if not may(@role, action) {
    fail error.forbidden("your role can't do that", code: "wrong_role")
  }
}

// Anyone may leave a book.
pub fn Viewer.permit_removing(self, member: Str) {
  if member != @member { @permit(:choose_people) }
}

pub fn Viewer.open<T: Copy>(self, stored: Private<T>) -> T {
  stored.read(@reader) else panic("a row is kept under its own book's id")
}

// A reviewer isn't shown a quarter until it's signed.
pub fn Viewer.draft(self, state: State) -> Draft? {
  claim if result is not none { @role != :reviewer }

  if may(@role, :see_draft) { @open(try state.drafts.get(@book())) } else { none }
}

pub fn Viewer.answers(self, state: State) -> List<Decision> {
  @permit(:see_draft)
  state.answers.all().under(@book()).map(row => @open(row.value()))
}

pub fn Viewer.signed(self, state: State, quarter: Str) -> Signed? {
  @open(try state.signed.get((@book(), quarter)))
}

pub fn Viewer.last_signed(self, state: State) -> Signed? {
  @signed(state, try state.last_quarter(@book()))
}

pub fn Viewer.year_needing_premium(self, state: State, table: Triangle) -> Year? {
  state.year_needing_premium(table, @reader)
}

pub spec fn Viewer.leads_to(self, state: State, report: Report) -> Bool {
  state.leads_to(report, @reader)
}
