// The routes for books and their people.
import error
import json { Json }
import server/http { Created, Reply, Request, Response, SignedIn }
import server/private_rows { Private }
import server/verbs { Verbs }
import ./access { Viewer }
import ./calendar { Quarter }
import ./state { Book, BookName, database, Role, Seat, State }

pub fn add_routes(edit router: http.Router<Text>) {
  router.write("POST /books", create)
  router.read("GET /books", list)
  router.read("GET /books/:book", show)
  router.write("POST /books/:book/people", give_role)
  router.write("DELETE /books/:book/people/:member", remove_person)
}

data NewBook is Json { name: BookName }
data BookSummary is Json { id: Text, name: Text, role: Role }

fn summary(state: State, viewer: Viewer) -> BookSummary {
  stored = state.books.get(viewer.book()) else panic("a seat's book exists")
  BookSummary { id: viewer.book(), name: viewer.open(stored).name, role: viewer.own_role() }
}

fn create(caller: SignedIn<Text>, request: Request, new: NewBook) -> Response {
  database.write(request, caller, (state, tx) => {
    id = tx.new_id()
    creator = error.found(tx.members.get(tx.user_id))
    state.books.insert(id, Private(id, Book { name: new.name, created_by: tx.user_id }))
    state.seats.insert((id, tx.user_id), Seat { name: creator.name, role: :actuary })
    Created(BookSummary { id, name: new.name, role: :actuary }).respond()
  })
}

data Cursor is http.Query { from: Text = "" }
data BookPage is Json { books: List<BookSummary>, next: Text? }

fn list(caller: SignedIn<Text>, request: Request, cursor: Cursor) -> BookPage {
  database.read(request, state => {
    seats = state.seats.all_with_key(it => it.member, caller.id)
    page = seats.page(cursor.from, 100, ((book, _), _) => {
      summary(state, access.viewer_for(state, caller, book, :see_book))
    })

    BookPage { books: page.items, next: page.next }
  })
}

data Person is Json { id: Text, name: Text, role: Role }

data BookDetail is Json {
  id: Text,
  name: Text,
  role: Role,
  people: List<Person>,
  signed: List<Text>,
  draft: Quarter?,
}

fn show(caller: SignedIn<Text>, request: Request, book: Str) -> BookDetail {
  database.read(request, state => {
    viewer = access.viewer_for(state, caller, book, :see_book)
    BookSummary { id, name, role } = summary(state, viewer)
    seats = state.seats.all().under(book).to_list()
    people = seats.map(((key, seat)) => Person { id: key.1, name: seat.name, role: seat.role })
    signed = state.signed_quarters(book)
    BookDetail { id, name, role, people, signed, draft: viewer.draft(state)?.quarter }
  })
}

data NewRole is Json { name: Text, role: Role }

// Adds a member to the book, or changes their role in it.
fn give_role(caller: SignedIn<Text>, request: Request, book: Str, new: NewRole) -> Response {
  database.write(request, caller, (state, tx) => {
    _ = access.writer_for(state, tx, book, :choose_people)
    member = tx.members.by_name(new.name)
      else fail error.new(422, "nobody has joined with that name", code: "no_such_member")

    if state.role(book, member.id) is some(role) and role != new.role {
      tx.withhold_stored_responses(member.id)
    }

    state.seats.put((book, member.id), Seat { name: member.name, role: new.role })
    http.json_of(200, Person { id: member.id, name: member.name, role: new.role })
  })
}

fn remove_person(caller: SignedIn<Text>, request: Request, book: Str, member: Str) -> Response {
  database.write(request, caller, (state, tx) => {
    access.writer_for(state, tx, book, :see_book).permit_removing(member)
    _ = error.found(state.role(book, member))
    state.seats.remove((book, member))
    tx.withhold_stored_responses(member)
    http.empty(204)
  })
}
