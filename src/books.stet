// The routes for books.
import json { Json }
import server/http { Created, Reply, Request, Response, SignedIn }
import server/private_rows { Private }
import server/verbs { Verbs }
import ./access
import ./state { Book, BookName, database }

pub fn add_routes(edit router: http.Router<Text>) {
  router.write("POST /books", create)
  router.read("GET /books", list)
}

data NewBook is Json { name: BookName }
data BookSummary is Json { id: Text, name: Text }

fn create(caller: SignedIn<Text>, request: Request, new: NewBook) -> Response {
  database.write(request, caller, (state, tx) => {
    id = tx.new_id()
    state.books.insert((tx.user_id, id), Private(tx.user_id, Book { name: new.name }))
    Created(BookSummary { id, name: new.name }).respond()
  })
}

data Cursor is http.Query { from: Text = "" }
data BookPage is Json { books: List<BookSummary>, next: Text? }

fn list(caller: SignedIn<Text>, request: Request, cursor: Cursor) -> BookPage {
  database.read(request, state => {
    viewer = access.viewer_for(caller)
    page = state.books.all().under(caller.id).page(cursor.from, 100, ((_, id), stored) => {
      BookSummary { id, name: viewer.open(stored).name }
    })

    BookPage { books: page.items, next: page.next }
  })
}
