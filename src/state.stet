// The stored data, and the rules that every change to it has to follow.
import server/private_rows { Private }
import server/saved_state { Tx }
import server/store

pub type BookName = Text
  where not it.is_blank() and it.char_count() <= 200, "must be 1 to 200 characters"

// A line of business whose claims are estimated together, such as "Motor liability".
pub data Book { name: BookName }

pub type State {
  // By the member who made it, and its id.
  pub books: store.Table<(Text, Text), Private<Book>> = store.Table(),
}

pub State is store.Tables

pub const database = saved_state.Database<State>.new()

pub State is saved_state.Stored {
  keeps_members = true

  fn rules(before: State, after: State, edit tx: Tx) {
    State { books } = after  // A new table won't compile until it's listed here.

    only_own_books = books.all_changes(before.books, ((owner, _), _, _) => owner == tx.user_id)
    tx.guard_rule("a member can change only their own books", only_own_books)
  }
}
