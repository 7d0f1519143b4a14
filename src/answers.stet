// What attendants read.
import server/backend { User }
import ../share/book { Book }
import ./access
import ./state { State }

// The page works out each answer from this, so it goes on answering where there's no signal.
export query approved(_: User, db: State) -> Book {
  claim succeeds and access.is_as_saved(result, db)

  access.approved_book(db)
}
