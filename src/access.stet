// Who may see and do what. Queries get their rows from here, and don't test the user themselves.
import server/backend { User }
import ../share/book { Book }
import ../share/choice { Choice }
import ../share/rule { Rule }
import ./roles { Role }
import ./state { State }

pub fn may_draft(user: User) -> Bool { user.role >= Role.leader.rank }
pub fn may_supervise(user: User) -> Bool { user.role >= Role.supervisor.rank }

// The whole crew may read the book.
pub fn approved_book(db: State) -> Book {
  in_order = db.choices.all().to_list().sorted_by(((_, saved)) => saved.position)
  choices = in_order.map(((id, saved)) => Choice { id, kind: saved.kind, label: saved.label })
  rules = db.approved.all()
    .to_list()
    .filter_map(((number, saved)) => saved.wording.map(wording => Rule { number, wording }))
  Book { choices, rules }
}
