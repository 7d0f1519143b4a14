// Who may see and do what. Queries get their rows from here, and don't test the user themselves.
import calls
import server/backend { User }
import server/private_rows { Private }
import server/store
import ../share/book { Book }
import ../share/choice { Choice, has_distinct_ids }
import ../share/rule { Rule }
import ./roles { Role }
import ./state { SavedDraft, SavedEntry, State }

pub fn may_draft(user: User) -> Bool { user.role >= Role.leader.rank }
pub fn may_supervise(user: User) -> Bool { user.role >= Role.supervisor.rank }

pub fn check_may_draft(user: User) {
  if not may_draft(user) {
    fail calls.forbidden("That's only for lot leaders and supervisors.")
  }
}

// The whole crew may read the book.
pub fn approved_book(db: State) -> Book {
  claim is_as_saved(result, db)

  Book { choices: listed_choices(db), rules: rules_in_force(db) }
}

fn listed_choices(db: State) -> List<Choice> {
  claim has_saved_choices(result, db)

  in_order = db.choices.all().to_list().sorted_by(((_, saved)) => saved.position)
  choices = in_order.map(((id, saved)) => Choice { id, kind: saved.kind, label: saved.label })

  prove every id: Int {
    if db.choices.row(id) is some(saved) {
      choices.has(Choice { id, kind: saved.kind, label: saved.label })
    }
  }

  choices
}

fn rules_in_force(db: State) -> List<Rule> {
  claim has_saved_rules(result, db)

  rules = db.approved.all()
    .to_list()
    .filter_map(((number, saved)) => saved.wording.map(wording => Rule { number, wording }))
  prove rules.all_distinct(rule => rule.number)

  rules
}

// The book has each rule that's in force and each choice, once and unaltered, and nothing else.
pub spec fn is_as_saved(book: Book, db: State) -> Bool {
  has_saved_rules(book.rules, db) and has_saved_choices(book.choices, db)
}

spec fn has_saved_rules(rules: [Rule], db: State) -> Bool {
  rules.all_distinct(rule => rule.number)
    and every rule in rules { db.approved.row(rule.number)?.wording == rule.wording }
    and every number: Int {
      if db.approved.row(number)?.wording is some(wording) { rules.has(Rule { number, wording }) }
    }
}

spec fn has_saved_choices(choices: [Choice], db: State) -> Bool {
  has_distinct_ids(choices)
    and every listed in choices {
      db.choices.row(listed.id) is some(saved)
        and saved.kind == listed.kind
        and saved.label == listed.label
    }
    and every id: Int {
      if db.choices.row(id) is some(saved) {
        choices.has(Choice { id, kind: saved.kind, label: saved.label })
      }
    }
}

// The newest come first. They have the drafts' reasons, which aren't for attendants.
pub fn history_page(
  db: State,
  user: User,
  cursor: Str,
  count: Int,
) -> store.Page<(Text, SavedEntry)> {
  check_may_draft(user)
  newest_first = db.history.all_by(it => it.order).reversed()
  newest_first.page(cursor, count, (id, entry) => some((id, entry)))
}

// ## Drafts

pub data OpenDraft { id: Text, author_id: Text, saved: SavedDraft }

// This is the only way to look inside a draft, outside `State.rules`.
pub fn read_draft(user: User, id: Str, stored: Private<SavedDraft>) -> OpenDraft {
  claim succeeds == (user.role >= Role.leader.rank)

  check_may_draft(user)
  saved = stored.read(private_rows.read_as(stored.owner)) else never
  OpenDraft { id, author_id: stored.owner, saved }
}

pub fn all_drafts(db: State, user: User) -> List<OpenDraft> {
  check_may_draft(user)  // An attendant mustn't even learn that there are none.
  db.drafts.all().to_list().map(((id, stored)) => read_draft(user, id, stored))
}

// Returns the draft if `user` may do `action` to it. Otherwise the page shows why they may not.
pub fn draft(db: State, user: User, id: Str, action: DraftAction) -> OpenDraft {
  check_may_draft(user)
  stored = db.drafts.get(id)
    else fail calls.not_found("That draft has already been approved or withdrawn.")
  found = read_draft(user, id, stored)
  if refusal(user, action, found) is some(reason) { fail calls.forbidden(reason) }
  found
}

pub type DraftAction = revise | withdraw | review

pub fn may(user: User, action: DraftAction, found: OpenDraft) -> Bool {
  refusal(user, action, found) is none
}

fn refusal(user: User, action: DraftAction, found: OpenDraft) -> Str? {
  refusals(action, found.author_id == user.id, may_supervise(user), found.saved.is_waiting)
}

// The first row that matches wins.
table refusals(
  action: DraftAction,
  is_author: Bool,
  is_supervisor: Bool,
  is_waiting: Bool,
) -> Str? {
  :review   | _    | false | _     => "Only a supervisor can decide on a draft."
  :review   | _    | true  | false => "That draft has been sent back to its author."
  :review   | _    | true  | true  => none
  _         | true | _     | _     => none
  :withdraw | _    | true  | false => none
  :withdraw | _    | true  | true  => "Send it back first, so that its author knows why."
  _         | _    | _     | _     => "That's someone else's draft."
}
