// Writing drafts. Nothing here changes what attendants see.
import calls { Edit, Seen }
import server/backend { Tx, User }
import server/private_rows { Private }
import ../share/book { Book, Phrase }
import ../share/change { Change }
import ../share/rule { Note, Rule, Wording }
import ./access { OpenDraft }
import ./state { SavedDraft, State }

// What's typed in the editor. The reason is for the supervisor, and attendants never see it.
pub data Writing { wording: Wording, reason: Note = "" }

// All that a decision on a draft rests on. It has the names as well as the ids, since renaming a
// lot changes what the draft says.
pub data Proposal { id: Text, revision: Int, change: Change, before: Phrase?, after: Phrase? }

pub data ListedDraft {
  proposal: Proposal,
  author: Text,
  reason: Note,
  sent_at: Moment,
  is_waiting: Bool,
  feedback: Text?,
  is_mine: Bool,
  may_withdraw: Bool,
  may_review: Bool,
}

pub fn Proposal.new(book: Book, draft: OpenDraft) -> Proposal {
  asked = draft.saved.change
  current = book.rules.first_where(rule => rule.number == asked.number())
  Proposal {
    id: draft.id,
    revision: draft.saved.revision,
    change: asked,
    before: current.map(rule => book.phrase(rule.wording)),
    after: asked.wording().map(wording => book.phrase(wording)),
  }
}

// The book, for the screens that are only for those who write rules.
export query workbook(user: User, db: State) -> Book {
  claim if succeeds { access.is_as_saved(result, db) }

  access.check_may_draft(user)
  access.approved_book(db)
}

// The user's own come first, and otherwise the oldest.
export query list(user: User, db: State) -> List<ListedDraft> {
  book = access.approved_book(db)
  listed = access.all_drafts(db, user).map(draft => ListedDraft {
    proposal: Proposal(book, draft),
    author: db.name_of(draft.author_id),
    reason: draft.saved.reason,
    sent_at: draft.saved.sent_at,
    is_waiting: draft.saved.is_waiting,
    feedback: draft.saved.feedback,
    is_mine: access.may(user, :revise, draft),
    may_withdraw: access.may(user, :withdraw, draft),
    may_review: access.may(user, :review, draft),
  })

  listed.sorted_by(it => not it.is_mine)
}

export mutation add(user: User, edit db: State, edit tx: Tx, writing: Writing) -> Text {
  access.check_may_draft(user)
  open(edit db, edit tx, :add(writing.wording), writing.reason)
}

// The Edit starts from the approved wording, so a change that was approved while the editor was
// open isn't undone by accident.
export mutation reword(
  user: User,
  edit db: State,
  edit tx: Tx,
  number: Int,
  writing: Edit<Writing>,
) -> Writing {
  access.check_may_draft(user)
  typed = writing.over(Writing { wording: rule_to_change(db, user, number).wording })
  _ = open(edit db, edit tx, :reword(Rule { number, wording: typed.wording }), typed.reason)
  typed
}

export mutation retire(user: User, edit db: State, edit tx: Tx, seen: Seen<Rule>, reason: Note) {
  access.check_may_draft(user)
  seen.check_unchanged(rule_to_change(db, user, seen.value.number))
  _ = open(edit db, edit tx, :retire(seen.value.number), reason)
}

// This also puts a draft that was sent back in front of the supervisor again.
export mutation revise(
  user: User,
  edit db: State,
  edit tx: Tx,
  id: Text,
  writing: Edit<Writing>,
) -> Writing {
  saved = access.draft(db, user, id, :revise).saved
  wording = saved.change.wording()
    else fail calls.invalid("A draft that retires a rule has no wording to edit.")
  typed = writing.over(Writing { wording, reason: saved.reason })
  asked = Change.to(typed.wording, saved.change.number())
  check_makes_sense(db, asked)
  revised = SavedDraft {
    change: asked,
    reason: typed.reason,
    sent_at: tx.now,
    feedback: saved.feedback,
    revision: saved.revision + 1,
  }

  db.drafts.put(id, Private(user.id, revised))
  typed
}

export mutation withdraw(user: User, edit db: State, seen: Seen<Proposal>) {
  db.drafts.remove(as_seen(db, user, seen, :withdraw).id)
}

// Returns the draft that someone is deciding on, if they may, and it's still as they saw it.
pub fn as_seen(
  db: State,
  user: User,
  seen: Seen<Proposal>,
  action: access.DraftAction,
) -> OpenDraft {
  draft = access.draft(db, user, seen.value.id, action)
  seen.check_unchanged(
    Proposal(access.approved_book(db), draft),
    message: "This draft has changed since you saw it. Read it again before you decide.",
  )

  draft
}

fn open(edit db: State, edit tx: Tx, asked: Change, reason: Note) -> Text {
  check_makes_sense(db, asked)
  id = tx.new_id()
  db.drafts.insert(id, Private(tx.user_id, SavedDraft { change: asked, reason, sent_at: tx.now }))
  id
}

fn rule_to_change(db: State, user: User, number: Int) -> Rule {
  if access.all_drafts(db, user).first_where(it => it.saved.change.number() == number)
      is some(rival) {
    author = db.name_of(rival.author_id)
    fail calls.invalid(
      "{author} already has a draft for rule {number}. That has to be approved or withdrawn first."
    )
  }

  access.approved_book(db).rule(number)
    else fail calls.not_found("Rule {number} is no longer in the book.")
}

pub fn check_makes_sense(db: State, asked: Change) {
  wording = asked.wording() else return
  if not db.lists_all_of(wording) {
    fail calls.invalid("One of those choices is no longer on its list. Pick again.")
  }

  for rule in access.approved_book(db).rules {
    if rule.number == asked.number() {
      if rule.wording == wording { fail calls.invalid("That's what this rule says now.") }
    } else if rule.wording == (Wording { ..wording, note: rule.wording.note }) {
      fail calls.invalid("Rule {rule.number} already sends those drivers there.")
    }
  }
}
