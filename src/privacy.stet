// Proves that an attendant can't learn anything about a draft. Nothing calls this code.
import calls { Edit, Seen }
import server/backend { Now, Tx, User }
import ../share/rule { Note, Rule }
import ./account
import ./answers
import ./drafts { Proposal, Writing }
import ./history
import ./marks
import ./review
import ./roles { Role }
import ./state { Feedback, State }
import ./today

type Outcome<T, E> = replied(T) | refused(E)

fn outcome<T, E>(call: fn() -> T fails E) -> Outcome<T, E> {
  :replied(call() catch failure { return :refused(failure) })
}

// Every query that doesn't take `Staff`. Add a case for each new one.
pub type Query =
  | me
  | book
  | todays_event
  | full_lots
  | clock
  | minute
  | workbook
  | open_drafts
  | entries(cursor: Text?)

// An attendant gets the same reply or the same refusal, whatever the drafts and their history are.
pub fn no_query_tells(
  db: State,
  other: State,
  user: User,
  now: Now,
  query: Query,
) -> ProofOnly<Bool> fails nothing {
  claim result

  if user.role != Role.attendant.rank { return proof_only(true) }
  swapped = with_drafts_of(other, db)
  match query {
    :me => agree(db, swapped, it => account.me(user, it))
    :book => agree(db, swapped, it => answers.approved(user, it))
    :todays_event => agree(db, swapped, it => today.current(user, it, now))
    :full_lots => agree(db, swapped, it => marks.current(user, it, now))
    :clock => agree(db, swapped, _ => marks.clock(user, now))
    :minute => agree(db, swapped, _ => marks.minute(user, now))
    :workbook => agree(db, swapped, it => drafts.workbook(user, it))
    :open_drafts => agree(db, swapped, it => drafts.list(user, it))
    :entries(cursor) => agree(db, swapped, it => history.list(user, it, cursor))
  }
}

// Every mutation that's about drafts.
pub type Mutation =
  | add(writing: Writing)
  | reword(number: Int, writing: Edit<Writing>)
  | retire(seen: Seen<Rule>, reason: Note)
  | revise(id: Text, writing: Edit<Writing>)
  | withdraw(seen: Seen<Proposal>)
  | approve(seen: Seen<Proposal>)
  | send_back(seen: Seen<Proposal>, feedback: Feedback)

// Nor can they tell from the way that they're refused one of those.
pub fn no_refusal_tells(
  db: State,
  other: State,
  user: User,
  tx: Tx,
  mutation: Mutation,
) -> ProofOnly<Bool> fails nothing {
  claim result

  if user.role != Role.attendant.rank { return proof_only(true) }
  first = outcome(() => attempt(user, copy db, copy tx, mutation))
  second = outcome(() => attempt(user, with_drafts_of(other, db), copy tx, mutation))
  proof_only(first is :refused(_) and identical(first, second))
}

fn attempt(user: User, take db: State, take tx: Tx, mutation: Mutation) {
  match mutation {
    // allow(lost-edit): each attempt gets its own copy, and only its refusal is compared.
    :add(writing) => _ = drafts.add(user, edit db, edit tx, writing)
    :reword(number, writing) => _ = drafts.reword(user, edit db, edit tx, number, writing)
    :retire(seen, reason) => drafts.retire(user, edit db, edit tx, seen, reason)
    :revise(id, writing) => _ = drafts.revise(user, edit db, edit tx, id, writing)
    :withdraw(seen) => drafts.withdraw(user, edit db, seen)
    :approve(seen) => _ = review.approve(user, edit db, edit tx, seen)
    :send_back(seen, feedback) => review.send_back(user, edit db, seen, feedback)
  }
}

// The history is swapped too, since it has the drafts' reasons.
fn with_drafts_of(other: State, db: State) -> State {
  var swapped = copy db
  swapped.drafts = copy other.drafts
  swapped.history = copy other.history
  swapped
}

fn agree<T, E>(one: State, other: State, call: fn(State) -> T fails E) -> ProofOnly<Bool> {
  (first, second) = (outcome(() => call(one)), outcome(() => call(other)))
  proof_only(identical(first, second))
}
