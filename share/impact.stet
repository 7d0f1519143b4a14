// What approving a draft would do to the answers.
import ./book { Book }
import ./change { Change }
import ./coverage
import ./matching { Verdict, answer }
import ./rule { Rule, Situation }

// The worst come first.
pub type Effect = opens_conflict | opens_gap | redirects | settles_conflict | fills_gap

// A situation whose verdict would be different.
pub data Shift { situation: Situation, from: Verdict, to: Verdict }

pub fn Shift.effect(self) -> Effect { effect_of(@from, @to) }

pub fn Effect.is_harmful(self) -> Bool { self is :opens_conflict | :opens_gap }

table effect_of(from: Verdict, to: Verdict) -> Effect {
  _         | :conflict => :opens_conflict
  _         | :gap      => :opens_gap
  :conflict | _         => :settles_conflict
  :gap      | _         => :fills_gap
  _         | _         => :redirects
}

pub fn shifts(book: Book, asked: Change) -> List<Shift> {
  changed = with_changes(book, [asked])
  coverage.situations(book)
    .map(situation => Shift {
      situation,
      from: answer(book.rules, situation).verdict,
      to: answer(changed.rules, situation).verdict,
    })
    .filter(shift => shift.from != shift.to)
}

// The book as it would be if these were approved. A rule has no number until then, so each new one
// is given its own below zero.
pub fn with_changes(book: Book, changes: [Change]) -> Book {
  var rules = copy book.rules
  for at, asked in changes {
    number = asked.number() else (-1 - at)
    rules.retain(kept => kept.number != number)
    if asked.wording() is some(wording) { rules.push(Rule { number, wording }) }
  }

  Book { ..book, rules }
}
