// What approving a draft would do to the answers.
import ./book { Book }
import ./change { Change }
import ./choice { has_distinct_ids }
import ./coverage { Problem, is_listed }
import ./matching { Verdict, answer }
import ./rule { Rule, Situation }

// The worst come first.
pub type Effect = opens_conflict | opens_gap | redirects | settles_conflict | fills_gap

// A situation whose verdict would be different.
pub data Shift { situation: Situation, from: Verdict, to: Verdict }

pub fn Shift.effect(self) -> Effect {
  // A supervisor is warned exactly when attendants would have no lot to give.
  claim result.is_harmful() == (@to is not :go(_))

  claim match result {
    :opens_conflict => @to is :conflict
    :opens_gap => @to is :gap
    :redirects => @from is :go(_)
    :settles_conflict => @from is :conflict
    :fills_gap => @from is :gap
  }

  effect_of(@from, @to)
}

pub fn Effect.is_harmful(self) -> Bool { self is :opens_conflict | :opens_gap }

table effect_of(from: Verdict, to: Verdict) -> Effect {
  _         | :conflict => :opens_conflict
  _         | :gap      => :opens_gap
  :conflict | _         => :settles_conflict
  :gap      | _         => :fills_gap
  _         | _         => :redirects
}

pub fn shifts(book: Book, asked: Change) -> List<Shift> {
  // Every listed combination whose verdict would change is there.
  claim every situation: Situation {
    shift = shift_at(situation, book, asked)
    if is_listed(situation, book) and shift.from != shift.to { result.has(shift) }
  }

  // There are no false alarms, and none is counted twice.
  claim every shift in result {
    is_listed(shift.situation, book)
      and shift == shift_at(shift.situation, book, asked)
      and shift.from != shift.to
  }

  claim if has_distinct_ids(book.choices) { result.all_distinct(shift => shift.situation) }

  changed = with_changes(book, [asked])
  prove every situation: Situation {
    touches(asked, book.rules, situation)
      or answer(book.rules, situation).verdict == answer(changed.rules, situation).verdict
  } by {
    matching.only_matching_rules_count(book.rules, changed.rules, situation)
  }

  touched_situations(book, asked)
    .map(situation => Shift {
      situation,
      from: answer(book.rules, situation).verdict,
      to: answer(changed.rules, situation).verdict,
    })
    .filter(shift => shift.from != shift.to)
}

// Those that the rule matches, in its old wording or its new one. It's slow to answer all the
// others.
fn touched_situations(book: Book, asked: Change) -> List<Situation> {
  claim every situation: Situation {
    if is_listed(situation, book) and touches(asked, book.rules, situation) {
      result.has(situation)
    }
  }

  claim every situation in result { is_listed(situation, book) }
  claim if has_distinct_ids(book.choices) { result.all_distinct(situation => situation) }

  number = asked.number() else -1  // as in `with_changes`
  replaced = book.rules.filter(rule => rule.number == number)
  new = asked.wording()
  coverage.situations(book).filter(situation => {
    new?.matches(situation) == true or replaced.any(rule => rule.wording.matches(situation))
  })
}

// The conflicts and gaps that a supervisor has to accept.
pub fn harms(all: [Shift]) -> List<Problem> {
  all
    .filter(shift => shift.effect().is_harmful())
    .map(shift => Problem { situation: shift.situation, verdict: shift.to })
}

// The book as it would be if these were approved. A rule has no number until then, so each new one
// is given its own below zero.
pub fn with_changes(book: Book, changes: [Change]) -> Book {
  claim result.choices == book.choices

  // A rule stays unless a change is about it, and each change's wording is there unless a later
  // one is about the same rule. Nothing else is.
  claim every rule: Rule {
    result.rules.has(rule) == is_left(rule, book.rules, changes, changes.size)
  }

  // They're in the order of their numbers, and new ones come after all the others.
  claim every later in 0..result.rules.size {
    every earlier in 0..later {
      if result.rules[later].number > 0 {
        0 < result.rules[earlier].number <= result.rules[later].number
      }
    }
  }

  var rules = copy book.rules
  for at, asked in changes {
    number = asked.number() else (-1 - at)
    rules.retain(kept => kept.number != number)
    if asked.wording() is some(wording) { rules.push(Rule { number, wording }) }
  }

  rules.sort_by(rule => (rule.number <= 0, max(rule.number, 0)))  // New ones keep their order.
  Book { ..book, rules }
}

// ## What the claims mean

spec fn shift_at(situation: Situation, book: Book, asked: Change) -> Shift {
  Shift {
    situation,
    from: answer(book.rules, situation).verdict,
    to: answer(with_changes(book, [asked]).rules, situation).verdict,
  }
}

spec fn touches(asked: Change, rules: [Rule], situation: Situation) -> Bool {
  asked.wording()?.matches(situation) == true or any rule in rules {
    rule.number == (asked.number() else -1) and rule.wording.matches(situation)
  }
}

// Whether the rule is in the book once the first `done` of the changes have been made.
spec fn is_left(rule: Rule, rules: [Rule], changes: [Change], done: Int) -> Bool {
  if done <= 0 or done > changes.size { return rules.has(rule) }
  match changes[done - 1] {
    :add(wording) if rule.number == -done => rule.wording == wording
    :reword(new) if rule.number == new.number => rule == new
    :retire(number) if rule.number == number => false
    else => is_left(rule, rules, changes, done - 1)
  }
}
