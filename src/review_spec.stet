// What the claims on an approval mean, and what follows from them. None of this runs.
import server/private_rows
import ../share/book { Book, Phrase }
import ../share/change { Change }
import ../share/choice { Label }
import ../share/coverage { Problem, is_listed }
import ../share/impact { Shift }
import ../share/matching { answer }
import ../share/rule { Rule, Situation, Wording }
import ./access { is_as_saved }
import ./drafts { Proposal }
import ./state { State }

// The rule that has this number says what was asked for, and every other rule is as it was.
pub spec fn is_published(asked: Change, number: Int, before: State, after: State) -> Bool {
  published = after.approved.row(number) else return false
  after.approved.differs_only_at(before.approved, number) and match asked {
    :add(wording) => before.approved.row(number) is none and published.wording == wording
    :reword(rule) => number == rule.number and published.wording == rule.wording
    :retire(retired) => number == retired and published.wording is none
  }
}

pub spec fn is_waiting_as(seen: Proposal, db: State) -> Bool {
  stored = db.drafts.row(seen.id) else return false
  draft = stored.read(private_rows.read_as(stored.owner)) else return false
  draft.is_waiting and draft.revision == seen.revision and draft.change == seen.change
}

pub spec fn reads_as(asked: Wording?, shown: Phrase?, db: State) -> Bool {
  wording = asked else return shown is none
  phrase = shown else return false
  is_named(wording.pass, phrase.pass, db)
    and is_named(wording.vehicle, phrase.vehicle, db)
    and is_named(wording.event, phrase.event, db)
    and is_named(wording.lot, phrase.lot, db)
    and wording.note == phrase.note
}

spec fn is_named(choice_id: Int?, label: Label?, db: State) -> Bool {
  id = choice_id else return label is none
  db.choices.row(id) is some(saved) and saved.label == label
}

// ## The harm that mustn't happen

pub spec fn harms_only(warned_of: [Problem], before: Book, after: Book) -> Bool {
  every situation: Situation {
    (was, now) = (answer(before.rules, situation).verdict, answer(after.rules, situation).verdict)
    if is_listed(situation, after) and now != was and now is not :go(_) {
      warned_of.has(Problem { situation, verdict: now })
    }
  }
}

// An approval leaves attendants with no conflict or gap that its preview didn't warn of. `shown` is
// the book that's sent just before it, and `sent` is the one just after.
pub proof fn a_preview_comes_true(
  asked: Change,
  number: Int,
  before: State,
  after: State,
  shown: Book,
  sent: Book,
  situation: Situation,
) {
  require is_published(asked, number, before, after)
  require is_as_saved(shown, before) and is_as_saved(sent, after)
  require every rule in shown.rules { rule.number > 0 }

  spec previewed = impact.with_changes(shown, [asked]).rules
  spec (was, now) = (answer(shown.rules, situation).verdict, answer(sent.rules, situation).verdict)

  claim now == answer(previewed, situation).verdict
  claim if is_listed(situation, shown) and now != was and now is not :go(_) {
    shift = Shift { situation, from: was, to: now }
    impact.shifts(shown, asked).has(shift) and shift.effect().is_harmful()
  }

  prove every rule: Rule {
    sent.rules.has(rule)
      == (if rule.number == number {
        asked.wording() == rule.wording
      } else {
        shown.rules.has(rule)
      })
  }

  // The two books differ only in the number that a new rule has.
  spec stand_in = asked.number() else -1
  prove if asked.wording() is some(wording) {
    previewed.has(Rule { number: stand_in, wording }) and sent.rules.has(Rule { number, wording })
  }

  matching.only_wordings_count(sent.rules, previewed, situation)
}
