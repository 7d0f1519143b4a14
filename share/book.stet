// The answer book: the lists and the approved rules. Marks and today's event are sent beside it, so
// that what goes by the rules alone can't go by them.
import ./choice { Choice, Kind, Label, has_distinct_ids }
import ./rule { Rule, Wording }

pub data Book { choices: List<Choice>, rules: List<Rule> }

// A wording as people read it, with names in place of ids.
pub data Phrase { pass: Label?, vehicle: Label?, event: Label?, lot: Label, note: Text }

pub fn Book.list(self, kind: Kind) -> List<Choice> {
  claim if has_distinct_ids(@choices) { has_distinct_ids(result) }

  @choices.filter(it => it.kind == kind)
}

pub fn Book.has_every_list(self) -> Bool { Kind.all.all(kind => not @list(kind).is_empty()) }

pub fn Book.if_listed(self, kind: Kind, id: Int?) -> Int? {
  @choices.first_where(it => it.kind == kind and it.id == id)?.id
}

pub fn Book.rule(self, number: Int) -> Rule? { @rules.first_where(it => it.number == number) }

// What's saved only names listed choices, but a form that's open may still hold one that has gone.
pub fn Book.label(self, id: Int) -> Label {
  @choices.first_where(it => it.id == id)?.label else Label { name: "(removed)" }
}

pub fn Book.phrase(self, wording: Wording) -> Phrase {
  Phrase {
    pass: wording.pass.map(id => @label(id)),
    vehicle: wording.vehicle.map(id => @label(id)),
    event: wording.event.map(id => @label(id)),
    lot: @label(wording.lot),
    note: wording.note,
  }
}
