// A supervisor keeps the lists of passes, vehicles, events and lots.
import calls { Edit, Seen }
import unicode
import server/backend { Staff, Tx, User }
import ../share/choice { Choice, Kind, Label }
import ./access
import ./state { SavedChoice, State, is_what_remains }

export query all(_: Staff, db: State) -> List<Choice> { access.approved_book(db).choices }

export mutation add(_: Staff, edit db: State, kind: Kind, label: Label) -> Int {
  others = access.approved_book(db).list(kind)
  if others.size >= kind.limit {
    fail calls.invalid("This list is full at {kind.limit}. Remove one to make room.")
  }

  // No position is above the last id, so this goes at the end.
  id = db.last_choice_id + 1
  db.choices.insert(id, SavedChoice { kind, label: distinct(label, others), position: id })
  db.last_choice_id = id
  id
}

export mutation relabel(
  _: Staff,
  edit db: State,
  edit tx: Tx,
  id: Int,
  label: Edit<Label>,
) -> Label {
  var saved = saved_choice(db, id)
  others = access.approved_book(db).list(saved.kind).filter(other => other.id != id)
  typed = distinct(label.over(saved.label), others)
  db.record_rename(tx, :choice(id, saved.kind), saved.label.name, typed.name)
  saved.label = typed
  db.choices.put(id, saved)
  saved.label
}

export mutation move(_: Staff, edit db: State, id: Int, before: Int?) {
  var order = access.approved_book(db).list(saved_choice(db, id).kind)
  choice.move_before(edit order, id, before)
  for position, listed in order {
    _ = db.choices.update(listed.id, saved => { saved.position = position })
  }
}

export mutation remove(staff: Staff, edit db: State, edit tx: Tx, seen: Seen<Choice>) {
  claim if succeeds and (old db).choices.has(seen.value.id) {
    every lot: Int {
      is_what_remains(db.last_plan(lot), (old db).last_plan(lot), lot, seen.value.id)
    }
  }

  id = seen.value.id
  saved = db.choices.get(id) else return
  seen.check_unchanged(Choice { id, kind: saved.kind, label: saved.label })
  if db.approved.count_by(it => it.choice, id) > 0 {
    first = db.approved.all_with_key(it => it.choice, id).keys()[0]
    fail calls.invalid("Rule {first} names “{saved.label.name}”. Change or retire that rule first.")
  }

  open_drafts = access.all_drafts(db, User.of_staff(staff))
  if open_drafts.any(draft => draft.saved.change.wording()?.names(id) == true) {
    fail calls.invalid(
      "A draft names “{saved.label.name}”. It has to be changed or withdrawn first."
    )
  }

  db.drop_ended_marks(tx.now)
  if db.lot_whose_mark_names(id) is some(lot) {
    full = db.label_of(lot).name
    fail calls.invalid(
      if lot == id {
        "“{full}” is marked full. Reopen it first."
      } else {
        "The mark on “{full}” names “{saved.label.name}”. Change that mark or reopen the lot first."
      }
    )
  }

  db.trim_last_plans(id)
  if db.today?.event == id { db.today = none }
  db.choices.remove(id)
}

fn saved_choice(db: State, id: Int) -> SavedChoice {
  db.choices.get(id) else fail calls.not_found("That's no longer on the list.")
}

// Trims the name, and refuses one that an attendant couldn't tell from the others.
fn distinct(label: Label, others: [Choice]) -> Label {
  reading = as_read(label.name)
  if reading.is_empty() { fail calls.invalid("Enter a name.", field: "name") }
  for other in others {
    if as_read(other.label.name) == reading {
      fail calls.invalid("“{other.label.name}” is already on this list.", field: "name")
    }
  }

  Label { name: unicode.trim(label.name), color: label.color }
}

// A page shows any run of spaces as one, and some characters not at all.
fn as_read(name: Str) -> Text {
  visible = unicode.split_where(name, unicode.is_default_ignorable).join("")
  unicode.name_key(unicode.words(visible).join(" "))
}
