// A rule, and the situations that it speaks to. Both name choices by their ids.

// What's in front of an attendant.
pub data Situation { pass: Int, vehicle: Int, event: Int }

pub type Note = Text where it.char_count() <= 200, "Keep this to 200 characters."

// All that a rule says. A condition that's none is left open.
pub data Wording {
  pass: Int? = none,
  vehicle: Int? = none,
  event: Int? = none,
  lot: Int,
  note: Note = "",
}

pub data Rule { key number: Int, wording: Wording }

pub fn Wording.matches(self, situation: Situation) -> Bool {
  (@pass is none or @pass == situation.pass)
    and (@vehicle is none or @vehicle == situation.vehicle)
    and (@event is none or @event == situation.event)
}

pub fn Wording.condition_count(self) -> Int {
  one_if_named(@pass) + one_if_named(@vehicle) + one_if_named(@event)
}

pub fn Wording.names(self, choice_id: Int) -> Bool {
  @pass == choice_id or @vehicle == choice_id or @event == choice_id or @lot == choice_id
}

fn one_if_named(condition: Int?) -> Int {
  if condition is none { 0 } else { 1 }
}
