// A supervisor's mark that a lot is full, and where that sends its drivers.
import json { Json }
import ./choice { Label }
import ./matching { Verdict }
import ./rule { Note }

// `lot` is none if there's nowhere to send them.
pub data Replacement { lot: Int? = none, note: Note = "" }

// All that a mark says. `own` has the vehicles that don't get the usual replacement, by their ids.
pub data Plan { usual: Replacement = Replacement {}, own: Map<Int, Replacement> = Map() }

// `turn` counts up in the order that the lots filled, and stays the same when a mark is changed.
pub data Mark { plan: Plan, until: Moment, turn: Int }

pub Mark is Json  // It's saved as it is, and the whole crew may read all of it.

pub type Marks = Map<Int, Mark>  // by lot

// A plan as people read it, with names in place of ids.
pub data PlanPhrase { usual: ReplacementPhrase, own: List<OwnPhrase> }
pub data ReplacementPhrase { lot: Label?, note: Text }
pub data OwnPhrase { vehicle: Label, replacement: ReplacementPhrase }

pub fn Plan.for_vehicle(self, vehicle: Int) -> Replacement { @own.get(vehicle) else @usual }

pub fn Plan.names(self, choice_id: Int) -> Bool {
  @usual.lot == choice_id
    or @own.any((vehicle, own) => vehicle == choice_id or own.lot == choice_id)
}

pub fn still_on(marks: Marks, now: Moment) -> Marks { marks.filter((_, mark) => now < mark.until) }

// `full` has the lots that a driver passes, in order. `last` is the last one's replacement.
pub data Detour { full: List<Int>, last: Replacement }

// None means that the rules' verdict stands.
pub fn detour(marks: Marks, verdict: Verdict, vehicle: Int) -> Detour? {
  :go(first) = verdict else return none
  var found = Detour { full: [first], last: (try marks.get(first)).plan.for_vehicle(vehicle) }
  while found.last.lot is some(next) and marks.get(next) is some(mark) {
    if found.full.has(next) { panic("the server never saves marks that lead in a circle") }
    found.full.push(next)
    found.last = mark.plan.for_vehicle(vehicle)
  }

  found
}
