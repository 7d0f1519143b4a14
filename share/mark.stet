// A supervisor's mark that a lot is full, and where that sends its drivers.
import bytes { Bytes }
import json { Json }
import ./choice { Label }
import ./matching { Verdict }
import ./rule { Note }

// `lot` is none if there's nowhere to send them.
pub data Replacement { lot: Int? = none, note: Note = "" }

// All that a mark says. `own` has the vehicles that don't get the usual replacement, by their ids.
pub data Plan { usual: Replacement = Replacement {}, own: Map<Int, Replacement> = Map() }

pub Plan is Json  // A last mark is saved as this, and a supervisor may read and set all of it.

pub data Mark { plan: Plan, until: Moment }

// It's saved as it is, and the whole crew may read all of it.
pub Mark is Json
pub Mark is Bytes { removed = ["turn"] }

pub type Marks = Map<Int, Mark>  // by lot

// A plan as people read it, with names in place of ids.
pub data PlanPhrase { usual: ReplacementPhrase, own: List<OwnPhrase> }
pub data ReplacementPhrase { lot: Label?, note: Text }
pub data OwnPhrase { vehicle: Label, replacement: ReplacementPhrase }

// `label_of` gives a choice's label by its id.
pub fn Plan.phrase(self, label_of: fn(Int) -> Label) -> PlanPhrase {
  PlanPhrase {
    usual: @usual.phrase(label_of),
    own: @own.map((vehicle, own) => OwnPhrase {
      vehicle: label_of(vehicle),
      replacement: own.phrase(label_of),
    }),
  }
}

fn Replacement.phrase(self, label_of: fn(Int) -> Label) -> ReplacementPhrase {
  ReplacementPhrase { lot: @lot.map(label_of), note: @note }
}

pub fn Plan.for_vehicle(self, vehicle: Int) -> Replacement {
  claim result == replacement_for(self, vehicle)
  claim if result.lot is some(lot) { sends_to(self, lot) }

  @own.get(vehicle) else @usual
}

pub fn Plan.names(self, choice_id: Int) -> Bool {
  claim result == (@own.has(choice_id) or sends_to(self, choice_id))

  @usual.lot == choice_id
    or @own.any((vehicle, own) => vehicle == choice_id or own.lot == choice_id)
}

pub fn Plan.has_replacement(self, lot: Int) -> Bool {
  claim result == sends_to(self, lot)

  @usual.lot == lot or @own.any((_, own) => own.lot == lot)
}

pub fn still_on(marks: Marks, now: Moment) -> Marks {
  claim every lot: Int {
    result.has(lot) == (marks.has(lot) and now < marks[lot].until)
  }

  claim every lot, kept in result { kept == marks[lot] }
  claim if leads_onward(marks) { leads_onward(result) }

  marks.filter((_, mark) => now < mark.until)
}

// `full` has the lots that a driver passes, in order. `last` is the last one's replacement.
pub data Detour { full: List<Int>, last: Replacement }

// None means that the rules' verdict stands.
pub fn detour(marks: Marks, verdict: Verdict, vehicle: Int) -> Detour? {
  // Marks change just the answers whose rules give a full lot.
  claim (result is not none) == (verdict is :go(lot) and marks.has(lot))

  // Nobody is sent to a full lot.
  claim if result?.last.lot is some(lot) { not marks.has(lot) }

  claim if result is some(found) {
    verdict is :go(lot) and is_followed(found, marks, lot, vehicle)
  }

  :go(first) = verdict else return none
  var found = Detour { full: [first], last: (try marks.get(first)).plan.for_vehicle(vehicle) }
  while found.last.lot is some(next) and marks.get(next) is some(mark) {
    invariant is_followed(found, marks, first, vehicle)

    if found.full.has(next) {
      prove not leads_onward(marks)
      panic("the server never saves marks that lead in a circle")
    }

    found.full.push(next)
    found.last = mark.plan.for_vehicle(vehicle)
  }

  found
}

// Returns the full lots whose replacements lead into a circle, even across vehicles.
pub fn circling_lots(marks: Marks) -> List<Int> {
  claim result.is_empty() == leads_onward(marks)
  claim result.is_empty() or go_round(marks, result)

  // A lot that sends nobody to one that's left can't be on the way to a circle.
  var left = marks.keys()
  loop {
    invariant every lots: List<Int> {
      if go_round(marks, lots) {
        every lot in lots { left.has(lot) }
      }
    }

    at = left.find_where(lot => not left.any(next => marks[lot].plan.has_replacement(next)))
      else return left
    _ = left.remove(at)
  }
}

// ## What the claims mean
// These share no code with what they check, so that one slip can't change both.

spec fn replacement_for(plan: Plan, vehicle: Int) -> Replacement {
  if plan.own.has(vehicle) { plan.own[vehicle] } else { plan.usual }
}

pub spec fn sends_to(plan: Plan, lot: Int) -> Bool {
  plan.usual.lot == lot or any _, own in plan.own { own.lot == lot }
}

// It starts at `first`, and each full lot's own mark gives the next lot for this vehicle.
spec fn is_followed(found: Detour, marks: Marks, first: Int, vehicle: Int) -> Bool {
  found.full.first() == first and every at in 0..found.full.size {
    marks.get(found.full[at]) is some(mark)
      and if at + 1 < found.full.size {
        replacement_for(mark.plan, vehicle).lot == found.full[at + 1]
      } else {
        replacement_for(mark.plan, vehicle) == found.last
      }
  }
}

pub spec fn leads_onward(marks: Marks) -> Bool {
  every lots: List<Int> { not go_round(marks, lots) }
}

// Each of these lots is full, and sends some vehicle to one of them.
pub spec fn go_round(marks: Marks, lots: [Int]) -> Bool {
  not lots.is_empty() and every lot in lots {
    marks.has(lot) and any next in lots { sends_to(marks[lot].plan, next) }
  }
}

// ## The harm that mustn't happen

// No run of replacements comes back to where it began, even by changing vehicles on the way.
pub proof fn no_way_leads_back(marks: Marks, way: [Int]) {
  require leads_onward(marks) and way.size >= 2
  require every lot in way { marks.has(lot) }
  require every at in 1..way.size { sends_to(marks[way[at - 1]].plan, way[at]) }
  claim way[0] != way[way.size - 1]
}
