// A second small book, with a named crew and a phone that isn't on UTC.
//
//     Rule 1   Season               → Lot C
//     Rule 2   Season at a Concert  → Overflow
//     Rule 3   Bus                  → Oversize
import server/scenarios { TestClient }
import ../share/rule { Wording }
import ./scenes/requests { add_choices, approve_newest, propose }
import ./scenes/users { invited }

// These are the ids that `set_up_arena` gives out.
pub const season = 2
pub const bus = 4
pub const football = 5
pub const concert = 6
pub const lot_c = 7
pub const overflow = 8
pub const oversize = 9

// Sam is a supervisor, Lee a leader and Ada an attendant.
pub data Crew { sam: TestClient, lee: TestClient, ada: TestClient }

// Lee writes the rules, and Sam approves them.
pub fn set_up_arena() -> Crew {
  (sam, lee) = (invited("Sam", :supervisor).0, invited("Lee", :leader).0)
  add_choices(sam, :pass, ["Suite", "Season"])
  add_choices(sam, :vehicle, ["Car", "Bus"])
  add_choices(sam, :event, ["Football", "Concert"])
  add_choices(sam, :lot, ["Lot C", "Overflow", "Oversize"])
  for wording in [
    Wording { pass: season, lot: lot_c },
    Wording { pass: season, event: concert, lot: overflow },
    Wording { vehicle: bus, lot: oversize },
  ] {
    _ = propose(lee, wording)
    approve_newest(sam)
  }

  Crew { sam, lee, ada: invited("Ada").0 }
}
