// The book to start a scene from, unless it needs a conflict or a mix of gaps (stadium.tests). It
// has a named crew, and its times are New York's.
//
//     Rule 1   Suite                → Lot A, "Gate 1"
//     Rule 2   Season               → Lot C
//     Rule 3   Season at a Concert  → Overflow
import server/scenarios { TestClient }
import ../../share/mark { Plan, Replacement }
import ../../share/rule { Wording }
import ../history
import ./phones { wait_until }
import ./requests { add_choices, approve_newest, make_today, mark_full, propose, remove_choice, to }
import ./users { invited }

// These are the ids that `set_up_arena` gives out.
pub const suite = 1
pub const season = 2
pub const day = 3
pub const car = 4
pub const bus = 5
pub const football = 6
pub const concert = 7
pub const lot_a = 8
pub const lot_c = 9
pub const garage = 10
pub const overflow = 11
pub const oversize = 12

// Sam and Sue are supervisors, Lee is a leader and Ada an attendant.
pub data Crew { sam: TestClient, sue: TestClient, lee: TestClient, ada: TestClient }

// Lee writes the rules, and Sam approves them. It ends just after 4 a.m., with no event for today.
pub fn set_up_arena() -> Crew {
  crew = set_up_two_rules()
  _ = propose(crew.lee, Wording { pass: season, event: concert, lot: overflow })
  approve_newest(crew.sam)
  crew
}

// This adds rule 4, which sends a Bus at a Concert to Oversize. It ends at 6 p.m., and Football has
// been today's event since 3.
pub fn set_up_night() -> Crew {
  crew = set_up_arena()
  _ = propose(crew.lee, Wording { vehicle: bus, event: concert, lot: oversize })
  approve_newest(crew.sam)
  wait_until(15, 0)
  make_today(crew.sam, football)
  wait_until(18, 0)
  crew
}

// This smaller book has rules 1 and 2, and no Day or Concert. It ends at 6 p.m. with `fill_lot_a`.
pub fn set_up_full_lot() -> Crew {
  crew = set_up_two_rules()
  for unused in [day, concert] { remove_choice(crew.sam, unused) }
  wait_until(18, 0)
  fill_lot_a(crew.sam)
  crew
}

fn set_up_two_rules() -> Crew {
  (sam, lee) = (invited("Sam", :supervisor).0, invited("Lee", :leader).0)
  crew = Crew { sam, sue: invited("Sue", :supervisor).0, lee, ada: invited("Ada").0 }
  add_choices(sam, :pass, ["Suite", "Season", "Day"])
  add_choices(sam, :vehicle, ["Car", "Bus"])
  add_choices(sam, :event, ["Football", "Concert"])
  add_choices(sam, :lot, ["Lot A", "Lot C", "Garage", "Overflow", "Oversize"])
  for wording in [
    Wording { pass: suite, lot: lot_a, note: "Gate 1" },
    Wording { pass: season, lot: lot_c },
  ] {
    _ = propose(lee, wording)
    approve_newest(sam)
  }

  crew
}

pub fn with_buses_to(lot: Int?, plan: Plan) -> Plan {
  Plan { ..plan, own: Map.of_pairs([(bus, Replacement { lot })]) }
}

// This is the mark that most scenes start from.
pub fn fill_lot_a(supervisor: TestClient) {
  mark_full(supervisor, lot_a, with_buses_to(oversize, to(garage, note: "Level 2")))
}

// The sign for Suite and Car, without that mark and with it.
pub const to_lot_a = "Send them to Lot A Gate 1"
pub const to_garage = "Lot A is full. Send them to Garage Level 2"

pub fn entry_count(crew: Crew) -> Int { crew.lee.send(Server.history.list(none)).entries.size }
