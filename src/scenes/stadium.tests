// The book for scenes about rules, drafts and the grid, since it has a conflict and gaps. Its one
// supervisor is "admin". Other scenes start from arena.tests.
import server/scenarios { TestClient }
import ../../share/rule { Wording }
import ./requests { add_choices, publish }
import ./users { signed_in }

// These are the ids that `set_up_lists` gives out.
pub const gold = 1
pub const general = 2
pub const media = 3
pub const car = 4
pub const bus = 5
pub const game = 6
pub const concert = 7
pub const north = 8
pub const south = 9
pub const depot = 10

// Returns the supervisor who has filled in the lists.
pub fn set_up_lists() -> TestClient {
  supervisor = signed_in("admin")
  add_choices(supervisor, :pass, ["Gold", "General", "Media"])
  add_choices(supervisor, :vehicle, ["Car", "Bus"])
  add_choices(supervisor, :event, ["Game", "Concert"])
  add_choices(supervisor, :lot, ["North", "South", "Depot"])
  supervisor
}

// Returns the supervisor of a book that answers as follows.
//
//                  Game                    Concert
//                  Car        Bus          Car        Bus
//     Gold         North (1)  conflict     South (3)  South (3)
//     General      South (4)  Depot (2)    gap        Depot (2)
//     Media        gap        Depot (2)    gap        Depot (2)
pub fn set_up_book() -> TestClient {
  supervisor = set_up_lists()
  publish(supervisor, Wording { pass: gold, lot: north })
  publish(supervisor, Wording { vehicle: bus, lot: depot })
  publish(supervisor, Wording { pass: gold, event: concert, lot: south, note: "Use Gate 4" })
  publish(supervisor, Wording { pass: general, vehicle: car, event: game, lot: south })
  supervisor
}
