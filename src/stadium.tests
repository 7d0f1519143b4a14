// The small stadium that the scenes share.
import server/scenarios { TestClient }
import ../share/choice { Kind, Label }
import ./account { signed_in }
import ./lists

// These are the ids that `set_up_lists` gives out.
pub const gold = 1
pub const general = 2
pub const media = 3
pub const car = 4
pub const bus = 5
pub const game = 6
pub const concert = 7
pub const north = 8
pub const south = 9
pub const depot = 10

// Returns the supervisor who has filled in the lists.
pub fn set_up_lists() -> TestClient {
  supervisor = signed_in("admin")
  add_choices(supervisor, :pass, ["Gold", "General", "Media"])
  add_choices(supervisor, :vehicle, ["Car", "Bus"])
  add_choices(supervisor, :event, ["Game", "Concert"])
  add_choices(supervisor, :lot, ["North", "South", "Depot"])
  supervisor
}

pub fn add_choices(supervisor: TestClient, kind: Kind, names: [Str]) {
  for name in names { _ = supervisor.send(Server.lists.add(kind, Label { name })) }
}
