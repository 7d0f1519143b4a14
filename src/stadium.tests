// The small stadium that the scenes share.
import calls { Seen }
import time
import server/scenarios { TestClient }
import ../share/choice { Kind, Label }
import ../share/coverage { Problem }
import ../share/impact
import ../share/rule { Wording }
import ./account { signed_in }
import ./drafts { ListedDraft, Proposal, Writing }
import ./lists
import ./people { invited }
import ./review
import ./today { Today }

// These are the ids that `set_up_lists` gives out.
pub const gold = 1
pub const general = 2
pub const media = 3
pub const car = 4
pub const bus = 5
pub const game = 6
pub const concert = 7
pub const north = 8
pub const south = 9
pub const depot = 10

// Returns the supervisor who has filled in the lists.
pub fn set_up_lists() -> TestClient {
  supervisor = signed_in("admin")
  add_choices(supervisor, :pass, ["Gold", "General", "Media"])
  add_choices(supervisor, :vehicle, ["Car", "Bus"])
  add_choices(supervisor, :event, ["Game", "Concert"])
  add_choices(supervisor, :lot, ["North", "South", "Depot"])
  supervisor
}

// Returns the supervisor of a book that answers as follows.
//
//                  Game                    Concert
//                  Car        Bus          Car        Bus
//     Gold         North (1)  conflict     South (3)  South (3)
//     General      South (4)  Depot (2)    gap        Depot (2)
//     Media        gap        Depot (2)    gap        Depot (2)
pub fn set_up_book() -> TestClient {
  supervisor = set_up_lists()
  publish(supervisor, Wording { pass: gold, lot: north })
  publish(supervisor, Wording { vehicle: bus, lot: depot })
  publish(supervisor, Wording { pass: gold, event: concert, lot: south, note: "Use Gate 4" })
  publish(supervisor, Wording { pass: general, vehicle: car, event: game, lot: south })
  supervisor
}

pub fn add_choices(supervisor: TestClient, kind: Kind, names: [Str]) {
  for name in names { _ = supervisor.send(Server.lists.add(kind, Label { name })) }
}

pub fn leader(name: Str) -> TestClient { invited(name, :leader).0 }
pub fn attendant(name: Str) -> TestClient { invited(name, :attendant).0 }

// Returns the new draft's id.
pub fn propose(author: TestClient, wording: Wording) -> Text {
  author.send(Server.drafts.add(Writing { wording }))
}

pub fn newest_draft(member: TestClient) -> ListedDraft {
  member.send(Server.drafts.list()).max_by(it => it.proposal.id[..])
    else panic("there are no drafts")
}

pub fn seen_by(member: TestClient) -> Seen<Proposal> { Seen.of(newest_draft(member).proposal) }

// What a page that's up to date would warn of.
pub fn harms_of(seen: Seen<Proposal>, member: TestClient) -> List<Problem> {
  impact.harms(impact.shifts(member.send(Server.drafts.workbook()), seen.value.change))
}

pub fn approve_newest(supervisor: TestClient) {
  seen = seen_by(supervisor)
  _ = supervisor.send(Server.review.approve(seen, harms_of(seen, supervisor)))
}

pub fn publish(supervisor: TestClient, wording: Wording) {
  _ = propose(supervisor, wording)
  approve_newest(supervisor)
}

// This is 4 a.m. in New York, on the night that a scene begins.
pub const closing_time = time.parse("2027-03-02T09:00:00Z") else never

pub fn make_today(supervisor: TestClient, event: Int?, until: Moment = closing_time) {
  seen = Seen.of(supervisor.send(Server.today.current()))
  supervisor.send(Server.today.announce(seen, event.map(id => Today { event: id, until })))
}
