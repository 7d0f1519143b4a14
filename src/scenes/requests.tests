// What people ask of the server, with no page and in any book.
//
// `Server.FILE.NAME(…)` makes the call that the page would. A client's `send` sends it and returns
// the result, or fails as it would on the page. `post_call` returns the whole reply.
import calls { Seen }
import time
import server/scenarios { TestClient }
import ../../share/choice { Kind, Label }
import ../../share/coverage { Problem }
import ../../share/impact
import ../../share/mark { Plan, Replacement }
import ../../share/rule { Wording }
import ../drafts { ListedDraft, Proposal, Writing }
import ../lists
import ../marks { LastMark, Standing }
import ../review
import ../state { Announcement }
import ../today

// ## Lists

pub fn add_choices(supervisor: TestClient, kind: Kind, names: [Str]) {
  for name in names { _ = supervisor.send(Server.lists.add(kind, Label { name })) }
}

pub fn remove_choice(supervisor: TestClient, id: Int) {
  listed = supervisor.send(Server.lists.all()).first_where(it => it.id == id) else never
  supervisor.send(Server.lists.remove(Seen.of(listed)))
}

// ## Drafts

// Returns the new draft's id.
pub fn propose(author: TestClient, wording: Wording) -> Text {
  author.send(Server.drafts.add(Writing { wording }))
}

pub fn newest_draft(member: TestClient) -> ListedDraft {
  member.send(Server.drafts.list()).max_by(it => it.proposal.id[..])
    else panic("there are no drafts")
}

pub fn seen_by(member: TestClient) -> Seen<Proposal> { Seen.of(newest_draft(member).proposal) }

// What a page that's up to date would warn of.
pub fn harms_of(seen: Seen<Proposal>, member: TestClient) -> List<Problem> {
  impact.harms(impact.shifts(member.send(Server.drafts.workbook()), seen.value.change))
}

pub fn approve_newest(supervisor: TestClient) {
  seen = seen_by(supervisor)
  _ = supervisor.send(Server.review.approve(seen, harms_of(seen, supervisor)))
}

pub fn publish(supervisor: TestClient, wording: Wording) {
  _ = propose(supervisor, wording)
  approve_newest(supervisor)
}

// ## Today's event and marks

// This is 4 a.m. in New York, on the night that a scene begins.
pub const closing_time = time.parse("2027-03-02T09:00:00Z") else never

pub fn make_today(supervisor: TestClient, event: Int?, until: Moment = closing_time) {
  seen = Seen.of(supervisor.send(Server.today.current()))
  supervisor.send(Server.today.announce(seen, event.map(id => Announcement { event: id, until })))
}

pub fn to(lot: Int?, note: Str = "") -> Plan { Plan { usual: Replacement { lot, note } } }

pub fn standing_of(lot: Int, supervisor: TestClient) -> Seen<Standing> {
  Seen.of(supervisor.send(Server.marks.standings()).first_where(it => it.lot == lot) else never)
}

pub fn mark_full(supervisor: TestClient, lot: Int, plan: Plan, until: Moment = closing_time) {
  supervisor.send(Server.marks.save(standing_of(lot, supervisor), plan, until))
}

pub fn reopen_lot(supervisor: TestClient, lot: Int) {
  supervisor.send(Server.marks.reopen(standing_of(lot, supervisor)))
}

pub fn last_plan_of(lot: Int, supervisor: TestClient) -> Plan? {
  supervisor.send(Server.marks.last_plans()).get(lot)
}

pub fn last_mark_of(lot: Int, supervisor: TestClient) -> Seen<LastMark> {
  plan = last_plan_of(lot, supervisor) else panic("that lot has no last mark")
  Seen.of(LastMark { lot, plan, revision: standing_of(lot, supervisor).value.revision })
}

pub fn put_back(supervisor: TestClient, lot: Int, until: Moment = closing_time) {
  supervisor.send(Server.marks.put_back(last_mark_of(lot, supervisor), until))
}
