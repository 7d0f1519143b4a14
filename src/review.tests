// Drafts and approvals, by the calls that anyone could make without the page.
import calls { Edit }
import tasks
import server/scenarios { TestClient, kill, start }
import ../share/choice { Label }
import ../share/rule { Rule, Wording }
import ./answers
import ./drafts { Writing }
import ./lists
import ./main { play }
import ./people
import ./scenes/requests { approve_newest, newest_draft, propose, publish, seen_by }
import ./scenes/stadium { car, game, gold, north, set_up_lists, south }
import ./scenes/users { attendant, invited, leader }

with scenarios

const to_north = Wording { pass: gold, lot: north }
const to_south = Wording { pass: gold, lot: south }
const first_rule = Rule { number: 1, wording: to_north }

fn rules_for(member: TestClient) -> List<Rule> { member.send(Server.answers.approved()).rules }

fn edited(from: Wording, to: Wording) -> Edit<Writing> {
  Edit.of(Writing { wording: from }, Writing { wording: to })
}

test "a rule is added, changed and retired, each only once it's approved" {
  play(() => {
    (sam, lee, ada) = (set_up_lists(), leader("lee"), attendant("ada"))
    _ = propose(lee, to_north)
    expect rules_for(ada) == []
    approve_newest(sam)
    expect rules_for(ada) == [first_rule]

    _ = lee.send(Server.drafts.reword(1, edited(to_north, to_south)))
    expect rules_for(ada) == [first_rule]
    approve_newest(sam)
    changed = Rule { number: 1, wording: to_south }
    expect rules_for(ada) == [changed]

    lee.send(Server.drafts.retire(Seen.of(changed), "Closed"))
    expect rules_for(ada) == [changed]
    approve_newest(sam)
    expect rules_for(ada) == []

    publish(sam, to_north)
    expect rules_for(ada) == [Rule { number: 2, wording: to_north }]
  })
}

test "an approval is refused if even the note has changed since it was read" {
  play(() => {
    (sam, lee) = (set_up_lists(), leader("lee"))
    id = propose(lee, to_north)
    as_read = seen_by(sam)
    revised = each(to_south, Wording { ..to_north, note: "Free today" }, Wording { lot: north })
    _ = lee.send(Server.drafts.revise(id, edited(to_north, revised)))
    expect sam.send(Server.review.approve(as_read)) fails e and e.code == "changed_elsewhere"
    expect sam.send(Server.review.send_back(as_read, "No")) fails e
      and e.code == "changed_elsewhere"
    expect rules_for(sam) == []
    approve_newest(sam)
    expect rules_for(sam) == [Rule { number: 1, wording: revised }]
  })
}

test "an approval is refused if its lot has been renamed since it was read" {
  play(() => {
    sam = set_up_lists()
    _ = propose(sam, to_north)
    as_read = seen_by(sam)
    _ = sam.send(
      Server.lists.relabel(north, Edit.of(Label { name: "North" }, Label { name: "Far" }))
    )
    expect sam.send(Server.review.approve(as_read)) fails e and e.code == "changed_elsewhere"
  })
}

test "a draft that's sent back can't be approved until its author sends it again" {
  play(() => {
    (sam, lee) = (set_up_lists(), leader("lee"))
    id = propose(lee, to_north)
    first_reading = seen_by(sam)
    sam.send(Server.review.send_back(first_reading, "Are you sure?"))
    expect approve_newest(sam) fails e
      and e.message == "That draft has been sent back to its author."
    _ = lee.send(Server.drafts.revise(id, edited(to_north, to_north)))
    expect sam.send(Server.review.approve(first_reading)) fails e and e.code == "changed_elsewhere"
    approve_newest(sam)
    expect rules_for(sam) == [first_rule]
  })
}

test "the list offers each person just what the server lets them do" {
  play(() => {
    (sam, lee, kim) = (set_up_lists(), leader("lee"), leader("kim"))
    id = propose(lee, to_north)
    is_sent_back = each(false, true)
    if is_sent_back { sam.send(Server.review.send_back(seen_by(sam), "No")) }

    who = each("sam", "lee", "kim")
    member = if who == "sam" { sam } else if who == "lee" { lee } else { kim }
    (listed, seen) = (newest_draft(member), seen_by(member))
    expect listed.is_mine == (who == "lee")
    expect listed.may_review == (who == "sam" and not is_sent_back)
    expect listed.may_withdraw == (who == "lee" or (who == "sam" and is_sent_back))

    (is_offered, reply) = match each(1..=4) {
      1 => (listed.is_mine, member.post_call(Server.drafts.revise(id, edited(to_north, to_south))))
      2 => (listed.may_review, member.post_call(Server.review.approve(seen)))
      3 => (listed.may_review, member.post_call(Server.review.send_back(seen, "No")))
      else => (listed.may_withdraw, member.post_call(Server.drafts.withdraw(seen)))
    }

    expect reply.status() == (if is_offered { 200 } else { 403 })
  })
}

test "a leader who is made an attendant can no longer read or write drafts, even their own" {
  play(() => {
    (sam, (lee, lee_id)) = (set_up_lists(), invited("lee", :leader))
    publish(sam, to_north)
    id = propose(lee, to_south)
    seen = seen_by(lee)
    sam.send(Server.people.set_role(lee_id, :attendant))
    replies = [
      lee.post_call(Server.drafts.add(Writing { wording: to_south })),
      lee.post_call(Server.drafts.reword(1, edited(to_north, to_south))),
      lee.post_call(Server.drafts.retire(Seen.of(first_rule), "")),
      lee.post_call(Server.drafts.revise(id, edited(to_south, to_south))),
      lee.post_call(Server.drafts.withdraw(seen)),
    ]

    expect replies.all(reply => reply.status() == 403)
    expect lee.send(Server.drafts.list()) fails e and e.kind is :forbidden
  })
}

test "a rule has one draft at a time, and isn't changed from a page that's behind" {
  play(() => {
    (sam, lee, kim) = (set_up_lists(), leader("lee"), leader("kim"))
    publish(sam, to_north)
    retiring = Server.drafts.retire(Seen.of(first_rule), "")
    rewording = Server.drafts.reword(1, edited(to_north, Wording { lot: north }))
    _ = lee.send(Server.drafts.reword(1, edited(to_north, to_south)))
    expect kim.send(retiring) fails e and e.message.starts_with("lee already has a draft")
    expect kim.send(rewording) fails e and e.message.starts_with("lee already has a draft")
    approve_newest(sam)
    expect kim.send(retiring) fails e and e.code == "changed_elsewhere"
    expect kim.send(rewording) fails e and e.code == "changed_elsewhere"
  })
}

test "a draft that repeats a rule, changes nothing or names the wrong list is refused" {
  play(() => {
    sam = set_up_lists()
    _ = propose(sam, to_north)
    publish(sam, to_north)
    repeated = "Rule 1 already sends those drivers there."
    expect approve_newest(sam) fails e and e.message == repeated
    expect propose(sam, Wording { ..to_north, note: "Again" }) fails e and e.message == repeated
    expect sam.send(Server.drafts.reword(1, edited(to_north, to_north))) fails e
      and e.message == "That's what this rule says now."
    expect propose(sam, each(Wording { lot: gold }, Wording { event: 99, lot: north })) fails e
      and e.message.ends_with("Pick again.")
  })
}

test "a choice can't be removed while a rule or a draft names it" {
  play(() => {
    (sam, name) = (set_up_lists(), each("Gold", "Car", "Game", "North"))
    listed = sam.send(Server.lists.all()).first_where(it => it.label.name == name) else never
    removing = Server.lists.remove(Seen.of(listed))
    wording = Wording { pass: gold, vehicle: car, event: game, lot: north }
    _ = propose(sam, wording)
    expect sam.send(removing) fails e and e.message.starts_with("A draft names “{name}”.")
    approve_newest(sam)
    expect sam.send(removing) fails e and e.message.starts_with("Rule 1 names “{name}”.")
    sam.send(Server.drafts.retire(Seen.of(Rule { number: 1, wording }), ""))
    approve_newest(sam)
    sam.send(removing)
  })
}

test "when an edit races two approvals, just one works, and the edit is never published" {
  play(() => {
    (sam, (sue, _), lee) = (set_up_lists(), invited("sue", :supervisor), leader("lee"))
    id = propose(lee, to_north)
    approving = Server.review.approve(seen_by(sam))
    revising = Server.drafts.revise(id, edited(to_north, to_south))
    replies = simulate(only: [], () => tasks.map_index(3, at => match at {
      0 => lee.post_call(revising)
      1 => sam.post_call(approving)
      else => sue.post_call(approving)
    }))

    expect replies.count(reply => reply.status() == 200) == 1
    if replies[0].status() == 200 {
      expect rules_for(sam) == []
    } else {
      expect rules_for(sam) == [first_rule]
    }
  })
}

test "when two supervisors race to approve drafts that conflict, just one works" {
  play(() => {
    supervisors = [set_up_lists(), invited("sue", :supervisor).0]
    for wording in [to_north, to_south] { _ = propose(supervisors[0], wording) }
    waiting = supervisors[0].send(Server.drafts.list())
    replies = simulate(only: [], () => tasks.map_index(2, at => {
      supervisors[at].post_call(Server.review.approve(Seen.of(waiting[at].proposal)))
    }))

    expect replies.map(reply => reply.status()).sorted() == [200, 400]
    expect rules_for(supervisors[0]).size == 1
  })
}

test "an approval is saved once, even if the server crashes or its disk fails" {
  play(() => {
    sam = set_up_lists()
    _ = propose(sam, to_north)
    (same_call, approving) =
      (sam.with_header("idempotency-key", "once"), Server.review.approve(seen_by(sam)))
    _ = simulate(() => same_call.post_call(approving))
    expect same_call.send(approving) == 1
    kill()
    start([])
    expect rules_for(sam) == [first_rule] and sam.send(Server.drafts.list()).is_empty()
  })
}
