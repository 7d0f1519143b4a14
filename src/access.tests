import calls { Edit, Seen }
import server/access_test { Customer }
import server/scenarios { TestClient, anonymous }
import server/two_worlds
import ../share/rule { Wording }
import ./answers
import ./drafts { Writing }
import ./main { play }
import ./people
import ./review
import ./scenes/requests {
  add_choices, approve_newest, harms_of, make_today, mark_full, propose, publish, put_back,
  reopen_lot, seen_by, to,
}
import ./scenes/stadium { car, game, north, set_up_lists, south }
import ./scenes/users { invited, signed_in }

// This finds each export by itself, and fails if a role can use one that isn't meant for it. The
// whole crew works on one book, so its rules and its lists are shared.
test "each route keeps users apart" with scenarios {
  set_time_limit(5m)
  access_test.run(play_with_lists, set_up_users, [
    :shared("/_calls/account/join"),
    :shared("/_calls/reset/*"),
    :shared("/_calls/answers/* /_calls/drafts/workbook /_calls/drafts/list"),
    :shared("/_calls/history/list /_calls/today/current /_calls/marks/current"),
    :shared("/_calls/marks/clock /_calls/marks/minute"),
    :shared("/_calls/drafts/reword /_calls/drafts/retire"),
    :shared_input("/_calls/drafts/*", "pass"),
    :shared_input("/_calls/drafts/*", "vehicle"),
    :shared_input("/_calls/drafts/*", "event"),
    :shared_input("/_calls/drafts/*", "lot"),
    :shared_input("/_calls/drafts/*", "note"),
  ])
}

// The test above lets a `:shared` route send anything. This one plays a scene twice, changing only
// a secret, and fails if any route then sends an outsider something different.
test "only a supervisor can tell what a member's email address is" with scenarios {
  set_time_limit(5m)
  two_worlds.run(play, worlds => {
    (admin, (bo, _)) = (signed_in("admin"), invited("bo"))
    _ = worlds.secretly_either(
      owner: admin,
      outsiders: [bo, anonymous()],
      () => admin.post_call(Server.people.invite("Ann", "ann@example.com", :attendant)),
      () => admin.post_call(Server.people.invite("Ann", "amy@example.com", :attendant)),
    )

    expect propose(bo, Wording { lot: north }) fails e and e.kind is :forbidden
    expect make_today(bo, none) fails e and e.kind is :forbidden
  })
}

test "nothing that an attendant is sent depends on a draft" with scenarios {
  set_time_limit(5m)
  (approved, drafted) =
    (Writing { wording: Wording { lot: north } }, Writing { wording: Wording { lot: south } })
  adding = Server.drafts.add(drafted)
  rewording = Server.drafts.reword(1, Edit.of(approved, drafted))
  retiring = Server.drafts.retire(Seen.of(Rule { number: 1, wording: approved.wording }), "")
  kind = each("add", "reword", "retire")
  two_worlds.run(play, worlds => {
    (sam, (lee, _), (ada, _)) = (set_up_lists(), invited("lee", :leader), invited("ada"))
    publish(sam, approved.wording)
    _ = worlds.secretly(owner: lee, outsiders: [ada, anonymous()], () => match kind {
      "add" => lee.post_call(adding)
      "reword" => lee.post_call(rewording)
      else => lee.post_call(retiring)
    })

    replies = [ada.post_call(adding), ada.post_call(rewording), ada.post_call(retiring)]
    expect replies.all(reply => reply.status() == 403)
  })
}

// A route that's added later has to refuse attendants too, unless it's listed here.
const not_for_attendants = """
  /_calls/* except /_calls/answers/* /_calls/account/* /_calls/reset/* /_calls/session
  /_calls/sign_out /_calls/today/current /_calls/marks/current /_calls/marks/clock
  /_calls/marks/minute
  """

fn play_with_lists(scene: fn()) {
  play(() => {
    supervisor = set_up_lists()
    for number in 1..=10 {
      add_choices(supervisor, :pass, ["Pass {number}"])
      add_choices(supervisor, :lot, ["Lot {number}"])
    }

    scene()
  })
}

// This is called for each of two users, on one server.
fn set_up_users(name: Str) -> Customer {
  ((attendant, _), (signed_out, _)) = (invited(name), invited("old-{name}"))
  supervisor = signed_in("admin")
  expect signed_out.post("/_calls/sign_out", "").status() == 204
  (leader, _) = invited("leader-{name}", :leader)
  (leaver, leaver_id) = invited("left-{name}", :supervisor)
  use_every_draft_route(name, leader, supervisor)
  mark_full(supervisor, north, to(south, note: name), until: Clock.now() + 1h)
  reopen_lot(supervisor, north)
  put_back(supervisor, north, until: Clock.now() + 1h)
  reopen_lot(supervisor, north)
  Customer {
    people: [leader, attendant],
    staff: [copy supervisor],
    staff_only: [
      "/_calls/people/*", "/_calls/lists/*", "/_calls/review/*", "/_calls/today/announce",
      "/_calls/account/rename", "/_calls/marks/standings", "/_calls/marks/save",
      "/_calls/marks/reopen", "/_calls/marks/last_plans", "/_calls/marks/put_back",
    ],
    refused: [(signed_out, "/_calls/account/me"), (attendant, not_for_attendants)],
    leavers: [(leaver, supervisor.new_call(Server.people.set_disabled(leaver_id, true)))],
  }
}

// The test can't make up calls that fit the lists, so it learns from these. They leave a rule in
// the book, and a draft open.
fn use_every_draft_route(name: Str, leader: TestClient, supervisor: TestClient) {
  first = Writing { wording: unused_wording(leader, name) }
  second = Writing { wording: Wording { ..first.wording, note: "{name} again" } }
  _ = propose(leader, first.wording)
  seen = seen_by(supervisor)
  number = supervisor.send(Server.review.approve(seen, harms_of(seen, supervisor)))
  _ = leader.send(Server.drafts.reword(number, Edit.of(first, second)))
  approve_newest(supervisor)
  leader.send(Server.drafts.retire(Seen.of(Rule { number, wording: second.wording }), name))
  leader.send(Server.drafts.withdraw(seen_by(leader)))

  third = Writing { wording: unused_wording(leader, name) }
  id = propose(leader, third.wording)
  supervisor.send(Server.review.send_back(seen_by(supervisor), name))
  _ = leader.send(Server.drafts.revise(id, Edit.of(third, third)))
}

// The set-up runs many times on one server, which refuses a rule that it already has.
fn unused_wording(leader: TestClient, note: Str) -> Wording {
  book = leader.send(Server.answers.approved())
  drafted = leader.send(Server.drafts.list()).filter_map(it => it.proposal.change.wording())
  used = (book.rules.map(it => it.wording) + drafted).map(it => Wording { ..it, note: "" })
  for lot in book.list(:lot) {
    for pass in book.list(:pass) {
      wording = Wording { pass: pass.id, vehicle: car, event: game, lot: lot.id }
      if not used.has(wording) { return Wording { ..wording, note } }
    }
  }

  panic("every wording has been used")
}
