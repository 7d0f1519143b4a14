import server/access_test { Customer }
import server/scenarios { anonymous }
import server/two_worlds
import ./account { joined, signed_in }
import ./main { play }
import ./people { invited }

// This finds each export by itself, and fails if a role can use one that isn't meant for it. The
// whole crew works on one book, so its routes are shared.
test "each route keeps users apart" with scenarios {
  set_time_limit(5m)
  access_test.run(play, set_up_users, [
    :shared("/_calls/account/join"),
    :shared("/_calls/reset/*"),
    :shared("/_calls/answers/* /_calls/drafts/list /_calls/drafts/reword /_calls/drafts/retire"),
  ])
}

// The test above lets a `:shared` route send anything. This one plays a scene twice, changing only
// a secret, and fails if any route then sends an outsider something different.
test "only a supervisor can tell what a member's email address is" with scenarios {
  set_time_limit(5m)
  two_worlds.run(play, worlds => {
    (admin, (bo, _)) = (signed_in("admin"), invited("bo"))
    _ = worlds.secretly_either(
      owner: admin,
      outsiders: [bo, anonymous()],
      () => admin.post_call(Server.people.invite("Ann", "ann@example.com", :attendant)),
      () => admin.post_call(Server.people.invite("Ann", "amy@example.com", :attendant)),
    )
  })
}

// A route that's added later has to refuse attendants too, unless it's listed here.
const not_for_attendants = """
  /_calls/* except /_calls/answers/* /_calls/account/* /_calls/reset/* /_calls/session
  /_calls/sign_out
  """

// This is called for each of two users, on one server.
fn set_up_users(name: Str) -> Customer {
  (attendant, signed_out, supervisor) = (joined(name), joined("old-{name}"), signed_in("admin"))
  expect signed_out.post("/_calls/sign_out", "").status() == 204
  (leader, _) = invited("leader-{name}", :leader)
  (leaver, leaver_id) = invited("left-{name}", :supervisor)
  Customer {
    people: [leader, attendant],
    staff: [copy supervisor],
    staff_only: ["/_calls/people/*", "/_calls/lists/*", "/_calls/review/*"],
    refused: [(signed_out, "/_calls/account/me"), (attendant, not_for_attendants)],
    leavers: [(leaver, supervisor.new_call(Server.people.set_disabled(leaver_id, true)))],
  }
}
