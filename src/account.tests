// Signing in, and a user's own account.
import test_tabs { css, open_tab }
import server/scenarios { Reply, anonymous, checkpoint, wait }
import ./main { play }
import ./people
import ./scenes/arena { set_up_arena }
import ./scenes/users { attendant, mailed_code, sign_in_by_form, signed_in }

fn post_join(name: Str, code: Text?) -> Reply {
  anonymous().post_call(Server.account.join(name, "{name}@example.com", "a-password", code))
}

test "signing in takes the right password, which its owner can change" with scenarios, test_tabs {
  play(() => {
    (_, tab) = (attendant("ann"), open_tab("/"))
    sign_in_by_form(tab, "ann", "a-wrong-one")
    expect tab.is_visible("Those details don't match an account.")
    sign_in_by_form(tab, "ann", "a-password")
    tab.visit("/account")
    tab.type("Current password", "a-password")
    tab.type("New password", "another-password")
    tab.click("Change password")
    expect tab.is_visible("Your password has been changed.")
  })
}

test "the first supervisor gives their name" with scenarios, test_tabs {
  play(() => {
    tab = signed_in("admin").open_tab("/account")
    tab.type("Your name", "Sam Ortiz")
    tab.click("Change name")
    expect tab.is_visible("Sam Ortiz · Supervisor")
  })
}

test "nobody joins without the code that was mailed to their address" with scenarios {
  play(() => {
    since = checkpoint()
    _ = post_join("ann", none)
    code = if anyone_may_join { mailed_code("ann", since) } else { "" }
    refusal = if anyone_may_join { "That code is wrong" } else { "You need an invitation" }
    expect post_join("bo", code).contains(refusal)
    expect anonymous().send(Server.account.sign_in("bo@example.com", "a-password")) fails _
  })
}

test "a visitor is offered no account, and is refused one" with scenarios, test_tabs {
  play(() => {
    sam = set_up_arena().sam
    (crew, tab, since) = (sam.send(Server.people.list()), open_tab("/"), checkpoint())
    expect tab.is_visible("New to the crew? Ask your supervisor for an invitation.")
    expect tab.texts(css("main :is(a, button)")) == ["Sign in", "Forgot your password?"]

    joining = Server.account.join("Cy", "cy@example.com", "a-password", each(none, some("123456")))
    expect anonymous().send(joining) fails e
      and (e.kind, e.message) == (:forbidden, "You need an invitation to join.")
    wait(1m)
    expect since.outgoing_calls("MAIL").is_empty() and sam.send(Server.people.list()) == crew
    expect anonymous().send(Server.account.sign_in("cy@example.com", "a-password")) fails _
  })
}
