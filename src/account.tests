// Signing in, and a user's own account.
import test_tabs { css, open_tab }
import server/scenarios { anonymous, checkpoint, wait }
import ./main { play }
import ./people
import ./scenes/arena { set_up_arena }
import ./scenes/users { attendant, sign_in_by_form, signed_in }

test "signing in takes the right password, which its owner can change" with scenarios, test_tabs {
  play(() => {
    (_, tab) = (attendant("ann"), open_tab("/"))
    sign_in_by_form(tab, "ann", "a-wrong-one")
    expect tab.is_visible("Those details don't match an account.")
    sign_in_by_form(tab, "ann", "a-password")
    tab.visit("/account")
    tab.type("Current password", "a-password")
    tab.type("New password", "another-password")
    tab.click("Change password")
    expect tab.is_visible("Your password has been changed.")
  })
}

test "the first supervisor gives their name" with scenarios, test_tabs {
  play(() => {
    tab = signed_in("admin").open_tab("/account")
    tab.type("Your name", "Sam Ortiz")
    tab.click("Change name")
    expect tab.is_visible("Sam Ortiz · Supervisor")
  })
}

test "a visitor is offered no account, and is refused one" with scenarios, test_tabs {
  play(() => {
    sam = set_up_arena().sam
    (crew, tab, since) = (sam.send(Server.people.list()), open_tab("/"), checkpoint())
    expect tab.is_visible("New to the crew? Ask your supervisor for an invitation.")
    expect tab.texts(css("main :is(a, button)")) == ["Sign in", "Forgot your password?"]

    joining = Server.account.join("Cy", "cy@example.com", "a-password", each(none, some("123456")))
    expect anonymous().send(joining) fails e
      and (e.kind, e.message) == (:forbidden, "You need an invitation to join.")
    by_hand = `{"name":"Cy","email":"cy@example.com","password":"a-password"}`
    expect anonymous().post("/_calls/account/join", by_hand).contains("You need an invitation")
    wait(1m)
    expect since.outgoing_calls("MAIL").is_empty() and sam.send(Server.people.list()) == crew
    expect anonymous().send(Server.account.sign_in("cy@example.com", "a-password")) fails _
  })
}
