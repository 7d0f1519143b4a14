import test_tabs { css }
import server/scenarios { anonymous, becomes_true, checkpoint }
import ./main { play }
import ./people
import ./reset
import ./scenes/arena { entry_count, set_up_arena, to_lot_a }
import ./scenes/phones { adas_phone }
import ./scenes/screens { comes_to_say, sign_for }
import ./scenes/users { id_of, invited, mailed_code, sign_in_by_form, signed_in }

test "a supervisor invites another, demotes them, and disables them" with scenarios, test_tabs {
  play(() => {
    (office, since) = (signed_in("admin").open_tab("/"), checkpoint())
    office.click("Crew")
    office.click("Invite someone")
    office.type("Their name", "ann")
    office.type("Their email", "ann@example.com")
    office.type("Their role", "Supervisor")
    office.click("Invite")
    expect office.texts(css("tbody tr")) == [
      "ann ann@example.com Supervisor Invited",
      "Supervisor admin@example.com Supervisor Active",
    ]
    anonymous().send(Server.reset.set_password(mailed_code("ann", since), "a-password"))

    ann = signed_in("ann")
    expect ann.send(Server.people.list()).size == 2
    office.click("Manage ann@example.com")
    office.click("Make attendant")
    expect ann.send(Server.people.list()) fails e and e.kind is :forbidden
    office.click("Manage ann@example.com")
    office.click("Disable")
    expect office.texts(css("tbody tr"))[0] == "ann ann@example.com Attendant Disabled"
    expect ann.send(Server.people.list()) fails e and e.kind is :signed_out
  })
}

test "nobody but a supervisor can invite, give a role or disable" with scenarios {
  play(() => {
    ((ann, ann_id), (_, bo_id)) = (invited("ann", each(:attendant, :leader)), invited("bo"))
    inviting = Server.people.invite("cy", "cy@example.com", :attendant)
    expect ann.send(inviting) fails e and e.kind is :forbidden
    expect ann.send(Server.people.set_role(ann_id, :supervisor)) fails e and e.kind is :forbidden
    expect ann.send(Server.people.set_disabled(bo_id, true)) fails e and e.kind is :forbidden
  })
}

test "a supervisor can disable another, even the first, but not themselves" with scenarios {
  play(() => {
    ((ann, ann_id), first) = (invited("ann", :supervisor), signed_in("admin"))
    ann.send(Server.people.set_disabled(id_of(ann, "admin"), true))
    expect first.send(Server.people.list()) fails e and e.kind is :signed_out
    expect ann.send(Server.people.set_disabled(ann_id, true)) fails e and e.kind is :forbidden
  })
}

test "a withdrawn invitation's link stops working, and its address can be invited again"
    with scenarios, test_tabs {
  play(() => {
    (crew, first) = (set_up_arena(), checkpoint())
    crew.sam.send(Server.people.invite("Cy", "cy@example.com", :leader))
    (old_code, office) = (mailed_code("cy", first), crew.sam.open_tab("/people"))
    office.click("Manage cy@example.com")
    office.click("Withdraw the invitation")
    expect not office.has_text(css("tbody"), "cy@example.com")
    expect anonymous().send(Server.reset.set_password(old_code, "a-password")) fails _

    second = checkpoint()
    crew.sam.send(Server.people.invite("Cy Moss", "cy@example.com", :attendant))
    anonymous().send(Server.reset.set_password(mailed_code("cy", second), "a-password"))
    me = signed_in("cy").send(Server.account.me())
    expect (me.name, me.role) == ("Cy Moss", :attendant) and entry_count(crew) == 3
  })
}

test "a disabled attendant's page shows no lot, and has her picks once she's back"
    with scenarios, test_tabs {
  play(() => {
    sam = set_up_arena().sam
    phone = adas_phone()
    expect sign_for(phone, ["Football", "Suite", "Car"]) == to_lot_a
    sam.send(Server.people.set_disabled(id_of(sam, "ada"), true))
    expect becomes_true(30s, () => phone.is_visible("Your session has ended."))
    expect not phone.is_visible(css(".sign"))
    sign_in_by_form(phone, "ada", "a-password")
    expect phone.is_visible("That account has been disabled.")

    sam.send(Server.people.set_disabled(id_of(sam, "ada"), false))
    sign_in_by_form(phone, "ada", "a-password")
    expect comes_to_say(phone, to_lot_a) and phone.is_visible(css(".sign"))
  })
}
