import test_tabs { css }
import server/scenarios { anonymous, checkpoint }
import ./main { play }
import ./people
import ./reset
import ./scenes/users { id_of, invited, mailed_code, signed_in }

test "a supervisor invites another, demotes them, and disables them" with scenarios, test_tabs {
  play(() => {
    (office, since) = (signed_in("admin").open_tab("/"), checkpoint())
    office.click("Crew")
    office.click("Invite someone")
    office.type("Their name", "ann")
    office.type("Their email", "ann@example.com")
    office.type("Their role", "Supervisor")
    office.click("Invite")
    expect office.texts(css("tbody tr")) == [
      "ann ann@example.com Supervisor Invited",
      "Supervisor admin@example.com Supervisor Active",
    ]
    anonymous().send(Server.reset.set_password(mailed_code("ann", since), "a-password"))

    ann = signed_in("ann")
    expect ann.send(Server.people.list()).size == 2
    office.click("Manage ann@example.com")
    office.click("Make attendant")
    expect ann.send(Server.people.list()) fails e and e.kind is :forbidden
    office.click("Manage ann@example.com")
    office.click("Disable")
    expect office.texts(css("tbody tr"))[0] == "ann ann@example.com Attendant Disabled"
    expect ann.send(Server.people.list()) fails e and e.kind is :signed_out
  })
}

test "nobody but a supervisor can invite, give a role or disable" with scenarios {
  play(() => {
    ((ann, ann_id), (_, bo_id)) = (invited("ann", each(:attendant, :leader)), invited("bo"))
    inviting = Server.people.invite("cy", "cy@example.com", :attendant)
    expect ann.send(inviting) fails e and e.kind is :forbidden
    expect ann.send(Server.people.set_role(ann_id, :supervisor)) fails e and e.kind is :forbidden
    expect ann.send(Server.people.set_disabled(bo_id, true)) fails e and e.kind is :forbidden
  })
}

test "a supervisor can disable another, even the first, but not themselves" with scenarios {
  play(() => {
    ((ann, ann_id), first) = (invited("ann", :supervisor), signed_in("admin"))
    ann.send(Server.people.set_disabled(id_of(ann, "admin"), true))
    expect first.send(Server.people.list()) fails e and e.kind is :signed_out
    expect ann.send(Server.people.set_disabled(ann_id, true)) fails e and e.kind is :forbidden
  })
}
