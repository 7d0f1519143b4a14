// Drafts and approvals, through the page.
import test_tabs { css }
import server/scenarios { becomes_true, wait }
import ./answers
import ./main { play }
import ./stadium {
  attendant, bus, depot, game, gold, leader, media, north, propose, set_up_book, south,
}

with scenarios, test_tabs

test "a supervisor reads what a draft would do, and approves it after a warning" {
  play(() => {
    sam = set_up_book()
    _ = propose(leader("lee"), Wording { pass: media, lot: north, note: "By the trucks" })
    tab = sam.open_tab("/drafts")
    expect tab.texts(css("nav .badge")) == ["1"]
    expect tab.texts(css(".phrase")) == ["Media Any vehicle Any event → North “By the trucks”"]
    expect tab.texts(css("summary"))
      == ["Causes 2 conflicts", "Answers 2 situations that had no answer"]
    tab.click("Causes 2 conflicts")
    expect tab.texts(css("details[open] li"))
      == ["Media · Bus · Game Depot → Conflict", "Media · Bus · Concert Depot → Conflict"]

    tab.click("Approve")
    expect tab.is_visible("Causes 2 conflicts. Attendants will be told to ask you.")
    tab.click("Cancel")
    expect sam.send(Server.answers.approved()).rules.size == 4
    tab.click("Approve")
    tab.click("Approve anyway")
    expect tab.is_visible("Rule 5 is in force.") and tab.is_visible("Nothing is waiting")
    expect tab.texts(css("nav .badge")) == []
  })
}

test "Approve is stopped once if the wording changes while it's on the screen" {
  play(() => {
    (sam, lee) = (set_up_book(), leader("lee"))
    first = Writing { wording: Wording { pass: gold, vehicle: bus, event: game, lot: depot } }
    id = propose(lee, first.wording)
    tab = sam.open_tab("/drafts")
    second = Writing { wording: Wording { ..first.wording, lot: south } }
    _ = lee.send(Server.drafts.revise(id, Edit.of(first, second)))
    expect becomes_true(2s, () => tab.texts(css(".phrase")) == ["Gold Bus Game → South"])
    wait(2s)

    tab.click("Approve")
    expect tab.has_text(css("body"), "has changed since")
    expect sam.send(Server.answers.approved()).rule(5) is none
    tab.click("Approve")
    expect sam.send(Server.answers.approved()).rule(5)?.wording == second.wording
  })
}

test "a draft is approved once, whatever the network does" {
  play(() => {
    sam = set_up_book()
    _ = propose(sam, Wording { lot: south })
    tab = sam.open_tab("/drafts")
    tab.set_network(each(:lost_request(1), :lost_reply(1), :repeat(5s)))
    tab.click("Approve")
    expect becomes_true(30s, () => tab.is_visible("Rule 5 is in force."))
    wait(10s)
    expect sam.send(Server.answers.approved()).rules.size == 5
  })
}

test "a leader reads why a draft was sent back, and withdraws it" {
  play(() => {
    (sam, lee) = (set_up_book(), leader("lee"))
    _ = propose(lee, Wording { lot: south })
    (office, booth) = (sam.open_tab("/drafts"), lee.open_tab("/drafts"))
    expect not booth.is_visible("Approve") and booth.texts(css("nav .badge")) == []
    office.click("Send back")
    office.type("What should change?", "South fills too early")
    office.click("Send it back")
    expect office.texts(css("article button")) == ["Discard"]

    wait(2s)
    expect booth.is_visible("Sent back: South fills too early")
    expect booth.texts(css("nav .badge")) == ["1"]
    booth.click("Withdraw")
    booth.click("Withdraw it")
    expect booth.is_visible("Nothing is waiting")
  })
}

test "an attendant is offered no drafts, and is told why at their address" {
  play(() => {
    tab = attendant("ada").open_tab("/")
    expect tab.texts(css("header nav a")) == ["Look up", "Rules"]
    tab.visit("/drafts")
    expect tab.is_visible("That's only for lot leaders and supervisors.")
  })
}
