// Drafts and approvals, through the page.
import test_tabs { BrowserTab, css }
import server/scenarios { becomes_true, wait }
import ../share/choice { Label }
import ./answers
import ./lists
import ./main { play }
import ./review
import ./scenes/arena { entry_count, set_up_arena, set_up_night }
import ./scenes/requests { add_choices, approve_newest, newest_draft, propose, seen_by }
import ./scenes/screens { sign_for }
import ./scenes/stadium { bus, concert, depot, game, gold, media, north, set_up_book, south }
import ./scenes/users { attendant, leader }

with scenarios, test_tabs

test "a supervisor reads what a draft would do, and approves it after a warning" {
  play(() => {
    sam = set_up_book()
    _ = propose(leader("lee"), Wording { pass: media, lot: north, note: "By the trucks" })
    tab = sam.open_tab("/drafts")
    expect tab.texts(css("nav .badge")) == ["1"]
    expect tab.texts(css(".phrase")) == ["Media Any vehicle Any event → North “By the trucks”"]
    expect tab.texts(css("summary"))
      == ["Causes 2 conflicts", "Answers 2 situations that had no answer"]
    tab.click("Causes 2 conflicts")
    expect tab.texts(css("details[open] li"))
      == ["Media · Bus · Game Depot → Conflict", "Media · Bus · Concert Depot → Conflict"]

    tab.click("Approve")
    expect tab.is_visible("Causes 2 conflicts. Attendants will be told to ask you.")
    tab.click("Cancel")
    expect sam.send(Server.answers.approved()).rules.size == 4
    tab.click("Approve")
    tab.click("Approve anyway")
    expect tab.is_visible("Rule 5 is in force.") and tab.is_visible("Nothing is waiting")
    expect tab.texts(css("nav .badge")) == []
  })
}

test "Approve publishes its own card's draft, and leaves the others waiting" {
  play(() => {
    (sam, lee) = (set_up_book(), leader("lee"))
    for lot in [north, south, depot] { _ = propose(lee, Wording { lot }) }
    tab = sam.open_tab("/drafts")
    tab.click(css("article:nth-child(2) button", text: "Approve"))
    expect sam.send(Server.answers.approved()).rules[4..]
      == [Rule { number: 5, wording: Wording { lot: south } }]
    expect tab.texts(css(".phrase strong")) == ["→ North", "→ Depot"]
    expect tab.texts(css("summary")) == ["Causes 3 conflicts", "Causes 3 conflicts"]
  })
}

test "Approve is stopped once if the wording changes while it's on the screen" {
  play(() => {
    (sam, lee) = (set_up_book(), leader("lee"))
    first = Writing { wording: Wording { pass: gold, vehicle: bus, event: game, lot: depot } }
    id = propose(lee, first.wording)
    tab = sam.open_tab("/drafts")
    second = Writing { wording: Wording { ..first.wording, lot: south } }
    _ = lee.send(Server.drafts.revise(id, Edit.of(first, second)))
    expect becomes_true(2s, () => tab.texts(css(".phrase")) == ["Gold Bus Game → South"])
    wait(2s)

    tab.click("Approve")
    expect tab.has_text(css("body"), "has changed since")
    expect sam.send(Server.answers.approved()).rule(5) is none
    tab.click("Approve")
    expect sam.send(Server.answers.approved()).rule(5)?.wording == second.wording
  })
}

// What may happen to a draft while a supervisor is being warned about it.
type Meanwhile = edited | sent_back_and_edited | lot_renamed

test "Approve anyway is refused if the draft changes while the warning is open" {
  meanwhile: Meanwhile = each(:edited, :sent_back_and_edited, :lot_renamed)

  // A page that has heard of the change stops the approval itself. Otherwise the server has to.
  has_heard = each(true, false)
  play(() => {
    (sam, lee) = (set_up_book(), leader("lee"))
    first = Writing { wording: Wording { pass: media, lot: north } }
    second = Writing { wording: Wording { pass: media, lot: south } }
    id = propose(lee, first.wording)
    tab = sam.open_tab("/drafts")
    tab.click("Approve")

    if not has_heard { tab.set_network(:offline) }
    if meanwhile is :sent_back_and_edited { sam.send(Server.review.send_back(seen_by(sam), "No")) }
    (wording, lot_name) = if meanwhile is :lot_renamed {
      renaming = Edit.of(Label { name: "North" }, Label { name: "Far" })
      _ = sam.send(Server.lists.relabel(north, renaming))
      (first.wording, "Far")
    } else {
      _ = lee.send(Server.drafts.revise(id, Edit.of(first, second)))
      (second.wording, "South")
    }

    wait(2s)
    on_screen = if has_heard { lot_name } else { "North" }
    expect tab.texts(css(".phrase")) == ["Media Any vehicle Any event → {on_screen}"]
    expect tab.is_visible("Approve it anyway?")
    tab.click("Approve anyway")
    tab.set_network(:ok)
    expect becomes_true(30s, () => tab.has_text(css("body"), "has changed since"))
    expect sam.send(Server.answers.approved()).rule(5) is none

    wait(2s)
    expect tab.texts(css(".phrase")) == ["Media Any vehicle Any event → {lot_name}"]
    tab.click("Approve")
    tab.click("Approve anyway")
    expect sam.send(Server.answers.approved()).rule(5)?.wording == wording
  })
}

test "two quick approvals on a slow network don't cause a conflict with no warning" {
  play(() => {
    sam = set_up_book()
    for lot in [north, south] { _ = propose(sam, Wording { lot }) }
    tab = sam.open_tab("/drafts")
    tab.set_network(:late_request(3s))
    tab.click(css("article:nth-child(1) button", text: "Approve"))
    wait(1s)
    tab.click(css("article:nth-child(2) button", text: "Approve"))
    wait(10s)
    expect sam.send(Server.answers.approved()).rules.size == 5
    expect tab.has_text(css("body"), "that you weren't warned of")

    tab.click("Approve")
    expect tab.is_visible("Causes 3 conflicts. Attendants will be told to ask you.")
    tab.click("Approve anyway")
    expect tab.is_visible("Rule 6 is in force.")
  })
}

test "Approve anyway doesn't accept a conflict that came while the warning was open" {
  play(() => {
    sam = set_up_book()
    _ = propose(sam, Wording { pass: media, lot: north })
    tab = sam.open_tab("/drafts")
    tab.click("Approve")
    add_choices(sam, :event, ["Fair"])
    wait(2s)
    expect tab.is_visible("Causes 2 conflicts. Attendants will be told to ask you.")
    tab.click("Approve anyway")
    expect tab.has_text(css("body"), "that you weren't warned of")
    expect sam.send(Server.answers.approved()).rule(5) is none
  })
}

test "a draft is approved once, whatever the network does" {
  play(() => {
    sam = set_up_book()
    _ = propose(sam, Wording { lot: south })
    tab = sam.open_tab("/drafts")
    tab.set_network(each(:lost_request(1), :lost_reply(1), :repeat(5s)))
    tab.click("Approve")
    expect becomes_true(30s, () => tab.is_visible("Rule 5 is in force."))
    wait(10s)
    expect sam.send(Server.answers.approved()).rules.size == 5
  })
}

test "a leader reads why a draft was sent back, and withdraws it" {
  play(() => {
    (sam, lee) = (set_up_book(), leader("lee"))
    _ = propose(lee, Wording { lot: south })
    (office, booth) = (sam.open_tab("/drafts"), lee.open_tab("/drafts"))
    expect not booth.is_visible("Approve") and booth.texts(css("nav .badge")) == []
    office.click("Send back")
    office.type("What should change?", "South fills too early")
    office.click("Send it back")
    expect office.texts(css("article button")) == ["Discard"]

    wait(2s)
    expect booth.is_visible("Sent back: South fills too early")
    expect booth.texts(css("nav .badge")) == ["1"]
    booth.click("Withdraw")
    booth.click("Withdraw it")
    expect booth.is_visible("Nothing is waiting")
  })
}

test "an attendant is offered no drafts, and is told why at their address" {
  play(() => {
    tab = attendant("ada").open_tab("/")
    expect tab.texts(css("header nav a")) == ["Look up", "Rules"]
    tab.visit("/drafts")
    expect tab.is_visible("That's only for lot leaders and supervisors.")
  })
}

test "a leader sees what a rule would do while writing it, sends it, and edits it" {
  play(() => {
    (sam, tab) = (set_up_book(), leader("lee").open_tab("/rules"))
    tab.click("New rule")
    tab.type("Pass", "Media")
    tab.click("Send for approval")
    expect sam.send(Server.drafts.list()).is_empty()
    tab.type("Send them to", "North")
    expect tab.texts(css("summary"))
      == ["Causes 2 conflicts", "Answers 2 situations that had no answer"]
    tab.type("Event", "Game")
    expect tab.texts(css("summary"))
      == ["Changes the lot in 1 situation", "Answers 1 situation that had no answer"]
    tab.type("Note for attendants", "By the trucks")
    tab.type("Reason for the supervisor", "They have cables")
    tab.click("Send for approval")
    expect tab.texts(css(".phrase")) == ["Media Any vehicle Game → North “By the trucks”"]

    tab.click("Edit")
    tab.type("Event", "Any event")
    tab.type("Vehicle", "Car")
    tab.click("Send for approval")
    expect tab.texts(css(".phrase")) == ["Media Car Any event → North “By the trucks”"]
    expect tab.is_visible("Why: They have cables")
  })
}

test "a leader drafts a change to one rule, and asks to retire another" {
  play(() => {
    (_, tab) = (set_up_book(), leader("lee").open_tab("/rules"))
    tab.click("Change rule 1")
    tab.click("Send for approval")
    expect tab.has_text(css("form"), "That's what this rule says now.")
    tab.type("Send them to", "Depot")
    expect tab.texts(css("summary")) == ["Changes the lot in 1 situation", "Settles 1 conflict"]
    tab.click("Send for approval")

    tab.visit("/rules/4/change")
    tab.click("Retire this rule")
    tab.click("Ask to retire it")
    expect tab.texts(css("article h2")) == ["Change rule 1", "Retire rule 4"]
    expect tab.texts(css("article dl")) == [
      "Before Gold Any vehicle Any event → North After Gold Any vehicle Any event → Depot",
      "Before General Car Game → South After Out of the book",
    ]
    expect tab.is_visible("Leaves 1 situation with no answer")

    tab.visit("/rules/1/change")
    expect tab.has_text(css(".alert"), "an open draft by lee")
  })
}

test "a draft that retires a rule can't be edited, and is the rule's one draft until it's approved" {
  play(() => {
    crew = set_up_arena()
    third = crew.lee.send(Server.drafts.workbook()).rule(3) else never
    crew.lee.send(Server.drafts.retire(Seen.of(third), ""))
    own = crew.lee.open_tab("/drafts/{newest_draft(crew.lee).proposal.id}")
    expect own.is_visible("This draft can't be edited")

    office = crew.sam.open_tab("/rules")
    office.click("Change rule 3")
    expect office.texts(css("main .alert"))
      == ["This rule has an open draft by Lee, and can only have one at a time."]
    approve_newest(crew.sue)
    expect becomes_true(5s, () => office.is_visible("Rule 3 isn't in the book"))
    expect entry_count(crew) == 4
    expect sign_for(crew.ada.open_tab("/"), ["Concert", "Season", "Car"]) == "Send them to Lot C"
  })
}

test "a condition that's removed while the form is open doesn't turn into Any" {
  play(() => {
    (sam, tab) =
      (set_up_book(), leader("lee").open_tab("/rules/new?pass={media}&occasion={concert}"))
    tab.type("Send them to", "North")
    sam.send(Server.lists.remove(Seen.of(sam.send(Server.lists.all())[2])))
    wait(2s)
    tab.click("Send for approval")
    expect sam.send(Server.drafts.list()).is_empty() and tab.count(css(".field-error")) == 1
  })
}

test "a change that's sent back and edited is still a change, and its gap is warned of" {
  play(() => {
    (sam, booth) = (set_up_book(), leader("lee").open_tab("/rules/1/change"))
    booth.type("Send them to", "Depot")
    booth.click("Send for approval")
    sam.send(Server.review.send_back(seen_by(sam), "Only buses"))
    wait(2s)
    booth.click("Edit")
    booth.type("Vehicle", "Bus")
    expect booth.is_visible("Causes 1 conflict")  // It ties with rule 3 at a concert.
    booth.type("Event", "Game")
    expect booth.texts(css("summary"))
      == ["Leaves 1 situation with no answer", "Settles 1 conflict"]
    booth.click("Send for approval")

    office = sam.open_tab("/drafts")
    expect office.is_visible("Sent back earlier: Only buses")
    office.click("Approve")
    expect office.is_visible(
      "Leaves 1 situation with no answer. Attendants will be told to ask you."
    )
    office.click("Approve anyway")
    expect office.is_visible("Rule 1 is in force.")
  })
}

test "the card and the editor both say where a draft stands, as it goes back and forth" {
  play(() => {
    (sam, lee) = (set_up_book(), leader("lee"))
    writing = Writing { wording: Wording { lot: south } }
    id = propose(lee, writing.wording)
    tab = lee.open_tab(if each(false, true) { "/drafts/{id}" } else { "/drafts" })
    remarks = css(".alert, .remark")
    expect tab.texts(remarks) == []
    for feedback in ["Why?", "Still no"] {
      sam.send(Server.review.send_back(seen_by(sam), feedback))
      expect becomes_true(5s, () => tab.texts(remarks) == ["Sent back: {feedback}"])
      _ = lee.send(Server.drafts.revise(id, Edit.of(writing, writing)))
      expect becomes_true(5s, () => tab.texts(remarks) == ["Sent back earlier: {feedback}"])
    }
  })
}

test "a long list of effects is cut short, and says how many more there are" {
  play(() => {
    sam = set_up_book()

    // Each of these leaves General and Media with no answer at both events. There were 3 gaps.
    for number in 1..=13 { add_choices(sam, :vehicle, ["Van {number}"]) }
    tab = sam.open_tab("/rules/new")
    tab.type("Send them to", "South")
    expect tab.texts(css("summary")) == ["Answers 55 situations that had no answer"]
    expect tab.texts(css("details li"))[50..] == ["and 5 more"]
  })
}

// ## A draft that changes no answer

const no_driver = "No driver would be sent anywhere different."

fn summary(tab: BrowserTab) -> Text { tab.texts(css(".impact")).join("") }

test "a draft that changes only a note says so" {
  play(() => {
    tab = set_up_night().lee.open_tab("/rules/1/change")
    expect summary(tab) == no_driver
    tab.type("Note for attendants", "Gate 2")
    expect summary(tab) == "{no_driver} Attendants will see a different note."
    tab.click("Send for approval")
    expect tab.address() == "/drafts"
    expect summary(tab) == "{no_driver} Attendants will see a different note."
  })
}

test "a draft that changes neither an answer nor a note doesn't speak of one" {
  play(() => {
    tab = set_up_night().lee.open_tab("/rules/2/change")
    tab.type("Event", "Football")
    tab.click("Send for approval")
    expect (tab.address(), summary(tab)) == ("/drafts", no_driver)
  })
}
