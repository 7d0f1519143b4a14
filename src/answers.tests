// The attendant's screens.
import calls { Edit }
import test_tabs { css }
import server/scenarios { anonymous, becomes_true, wait }
import ../share/choice { Kind, Label }
import ../share/coverage
import ../share/matching
import ../share/rule { Wording }
import ./lists
import ./main { play }
import ./scenes/requests { add_choices, approve_newest, propose, publish }
import ./scenes/screens { sign, sign_for }
import ./scenes/stadium { bus, car, concert, depot, game, gold, media, north, set_up_book, south }
import ./scenes/users { attendant, leader, signed_in }

with scenarios, test_tabs

test "a new server's book is empty, and only the crew may read it" {
  play(() => {
    ada = attendant("ada")
    expect ada.send(Server.answers.approved()).choices.is_empty()
    expect ada.open_tab("/").is_visible("The lists aren't ready yet")
    expect anonymous().send(Server.answers.approved()) fails e and e.kind is :signed_out
  })
}

test "an attendant gets the lot with its rule, and goes on to the next vehicle" {
  play(() => {
    _ = set_up_book()
    tab = attendant("ada").open_tab("/")
    expect sign_for(tab, ["Concert", "Gold"]) == ""
    expect sign_for(tab, ["Bus"]) == "Send them to South Use Gate 4"
    expect tab.texts(css("#deciding li"))
      == ["Rule 3 Gold Any vehicle Concert → South “Use Gate 4”"]
    tab.click("2 less specific rules also match")
    expect tab.texts(css("#outranked .rule-number")) == ["Rule 1", "Rule 2"]

    tab.click("Next vehicle")
    expect sign(tab) == ""
    tab.reload()
    expect sign_for(tab, ["Media", "Bus"]) == "Send them to Depot"
  })
}

test "an attendant is told of a conflict or a gap, and is given no lot" {
  play(() => {
    _ = set_up_book()
    tab = attendant("ada").open_tab("/")
    expect sign_for(tab, ["Game", "Gold", "Bus"])
      == "Conflict These rules are equally specific, and disagree. Ask your supervisor."
    expect tab.texts(css(".sign h2")) == ["Conflict"]
    expect tab.texts(css("#deciding li"))
      == ["Rule 1 Gold Any vehicle Any event → North", "Rule 2 Any pass Bus Any event → Depot"]
    expect sign_for(tab, ["Media", "Car"]) == "No answer No rule covers this. Ask your supervisor."
    expect tab.texts(css(".sign h2")) == ["No answer"]
  })
}

test "an open screen changes when a draft is approved, and not before" {
  play(() => {
    (sam, tab) = (set_up_book(), attendant("ada").open_tab("/"))
    expect sign_for(tab, ["Game", "Gold", "Car"]) == "Send them to North"
    _ = propose(leader("lee"), Wording { pass: gold, vehicle: car, lot: depot })
    wait(1m)
    expect sign(tab) == "Send them to North"
    approve_newest(sam)
    expect becomes_true(2s, () => sign(tab) == "Send them to Depot")
  })
}

test "an address with a choice that isn't on its list gets no answer" {
  play(() => {
    picked: Text = "vehicle={bus}&occasion={game}&picked_at={Clock.now().ms()}"
    tab = set_up_book().open_tab("/?pass={media}&{picked}")
    expect sign(tab) == "Send them to Depot"
    tab.visit("/?pass={each(99, north)}&{picked}")
    expect sign(tab) == ""
  })
}

test "the rules are listed with what each of them answers" {
  play(() => {
    tab = attendant("ada").open_tab("/rules")
    expect tab.is_visible("No rule has been approved yet.")
    sam = set_up_book()
    publish(sam, Wording { vehicle: car, lot: north })
    publish(sam, Wording { lot: depot })
    tab.reload()
    expect tab.texts(css("tbody tr")) == [
      "Rule 1 Gold Any Any North 1 1",
      "Rule 2 Any Bus Any Depot 4 1",
      "Rule 3 Gold Any Concert South Use Gate 4 2 0",
      "Rule 4 General Car Game South 1 0",
      "Rule 5 Any Car Any North 4 0",
      "Rule 6 Any Any Any Depot Always outranked 0",
    ]
  })
}

test "the only rule isn't called outranked while a list is still empty" {
  play(() => {
    sam = signed_in("admin")
    publish(sam, Wording { lot: sam.send(Server.lists.add(:lot, Label { name: "North" })) })
    missing = each(Kind.pass, Kind.vehicle, Kind.event)
    for kind in Kind.all {
      if kind != missing { add_choices(sam, kind, ["First"]) }
    }

    expect sam.open_tab("/rules").texts(css("tbody tr")) == ["Rule 1 Any Any Any North 0 0"]
  })
}

type ListSize = Int where 0 <= it <= 2
type Conditions = List<[Bool; 3]> where it.size <= 4

test "a rule is called outranked just if it loses somewhere and wins nowhere" (
  sizes: [ListSize; 3],
  named: Conditions,
) {
  play(() => {
    (sam, kinds) = (signed_in("admin"), [Kind.pass, Kind.vehicle, Kind.event])
    for at, kind in kinds { add_choices(sam, kind, ["A", "B"][..sizes[at]]) }
    firsts = kinds.map(kind => sam.send(Server.answers.approved()).list(kind).first()?.id)
    for at, is_named in named {
      ids = List.filled_by(3, kind => if is_named[kind] { firsts[kind] } else { none })
      lot = sam.send(Server.lists.add(:lot, Label { name: "Lot {at}" }))
      publish(sam, Wording { pass: ids[0], vehicle: ids[1], event: ids[2], lot })
    }

    (book, rows) =
      (sam.send(Server.answers.approved()), sam.open_tab("/rules").texts(css("tbody tr")))
    for at, rule in book.rules {
      matched = coverage.situations(book).filter(it => rule.wording.matches(it))
      wins = matched.any(it => matching.answer(book.rules, it).deciding.has(rule))
      expect rows[at].contains("Always outranked") == (not matched.is_empty() and not wins)
    }
  })
}

test "the sign has the lot's color and the rule's note" {
  play(() => {
    sam = set_up_book()
    colored = Edit.of(Label { name: "South" }, Label { name: "South", color: :green })
    _ = sam.send(Server.lists.relabel(south, colored))
    tab = sam.open_tab("/")
    _ = sign_for(tab, ["Concert", "Gold", "Car"])
    expect tab.texts(css(".sign h2")) == ["South"]
    expect tab.texts(css(".sign.paint-green")) == ["Send them to South Use Gate 4"]
  })
}

test "tied rules with the same lot are one answer, with every note" {
  play(() => {
    sam = set_up_book()
    publish(sam, Wording { vehicle: bus, event: concert, lot: south, note: "Use Gate 9" })
    tab = sam.open_tab("/")
    expect sign_for(tab, ["Concert", "Gold", "Bus"]) == "Send them to South Use Gate 4 Use Gate 9"
  })
}

test "on a phone a list folds down to its pick, which unfolds it again" {
  play(() => {
    tab = set_up_book().open_tab("/")
    tab.resize(390, 800)
    expect sign_for(tab, ["Game", "Gold", "Car"]) == "Send them to North"
    expect not tab.is_visible("General")
    tab.click("Gold")
    tab.click("General")
    expect sign(tab) == "Send them to South"
  })
}

test "an attendant gets back from the rules by Look up" {
  play(() => {
    _ = set_up_book()
    tab = attendant("ada").open_tab("/rules")
    tab.click("Look up")
    expect sign_for(tab, ["Game", "Gold", "Car"]) == "Send them to North"
    expect tab.texts(css("nav [aria-current=page]")) == ["Look up"]
  })
}
