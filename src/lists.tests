import test_tabs { css }
import server/scenarios { TestClient }
import ./answers
import ./main { play }
import ./scenes/requests { add_choices }
import ./scenes/stadium { general, gold, media, set_up_lists }
import ./scenes/users { invited, signed_in }

with scenarios

fn passes(member: TestClient) -> List<Text> {
  member.send(Server.answers.approved()).list(:pass).map(pass => Text(pass.label.name))
}

const gold_pass = Choice { id: gold, kind: :pass, label: Label { name: "Gold" } }

fn rename_gold(member: TestClient, name: Str) {
  _ = member.send(Server.lists.relabel(gold, Edit.of(gold_pass.label, Label { name })))
}

test "a name is trimmed, and can be on a list only once" {
  play(() => {
    sam = set_up_lists()
    expect add_choices(sam, :pass, [" gOLD "]) fails e
      and e.message == "“Gold” is already on this list."
    expect rename_gold(sam, "media") fails e and e.message == "“Media” is already on this list."
    rename_gold(sam, "GOLD")
    add_choices(sam, :pass, [" Bus "])
    expect passes(sam) == ["GOLD", "General", "Media", "Bus"]
  })
}

test "a name with two spaces is the same as one with one" {
  play(() => {
    sam = signed_in("admin")
    add_choices(sam, :pass, ["Gold Club"])
    expect add_choices(sam, :pass, ["Gold  Club"]) fails e
      and e.message == "“Gold Club” is already on this list."
  })
}

const spaces: List<Text> = [" ", "\t", "\n", "\u{a0}", "\u{2009}"]
const invisibles: List<Text> = ["", "\u{ad}", "\u{200b}", "\u{200e}", "\u{2060}", "\u{feff}"]

// The ways in which typing or pasting can change a name, and not how it reads.
fn disguised(name: Str, picks: [u8; 8]) -> Text {
  var text = ""
  for at, byte in name.bytes {
    pick = Int(picks[at])
    text.add(invisibles[pick % invisibles.size])
    text.add(
      if byte == ' ' { spaces[pick % spaces.size].repeat(1 + pick / 64) } else { "{Char(byte)}" }
    )
  }

  text
}

test "a name is refused just if it reads the same as another" (first: [u8; 8], second: [u8; 8]) {
  others = [Choice { id: 1, kind: :lot, label: Label { name: disguised("Lot A", first) } }]
  expect distinct(Label { name: disguised(" lot A ", second) }, others) fails e
    and e.kind is :invalid
  for name in ["Lot B", "LotA"] {
    _ = distinct(Label { name: disguised(name, second) }, others)
  }
}

test "a name that can't be seen is refused" {
  expect distinct(Label { name: each("\u{ad}", "\u{200e} \u{200e}") }, []) fails e
    and e.message == "Enter a name."
}

test "a name that can be seen is trimmed, and otherwise kept as it was typed" (label: Label) {
  if as_read(label.name).is_empty() { return }
  expect distinct(label, []).name == unicode.trim(label.name)
}

test "a list holds 20 passes, vehicles or events, or 40 lots" {
  (kind, limit) = each((Kind.pass, 20), (Kind.vehicle, 20), (Kind.event, 20), (Kind.lot, 40))
  play(() => {
    sam = signed_in("admin")
    for number in 1..=limit { add_choices(sam, kind, ["Choice {number}"]) }
    expect add_choices(sam, kind, ["More"]) fails e
      and e.message == "This list is full at {limit}. Remove one to make room."
    full = sam.send(Server.lists.all())
    expect full.size == limit

    // The other lists still have room, and so has this one once a choice is removed.
    for other in Kind.all {
      if other != kind { add_choices(sam, other, ["More"]) }
    }

    sam.send(Server.lists.remove(Seen.of(full[0])))
    add_choices(sam, kind, ["More"])
  })
}

test "a list keeps the order that it's put in, with new choices last" {
  play(() => {
    sam = set_up_lists()
    sam.send(Server.lists.move(media, general))
    expect passes(sam) == ["Gold", "Media", "General"]
    sam.send(Server.lists.move(gold, none))
    add_choices(sam, :pass, ["Staff"])
    expect passes(sam) == ["Media", "General", "Gold", "Staff"]
  })
}

test "a choice that has been renamed isn't removed or renamed from a page that's behind" {
  play(() => {
    sam = set_up_lists()
    rename_gold(sam, "Suite")
    expect sam.send(Server.lists.remove(Seen.of(gold_pass))) fails e
      and e.code == "changed_elsewhere"
    expect rename_gold(sam, "Club") fails e and e.code == "changed_elsewhere"
    expect passes(sam) == ["Suite", "General", "Media"]
  })
}

test "only a supervisor keeps the lists" {
  play(() => {
    (_, (other, _)) = (set_up_lists(), invited("ann", each(:attendant, :leader)))
    expect add_choices(other, :pass, ["Mine"]) fails e and e.kind is :forbidden
    expect rename_gold(other, "Mine") fails e and e.kind is :forbidden
    expect other.send(Server.lists.move(gold, none)) fails e and e.kind is :forbidden
    expect other.send(Server.lists.remove(Seen.of(gold_pass))) fails e and e.kind is :forbidden
  })
}

// ## Through the page

test "a supervisor adds a lot, colors it and removes it" with test_tabs {
  play(() => {
    tab = set_up_lists().open_tab("/")
    tab.click("Lists")
    tab.type("New lot", "north")
    tab.click("Add lot")
    expect tab.is_visible("“North” is already on this list.")
    tab.type("New lot", "East")
    tab.click("Add lot")

    tab.click("Edit East")
    tab.type("Name", "East Deck")
    tab.click("teal")
    tab.click("Save")
    expect tab.texts(css("#list-lot .label-text")) == ["North", "South", "Depot", "East Deck"]
    expect tab.count(css("#list-lot .label-text:has(.paint-teal)")) == 1

    tab.click("Edit East Deck")
    tab.click("none")
    tab.click("Save")
    expect tab.count(css("#list-lot .label-text:has(.paint-teal)")) == 0

    tab.click("Edit East Deck")
    tab.click("Remove")
    expect tab.texts(css("#list-lot .label-text")) == ["North", "South", "Depot"]
  })
}

test "a pass is moved with the keys" with test_tabs {
  play(() => {
    sam = set_up_lists()
    tab = sam.open_tab("/lists")
    tab.press_in("Move Gold", "space")
    tab.press("down")
    tab.press("space")
    expect tab.texts(css("#list-pass .label-text")) == ["General", "Gold", "Media"]
    expect passes(sam) == ["General", "Gold", "Media"]
  })
}
