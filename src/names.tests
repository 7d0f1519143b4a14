// Who renames people and choices, and what that does to the history.
import calls { Edit }
import test_tabs { BrowserTab, css }
import server/scenarios { wait }
import ../share/choice { Label }
import ../share/rule { Wording }
import ./account
import ./history
import ./lists
import ./main { play }
import ./people
import ./scenes/arena { football, lot_c, set_up_arena }
import ./scenes/requests { approve_newest, propose }
import ./scenes/screens { bylines, rename_from_crew, sign_for, texts_with_times }

with scenarios, test_tabs

fn entries(tab: BrowserTab) -> List<Text> {
  tab.visit("/history")
  tab.texts(css(".what"))
}

const by_lee_and_sam: List<Text> = List.filled(3, "Written by Lee, approved by Sam.")

test "a leader or an attendant can change their password, but not their name" {
  name = each("Lee", "Ada")
  play(() => {
    crew = set_up_arena()
    member = if name == "Lee" { crew.lee } else { crew.ada }
    expect member.send(Server.account.rename(Edit.of(name, "Supervisor"))) fails e
      and e.kind is :forbidden
    for person in crew.sam.send(Server.people.list()) {
      expect member.send(Server.people.rename(person.id, Edit.of(person.name, "Boss"))) fails e
        and e.kind is :forbidden
    }

    tab = member.open_tab("/account")
    expect tab.texts(css("hgroup p"))[0].starts_with("{name} · ")
    expect tab.texts(css("main label")) == ["Current password", "New password"]
    tab.type("Current password", "a-password")
    tab.type("New password", "another-password")
    tab.click("Change password")
    expect tab.is_visible("Your password has been changed.")
    expect crew.sam.send(Server.history.list(none)).entries.size == 3
  })
}

test "a supervisor who renames themselves doesn't change who approved a rule" {
  play(() => {
    sam = set_up_arena().sam
    _ = sam.send(Server.account.rename(Edit.of("Sam", "Lee")))
    expect bylines(sam.open_tab("/")) == by_lee_and_sam
  })
}

test "a new name shows on a waiting draft and in later entries, but not in earlier ones" {
  play(() => {
    crew = set_up_arena()
    _ = propose(crew.lee, Wording { event: football, lot: lot_c })
    office = crew.sam.open_tab("/")
    rename_from_crew(office, "lee", "Lee Park")
    rename_from_crew(office, "sam", "Sam Ortiz")
    expect bylines(office) == by_lee_and_sam
    expect entries(office).size == 5
    expect entries(office)[..2] == ["Sam renamed Sam to Sam Ortiz.", "Sam renamed Lee to Lee Park."]

    office.visit("/drafts")
    expect office.has_text(css("main"), "Lee Park")
    approve_newest(crew.sam)
    expect bylines(office) == ["Written by Lee Park, approved by Sam Ortiz."] + by_lee_and_sam
  })
}

test "renaming a lot adds an entry, and a color, a move or a refusal adds none" {
  play(() => {
    crew = set_up_arena()
    wait(1h)
    (plain, red) = (Label { name: "Lot Z" }, Label { name: "Lot Z", color: :red })
    _ = crew.sam.send(Server.lists.relabel(lot_c, Edit.of(Label { name: "Lot C" }, plain)))
    expect sign_for(crew.ada.open_tab("/"), ["Season", "Car", "Football"]) == "Send them to Lot Z"

    office = crew.sam.open_tab("/")
    said = entries(office)
    expect said.size == 4 and said[0] == "Sam renamed the lot Lot C to Lot Z."
    expect said[2] == "Season Any vehicle Any event → Lot C Written by Lee, approved by Sam."
    expect texts_with_times(office, ".history li > div:first-child")[0]
      == "Lot renamed Mar 1, 2027, 10:00 AM"

    _ = crew.sam.send(Server.lists.relabel(lot_c, Edit.of(plain, red)))
    crew.sam.send(Server.lists.move(lot_c, none))
    expect crew.sam.send(Server.lists.relabel(lot_c, Edit.of(red, Label {
      name: "overflow",
    }))) fails e and e.kind is :invalid

    scenarios.kill()
    scenarios.start([])
    expect entries(office) == said
    expect crew.ada.send(Server.history.list(none)) fails e and e.kind is :forbidden
  })
}

test "inviting someone again under another name is a rename" {
  play(() => {
    sam = set_up_arena().sam
    for name in ["Kim", "Kim", "Kim ", "Kim Novak"] {
      sam.send(Server.people.invite(name, "kim@example.com", :attendant))
    }

    said = entries(sam.open_tab("/"))
    expect said.size == 4 and said[0] == "Sam renamed Kim to Kim Novak."
  })
}
