// Who sets people's names, and what that does to the history.
import calls { Edit }
import test_tabs { BrowserTab, css }
import server/scenarios { wait }
import ../share/rule { Wording }
import ./account { signed_in }
import ./arena { football, lot_c, set_up_arena }
import ./history
import ./main { play, play_on }
import ./people
import ./stadium { approve_newest, propose }

with scenarios, test_tabs

fn rename_from_crew(office: BrowserTab, handle: Str, name: Str) {
  office.visit("/people")
  office.click("Manage {handle}@example.com")
  office.click("Rename")
  office.type("Name", name)
  office.click("Save")
}

fn bylines(tab: BrowserTab) -> List<Text> {
  tab.visit("/history")
  tab.texts(css(".what > small"))
}

const by_lee_and_sam: List<Text> = List.filled(3, "Written by Lee, approved by Sam.")

test "a leader or an attendant can change their password, but not their name" {
  name = each("Lee", "Ada")
  play(() => {
    crew = set_up_arena()
    member = if name == "Lee" { crew.lee } else { crew.ada }
    expect member.send(Server.account.rename(Edit.of(name, "Supervisor"))) fails e
      and e.kind is :forbidden
    for person in crew.sam.send(Server.people.list()) {
      expect member.send(Server.people.rename(person.id, Edit.of(person.name, "Boss"))) fails e
        and e.kind is :forbidden
    }

    tab = member.open_tab("/account")
    expect tab.texts(css("hgroup p"))[0].starts_with("{name} · ")
    expect tab.texts(css("main label")) == ["Current password", "New password"]
    tab.type("Current password", "a-password")
    tab.type("New password", "another-password")
    tab.click("Change password")
    expect tab.is_visible("Your password has been changed.")
    expect crew.sam.send(Server.history.list(none)).entries.size == 3
  })
}

test "a supervisor who renames themselves doesn't change who approved a rule" {
  play(() => {
    sam = set_up_arena().sam
    _ = sam.send(Server.account.rename(Edit.of("Sam", "Lee")))
    expect bylines(sam.open_tab("/")) == by_lee_and_sam
  })
}

test "a new name shows on a waiting draft and in later entries, but not in earlier ones" {
  play(() => {
    crew = set_up_arena()
    _ = propose(crew.lee, Wording { event: football, lot: lot_c })
    office = crew.sam.open_tab("/")
    rename_from_crew(office, "lee", "Lee Park")
    rename_from_crew(office, "sam", "Sam Ortiz")
    expect bylines(office) == by_lee_and_sam

    office.visit("/drafts")
    expect office.has_text(css("main"), "Lee Park")
    approve_newest(crew.sam)
    expect bylines(office) == ["Written by Lee Park, approved by Sam Ortiz."] + by_lee_and_sam
  })
}

// The release before entries kept their names saved these, two days after `set_up_arena`.
const old_head: [u8] = embed "../test/old_book/state.0"
const old_rows: [u8] = embed "../test/old_book/state.1"

test "entries that an earlier release saved keep the names that they showed then" {
  play_on([("data/state.0", old_head), ("data/state.1", old_rows)], () => {
    wait(72h)
    office = signed_in("sam").open_tab("/")
    expect bylines(office) == by_lee_and_sam
    rename_from_crew(office, "lee", "Lee Park")
    rename_from_crew(office, "lee", "Lee Park-Diaz")
    rename_from_crew(office, "sam", "Sam Ortiz")
    scenarios.kill()
    scenarios.start([])
    expect bylines(office) == by_lee_and_sam
  })
}
