// The grid. Its answers are read back and compared with those in `set_up_book`'s comment.
import calls { Edit, Seen }
import test_tabs { BrowserTab, css }
import server/scenarios { TestClient, becomes_true }
import ../share/choice { Label }
import ../share/rule { Wording }
import ./drafts { Writing }
import ./lists
import ./main { play }
import ./review
import ./scenes/arena { garage, lot_c, oversize, season, set_up_arena, suite }
import ./scenes/requests { add_choices, approve_newest, propose, publish, seen_by }
import ./scenes/stadium { bus, car, depot, game, general, gold, media, north, set_up_book, south }
import ./scenes/users { attendant, leader }

with scenarios, test_tabs

fn totals(tab: BrowserTab) -> List<Text> { tab.texts(css(".stats dd")) }
fn grid(tab: BrowserTab) -> List<Text> { tab.texts(css(".matrix tr")) }

test "the grid shows every answer, and lists every gap and conflict" {
  play(() => {
    tab = set_up_book().open_tab("/grid")
    expect totals(tab) == ["8 of 12", "1", "3"]
    expect tab.texts(css("[role=tab]")) == ["Game 2 to fix", "Concert 2 to fix"]
    expect grid(tab) == [
      "Pass Car Bus",
      "Gold North Rule 1 Conflict Rule 1, Rule 2",
      "General South Rule 4 Depot Rule 2",
      "Media No answer Depot Rule 2",
    ]

    tab.click("Concert 2 to fix")
    expect grid(tab) == [
      "Pass Car Bus",
      "Gold South Rule 3 South Rule 3",
      "General No answer Depot Rule 2",
      "Media No answer Depot Rule 2",
    ]

    expect tab.texts(css(".problems tbody tr")) == [
      "Conflict Gold Bus Game Rule 1 says North, Rule 2 says Depot Fix",
      "No answer Media Car Game None matches Fix",
      "No answer General Car Concert None matches Fix",
      "No answer Media Car Concert None matches Fix",
    ]
  })
}

test "a conflict is settled from its cell" {
  play(() => {
    sam = set_up_book()
    publish(sam, Wording { lot: south })
    tab = sam.open_tab("/grid")
    tab.click(each("Gold · Bus · Game: Conflict", "Fix Gold · Bus · Game"))
    expect tab.texts(css("#deciding .rule-number")) == ["Rule 1", "Rule 2"]
    tab.click("Write a rule for this")
    tab.type("Send them to", "Depot")
    tab.click("Send for approval")
    expect tab.texts(css(".phrase")) == ["Gold Bus Game → Depot"]
    tab.click("Approve")
    tab.click("Grid")
    expect totals(tab) == ["12 of 12", "0", "0"]
    expect tab.is_visible("Every combination has one answer.")
  })
}

test "a tie between rules that name everything isn't offered a new rule" {
  play(() => {
    sam = set_up_book()
    publish(sam, Wording { pass: general, vehicle: car, event: game, lot: north })
    tab = sam.open_tab("/grid")
    tab.click("General · Car · Game: Conflict")
    expect not tab.is_visible("Write a rule for this")
    tab.click("Change rule 5")
    expect tab.address() == "/rules/5/change"
  })
}

test "drafts count only in a preview, and not if they've been sent back" {
  play(() => {
    (sam, lee) = (set_up_book(), leader("lee"))
    _ = propose(lee, Wording { pass: gold, vehicle: bus, lot: north })
    sam.send(Server.review.send_back(seen_by(sam), "Too tall"))
    _ = propose(lee, Wording { lot: south })

    tab = lee.open_tab("/grid")
    expect totals(tab) == ["8 of 12", "1", "3"]
    tab.click("Preview 1 waiting draft")
    expect totals(tab) == ["11 of 12", "1", "0"]
    expect tab.texts(css("[role=tab]")) == ["Game 1 to fix", "Concert"]
    expect grid(tab)[3] == "Media South Draft Depot Rule 2"
  })
}

test "a preview of several drafts has the answers that approving them all gives" {
  play(() => {
    (sam, lee) = (set_up_book(), leader("lee"))
    rules = sam.send(Server.drafts.workbook()).rules
    moved = Writing { wording: Wording { pass: gold, lot: depot } }
    _ = lee.send(Server.drafts.reword(1, Edit.of(Writing { wording: rules[0].wording }, moved)))
    lee.send(Server.drafts.retire(Seen.of(rules[3]), ""))

    // Neither of these causes a conflict without the other.
    _ = propose(lee, Wording { pass: media, vehicle: car, lot: north })
    _ = propose(lee, Wording { pass: media, event: game, lot: south })

    tab = sam.open_tab("/grid")
    tab.click("Preview 4 waiting drafts")
    expect totals(tab) == ["9 of 12", "1", "2"]
    expect grid(tab) == [
      "Pass Car Bus",
      "Gold Depot Rule 1 Depot Rule 1, Rule 2",
      "General No answer Depot Rule 2",
      "Media Conflict Draft, Draft South Draft",
    ]

    for _ in 0..4 { approve_newest(sam) }
    tab.reload()
    expect totals(tab) == ["9 of 12", "1", "2"]
    expect grid(tab) == [
      "Pass Car Bus",
      "Gold Depot Rule 1 Depot Rule 1, Rule 2",
      "General No answer Depot Rule 2",
      "Media Conflict Rule 5, Rule 6 South Rule 5",
    ]
  })
}

test "a preview lists a changed rule in its place" {
  play(() => {
    crew = set_up_arena()
    publish(crew.sam, Wording { vehicle: arena.bus, lot: oversize })
    was = Wording { pass: season, lot: lot_c }
    noted = Writing { wording: Wording { ..was, note: "Gate 2" } }
    _ = crew.lee.send(Server.drafts.reword(2, Edit.of(Writing { wording: was }, noted)))

    tab = crew.lee.open_tab("/grid")
    tab.click("Preview 1 waiting draft")
    expect grid(tab)[2] == "Season Lot C Rule 2 Conflict Rule 2, Rule 4"
    expect tab.texts(css(".problems tbody tr"))[1]
      == "Conflict Season Bus Football Rule 2 says Lot C, Rule 4 says Oversize Fix"
    tab.click("Season · Bus · Football: Conflict")
    expect tab.texts(css("#deciding .rule-number")) == ["Rule 2", "Rule 4"]
  })
}

test "a new vehicle brings its gaps to a grid that's open" {
  play(() => {
    sam = set_up_book()
    tab = sam.open_tab("/grid")
    add_choices(sam, :vehicle, ["Van"])
    expect becomes_true(2s, () => totals(tab) == ["10 of 18", "1", "7"])
    expect grid(tab)[0] == "Pass Car Bus Van"
  })
}

test "the grid isn't for attendants, and waits for the lists" {
  play(() => {
    expect attendant("ada")
      .open_tab("/grid")
      .is_visible("That's only for lot leaders and supervisors.")
    expect leader("lee").open_tab("/grid").is_visible("The lists aren't ready yet")
  })
}

// ## Printing

test "a printed grid doesn't cut off the last of ten vehicles" {
  play(() => {
    sam = set_up_book()
    for number in 1..=8 { add_choices(sam, :vehicle, ["Van {number}"]) }
    tab = printed_grid(sam)
    last = tab.bounding_box("Gold · Van 8 · Game: North")
    expect last.x + last.width <= F64(paper_width)
    expect tab.texts("Gold · Van 8 · Game: North") == ["Van 8 North Rule 1"]
  })
}

test "every answer is on the paper, however many vehicles there are and however long the names" {
  set_time_limit(2m)
  (added, name_size) = (each(1, 4, 18), each(3, 30))
  play(() => {
    sam = set_up_book()
    names = List.filled_by(added, at => "{at}".pad_start(name_size, fill: 'W'))
    for name in names { add_choices(sam, :vehicle, [name]) }
    add_choices(sam, :pass, [names[0]])
    publish(sam, Wording { lot: sam.send(Server.lists.add(:lot, Label { name: names[0] })) })

    tab = printed_grid(sam)
    cells = tab.bounding_boxes(css(".bay"))
    expect cells.size == 4 * (2 + added)
    expect cells.all(cell => cell.x >= 0.0 and cell.x + cell.width <= F64(paper_width))
    expect not tab.overflows_horizontally(css("html, .matrix td, .bay"))
  })
}

const paper_width = 700  // pixels, between the margins of an A4 sheet

fn printed_grid(member: TestClient) -> BrowserTab {
  tab = member.open_tab("/grid")
  tab.resize(paper_width, 1000)
  tab.set_printing(true)
  tab
}

// ## Which event the answers are for

// Whether all of the name is on the screen, clear of the header, with answers below it.
fn is_named(tab: BrowserTab, event: Str) -> Bool {
  (header, answers) = (tab.bounding_box(css(".shell > header")), tab.bounding_box(css(".matrix")))
  tab.bounding_boxes(css("main :is([aria-selected=true], h2)", showing: event)).any(name => {
    0.0 <= name.x
      and name.x + name.width <= header.width
      and header.y + header.height <= name.y
      and name.y + name.height <= min(answers.y + answers.height, 600.0)
  })
}

test "the last of five events is named above its answers after a reload, and after Back" {
  set_time_limit(2m)
  play(() => {
    sam = set_up_arena().sam
    add_choices(sam, :event, ["Soccer", "Baseball"])
    trucks = sam.send(Server.lists.add(:event, Label { name: "Monster trucks" }))
    publish(sam, Wording { vehicle: arena.bus, lot: oversize })
    publish(sam, Wording { pass: suite, vehicle: arena.car, event: trucks, lot: garage })
    phone = sam.open_tab("/grid")
    phone.resize(390, 760)
    phone.click(css("[role=tab]", showing: "Monster trucks"))
    phone.reload()
    expect is_named(phone, "Monster trucks")
    expect phone.is_visible("Suite · Car · Monster trucks: Garage")

    phone.click("Day · Car · Monster trucks: No answer")
    phone.click("Write a rule for this")
    phone.back()
    expect is_named(phone, "Monster trucks")
    expect phone.is_visible("Suite · Car · Monster trucks: Garage")
  })
}

test "the last of 20 events is named after a reload on a wide screen" {
  set_time_limit(2m)
  play(() => {
    sam = set_up_arena().sam
    for number in 3..=20 { add_choices(sam, :event, ["Event {number}"]) }
    tab = sam.open_tab("/grid")
    tab.resize(1200, 760)
    tab.click(css("[role=tab]", showing: "Event 20"))
    tab.reload()
    expect is_named(tab, "Event 20")
  })
}

test "the picked event is named in view, at any width and however the grid was reached" {
  set_time_limit(5m)
  width = each(320, 780, 1200)
  play(() => {
    sam = set_up_arena().sam
    for number in 4..=20 { add_choices(sam, :pass, ["Pass {number}"]) }
    events = List.filled_by(18, at => {
      name = "Event {at.zero_pad(2)}".pad_end(if at % 2 == 0 { 0 } else { 30 }, fill: 'W')
      (sam.send(Server.lists.add(:event, Label { name })), name)
    })

    tab = sam.open_tab("/")
    tab.resize(width, 760)
    for (id, name) in [events[0], events[9], events[17]] {
      tab.visit("/grid?occasion={id}")
      expect is_named(tab, name)

      // A reload and Back both return to where the screen was scrolled to.
      tab.scroll_by(css(".stats"), 0.0, 700.0)
      tab.reload()
      expect is_named(tab, name)
      tab.click("Rules")
      tab.back()
      expect is_named(tab, name) and not tab.overflows_horizontally(css("html"))
    }

    tab.set_network(:offline)
    expect becomes_true(1m, () => tab.is_visible(css(".no-signal")))
    expect is_named(tab, events[17].1)
  })
}
