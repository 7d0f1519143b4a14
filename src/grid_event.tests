// The grid says which event its answers are for.
import test_tabs { BrowserTab, css }
import server/scenarios { becomes_true }
import ../share/choice { Label }
import ../share/rule { Wording }
import ./lists
import ./main { play }
import ./scenes/arena { bus, car, garage, oversize, set_up_arena, suite }
import ./scenes/requests { add_choices, publish }

with scenarios, test_tabs

// Whether all of the name is on the screen, clear of the header, with answers below it.
fn is_named(tab: BrowserTab, event: Str) -> Bool {
  (header, answers) = (tab.bounding_box(css(".shell > header")), tab.bounding_box(css(".matrix")))
  tab.bounding_boxes(css("main :is([aria-selected=true], h2)", showing: event)).any(name => {
    0.0 <= name.x
      and name.x + name.width <= header.width
      and header.y + header.height <= name.y
      and name.y + name.height <= min(answers.y + answers.height, 600.0)
  })
}

test "the last of five events is named above its answers after a reload, and after Back" {
  set_time_limit(2m)
  play(() => {
    sam = set_up_arena().sam
    add_choices(sam, :event, ["Soccer", "Baseball"])
    trucks = sam.send(Server.lists.add(:event, Label { name: "Monster trucks" }))
    publish(sam, Wording { vehicle: bus, lot: oversize })
    publish(sam, Wording { pass: suite, vehicle: car, event: trucks, lot: garage })
    phone = sam.open_tab("/grid")
    phone.resize(390, 760)
    phone.click(css("[role=tab]", showing: "Monster trucks"))
    phone.reload()
    expect is_named(phone, "Monster trucks")
    expect phone.is_visible("Suite · Car · Monster trucks: Garage")

    phone.click("Day · Car · Monster trucks: No answer")
    phone.click("Write a rule for this")
    phone.back()
    expect is_named(phone, "Monster trucks")
    expect phone.is_visible("Suite · Car · Monster trucks: Garage")
  })
}

test "the last of 20 events is named after a reload on a wide screen" {
  set_time_limit(2m)
  play(() => {
    sam = set_up_arena().sam
    for number in 3..=20 { add_choices(sam, :event, ["Event {number}"]) }
    tab = sam.open_tab("/grid")
    tab.resize(1200, 760)
    tab.click(css("[role=tab]", showing: "Event 20"))
    tab.reload()
    expect is_named(tab, "Event 20")
  })
}

test "the picked event is named in view, at any width and however the grid was reached" {
  set_time_limit(5m)
  width = each(320, 780, 1200)
  play(() => {
    sam = set_up_arena().sam
    for number in 4..=20 { add_choices(sam, :pass, ["Pass {number}"]) }
    events = List.filled_by(18, at => {
      name = "Event {at.zero_pad(2)}".pad_end(if at % 2 == 0 { 0 } else { 30 }, fill: 'W')
      (sam.send(Server.lists.add(:event, Label { name })), name)
    })

    tab = sam.open_tab("/")
    tab.resize(width, 760)
    for (id, name) in [events[0], events[9], events[17]] {
      tab.visit("/grid?occasion={id}")
      expect is_named(tab, name)

      // A reload and Back both return to where the screen was scrolled to.
      tab.scroll_by(css(".stats"), 0.0, 700.0)
      tab.reload()
      expect is_named(tab, name)
      tab.click("Rules")
      tab.back()
      expect is_named(tab, name) and not tab.overflows_horizontally(css("html"))
    }

    tab.set_network(:offline)
    expect becomes_true(1m, () => tab.is_visible(css(".no-signal")))
    expect is_named(tab, events[17].1)
  })
}
