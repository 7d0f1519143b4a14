// What a page does and says when it has lost the server. Times are by Ada's clock.
import calls { Edit }
import test_server
import test_tabs { BrowserTab, css }
import tzdata
import server/scenarios { becomes_true, consistently, kill, start, wait }
import ../share/rule { Wording }
import ./drafts { Writing }
import ./main { play }
import ./scenes/arena {
  Crew, fill_lot_a, lot_c, overflow, season, set_up_arena, set_up_night, to_garage,
}
import ./scenes/phones { adas_phone, wait_until }
import ./scenes/requests { add_choices, approve_newest, make_today }
import ./scenes/screens { sign, sign_for, signal_line }
import ./scenes/stadium { set_up_book }
import ./scenes/users { attendant }

with scenarios, test_tabs

fn move_rule_2(crew: Crew, from: Int, to: Int) {
  (was, now) = (Wording { pass: season, lot: from }, Wording { pass: season, lot: to })
  moving = Edit.of(Writing { wording: was }, Writing { wording: now })
  _ = crew.lee.send(Server.drafts.reword(2, moving))
  approve_newest(crew.sam)
}

test "with no signal both screens say how old the rules are, until the page has caught up" {
  set_time_limit(3m)
  play(() => {
    crew = set_up_arena()
    wait_until(13, 0)
    phone = adas_phone()
    expect sign_for(phone, ["Football", "Season", "Car"]) == "Send them to Lot C"
    wait_until(14, 5)
    wait_until(14, 10)
    expect signal_line(phone) == ""
    phone.set_network(:offline)
    wait_until(14, 11)
    said = signal_line(phone)
    expect said is "No signal. Rules as of 2:09 PM" | "No signal. Rules as of 2:10 PM"

    wait_until(14, 20)
    move_rule_2(crew, lot_c, overflow)
    wait_until(14, 30)
    phone.click("Rules")
    expect becomes_true(10s, () => phone.address() == "/rules") and signal_line(phone) == said
    phone.click("Look up")
    expect becomes_true(10s, () => phone.address() == "/")
    expect sign_for(phone, ["Football", "Season", "Car"]) == "Send them to Lot C"
    expect signal_line(phone) == said and not phone.is_visible("Dismiss")

    phone.set_network(:ok)
    expect becomes_true(10s, () => signal_line(phone) == "")
    expect sign(phone) == "Send them to Overflow"
  })
}

test "on a phone the line is in view with the lot, and no notice covers a tab or a button" {
  set_time_limit(3m)
  play(() => {
    _ = set_up_arena()
    phone = adas_phone()
    _ = sign_for(phone, ["Football", "Season", "Car"])
    phone.set_network(:offline)
    wait(1m)
    expect covered_controls(phone) == 0
    for box in phone.bounding_boxes(css(".no-signal, .sign h2")) {
      expect 0.0 <= box.y and box.y + box.height <= phone.bounding_box(css("header nav")).y
    }

    expect (signal_line(phone).is_empty(), sign(phone)) == (false, "Send them to Lot C")
  })
}

test "the line stays in view down a long screen, and moves no button when it comes" {
  set_time_limit(3m)
  play(() => {
    crew = set_up_arena()
    for number in 4..=20 { add_choices(crew.sam, :pass, ["Pass {number}"]) }
    phone = adas_phone()
    before = phone.bounding_boxes(css("main button"))
    phone.hide()
    phone.set_network(:offline)
    wait(24h, jumps: 1)
    phone.show()
    expect becomes_true(
      5s,
      () => signal_line(phone) == "No signal. Rules as of Mar 1, 2027, 4:00 AM",
    )
    expect phone.bounding_boxes(css("main button")) == before
    phone.scroll_by(css("main"), 0.0, 2000.0)
    expect phone.bounding_boxes(css("main button")) != before
    expect phone.bounding_box(css(".no-signal")).y >= 0.0
  })
}

test "what a supervisor is told of a press with no signal covers nothing either" {
  set_time_limit(3m)
  play(() => {
    phone = set_up_arena().sam.open_tab("/")
    phone.resize(390, 760)
    _ = sign_for(phone, ["Football", "Season", "Car"])
    phone.set_network(:offline)
    phone.click("Make this today's event")
    for told in ["Waiting for the server.", "The server can't be reached."] {
      expect becomes_true(40s, () => phone.has_text(css("body"), told))
      expect covered_controls(phone) == 0
    }
  })
}

test "a phone that wakes with a signal never says that it has none" {
  is_changed = each(false, true)
  play(() => {
    crew = set_up_arena()
    phone = adas_phone()
    _ = sign_for(phone, ["Football", "Season", "Car"])
    phone.hide()
    wait(1h, jumps: 1)
    if is_changed { move_rule_2(crew, lot_c, overflow) }
    phone.show()
    expect consistently(1m, () => signal_line(phone) == "")
    expect sign(phone) == (if is_changed { "Send them to Overflow" } else { "Send them to Lot C" })
  })
}

test "a phone that wakes with a signal too weak for any reply soon says how old its rules are" {
  play(() => {
    crew = set_up_arena()
    phone = adas_phone()
    _ = sign_for(phone, ["Football", "Season", "Car"])
    phone.hide()
    wait(1h, jumps: 1)
    move_rule_2(crew, lot_c, overflow)
    phone.set_network(:lost_reply(test_server.every_time), only: "/_calls/")
    phone.show()
    wait(3s)
    expect consistently(1m, () => signal_line(phone) == "No signal. Rules as of 4:00 AM")
    expect sign(phone) == "Send them to Lot C"
  })
}

test "a page that can't hear of marks says how old its rules are" {
  play(() => {
    sam = set_up_night().sam
    phone = adas_phone()
    _ = sign_for(phone, ["Suite", "Car"])
    phone.hide()
    wait(1h, jumps: 1)
    fill_lot_a(sam)
    phone.set_network(:lost_reply(test_server.every_time), only: "/_calls/")
    phone.show()
    wait(3s)
    expect signal_line(phone) == "No signal. Rules as of 6:00 PM"
    phone.set_network(:ok)
    expect becomes_true(1m, () => phone.count(css(".no-signal")) == 0)
    expect sign(phone) == to_garage
  })
}

// Counts the links and buttons that lie under a notice, apart from a notice's own.
fn covered_controls(tab: BrowserTab) -> Int {
  notice = ".no-signal, #notices, [role=alert], [role=status]"
  covers = if tab.count(css(notice)) == 0 { [] } else { tab.bounding_boxes(css(notice)) }
  controls = tab.bounding_boxes(css(":is(a, button):not(:is({notice}) *)"))
  controls.count(control => covers.any(cover => cover.overlaps(control)))
}

type Step = toggle_signal | toggle_server | toggle_pocket | switch_screen | move_rule | pause
type Steps = List<Step> where it.size <= 8

test "the line shows just while the page is out of touch, and says when it was last in touch" (
  steps: Steps,
) {
  set_time_limit(3m)
  play(() => {
    crew = set_up_arena()
    wait_until(23, 57)
    phone = adas_phone()
    var has_signal = true, is_up = true, is_showing = true, is_on_rules = false
    var lot = lot_c, known_lot = lot_c, in_touch_at = Clock.now()
    for step in steps {
      match step {
        :toggle_signal => {
          has_signal = not has_signal
          phone.set_network(if has_signal { :ok } else { :offline })
        }
        :toggle_server => {
          is_up = not is_up
          if is_up { start([]) } else { kill() }
        }
        :toggle_pocket => {
          is_showing = not is_showing
          if is_showing { phone.show() } else { phone.hide() }
        }
        :switch_screen if is_showing => {
          is_on_rules = not is_on_rules
          phone.click(if is_on_rules { "Rules" } else { "Look up" })
        }
        :move_rule if is_up => {
          moved_to = if lot == lot_c { overflow } else { lot_c }
          move_rule_2(crew, lot, moved_to)
          lot = moved_to
        }
        else => {}
      }

      wait(1m)
      if not is_showing { continue }
      if has_signal and is_up {
        (known_lot, in_touch_at) = (lot, Clock.now())
        expect signal_line(phone) == ""
      } else {
        expect [line_for(in_touch_at - 1m), line_for(in_touch_at)].has(signal_line(phone))
      }

      expect not phone.is_visible("Dismiss")
      if is_on_rules {
        expect phone.texts(css("tbody tr"))[1]
          .contains(if known_lot == lot_c { "Lot C" } else { "Overflow" })
      }
    }
  })
}

// What the line should say of rules that were current at this time.
fn line_for(at: Moment) -> Text {
  clock = tzdata.load("America/New_York") else never
  is_today = clock.format("%F", at) == clock.format("%F", Clock.now())
  pattern = if is_today { "%-I:%M %p" } else { "%b %-d, %Y, %-I:%M %p" }
  "No signal. Rules as of {clock.format(pattern, at)}"
}

// ## Look up goes on answering

test "with no signal the screen still answers, and says that it's behind" {
  play(() => {
    _ = set_up_book()
    tab = attendant("ada").open_tab("/")
    tab.set_network(:offline)
    wait(1m)
    expect sign_for(tab, ["Game", "Gold", "Car"]) == "Send them to North"
    expect tab.is_visible("No signal. Rules as of 9:00 AM")
  })
}

test "with no signal an attendant gets back from the rules, and still gets an answer" {
  play(() => {
    _ = set_up_book()
    tab = attendant("ada").open_tab("/")
    tab.set_network(:offline)
    tab.click("Rules")
    wait(1m)
    tab.click("Look up")
    wait(1m)
    expect sign_for(tab, ["Game", "Gold", "Car"]) == "Send them to North"
  })
}

test "wherever the signal goes, and wherever an attendant goes next, Look up still answers" {
  (first, next) = (each("/", "/rules", "/account"), each("Look up", "Rules", "Your account"))
  play(() => {
    make_today(set_up_book(), stadium.game)
    tab = attendant("ada").open_tab(first)
    tab.set_network(:offline)
    if next == "Your account" { tab.click("Account") }
    tab.click(next)
    wait(1m)
    tab.click("Look up")
    wait(1s)
    expect sign_for(tab, ["Gold", "Car"]) == "Send them to North"
  })
}

test "with no signal Look up opens from another screen with its marks, whatever today's event is" {
  play(() => {
    sam = set_up_night().sam
    phone = adas_phone()
    phone.visit("/account")
    fill_lot_a(sam)
    make_today(sam, none)
    wait(5s)
    phone.set_network(:offline)
    phone.click("Look up")
    wait(1m)
    expect sign_for(phone, ["Football", "Suite", "Car"]) == to_garage
  })
}
