// What attendants are told when a lot is full. Times are by Sam's clock.
import calls { Edit }
import test_tabs { css }
import server/scenarios { kill, start, wait }
import ../share/choice { Color, Label }
import ./lists
import ./main { play }
import ./marks
import ./scenes/arena {
  entry_count, fill_lot_a, football, garage, lot_a, overflow, oversize, set_up_arena, set_up_night,
  to_garage, to_lot_a, with_buses_to,
}
import ./scenes/phones { adas_phone, wait_until }
import ./scenes/requests { closing_time, make_today, mark_full, remove_choice, reopen_lot, to }
import ./scenes/screens { comes_to_say, sign, sign_for }

with scenarios, test_tabs

test "a mark changes the sign with no touch, and the rule below it stays as it is" {
  play(() => {
    crew = set_up_night()
    phone = adas_phone()
    expect sign_for(phone, ["Suite", "Car"]) == to_lot_a
    fill_lot_a(crew.sam)
    expect comes_to_say(phone, to_garage)
    expect phone.texts(css("#deciding li"))
      == ["Rule 1 Suite Any vehicle Any event → Lot A “Gate 1”"]
    wait(1s)
    expect sign_for(phone, ["Suite", "Bus"]) == "Lot A is full. Send them to Oversize"
    expect sign_for(phone, ["Season", "Car"]) == "Send them to Lot C"
  })
}

test "each full lot passes a driver on, until one has no replacement" {
  play(() => {
    sam = set_up_night().sam
    fill_lot_a(sam)
    phone = adas_phone()
    _ = sign_for(phone, ["Suite", "Car"])
    mark_full(sam, garage, to(overflow, note: "Follow the cones"))
    expect comes_to_say(phone, "Lot A and Garage are full. Send them to Overflow Follow the cones")
    mark_full(sam, overflow, to(none, note: "Try Main Street"))
    expect comes_to_say(
      phone,
      "No lot Lot A, Garage, and Overflow are full. Try Main Street Ask your supervisor.",
    )

    wait(1s)
    expect sign_for(phone, ["Bus"]) == "Lot A is full. Send them to Oversize"
    _ = sign_for(phone, ["Car"])
    reopen_lot(sam, garage)
    expect comes_to_say(phone, to_garage)
  })
}

test "the sign has the color of the lot that a driver ends up in, or else black" {
  play(() => {
    crew = set_up_arena()
    for (lot, name, color) in [(lot_a, "Lot A", Color.red), (garage, "Garage", Color.blue)] {
      _ = crew.sam.send(Server.lists.relabel(lot, Edit.of(Label { name }, Label { name, color })))
    }

    phone = adas_phone()
    expect sign_for(phone, ["Football", "Suite", "Car"]) == to_lot_a
    expect phone.is_visible(css(".sign.paint-red"))
    mark_full(crew.sam, lot_a, to(garage, note: "Level 2"))
    expect comes_to_say(phone, to_garage) and phone.is_visible(css(".sign.paint-blue"))
    mark_full(crew.sam, garage, to(overflow))
    expect comes_to_say(phone, "Lot A and Garage are full. Send them to Overflow")
    expect phone.is_visible(css(".sign.paint-black")) and entry_count(crew) == 5
  })
}

test "no less specific rule takes over, and a conflict and a gap stay as they are" {
  play(() => {
    sam = set_up_night().sam
    mark_full(sam, overflow, to(oversize))
    phone = adas_phone()
    expect sign_for(phone, ["Concert", "Season", "Car"])
      == "Overflow is full. Send them to Oversize"
    expect sign_for(phone, ["Day"]) == "No answer No rule covers this. Ask your supervisor."
    expect sign_for(phone, ["Season", "Bus"])
      == "Conflict These rules are equally specific, and disagree. Ask your supervisor."
    expect phone.texts(css("#deciding .rule-number")) == ["Rule 3", "Rule 4"]

    _ = sign_for(phone, ["Car"])
    mark_full(sam, overflow, to(none))
    expect comes_to_say(phone, "No lot Overflow is full. Ask your supervisor.")
  })
}

test "a mark lasts through a restart and with no signal, and ends at Sam's 4 a.m. in any zone" {
  set_time_limit(3m)
  zone = each("America/New_York", "America/Chicago", "America/Halifax")
  play(() => {
    crew = set_up_night()
    make_today(crew.sam, football, until: closing_time + 3h)  // so that it outlasts the mark
    fill_lot_a(crew.sam)
    wait_until(20, 0)
    kill()
    start([])
    wait_until(21, 0)
    phone = adas_phone(zone)
    expect sign_for(phone, ["Suite", "Car"]) == to_garage
    phone.set_network(:offline)
    phone.hide()  // A page that shows is slow to simulate for hours.
    wait_until(3, 55)
    phone.show()
    wait(4m + 58s)
    expect sign(phone) == to_garage
    wait(3s)
    expect sign(phone) == to_lot_a

    wait_until(4, 1)
    expect crew.sam.send(Server.marks.standings()).all(it => it.mark is none)
    expect entry_count(crew) == 5
    remove_choice(crew.sam, garage)
  })
}

test "a replacement's new name is on the sign, but not in the mark's entry" {
  play(() => {
    crew = set_up_night()
    fill_lot_a(crew.sam)
    expect remove_choice(crew.sam, garage) fails e and e.kind is :invalid
    renaming = Edit.of(Label { name: "Garage" }, Label { name: "Deck" })
    _ = crew.sam.send(Server.lists.relabel(garage, renaming))
    expect sign_for(adas_phone(), ["Suite", "Car"]) == "Lot A is full. Send them to Deck Level 2"
    expect crew.lee.open_tab("/history").texts(css(".what"))[1]
      == "Sam marked Lot A full. Bus → Oversize Any other vehicle → Garage “Level 2”"

    for _ in 0..2 {
      mark_full(crew.sam, lot_a, with_buses_to(oversize, to(garage, note: "Level 3")))
    }

    reopen_lot(crew.sam, lot_a)
    expect entry_count(crew) == 8
    remove_choice(crew.sam, garage)
  })
}
