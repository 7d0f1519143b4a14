// The supervisor's list of lots. Times are by Sam's clock.
import test_tabs { css }
import time
import server/scenarios { wait }
import ./main { play }
import ./marks
import ./scenes/arena {
  entry_count, fill_lot_a, garage, lot_a, lot_c, overflow, oversize, set_up_night, to_garage,
  with_buses_to,
}
import ./scenes/phones { adas_phone, lots_on, wait_until }
import ./scenes/requests { closing_time, mark_full, to }
import ./scenes/screens { comes_to_say, lot_rows, mark_by_form, sign_for }
import ./scenes/users { signed_in }

with scenarios, test_tabs

test "Sam marks a lot full on his phone, and Ada's sign follows" {
  set_time_limit(2m)
  play(() => {
    crew = set_up_night()
    (booth, phone) = (adas_phone(), lots_on("sam"))
    _ = sign_for(booth, ["Suite", "Car"])
    phone.click("Mark Lot A full")
    phone.type("Replacement", "Garage")
    phone.type("Note", "Level 2")
    phone.click("Different for Bus")
    phone.type("Replacement for Bus", "Oversize")
    phone.click(css("dialog .primary"))
    expect comes_to_say(booth, to_garage)
    expect lot_rows(phone)[..2] == [
      "Lot A Reopen Change Full until 4:00 AM Car → Garage “Level 2” Bus → Oversize",
      "Lot C Open Mark full",
    ]

    saved = crew.ada.send(Server.marks.current())[lot_a]
    expect (saved.plan, saved.until)
      == (with_buses_to(oversize, to(garage, note: "Level 2")), closing_time)
    expect entry_count(crew) == 5
  })
}

test "the list shows where each vehicle ends up, even if that's nowhere" {
  play(() => {
    fill_lot_a(set_up_night().sam)
    phone = lots_on("sam")
    mark_by_form(phone, "Garage", "Overflow", note: "Follow the cones")
    mark_by_form(phone, "Overflow", "No replacement", note: "Try Main Street")
    expect phone.texts(css(".outcomes li")) == [
      "Car → Nowhere “Try Main Street” Garage and Overflow are full.",
      "Bus → Oversize",
      "Car, Bus → Nowhere “Try Main Street” Overflow is full.",
      "Car, Bus → Nowhere “Try Main Street”",
    ]

    phone.click("Reopen Garage")
    expect phone.texts(css(".outcomes li"))[0] == "Car → Garage “Level 2”"
    expect lot_rows(phone)[2]
      == "Garage Open Mark full Last mark Any vehicle → Overflow “Follow the cones” Full again"
    expect phone.is_visible("Garage is open.")
  })
}

test "a change starts from the mark, and may keep a replacement that has filled" {
  play(() => {
    crew = set_up_night()
    fill_lot_a(crew.sam)
    for lot in [lot_c, garage] { mark_full(crew.sam, lot, to(overflow)) }
    phone = lots_on("sam")
    phone.click("Change the mark on Lot A")
    expect phone.texts(css("option:disabled")) == ["Lot C (full)", "Lot C (full)", "Garage (full)"]
    phone.type("Note", "W".repeat(201))
    phone.click("Save")
    expect phone.is_visible("Keep this to 200 characters.")
    phone.type("Note", "Level 3")
    phone.click("Save")
    expect crew.ada.send(Server.marks.current())[lot_a].plan
      == with_buses_to(oversize, to(garage, note: "Level 3"))

    phone.click("Change the mark on Lot A")
    phone.click("Save")
    expect phone.count(css("dialog")) == 0 and entry_count(crew) == 8

    phone.click("Change the mark on Lot A")
    phone.click("Different for Bus")
    phone.click("Save")
    expect crew.ada.send(Server.marks.current())[lot_a].plan == to(garage, note: "Level 3")
  })
}

test "Sue doesn't replace a mark that she hasn't seen, whether or not her page has heard of it" {
  has_heard = each(false, true)
  play(() => {
    crew = set_up_night()
    phone = lots_on("sue")
    phone.click("Mark Lot C full")
    phone.type("Replacement", "Garage")
    if not has_heard { phone.set_network(:offline) }
    mark_full(crew.sam, lot_c, to(overflow))
    wait(2s)
    phone.click(css("dialog .primary"))
    phone.set_network(:ok)
    wait(30s)
    expect phone.has_text(css("dialog"), "changed")
    expect crew.ada.send(Server.marks.current())[lot_c].plan == to(overflow)
    expect entry_count(crew) == 5

    // Now that she's been told, she can.
    wait(1s)
    phone.click("Save")
    expect crew.ada.send(Server.marks.current())[lot_c].plan == to(garage)
  })
}

test "a mark ends by the clock of the supervisor who last saved it, and the list shows that" {
  has_signal = each(false, true)
  play(() => {
    crew = set_up_night()
    fill_lot_a(crew.sam)
    phone = lots_on("sue", zone: "America/Chicago")
    phone.click("Change the mark on Lot A")
    phone.click("Save")
    phone.hide()
    wait_until(4, 59)
    phone.show()
    expect lot_rows(phone)[0].starts_with("Lot A Reopen Change Full until 4:00 AM")
    if not has_signal { phone.set_network(:offline) }
    wait_until(5, 1)
    expect lot_rows(phone)[0].starts_with("Lot A Open Mark full Last mark")
    expect lot_rows(phone)[1..].all(it => it.ends_with("Open Mark full")) and entry_count(crew) == 5
  })
}

test "a mark that's made after midnight ends that morning, and one on the longest day lasts it out" {
  // The clocks go back on November 7.
  (marked_at, ends_at) = each(
    ("2027-03-02T08:50:00Z", "2027-03-02T09:00:00Z"),
    ("2027-11-06T08:01:00Z", "2027-11-07T09:00:00Z"),
  )

  play(() => {
    _ = set_up_night()
    wait((time.parse(marked_at) else never) - Clock.now(), jumps: 1)
    mark_by_form(lots_on("sam"), "Lot A", "Garage")
    expect signed_in("ada").send(Server.marks.current())[lot_a].until == time.parse(ends_at)
  })
}

test "only a supervisor gets the list" {
  play(() => {
    tab = set_up_night().lee.open_tab("/")
    expect not tab.is_visible("Lots")
    tab.visit("/lots")
    expect tab.is_visible("Back to the answer book")
  })
}
