// A lot's last mark on Lots, and the button that puts it back. Times are by Sam's clock.
import calls { Edit }
import test_tabs { BrowserTab, css }
import server/scenarios { TestClient, becomes_true, kill, start, wait }
import ../share/choice { Label }
import ./lists
import ./main { play }
import ./marks
import ./scenes/arena {
  Crew, bus, entry_count, fill_lot_a, garage, lot_a, lot_c, overflow, oversize, set_up_arena,
  set_up_full_lot, to_garage, to_lot_a, with_buses_to,
}
import ./scenes/phones { adas_phone, lots_on, wait_until }
import ./scenes/requests {
  closing_time, last_mark_of, last_plan_of, mark_full, put_back, remove_choice, reopen_lot, to,
}
import ./scenes/screens { comes_to_say, lot_rows, sign_for }

with scenarios, test_tabs

const full_again = "Mark Lot A full again"
const both_replacements = "Bus → Oversize Any other vehicle → Garage “Level 2”"

fn open_lot_a(last_mark: Str) -> Text { "Lot A Open Mark full Last mark {last_mark} Full again" }

fn newest_entry(member: TestClient) -> Text { member.open_tab("/history").texts(css(".what"))[0] }

test "Sam reopens a lot and marks it full again in one tap, and Ada's sign follows" {
  set_time_limit(2m)
  play(() => {
    crew = set_up_full_lot()
    (booth, phone) = (adas_phone(), lots_on("sam"))
    phone.click("Reopen Lot A")
    expect lot_rows(phone)[..2] == [open_lot_a(both_replacements), "Lot C Open Mark full"]
    wait(1s)
    expect sign_for(booth, ["Football", "Suite", "Car"]) == to_lot_a

    phone.click(full_again)
    expect comes_to_say(booth, to_garage)
    expect lot_rows(phone)[0]
      == "Lot A Reopen Change Full until 4:00 AM Car → Garage “Level 2” Bus → Oversize"
    wait(1s)
    expect sign_for(booth, ["Bus"]) == "Lot A is full. Send them to Oversize"
    expect entry_count(crew) == 5
    expect newest_entry(crew.lee) == "Sam marked Lot A full. {both_replacements}"
  })
}

test "a mark that ended by itself is put back days later, until the next 4 a.m." {
  set_time_limit(2m)
  play(() => {
    crew = set_up_full_lot()
    mark_full(crew.sam, lot_a, with_buses_to(oversize, to(garage, note: "Level 3")))
    wait_until(4, 1)
    kill()
    start([])
    wait(72h + 8h, jumps: 1)
    mark_full(crew.sam, lot_c, to(overflow), until: closing_time + 96h)
    booth = adas_phone()
    expect sign_for(booth, ["Football", "Suite", "Car"]) == to_lot_a

    booth.hide()  // A page that shows is slow to simulate for hours.
    wait_until(18, 0)
    booth.show()
    phone = lots_on("sue")
    phone.click(full_again)
    phone.close()
    expect comes_to_say(booth, "Lot A is full. Send them to Garage Level 3")
    expect crew.ada.send(Server.marks.current())[lot_a].until == closing_time + 96h

    booth.hide()
    wait_until(4, 1)
    booth.show()
    wait(1s)
    expect sign_for(booth, ["Football", "Suite", "Car"]) == to_lot_a
    expect entry_count(crew) == 6
    expect newest_entry(crew.lee)
      == "Sue marked Lot A full. Bus → Oversize Any other vehicle → Garage “Level 3”"
  })
}

test "Full again keeps a replacement that has filled, which the empty form doesn't accept" {
  set_time_limit(2m)
  play(() => {
    crew = set_up_full_lot()
    mark_full(crew.sam, garage, to(overflow, note: "Follow the cones"))
    phone = lots_on("sam")
    phone.click("Reopen Lot A")
    wait(1s)
    phone.click("Mark Lot A full")
    expect (phone.value("Replacement"), phone.value("Note")) == ("", "")
    expect not phone.is_checked("Different for Bus")
    expect phone.texts(css("option:disabled")) == ["Garage (full)"]
    expect mark_full(crew.sam, lot_a, with_buses_to(oversize, to(garage, note: "Level 2"))) fails e
      and e.message == "“Garage” is full. Pick a lot that's open."
    phone.click("Cancel")

    phone.click(full_again)
    booth = adas_phone()
    expect sign_for(booth, ["Football", "Suite", "Car"])
      == "Lot A and Garage are full. Send them to Overflow Follow the cones"
    expect sign_for(booth, ["Bus"]) == "Lot A is full. Send them to Oversize"
    expect entry_count(crew) == 6
  })
}

test "a last mark is in today's names, and follows what's removed from the lists" {
  play(() => {
    sam = set_up_full_lot().sam
    reopen_lot(sam, lot_a)
    _ = sam.send(
      Server.lists.relabel(garage, Edit.of(Label { name: "Garage" }, Label { name: "Deck" }))
    )
    for id in [bus, oversize] { remove_choice(sam, id) }
    phone = lots_on("sam")
    expect lot_rows(phone)[0] == open_lot_a("Any vehicle → Deck “Level 2”")
    phone.click(full_again)
    expect sign_for(adas_phone(), ["Football", "Suite", "Car"])
      == "Lot A is full. Send them to Deck Level 2"

    phone.click("Reopen Lot A")
    remove_choice(sam, garage)
    expect becomes_true(5s, () => lot_rows(phone)[0] == "Lot A Open Mark full")
  })
}

test "only a supervisor whose page has heard of the last mark puts it back" {
  play(() => {
    crew = set_up_full_lot()
    phone = lots_on("sam")
    phone.click("Reopen Lot A")
    putting_back = Server.marks.put_back(last_mark_of(lot_a, crew.sam), closing_time)
    for other in [crew.lee, crew.ada] { expect other.post_call(putting_back).status() == 403 }

    phone.set_network(:offline)
    mark_full(crew.sue, lot_a, to(overflow))
    reopen_lot(crew.sue, lot_a)
    wait(2s)
    expect lot_rows(phone)[0] == open_lot_a(both_replacements)
    phone.click(full_again)
    phone.set_network(:ok)
    expect becomes_true(30s, () => phone.screen().contains("has changed since you saw it"))
    expect becomes_true(30s, () => lot_rows(phone)[0] == open_lot_a("Any vehicle → Overflow"))
    expect crew.ada.send(Server.marks.current()).is_empty() and entry_count(crew) == 6

    // Now that he's been shown it, he can.
    wait(1s)
    phone.click(full_again)
    expect crew.ada.send(Server.marks.current())[lot_a].plan == to(overflow)
  })
}

test "a list that's open at 4 a.m. shows the last mark, even with no signal, and one tap is enough" {
  has_signal = each(false, true)
  play(() => {
    crew = set_up_full_lot()
    wait_until(3, 59)
    phone = lots_on("sam")
    if not has_signal { phone.set_network(:offline) }
    wait_until(4, 1)
    expect lot_rows(phone)[0] == open_lot_a(both_replacements)
    phone.set_network(:ok)
    wait(1m)
    phone.click(full_again)
    expect crew.ada.send(Server.marks.current())[lot_a].until == closing_time + 24h
  })
}

test "a lost reply adds one entry, and a mark that's back can be changed" {
  play(() => {
    crew = set_up_full_lot()
    reopen_lot(crew.sam, lot_a)
    phone = lots_on("sam")
    phone.set_network(:lost_reply(1), only: "/_calls/marks/put_back")
    phone.click(full_again)
    expect becomes_true(30s, () => phone.is_visible("Lot A is full again."))
    expect entry_count(crew) == 5

    wait(1s)
    phone.click("Change the mark on Lot A")
    phone.type("Note", "Level 3")
    phone.click("Save")
    expect crew.ada.send(Server.marks.current())[lot_a].plan
      == with_buses_to(oversize, to(garage, note: "Level 3"))
  })
}

test "Sam is told which replacement would make a circle" {
  play(() => {
    crew = set_up_full_lot()
    reopen_lot(crew.sam, lot_a)
    mark_full(crew.sue, garage, to(lot_a))
    phone = lots_on("sam")
    phone.click(full_again)
    expect phone.screen().contains("“Garage” is full, and leads back to “Lot A”.")
    expect lot_rows(phone)[0] == open_lot_a(both_replacements) and entry_count(crew) == 5
  })
}

// ## A row that has just changed
// A tap works once the page has shown the lot as it now is for two seconds.

test "a tap on a last mark that has just changed on the screen is stopped once" {
  play(() => {
    crew = set_up_full_lot()
    reopen_lot(crew.sam, lot_a)
    phone = lots_on("sam")
    remove_choice(crew.sue, bus)
    expect becomes_true(
      2s,
      () => lot_rows(phone)[0] == open_lot_a("Any vehicle → Garage “Level 2”"),
    )
    wait(1s)
    phone.click(full_again)
    expect phone.screen().contains("changed") and entry_count(crew) == 4
    wait(1s)
    phone.click(full_again)
    expect crew.ada.send(Server.marks.current())[lot_a].plan == to(garage, note: "Level 2")
  })
}

fn set_up_reopened_lot() -> Crew {
  crew = set_up_arena()
  wait_until(18, 0)
  fill_lot_a(crew.sam)
  reopen_lot(crew.sam, lot_a)
  crew
}

fn comes_to_show(phone: BrowserTab, text: Str) -> Bool {
  becomes_true(5s, () => lot_rows(phone)[0].contains(text))
}

test "one tap on Full again is enough, after the same mark has come and gone while the phone slept" {
  set_time_limit(2m)
  play(() => {
    crew = set_up_reopened_lot()
    phone = lots_on("sam")
    phone.hide()
    put_back(crew.sue, lot_a)
    wait_until(9, 0)
    phone.show()
    wait(3s)
    phone.click(full_again)
    expect sign_for(adas_phone(), ["Football", "Suite", "Car"]) == to_garage
    expect entry_count(crew) == 7
  })
}

test "one tap is enough three seconds after a row is redrawn, but not from a page that's behind" {
  play(() => {
    crew = set_up_reopened_lot()
    phone = lots_on("sam")
    remove_choice(crew.sue, bus)
    expect comes_to_show(phone, "Any vehicle → Garage")
    wait(3s)
    phone.click(full_again)
    expect crew.ada.send(Server.marks.current()).get(lot_a)?.plan == to(garage, note: "Level 2")

    mark_full(crew.sue, lot_a, to(garage, note: "Level 3"))
    expect comes_to_show(phone, "Level 3")
    wait(3s)
    phone.click("Reopen Lot A")
    expect crew.ada.send(Server.marks.current()).is_empty()

    wait(3s)
    phone.set_network(:offline)
    mark_full(crew.sue, lot_a, to(overflow))
    reopen_lot(crew.sue, lot_a)
    phone.click(full_again)
    phone.set_network(:ok)
    expect becomes_true(30s, () => phone.screen().contains("has changed since you saw it"))
    expect crew.ada.send(Server.marks.current()).is_empty()
  })
}

type Deed = toggle | come_and_go | mark_with_new_note | save_unchanged | remove_bus | run_out

fn is_full(crew: Crew) -> Bool { crew.ada.send(Server.marks.current()).has(lot_a) }

fn toggle(crew: Crew) {
  if is_full(crew) { reopen_lot(crew.sue, lot_a) } else { put_back(crew.sue, lot_a) }
}

fn carry_out(deed: Deed, crew: Crew, serial: Int) {
  plan = last_plan_of(lot_a, crew.sue) else never
  match deed {
    :toggle => toggle(crew)
    :come_and_go => for _ in 0..2 { toggle(crew) }
    :mark_with_new_note => mark_full(crew.sue, lot_a, to(garage, note: "Bay {serial}"))
    :save_unchanged => mark_full(crew.sue, lot_a, plan, until: closing_time + 1h)
    :remove_bus if plan.own.has(bus) and not is_full(crew) => remove_choice(crew.sue, bus)
    :remove_bus => {}
    :run_out => {
      mark_full(crew.sue, lot_a, plan, until: Clock.now() + 3s)
      wait(6s)
    }
  }
}

// Where Sam's phone is while Sue acts.
type Whereabouts = watching | pocket | no_signal
data Step { deed: Deed, sam: Whereabouts, then_taps: Bool }
type Steps = List<Step> where it.size <= 4

fn check_first_taps(starts_full: Bool, steps: [Step]) {
  play(() => {
    crew = set_up_reopened_lot()
    if starts_full { toggle(crew) }
    phone = crew.sam.open_tab("/lots")
    for serial, step in steps {
      if step.sam is :pocket { phone.hide() }
      if step.sam is :no_signal { phone.set_network(:offline) }
      carry_out(step.deed, crew, serial)
      if step.sam is :pocket { phone.show() }
      phone.set_network(:ok)

      fresh = crew.sue.open_tab("/lots")
      as_it_is = lot_rows(fresh)[0]
      fresh.close()
      expect comes_to_show(phone, as_it_is)
      if not step.then_taps { continue }

      wait(2s)
      (was_full, plan) = (is_full(crew), last_plan_of(lot_a, crew.sue))
      phone.click(if was_full { "Reopen Lot A" } else { full_again })
      expect is_full(crew) != was_full and last_plan_of(lot_a, crew.sue) == plan
    }
  })
}

test "whatever was done to a lot, the first tap works once its row has been right for two seconds" {
  set_time_limit(3m)
  step = Step { deed: each(Deed.all), sam: each(Whereabouts.all), then_taps: true }
  check_first_taps(each(false, true), [step])
}

test "that holds after any run of changes and taps" (starts_full: Bool, steps: Steps) {
  set_time_limit(3m)
  check_first_taps(starts_full, steps)
}
