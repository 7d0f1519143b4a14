// A tap on Lots works once the page has shown the lot as it now is for two seconds.
import test_tabs { BrowserTab, css }
import server/scenarios { becomes_true, wait }
import ./arena { adas_phone, wait_until }
import ./big_night {
  NightCrew, bus, closing_time, entry_count, fill_lot_a, garage, lot_a, mark_full, overflow,
  put_back, remove_choice, reopen_lot, set_up_three_rules, sign_for, to,
}
import ./lots { lots_on, rows }
import ./main { play }
import ./marks

with scenarios, test_tabs

const full_again = "Mark Lot A full again"

fn set_up_reopened_lot() -> NightCrew {
  crew = set_up_three_rules()
  wait_until(18, 0)
  fill_lot_a(crew.sam)
  reopen_lot(crew.sam, lot_a)
  crew
}

fn comes_to_show(phone: BrowserTab, text: Str) -> Bool {
  becomes_true(5s, () => rows(phone)[0].contains(text))
}

test "one tap on Full again is enough, after the same mark has come and gone while the phone slept" {
  play(() => {
    crew = set_up_reopened_lot()
    phone = lots_on("sam")
    phone.hide()
    put_back(crew.sue, lot_a)
    wait_until(9, 0)
    phone.show()
    wait(3s)
    phone.click(full_again)
    expect sign_for(adas_phone(), ["Football", "Suite", "Car"])
      == "Lot A is full. Send them to Garage Level 2"
    expect entry_count(crew) == 7
  })
}

test "one tap is enough three seconds after a row is redrawn, but not from a page that's behind" {
  play(() => {
    crew = set_up_reopened_lot()
    phone = lots_on("sam")
    remove_choice(crew.sue, bus)
    expect comes_to_show(phone, "Any vehicle → Garage")
    wait(3s)
    phone.click(full_again)
    expect crew.ada.send(Server.marks.current()).get(lot_a)?.plan == to(garage, note: "Level 2")

    mark_full(crew.sue, lot_a, to(garage, note: "Level 3"))
    expect comes_to_show(phone, "Level 3")
    wait(3s)
    phone.click("Reopen Lot A")
    expect crew.ada.send(Server.marks.current()).is_empty()

    wait(3s)
    phone.set_network(:offline)
    mark_full(crew.sue, lot_a, to(overflow))
    reopen_lot(crew.sue, lot_a)
    phone.click(full_again)
    phone.set_network(:ok)
    expect becomes_true(30s, () => phone.screen().contains("has changed since you saw it"))
    expect crew.ada.send(Server.marks.current()).is_empty()
  })
}
