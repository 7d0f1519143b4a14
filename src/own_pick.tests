// How long an attendant's own pick of an event lasts. Times are by Ada's clock.
import test_tabs { BrowserTab, css, open_tab }
import server/scenarios
import ./arena { adas_phone, football, look_up, set_up_arena, sign, wait_until }
import ./main { play }
import ./stadium { make_today }

with scenarios, test_tabs

fn picked_event(tab: BrowserTab) -> Text {
  tab.texts(css(".event-picker [aria-pressed=true]")).join("")
}

test "last night's pick lasts through a reload, and ends at 4 a.m. with no touch" {
  play(() => {
    _ = set_up_arena()
    wait_until(19, 0)
    phone = adas_phone()
    expect look_up(phone, ["Concert", "Season", "Car"]) == "Overflow"
    wait_until(3, 55)
    phone.reload()
    expect sign(phone) == "Overflow"
    wait_until(4, 1)
    expect (picked_event(phone), sign(phone)) == ("", "")
    expect look_up(phone, ["Football"]) == "Lot C"
  })
}

test "last night's pick is gone from a tab that was hidden, or closed and restored" {
  is_closed = each(false, true)
  play(() => {
    _ = set_up_arena()
    wait_until(19, 0)
    var phone = adas_phone()
    expect look_up(phone, ["Concert", "Season", "Car"]) == "Overflow"
    address = phone.address()
    if is_closed { phone.close() } else { phone.hide() }
    wait_until(8, 0)
    if is_closed { phone = open_tab(address, browser: "phone") } else { phone.show() }
    expect (picked_event(phone), sign(phone)) == ("", "")
    expect look_up(phone, ["Football"]) == "Lot C"
  })
}

test "with no signal a pick gives way to today's event at 4 a.m., and the next lasts a day" {
  set_time_limit(3m)
  play(() => {
    crew = set_up_arena()
    wait_until(20, 0)
    make_today(crew.sam, football)
    wait_until(21, 0)
    phone = adas_phone()
    expect look_up(phone, ["Football", "Concert", "Season", "Car"]) == "Overflow"
    expect phone.is_visible("Today's event is Football.")
    phone.set_network(:offline)
    wait_until(4, 1)
    expect (picked_event(phone), sign(phone)) == ("Football", "Lot C")

    wait_until(4, 5)
    expect look_up(phone, ["Football", "Concert"]) == "Overflow"
    phone.hide()  // A page that shows is slow to simulate for hours.
    wait_until(3, 59)
    phone.show()
    expect sign(phone) == "Overflow"
    wait_until(4, 0)
    expect (picked_event(phone), sign(phone)) == ("", "")
  })
}
