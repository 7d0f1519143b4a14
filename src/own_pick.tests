// How long an attendant's own pick of an event lasts. Times are by Ada's clock.
import test_tabs { open_tab }
import tzdata
import server/scenarios { wait }
import ./main { play }
import ./scenes/arena { concert, football, set_up_arena }
import ./scenes/phones { Place, QuarterHours, adas_phone, wait_until }
import ./scenes/requests { closing_time, make_today }
import ./scenes/screens { picked_event, sign, sign_for }

with scenarios, test_tabs

test "last night's pick lasts through a reload, and ends at 4 a.m. with no touch" {
  play(() => {
    _ = set_up_arena()
    wait_until(19, 0)
    phone = adas_phone()
    expect sign_for(phone, ["Concert", "Season", "Car"]) == "Send them to Overflow"
    wait_until(3, 55)
    phone.reload()
    expect sign(phone) == "Send them to Overflow"
    wait_until(4, 1)
    expect (picked_event(phone), sign(phone)) == ("", "")
    expect sign_for(phone, ["Football"]) == "Send them to Lot C"
  })
}

test "last night's pick is gone from a tab that was hidden, or closed and restored" {
  is_closed = each(false, true)
  play(() => {
    _ = set_up_arena()
    wait_until(19, 0)
    var phone = adas_phone()
    expect sign_for(phone, ["Concert", "Season", "Car"]) == "Send them to Overflow"
    address = phone.address()
    if is_closed { phone.close() } else { phone.hide() }
    wait_until(8, 0)
    if is_closed { phone = open_tab(address, browser: "phone") } else { phone.show() }
    expect (picked_event(phone), sign(phone)) == ("", "")
    expect sign_for(phone, ["Football"]) == "Send them to Lot C"
  })
}

test "with no signal a pick gives way to today's event at 4 a.m., and the next lasts a day" {
  set_time_limit(3m)
  play(() => {
    crew = set_up_arena()
    wait_until(20, 0)
    make_today(crew.sam, football, until: closing_time + 3h)  // as if from Los Angeles
    wait_until(21, 0)
    phone = adas_phone()
    expect sign_for(phone, ["Concert", "Season", "Car"]) == "Send them to Overflow"
    expect phone.is_visible("Today's event is Football.")
    phone.set_network(:offline)
    wait_until(4, 1)
    expect (picked_event(phone), sign(phone)) == ("Football", "Send them to Lot C")

    wait_until(4, 5)
    expect sign_for(phone, ["Concert"]) == "Send them to Overflow"
    phone.hide()  // A page that shows is slow to simulate for hours.
    wait_until(3, 59)
    phone.show()
    expect sign(phone) == "Send them to Overflow"
    wait_until(4, 0)
    expect (picked_event(phone), sign(phone)) == ("", "")
  })
}

test "an address that doesn't say when its event was picked gives no lot" {
  play(() => {
    phone = set_up_arena().ada.open_tab("/?occasion={concert}")
    expect sign_for(phone, ["Season", "Car"]) == ""
  })
}

type Absence = lasting(QuarterHours) | until_3_45 | until_4
type Step = pick | reload | bookmark | open_bookmark | put_away(Absence)
type Steps = List<Step> where it.size <= 6

test "a pick counts just until the phone's clock next shows 4 a.m., wherever it has been kept" (
  place: Place,
  steps: Steps,
) {
  set_time_limit(3m)
  clock = tzdata.load(place.zone) else never
  play(() => {
    _ = set_up_arena()
    wait(24h * place.days_in, jumps: 1)
    phone = adas_phone(place.zone)
    _ = sign_for(phone, ["Concert", "Season", "Car"])
    var is_picked = true, bookmark = phone.address(), is_bookmark_picked = true
    for step in steps {
      match step {
        :pick => {
          if not is_picked { phone.click("Concert") }
          is_picked = true
        }
        :reload => phone.reload()
        :bookmark => (bookmark, is_bookmark_picked) = (phone.address(), is_picked)
        :open_bookmark => {
          phone.visit(bookmark)
          is_picked = is_bookmark_picked
        }
        :put_away(absence) => {
          shown = List.filled_by(200, at => clock.format("%H:%M", Clock.now() + 15m * (at + 1)))
          count = match absence {
            :lasting(quarters) => quarters
            :until_3_45 => (shown.find("03:45") else never) + 1
            :until_4 => (shown.find("04:00") else never) + 1
          }

          phone.hide()
          wait(15m * count, jumps: 1)
          phone.show()
          if shown[..count].has("04:00") { (is_picked, is_bookmark_picked) = (false, false) }
        }
      }

      expect sign(phone) == (if is_picked { "Send them to Overflow" } else { "" })
    }
  })
}
