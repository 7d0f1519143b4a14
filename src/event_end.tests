// When today's event ends. Times are by Sam's clock.
import test_tabs { BrowserTab, css }
import tzdata
import server/scenarios { wait }
import ./main { play, play_on }
import ./scenes/arena { set_up_arena }
import ./scenes/phones {
  Place, QuarterHours, adas_phone, phone_of, pocket_for, pocket_until, wait_until, with_clock_ahead,
}
import ./scenes/screens { picked_event, sign, sign_for, texts_with_times }
import ./scenes/users { signed_in }
import ./today

with scenarios, test_tabs

// Returns what Look up then says of it.
fn announce_on(phone: BrowserTab, event: Str) -> Text {
  phone.click(event)
  phone.click("Make this today's event")
  said = texts_with_times(phone, ".today small").join("")
  phone.close()
  said
}

test "last night's event ends at 4 a.m. with no touch, and isn't picked in the morning" {
  set_time_limit(3m)
  has_signal = each(true, false)
  play(() => {
    _ = set_up_arena()
    wait_until(19, 0)
    said = announce_on(phone_of("sam"), "Concert")
    booth = adas_phone()
    _ = sign_for(booth, ["Season", "Car"])
    if not has_signal { booth.set_network(:offline) }
    pocket_until(booth, 3, 55)
    expect sign(booth) == "Send them to Overflow"
    wait_until(4, 1)
    expect (picked_event(booth), sign(booth)) == ("", "")
    expect said == "Today: Concert, until Mar 2, 2027, 4:00 AM"

    pocket_until(booth, 10, 30)
    booth.set_network(:ok)
    booth.visit("/")
    expect picked_event(booth) == ""
    expect sign_for(booth, ["Football", "Season", "Car"]) == "Send them to Lot C"
  })
}

test "an event that's set in the morning lasts until Sam's 4 a.m., which is 3 in Chicago" {
  set_time_limit(3m)
  play(() => {
    _ = set_up_arena()
    wait_until(6, 0)
    _ = announce_on(phone_of("sam"), "Football")
    booth = adas_phone("America/Chicago")
    pocket_until(booth, 3, 55)
    expect picked_event(booth) == "Football"
    wait_until(4, 1)
    expect picked_event(booth) == ""
  })
}

// A release whose events lasted 16 hours saved these, once Concert had been set at 7 p.m.
const old_head: [u8] = embed "../test/book_with_16_hour_event/state.0"
const old_rows: [u8] = embed "../test/book_with_16_hour_event/state.1"

test "an event that an earlier release set keeps the end that it has" {
  play_on([("data/state.0", old_head), ("data/state.1", old_rows)], () => {
    wait_until(20, 0)
    booth = adas_phone()
    expect picked_event(booth) == "Concert"
    pocket_until(booth, 10, 59)
    expect sign_for(booth, ["Season", "Car"]) == "Send them to Overflow"
    wait_until(11, 1)
    expect picked_event(booth) == ""
  })
}

// How far ahead a phone's clock is.
type ClockError = Int where -16 <= it <= 16  // in quarter hours

fn check_ends_at_4(place: Place, set_after: QuarterHours, sams: ClockError, adas: ClockError) {
  clock = tzdata.load(place.zone) else never
  has_signal = each(true, false)
  play(() => {
    _ = set_up_arena()
    wait(24h * place.days_in + 15m * set_after, jumps: 1)
    quarter = Clock.now().round_down(15m)
    ends_at = List
        .filled_by(101, at => quarter + 15m * (at + 1))
        .first_where(it => clock.format("%H:%M", it + 15m * sams) == "04:00")
      else never
    with_clock_ahead(
      "sam",
      15m * sams,
      () => _ = announce_on(phone_of("sam", place.zone), "Concert"),
    )

    wait(ends_at - 20s - Clock.now(), jumps: 1)
    expect signed_in("ada").send(Server.today.current())?.until == ends_at
    with_clock_ahead("ada", 15m * adas, () => {
      booth = adas_phone(place.zone)
      if not has_signal { booth.set_network(:offline) }
      pocket_for(booth, ends_at + 15m * adas - 1s - Clock.now())
      expect picked_event(booth) == "Concert"
      expect booth.has_text(css(".today"), clock.format("%-I:%M", ends_at + 15m * adas))
      pocket_for(booth, 2s)
      expect picked_event(booth) == ""
    })
  })
}

test "today's event ends for everyone when the clock that set it next shows 4 a.m." (
  place: Place,
  set_after: QuarterHours,
  sams: ClockError,
  adas: ClockError,
) {
  set_time_limit(3m)
  check_ends_at_4(place, set_after, sams, adas)
}

test "it does so whichever way their clocks are wrong, and on a night when the clocks change" {
  set_time_limit(3m)
  check_ends_at_4(each(:new_york, :auckland), 60, each(-5, 5), each(-12, 12))
}
