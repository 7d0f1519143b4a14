// When things end, if a phone's clock is wrong. Times are the true ones, in New York.
import test_server
import test_tabs { BrowserTab, css }
import tzdata
import server/scenarios { wait }
import ./main { play }
import ./marks
import ./scenes/arena {
  Crew, fill_lot_a, football, garage, lot_a, set_up_arena, set_up_night, to_garage, to_lot_a,
}
import ./scenes/phones {
  Place, QuarterHours, adas_phone, lots_on, phone_of, pocket_for, wait_until, with_clock_ahead,
}
import ./scenes/requests { closing_time, make_today, mark_full, to }
import ./scenes/screens {
  announce_on, lot_rows, mark_by_form, picked_event, sign, sign_for, texts_with_times,
}
import ./scenes/users { signed_in }
import ./today

with scenarios, test_tabs

const clock_query = "/_calls/marks/clock"

// It ends at 2 a.m., when the event and the mark have two hours left.
fn set_up_small_hours() -> Crew {
  crew = set_up_arena()
  wait_until(18, 0)
  make_today(crew.sam, football)
  fill_lot_a(crew.sam)
  wait_until(2, 0)
  crew
}

test "a phone that's three hours fast gives Garage from the moment that it reloads until 4 a.m." {
  play(() => {
    _ = set_up_small_hours()
    with_clock_ahead("ada", 3h, () => {
      phone = adas_phone()
      _ = sign_for(phone, ["Suite", "Car"])
      phone.set_network(:late_reply(500ms), only: clock_query)
      phone.reload()
      expect sign(phone) == to_garage
      pocket_for(phone, 1h + 55m)
      expect sign(phone) == to_garage
      pocket_for(phone, 6m)
      expect picked_event(phone) == ""
      expect sign_for(phone, ["Football"]) == to_lot_a
    })
  })
}

test "nor does it give Lot A for an event that the attendant has picked herself" {
  play(() => {
    make_today(set_up_small_hours().sam, none)
    with_clock_ahead("ada", 3h, () => {
      phone = adas_phone()
      _ = sign_for(phone, ["Football", "Suite", "Car"])
      phone.set_network(:late_reply(500ms), only: clock_query)
      phone.reload()
      expect sign(phone) == to_garage
      pocket_for(phone, 1s)
    })
  })
}

fn suite_sign(phone: BrowserTab) -> Text { sign_for(phone, ["Football", "Suite", "Car"]) }

// What becomes of a new page's question about the time.
type Reply = prompt | slow | lost

test "a mark lasts just until its end, however wrong the clock is and whenever the signal goes" {
  set_time_limit(3m)
  (ahead, reply) = (each(-3h, -20s, 0s, 20s, 3h, 30h), each(Reply.all))
  play(() => {
    _ = set_up_small_hours()
    wait(1h + 58m + 20s, jumps: 1)
    with_clock_ahead("ada", ahead, () => {
      phone = adas_phone()
      match reply {
        :prompt => {}
        :slow => phone.set_network(:late_reply(500ms), only: clock_query)
        :lost => phone.set_network(:lost_reply(test_server.every_time), only: clock_query)
      }

      phone.reload()
      expect picked_event(phone) == "Football" and suite_sign(phone) == to_garage
      phone.click("Rules")
      phone.back()
      expect suite_sign(phone) == to_garage

      phone.set_network(:offline)
      pocket_for(phone, closing_time + ahead - 1s - Clock.now())
      expect picked_event(phone) == "Football" and suite_sign(phone) == to_garage

      // A page that has had no reply about the time only knows it to the minute.
      pocket_for(phone, if reply is :prompt { 2s } else { 1m })
      expect picked_event(phone) == "" and suite_sign(phone) == to_lot_a
    })
  })
}

test "a clock that's put forward under an open page doesn't end a mark while there's a signal" {
  is_hidden = each(false, true)
  play(() => {
    _ = set_up_small_hours()
    phone = adas_phone()
    expect suite_sign(phone) == to_garage
    phone.set_network(:late_reply(500ms), only: clock_query)
    if is_hidden { phone.hide() }
    with_clock_ahead("ada", 3h, () => {
      if is_hidden { phone.show() }
      expect suite_sign(phone) == to_garage
      pocket_for(phone, 5s)
      expect suite_sign(phone) == to_garage
    })
  })
}

test "a phone whose clock is fast doesn't end a mark early, with or without a signal" {
  play(() => {
    fill_lot_a(set_up_night().sam)
    with_clock_ahead("ada", 11h, () => {
      phone = adas_phone()
      expect sign_for(phone, ["Suite", "Car"]) == to_garage
      phone.set_network(:offline)
      expect sign_for(phone, ["Bus"]) == "Lot A is full. Send them to Oversize"
    })
  })
}

// A clock that's put forward looks to the page just as a sleep does.
test "a page that may have slept past 4 a.m. gives no event until it has heard the time" {
  is_hidden = each(false, true)
  play(() => {
    _ = set_up_small_hours()
    phone = adas_phone()
    expect sign_for(phone, ["Suite"]) == "" and picked_event(phone) == "Football"
    if is_hidden {
      phone.set_network(:late_reply(500ms), only: clock_query)
      phone.hide()
    }

    with_clock_ahead("ada", 3h, () => {
      if is_hidden { phone.show() } else { phone.click("Car") }
      expect picked_event(phone) == ""
      phone.set_network(:ok)
      pocket_for(phone, 5s)
      expect picked_event(phone) == "Football" and sign_for(phone, ["Car"]) == to_garage
    })
  })
}

test "on a slow phone with no signal, the event and a mark from Chicago each end on time" {
  set_time_limit(2m)
  play(() => {
    _ = set_up_arena()
    wait_until(18, 0)
    _ = announce_on(phone_of("sam"), "Football")
    sues = lots_on("sue", zone: "America/Chicago")
    mark_by_form(sues, "Lot A", "Garage")
    sues.close()
    with_clock_ahead("ada", -3h, () => {
      phone = adas_phone()
      expect texts_with_times(phone, ".today") == ["Today: Football, until Mar 2, 2027, 1:00 AM"]
      _ = sign_for(phone, ["Suite", "Car"])
      phone.set_network(:offline)
      pocket_for(phone, 9h + 55m)
      expect sign(phone) == "Lot A is full. Send them to Garage"
      pocket_for(phone, 6m)
      expect (picked_event(phone), sign(phone)) == ("", "")
      expect sign_for(phone, ["Football"]) == "Lot A is full. Send them to Garage"
      pocket_for(phone, 1h)
      expect sign(phone) == to_lot_a
    })
  })
}

test "on a fast phone an own pick ends at that phone's 4 a.m., and a mark doesn't" {
  play(() => {
    sam = set_up_arena().sam
    wait_until(18, 0)
    mark_full(sam, lot_a, to(garage))
    wait_until(23, 0)
    with_clock_ahead("ada", 3h, () => {
      phone = adas_phone()
      expect sign_for(phone, ["Concert", "Suite", "Car"]) == "Lot A is full. Send them to Garage"
      pocket_for(phone, 2h + 1m)
      expect (picked_event(phone), sign(phone)) == ("", "")
      expect sign_for(phone, ["Concert"]) == "Lot A is full. Send them to Garage"
    })
  })
}

// ## Setting an end

test "a supervisor whose clock is wrong gets a mark that ends when it shows 4 a.m." {
  server_lead = each(-20m, 20m)
  play(() => {
    crew = set_up_night()
    with_clock_ahead("sam", -server_lead, () => {
      phone = lots_on("sam")
      mark_by_form(phone, "Lot A", "Garage")
      expect lot_rows(phone)[0].starts_with("Lot A Reopen Change Full until 4:00 AM")
    })

    expect crew.ada.send(Server.marks.current())[lot_a].until == closing_time + server_lead
  })
}

// How far ahead a phone's clock is.
type ClockError = Int where -16 <= it <= 16  // in quarter hours

fn check_ends_at_4(place: Place, set_after: QuarterHours, sams: ClockError, adas: ClockError) {
  clock = tzdata.load(place.zone) else never
  has_signal = each(true, false)
  play(() => {
    _ = set_up_arena()
    wait(24h * place.days_in + 15m * set_after, jumps: 1)
    quarter = Clock.now().round_down(15m)
    ends_at = List
        .filled_by(101, at => quarter + 15m * (at + 1))
        .first_where(it => clock.format("%H:%M", it + 15m * sams) == "04:00")
      else never
    with_clock_ahead(
      "sam",
      15m * sams,
      () => _ = announce_on(phone_of("sam", place.zone), "Concert"),
    )

    wait(ends_at - 20s - Clock.now(), jumps: 1)
    expect signed_in("ada").send(Server.today.current())?.until == ends_at
    with_clock_ahead("ada", 15m * adas, () => {
      booth = adas_phone(place.zone)
      if not has_signal { booth.set_network(:offline) }
      pocket_for(booth, ends_at + 15m * adas - 1s - Clock.now())
      expect picked_event(booth) == "Concert"
      expect booth.has_text(css(".today"), clock.format("%-I:%M", ends_at + 15m * adas))
      pocket_for(booth, 2s)
      expect picked_event(booth) == ""
    })
  })
}

test "today's event ends for everyone when the clock that set it next shows 4 a.m." (
  place: Place,
  set_after: QuarterHours,
  sams: ClockError,
  adas: ClockError,
) {
  set_time_limit(3m)
  check_ends_at_4(place, set_after, sams, adas)
}

test "it does so whichever way their clocks are wrong, and on a night when the clocks change" {
  set_time_limit(3m)
  check_ends_at_4(each(:new_york, :auckland), 60, each(-5, 5), each(-12, 12))
}
