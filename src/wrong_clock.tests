// A phone whose clock is wrong never ends a mark early. Times are the true ones, in New York.
import test_server
import test_tabs { BrowserTab }
import server/scenarios { wait }
import ./main { play }
import ./scenes/arena { Crew, fill_lot_a, football, set_up_arena, to_garage, to_lot_a }
import ./scenes/phones { adas_phone, pocket_for, wait_until, with_clock_ahead }
import ./scenes/requests { closing_time, make_today }
import ./scenes/screens { picked_event, sign, sign_for }

with scenarios, test_tabs

const clock_query = "/_calls/marks/clock"

// It ends at 2 a.m., when the event and the mark have two hours left.
fn set_up_small_hours() -> Crew {
  crew = set_up_arena()
  wait_until(18, 0)
  make_today(crew.sam, football)
  fill_lot_a(crew.sam)
  wait_until(2, 0)
  crew
}

test "a phone that's three hours fast gives Garage from the moment that it reloads until 4 a.m." {
  play(() => {
    _ = set_up_small_hours()
    with_clock_ahead("ada", 3h, () => {
      phone = adas_phone()
      _ = sign_for(phone, ["Suite", "Car"])
      phone.set_network(:late_reply(500ms), only: clock_query)
      phone.reload()
      expect sign(phone) == to_garage
      pocket_for(phone, 1h + 55m)
      expect sign(phone) == to_garage
      pocket_for(phone, 6m)
      expect picked_event(phone) == ""
      expect sign_for(phone, ["Football"]) == to_lot_a
    })
  })
}

test "nor does it give Lot A for an event that the attendant has picked herself" {
  play(() => {
    make_today(set_up_small_hours().sam, none)
    with_clock_ahead("ada", 3h, () => {
      phone = adas_phone()
      _ = sign_for(phone, ["Football", "Suite", "Car"])
      phone.set_network(:late_reply(500ms), only: clock_query)
      phone.reload()
      expect sign(phone) == to_garage
      pocket_for(phone, 1s)
    })
  })
}

fn suite_sign(phone: BrowserTab) -> Text { sign_for(phone, ["Football", "Suite", "Car"]) }

// What becomes of a new page's question about the time.
type Reply = prompt | slow | lost

test "a mark lasts just until its end, however wrong the clock is and whenever the signal goes" {
  set_time_limit(3m)
  (ahead, reply) = (each(-3h, -20s, 0s, 20s, 3h, 30h), each(Reply.all))
  play(() => {
    _ = set_up_small_hours()
    wait(1h + 58m + 20s, jumps: 1)
    with_clock_ahead("ada", ahead, () => {
      phone = adas_phone()
      match reply {
        :prompt => {}
        :slow => phone.set_network(:late_reply(500ms), only: clock_query)
        :lost => phone.set_network(:lost_reply(test_server.every_time), only: clock_query)
      }

      phone.reload()
      expect picked_event(phone) == "Football" and suite_sign(phone) == to_garage
      phone.click("Rules")
      phone.back()
      expect suite_sign(phone) == to_garage

      phone.set_network(:offline)
      pocket_for(phone, closing_time + ahead - 1s - Clock.now())
      expect picked_event(phone) == "Football" and suite_sign(phone) == to_garage

      // A page that has had no reply about the time only knows it to the minute.
      pocket_for(phone, if reply is :prompt { 2s } else { 1m })
      expect picked_event(phone) == "" and suite_sign(phone) == to_lot_a
    })
  })
}

test "a clock that's put forward under an open page doesn't end a mark while there's a signal" {
  is_hidden = each(false, true)
  play(() => {
    _ = set_up_small_hours()
    phone = adas_phone()
    expect suite_sign(phone) == to_garage
    phone.set_network(:late_reply(500ms), only: clock_query)
    if is_hidden { phone.hide() }
    with_clock_ahead("ada", 3h, () => {
      if is_hidden { phone.show() }
      expect suite_sign(phone) == to_garage
      pocket_for(phone, 5s)
      expect suite_sign(phone) == to_garage
    })
  })
}
