// A phone whose clock is wrong never ends a mark early. Times are the true ones, in New York.
import test_tabs { BrowserTab }
import server/scenarios
import ./arena { adas_phone, pocket_for, wait_until, with_clock_ahead }
import ./big_night {
  NightCrew, football, garage, lot_a, mark_full, set_up_three_rules, sign_for, to,
}
import ./main { play }
import ./own_pick { picked_event }
import ./stadium { make_today }

with scenarios, test_tabs

const to_lot_a = "Send them to Lot A Gate 1"
const to_garage = "Lot A is full. Send them to Garage"
const clock_query = "/_calls/marks/clock"

// It ends at 2 a.m., when the event and the mark have two hours left.
fn set_up_small_hours() -> NightCrew {
  crew = set_up_three_rules()
  wait_until(18, 0)
  make_today(crew.sam, football)
  mark_full(crew.sam, lot_a, to(garage))
  wait_until(2, 0)
  crew
}

test "a phone that's three hours fast gives Garage from the moment that it reloads until 4 a.m." {
  play(() => {
    _ = set_up_small_hours()
    with_clock_ahead("ada", 3h, () => {
      phone = adas_phone()
      _ = sign_for(phone, ["Suite", "Car"])
      phone.set_network(:late_reply(500ms), only: clock_query)
      phone.reload()
      expect sign_for(phone, []) == to_garage
      pocket_for(phone, 1h + 55m)
      expect sign_for(phone, []) == to_garage
      pocket_for(phone, 6m)
      expect picked_event(phone) == ""
      expect sign_for(phone, ["Football"]) == to_lot_a
    })
  })
}

test "nor does it give Lot A for an event that the attendant has picked herself" {
  play(() => {
    make_today(set_up_small_hours().sam, none)
    with_clock_ahead("ada", 3h, () => {
      phone = adas_phone()
      _ = sign_for(phone, ["Football", "Suite", "Car"])
      phone.set_network(:late_reply(500ms), only: clock_query)
      phone.reload()
      expect sign_for(phone, []) == to_garage
      pocket_for(phone, 1s)
    })
  })
}
