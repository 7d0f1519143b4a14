// Today's event. Times are by Sam's clock, and wrong_clock.tests has the clocks that are wrong.
import test_tabs { css }
import server/scenarios { becomes_true, kill, start, wait }
import ./lists
import ./main { play }
import ./scenes/arena { set_up_arena }
import ./scenes/phones { adas_phone, phone_of, pocket_until, wait_until }
import ./scenes/requests { make_today }
import ./scenes/screens { announce_on, comes_to_say, picked_event, sign, sign_for }
import ./scenes/stadium { car, concert, game, gold, north, set_up_book, set_up_lists }
import ./scenes/users { attendant, leader }

with scenarios, test_tabs

test "today's event is picked for attendants, who are told if they leave it" {
  play(() => {
    office = set_up_book().open_tab("/")
    booth = attendant("ada").open_tab("/?pass={gold}&vehicle={car}")
    office.click("Concert")
    office.click("Make this today's event")
    expect comes_to_say(booth, "Send them to South Use Gate 4")

    wait(1s)
    booth.click("Game")
    expect sign(booth) == "Send them to North" and booth.is_visible("Today's event is Concert.")
    expect booth.texts(css(".today button")) == ["Switch back"]
    booth.click(each("Switch back", "Concert"))
    expect sign(booth) == "Send them to South Use Gate 4"

    office.click("End it now")
    expect comes_to_say(booth, "")
  })
}

test "today's event is a listed event, and only a supervisor sets it" {
  play(() => {
    sam = set_up_lists()
    expect make_today(leader("lee"), game) fails e and e.kind is :forbidden
    expect make_today(sam, north) fails e and e.kind is :invalid
    make_today(sam, game)
    listed = sam.send(Server.lists.all()).first_where(it => it.id == game) else never
    sam.send(Server.lists.remove(Seen.of(listed)))
    expect sam.send(Server.today.current()) is none
  })
}

test "an attendant who picked the event before it was announced follows a correction" {
  play(() => {
    (sam, booth) = (set_up_book(), attendant("ada").open_tab("/?pass={gold}&vehicle={car}"))
    booth.click("Game")
    make_today(sam, game)
    expect becomes_true(5s, () => booth.has_text(css("main"), "Today: Game"))
    make_today(sam, concert)
    expect comes_to_say(booth, "Send them to South Use Gate 4")
  })
}

type Event = game | concert
type Step = announce(Event?) | pick(Event) | time_with_no_signal
type Steps = List<Step> where it.size <= 8

test "Look up goes by today's event, unless the attendant has picked a different one" (
  steps: Steps,
) {
  set_time_limit(3m)
  play(() => {
    (sam, ada) = (set_up_lists(), attendant("ada"))

    // A page is slow to simulate for hours, so it opens in the last minute of today's event.
    var announced: Event? = :game, own: Event? = none, age = 23h + 59m
    make_today(sam, game)
    wait(age, jumps: 1)
    booth = ada.open_tab("/")
    for step in steps {
      match step {
        :announce(event) => {
          booth.set_network(:ok)
          make_today(
            sam,
            event.map(it => if it is :game { game } else { concert }),
            until: Clock.now() + 24h,
          )
          wait(5s)
          (announced, age) = (event, 0h)
        }
        :pick(event) => {
          booth.click(if event is :game { "Game" } else { "Concert" })
          own = event
        }
        :time_with_no_signal => {
          booth.hide()
          booth.set_network(:offline)
          wait(40s)
          booth.show()
          age += 40s
        }
      }

      if age >= 24h { announced = none }
      if own == announced { own = none }
      shown = picked_event(booth).lower_ascii()
      expect shown == ((own else announced)?.name else "")
    }
  })
}

test "a page that's behind doesn't end an event that it hasn't shown" {
  play(() => {
    sam = set_up_lists()
    make_today(sam, game)
    office = sam.open_tab("/")
    office.set_network(:offline)
    make_today(sam, concert)
    office.click("End it now")
    office.set_network(:ok)
    wait(30s)
    expect sam.send(Server.today.current())?.event == concert
    expect office.has_text(css("body"), "has changed since")

    office.click("End it now")
    expect sam.send(Server.today.current()) is none
  })
}

// ## When it ends

test "today's event lasts through a restart, but not into tomorrow" {
  play(() => {
    sam = set_up_lists()
    make_today(sam, game)
    kill()
    start([])
    wait(23h + 58m)
    expect sam.send(Server.today.current())?.event == game
    wait(3m)
    expect sam.send(Server.today.current()) is none
  })
}

test "today's event is cut to 25 hours, and refused if it would have ended already" {
  play(() => {
    sam = set_up_lists()
    make_today(sam, game, until: Clock.now() + 24h * 365)
    expect make_today(sam, concert, until: Clock.now()) fails e and e.kind is :invalid
    wait(24h + 59m)
    expect sam.send(Server.today.current())?.event == game
    wait(2m)
    expect sam.send(Server.today.current()) is none
  })
}

test "a phone with no signal doesn't carry today's event into tomorrow" {
  play(() => {
    make_today(set_up_book(), concert)
    booth = attendant("ada").open_tab("/?pass={gold}&vehicle={car}")
    booth.hide()
    booth.set_network(:offline)
    wait(24h)
    booth.show()
    expect sign(booth) == "" and not booth.has_text(css("main"), "Today:")
  })
}

test "last night's event ends at 4 a.m. with no touch, and isn't picked in the morning" {
  set_time_limit(3m)
  has_signal = each(true, false)
  play(() => {
    _ = set_up_arena()
    wait_until(19, 0)
    said = announce_on(phone_of("sam"), "Concert")
    booth = adas_phone()
    _ = sign_for(booth, ["Season", "Car"])
    if not has_signal { booth.set_network(:offline) }
    pocket_until(booth, 3, 55)
    expect sign(booth) == "Send them to Overflow"
    wait_until(4, 1)
    expect (picked_event(booth), sign(booth)) == ("", "")
    expect said == "Today: Concert, until Mar 2, 2027, 4:00 AM"

    pocket_until(booth, 10, 30)
    booth.set_network(:ok)
    booth.visit("/")
    expect picked_event(booth) == ""
    expect sign_for(booth, ["Football", "Season", "Car"]) == "Send them to Lot C"
  })
}

test "an event that's set in the morning lasts until Sam's 4 a.m., which is 3 in Chicago" {
  set_time_limit(3m)
  play(() => {
    _ = set_up_arena()
    wait_until(6, 0)
    _ = announce_on(phone_of("sam"), "Football")
    booth = adas_phone("America/Chicago")
    pocket_until(booth, 3, 55)
    expect picked_event(booth) == "Football"
    wait_until(4, 1)
    expect picked_event(booth) == ""
  })
}
