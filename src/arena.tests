// A second small book, with a named crew and a phone that isn't on UTC.
//
//     Rule 1   Season               → Lot C
//     Rule 2   Season at a Concert  → Overflow
//     Rule 3   Bus                  → Oversize
import test_tabs { BrowserTab, css, open_blank_tab }
import server/scenarios { TestClient, wait }
import ../share/rule { Wording }
import ./account { sign_in_by_form }
import ./people { invited }
import ./stadium { add_choices, approve_newest, propose }

// These are the ids that `set_up_arena` gives out.
pub const season = 2
pub const bus = 4
pub const football = 5
pub const concert = 6
pub const lot_c = 7
pub const overflow = 8
pub const oversize = 9

// Sam is a supervisor, Lee a leader and Ada an attendant.
pub data Crew { sam: TestClient, lee: TestClient, ada: TestClient }

// Lee writes the rules, and Sam approves them.
pub fn set_up_arena() -> Crew {
  (sam, lee) = (invited("Sam", :supervisor).0, invited("Lee", :leader).0)
  add_choices(sam, :pass, ["Suite", "Season"])
  add_choices(sam, :vehicle, ["Car", "Bus"])
  add_choices(sam, :event, ["Football", "Concert"])
  add_choices(sam, :lot, ["Lot C", "Overflow", "Oversize"])
  for wording in [
    Wording { pass: season, lot: lot_c },
    Wording { pass: season, event: concert, lot: overflow },
    Wording { vehicle: bus, lot: oversize },
  ] {
    _ = propose(lee, wording)
    approve_newest(sam)
  }

  Crew { sam, lee, ada: invited("Ada").0 }
}

// It's five hours behind UTC when a scene begins, which is on Monday March 1 at 4 a.m. by its
// clock.
pub fn adas_phone(zone: Str = "America/New_York") -> BrowserTab {
  phone_of("ada", zone, browser: "phone")
}

pub fn phone_of(handle: Str, zone: Str = "America/New_York", browser: Str? = none) -> BrowserTab {
  phone = open_blank_tab(browser: browser else handle)
  phone.set_time_zone(zone)
  phone.resize(390, 760)
  phone.visit("/")
  sign_in_by_form(phone, handle, "a-password")
  phone
}

// A page's clock is wrong by this much for the steps in `scene`. It's right again after them, and
// while a `wait` runs, so let time pass with `pocket_for`.
pub fn with_clock_ahead(handle: Str, ahead: Duration, scene: fn()) {
  device = scenarios.host(handle)
  device.move_clock(ahead)
  device.run_function(scene)
}

pub fn pocket_for(phone: BrowserTab, time: Duration) {
  phone.hide()
  wait(time, jumps: 1)
  phone.show()
}

// Waits until her clock next shows this time.
pub fn wait_until(hour: Int, minute: Int) {
  utc = (hour + 5) * 60 + minute
  wait(Duration.from_ms((utc * 60_000 - Clock.now().ms()).floor_mod(24h.ms())), jumps: 1)
}

pub fn sign(tab: BrowserTab) -> Text { tab.texts(css(".sign h2")).join("") }

pub fn look_up(tab: BrowserTab, picks: [Str]) -> Text {
  for pick in picks { tab.click(css(".picker button", text: pick)) }
  sign(tab)
}
