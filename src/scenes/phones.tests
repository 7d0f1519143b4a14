// Phones and their clocks. A scene begins on Monday March 1, just after 4 a.m. in New York.
import test_tabs { BrowserTab, open_blank_tab }
import server/scenarios { wait }
import ./users { sign_in_by_form }

// Opens Look up in a browser of its own, and signs in.
pub fn phone_of(handle: Str, zone: Str = "America/New_York", browser: Str? = none) -> BrowserTab {
  phone = open_blank_tab(browser: browser else handle)
  phone.set_time_zone(zone)
  phone.resize(390, 760)
  phone.visit("/")
  sign_in_by_form(phone, handle, "a-password")
  phone
}

pub fn adas_phone(zone: Str = "America/New_York") -> BrowserTab {
  phone_of("ada", zone, browser: "phone")
}

pub fn lots_on(handle: Str, zone: Str = "America/New_York") -> BrowserTab {
  phone = phone_of(handle, zone)
  phone.click("Lots")
  phone
}

// ## Time

// Waits until it's next this time in New York.
pub fn wait_until(hour: Int, minute: Int) {
  utc = (hour + 5) * 60 + minute
  wait(Duration.from_ms((utc * 60_000 - Clock.now().ms()).floor_mod(24h.ms())), jumps: 1)
}

// These hide the page meanwhile, since one that shows is slow to simulate for hours.
pub fn pocket_for(phone: BrowserTab, time: Duration) {
  phone.hide()
  wait(time, jumps: 1)
  phone.show()
}

pub fn pocket_until(phone: BrowserTab, hour: Int, minute: Int) {
  phone.hide()
  wait_until(hour, minute)
  phone.show()
}

// A page's clock is wrong by this much for the steps in `scene`. It's right again after them, and
// while a `wait` runs, so let time pass with `pocket_for`.
pub fn with_clock_ahead(handle: Str, ahead: Duration, scene: fn()) {
  device = scenarios.host(handle)
  device.move_clock(ahead)
  device.run_function(scene)
}

// Where the clocks change, they do so on the night that comes `days_in` days into a scene.
pub table Place | zone: Str          | days_in: Int {
  new_york      | "America/New_York" | 12
  helsinki      | "Europe/Helsinki"  | 26
  kathmandu     | "Asia/Kathmandu"   | 0
  auckland      | "Pacific/Auckland" | 33
}

pub type QuarterHours = Int where 1 <= it <= 100
