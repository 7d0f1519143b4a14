// Which lots are full now, going by the marks that the page last heard of.
import calls
import locale
import tab
import ../../share/book { Book }
import ../../share/mark { Marks }
import ../../src/marks
import ./work_day { WorkDay }

// How far the server's clock is ahead of this device's. It's in whole minutes, so that a slow reply
// isn't taken for a wrong clock.
var server_lead = 0s

fn by_server_clock(on_device: Moment) -> Moment { on_device + @server_lead }
pub fn by_device_clock(on_server: Moment) -> Moment { on_server - @server_lead }

// A mark that's saved now ends at this device's next 4 a.m.
pub fn end_of_new_mark() -> Moment {
  day = WorkDay.around(Clock.now()) else fail calls.invalid("Set this device's time zone first.")
  by_server_clock(day.until)
}

pub fn compare_clocks() {
  // With no signal the last lead stands.
  on_server = (await Server.marks.clock()) catch _ { return }
  @server_lead = 1m * (on_server - Clock.now() + 30s).ms().floor_div(1m.ms())
}

// With no signal the page isn't told that a mark has ended, so this watches the clock too.
pub helper marks_now(heard: Marks) {
  var now = Clock.now()
  pub live still_on = mark.still_on(heard, by_server_clock(@now))

  task watch_clock {
    run while tab.visible and not heard.is_empty()
    restart on heard, @server_lead

    loop {
      @now = Clock.now()

      // Timers stand still while a device sleeps, so this never waits for long.
      await sleep(
        (@still_on.map((_, it) => by_device_clock(it.until) - @now) + [10s]).min() else never
      )
    }
  }
}

pub fn full_text(book: Book, lots: [Int]) -> Text {
  names = lots.map(id => Text(book.label(id).name))
  "{locale.list(names)} {if lots.size == 1 { "is" } else { "are" }} full."
}
