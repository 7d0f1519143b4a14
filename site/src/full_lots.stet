// Which lots are full now, going by the marks that the page last heard of.
import locale
import tab
import ../../share/book { Book }
import ../../share/mark { Marks }
import ./server_clock { by_device_clock, by_server_clock }

// With no signal the page isn't told that a mark has ended, so this watches the clock too.
pub helper marks_now(heard: Marks) {
  var now = Clock.now()
  pub live still_on = mark.still_on(heard, by_server_clock(@now))

  task watch_clock {
    run while tab.visible and not heard.is_empty()
    restart on heard, server_clock.server_lead

    loop {
      @now = Clock.now()

      // Timers stand still while a device sleeps, so this never waits for long.
      await sleep(
        (@still_on.map((_, it) => by_device_clock(it.until) - @now) + [10s]).min() else never
      )
    }
  }
}

pub fn full_text(book: Book, lots: [Int]) -> Text {
  names = lots.map(id => Text(book.label(id).name))
  "{locale.list(names)} {if lots.size == 1 { "is" } else { "are" }} full."
}
