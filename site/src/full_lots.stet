// Which lots are full now, going by the marks that the page last heard of.
import locale
import tab
import ../../share/book { Book }
import ../../share/mark { Marks }
import ./server_clock { server_time }

// With no signal the page isn't told that a mark has ended, so this watches the clock too.
pub helper marks_now(heard: Marks) {
  var now = server_time()
  pub live still_on = mark.still_on(heard, @now)

  task watch_clock {
    run while tab.visible and not heard.is_empty()
    restart on heard, server_clock.reading

    loop {
      @now = server_time()

      // Timers stand still while a device sleeps, so this never waits for long.
      await sleep((@still_on.map((_, it) => it.until - @now) + [10s]).min() else never)
    }
  }
}

pub fn full_text(book: Book, lots: [Int]) -> Text {
  names = lots.map(id => Text(book.label(id).name))
  "{locale.list(names)} {if lots.size == 1 { "is" } else { "are" }} full."
}
