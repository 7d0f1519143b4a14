// The line under the events, which says what's on today and lets a supervisor change that.
import calls { Seen }
import locale
import ../../share/book { Book }
import ../../src/account
import ../../src/state { Announcement }
import ../../src/today
import ./server_clock { by_device_clock, end_of_work_day }

// `on.follow` asks the screen to drop its own pick, and go by today's event.
pub view TodayLine(
  book: Book,
  announced: Announcement?,
  seen: Seen<Announcement?>,
  picked: Int?,
  on.follow,
) {
  live me = Server.account.me()
  live may_announce = @me?.may_supervise == true

  <div class="row today">
    if announced is some(current) {
      name = book.label(current.event).name
      if picked == current.event {
        <small class="muted">
          "Today: {name}, until {locale.date_time(by_device_clock(current.until))}"
        </small>
        if @may_announce {
          <button class="small" on.click={await Server.today.announce(seen, none)}>
            "End it now"
          </button>
        }
      } else {
        <span class="status warning">"Today's event is {name}."</span>
        <button class="small" on.click={on.follow()}>"Switch back"</button>
      }
    }
    if @may_announce and picked is some(id) and id != announced?.event {
      <button
        class="small"
        on.click={
          await Server.today.announce(seen, Announcement { event: id, until: end_of_work_day() })
          on.follow()
        }
      >
        "Make this today's event"
      </button>
    }
  </div>
}
