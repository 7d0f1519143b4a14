// What ends by itself at 4 a.m., and which clock decides. With no signal a page isn't told of an
// end, so it watches the clock too.
//
//                      Whose 4 a.m. it is      The clock that ends it
//     A mark           the supervisor's        the server's
//     Today's event    the supervisor's        the server's
//     An own pick      this device's           this device's
//
// A supervisor's page turns its 4 a.m. into the server's time with `end_of_work_day`, and any page
// shows that with `by_device_clock`. Those are in server_clock.stet.
//
// For a few seconds after a sleep or a change of clock, a page can't tell which it was. Meanwhile
// it keeps a mark, so that nobody is sent to a full lot, and drops today's event, so that nobody is
// sent by last night's.
import tab
import ../../share/mark { Marks }
import ../../src/state { Announcement }
import ./server_clock { server_time, server_time_if_slept }
import ./work_day { WorkDay }

pub helper marks_now(heard: Marks) {
  live clock = watch(:server, _ => heard.map((_, it) => it.until))
  pub live still_on = mark.still_on(heard, @clock.now)
}

pub helper event_now(heard: Announcement?) {
  live clock = watch(:server_if_slept, _ => if heard is some(it) { [it.until] } else { [] })
  pub live still_on = if heard is some(it) and @clock.now < it.until { heard } else { none }

  pub fn look_again() { @clock.look_again() }
}

// An own pick only counts in the work day that it was made in.
pub helper work_day_now() {
  live clock = watch(:device, now => if WorkDay.around(now) is some(it) { [it.until] } else { [] })
  pub live day = WorkDay.around(@clock.now)

  pub fn look_again() { @clock.look_again() }
}

type WhichClock = server | server_if_slept | device

fn time_on(which: WhichClock) -> Moment {
  match which {
    :server => server_time()
    :server_if_slept => server_time_if_slept()
    :device => Clock.now()
  }
}

// Timers stand still while a device sleeps, so a page never waits for longer than this.
const longest_wait = 10s

// `now` is brought up to date as each of the ends comes. `ends_at` gives those, from the time.
helper watch(which: WhichClock, ends_at: fn(Moment) -> List<Moment>) {
  pub var now = time_on(which)
  live ends = ends_at(@now)

  pub fn look_again() {
    @now = time_on(which)
    wait_for_ends.restart()
  }

  task wait_for_ends {
    run while tab.visible
    restart on @ends, server_clock.reading

    while not @ends.is_empty() {
      @now = time_on(which)
      waits = @ends.filter(end => end > @now).map(end => end - @now)
      await sleep((waits + [longest_wait]).min() else never)
    }
  }
}
