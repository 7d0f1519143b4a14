// Marks and today's event end by the server's clock, since this device's may be wrong.
import calls
import tab
import ../../src/marks
import ./work_day { WorkDay }

// The server's clock had passed `on_server` when this device's two clocks showed the rest. A reply
// can only be late, so nothing that goes by this ends early.
pub data Reading { on_server: Moment, on_device: Moment, steady: MonotonicTime }

fn Reading.new(on_server: Moment) -> Reading {
  Reading { on_server, on_device: Clock.now(), steady: Clock.monotonic() }
}

// Until the server has said what time it is, nothing that it has sent has ended.
pub var reading = Reading(Moment.epoch())

// The server's clock has reached this, even if the device's has been put forward.
pub fn server_time() -> Moment { @reading.on_server + (Clock.monotonic() - @reading.steady) }

// When the device's clock shows this, the server's will have reached `on_server`.
pub fn due_at(on_server: Moment) -> Moment { @reading.on_device + (on_server - @reading.on_server) }

// How far the server's clock is ahead of this device's, for the times that people read and set.
// It's in whole minutes, so that a slow reply isn't taken for a wrong clock.
var server_lead = 0s

pub fn by_device_clock(on_server: Moment) -> Moment { on_server - @server_lead }

// A mark or an event that's saved now ends at this device's next 4 a.m.
pub fn end_of_work_day() -> Moment {
  day = WorkDay.around(Clock.now()) else fail calls.invalid("Set this device's time zone first.")
  day.until + @server_lead
}

fn lead_of(on_server: Moment) -> Duration {
  1m * (on_server - Clock.now() + 30s).ms().floor_div(1m.ms())
}

fn compare_clocks() {
  // With no signal the last reading stands.
  on_server = (await Server.marks.clock()) catch _ { return }
  (@reading, @server_lead) = (Reading(on_server), lead_of(on_server))
}

// How much further the device's clock has gone than the steady one. That's how long it has slept,
// or else how far its clock has been changed.
fn jump() -> Duration {
  (Clock.now() - @reading.on_device) - (Clock.monotonic() - @reading.steady)
}

// `minute` comes with the first screen, so the page has a reading even if it gets no other reply.
pub helper keep_time(minute: Moment) {
  task hear_minute {
    restart on minute

    if due_at(minute) <= Clock.now() { return }  // The page knows that much already.
    @reading = Reading(minute)

    // It's too rough to improve a lead that's about right.
    if not (-2m <= lead_of(minute) - @server_lead <= 2m) { @server_lead = lead_of(minute) }
  }

  task check_clock {
    run while tab.visible and not Server.session_ended

    loop {
      await compare_clocks()
      await sleep(1m)
    }
  }

  // Only the server can tell a sleep from a change of clock. If it doesn't soon, it was a sleep.
  task allow_for_sleep {
    run while tab.visible

    loop {
      if not (-1s < jump() < 1s) {
        if tab.online {
          check_clock.restart()
          await sleep(3s)
        }

        @reading = Reading(server_time() + max(jump(), 0s))
      }

      await sleep(2s)
    }
  }
}
