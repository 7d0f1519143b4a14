// What the page knows of the server's clock, since this device's may be wrong. endings.stet says
// which clock decides what.
//
// A device has two clocks of its own. The one that it shows can be changed, and goes on through a
// sleep. The steady one can't be changed, but may stand still in a sleep.
import calls
import tab
import ../../src/marks
import ./work_day { WorkDay }

// The server's clock had passed `on_server` when this device's two clocks showed `on_device` and
// `steady`. A reply can only be late, so nothing that goes by those ends early.
//
// `lead` is how far the server's clock is ahead, for the times that people read and set. It's in
// whole minutes, so that a slow reply isn't taken for a wrong clock.
pub data Reading { on_server: Moment, on_device: Moment, steady: MonotonicTime, lead: Duration }

fn Reading.new(on_server: Moment, lead: Duration) -> Reading {
  Reading { on_server, on_device: Clock.now(), steady: Clock.monotonic(), lead }
}

// Until the server has said what time it is, nothing that it has sent has ended.
pub var reading = Reading(Moment.epoch(), 0s)

// The server's clock has reached this, even if the device's has been put forward.
pub fn server_time() -> Moment { @reading.on_server + (Clock.monotonic() - @reading.steady) }

// It has reached this, unless the device's clock has been changed. The two only differ after a
// sleep or such a change, until `allow_for_sleep` has settled which it was.
pub fn server_time_if_slept() -> Moment { @reading.on_server + (Clock.now() - @reading.on_device) }

// ## The times that people read and set

pub fn by_device_clock(on_server: Moment) -> Moment { on_server - @reading.lead }

// A mark or an event that's saved now ends at this device's next 4 a.m.
pub fn end_of_work_day() -> Moment {
  day = WorkDay.around(Clock.now()) else fail calls.invalid("Set this device's time zone first.")
  day.until + @reading.lead
}

// ## Taking readings

const ask_server_every = 1m
const look_for_jump_every = 2s
const wait_for_reply = 3s

// A device's two clocks may drift apart by less than this with no sleep or change.
const smallest_jump = 1s

// A lead that's worked out from the server's minute may be wrong by this much.
const roughness_of_minute = 2m

// This keeps `reading` up to date, in three ways.
pub helper keep_time(minute: Moment) {
  // `minute` comes with the first screen, so the page has a reading even if it gets no other reply.
  task hear_minute {
    restart on minute

    if minute <= server_time_if_slept() { return }  // The page knows that much already.
    lead = lead_of(minute)
    was_about_right = -roughness_of_minute <= lead - @reading.lead <= roughness_of_minute
    @reading = Reading(minute, if was_about_right { @reading.lead } else { lead })
  }

  // Asking gives the exact time.
  task ask_server {
    run while tab.visible and not Server.session_ended

    loop {
      await take_reading()
      await sleep(ask_server_every)
    }
  }

  // Only the server can tell a sleep from a change of clock. If it doesn't soon, it was a sleep.
  task allow_for_sleep {
    run while tab.visible

    loop {
      if not (-smallest_jump < jump() < smallest_jump) {
        if tab.online {
          ask_server.restart()
          await sleep(wait_for_reply)
        }

        @reading = Reading(max(server_time(), server_time_if_slept()), @reading.lead)
      }

      await sleep(look_for_jump_every)
    }
  }
}

fn take_reading() {
  // With no signal the last reading stands.
  on_server = (await Server.marks.clock()) catch _ { return }
  @reading = Reading(on_server, lead_of(on_server))
}

// This is to the nearest minute.
fn lead_of(on_server: Moment) -> Duration {
  1m * (on_server - Clock.now() + 1m / 2).ms().floor_div(1m.ms())
}

// How long the device has slept since the reading, or else how far its clock has been changed.
fn jump() -> Duration { server_time_if_slept() - server_time() }
