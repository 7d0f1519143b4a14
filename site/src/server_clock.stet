// Marks and today's event end by the server's clock, since this device's may be wrong.
import calls
import ../../src/marks
import ./work_day { WorkDay }

// How far the server's clock is ahead of this device's. It's in whole minutes, so that a slow reply
// isn't taken for a wrong clock.
pub var server_lead = 0s

pub fn by_server_clock(on_device: Moment) -> Moment { on_device + @server_lead }
pub fn by_device_clock(on_server: Moment) -> Moment { on_server - @server_lead }

// A mark or an event that's saved now ends at this device's next 4 a.m.
pub fn end_of_work_day() -> Moment {
  day = WorkDay.around(Clock.now()) else fail calls.invalid("Set this device's time zone first.")
  by_server_clock(day.until)
}

pub fn compare_clocks() {
  // With no signal the last lead stands.
  on_server = (await Server.marks.clock()) catch _ { return }
  @server_lead = 1m * (on_server - Clock.now() + 30s).ms().floor_div(1m.ms())
}
