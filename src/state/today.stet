// Today's event.
part of state

pub data Announcement { event: Int, until: Moment }

pub Announcement is Json  // The whole crew may read all of it, and a supervisor may set all of it.

// ## Rules

fn check_todays_event(before: State, after: State, edit tx: saved_state.Tx) {
  today = after.today
  is_event_in_time =
    today == before.today or (today?.until else tx.now) <= tx.now + longest_work_day
  kept_event_end = tx.keeps_rule("today's event ends within 25 hours", is_event_in_time)
  proved require kept_event_end
}
