// Today's event, which is picked for attendants so that they only have to pick the other two.
import calls { Seen }
import server/backend { Now, Staff, Tx, User }
import ./state { Announcement, State, longest_work_day }

export query current(_: User, db: State, now: Now) -> Announcement? {
  claim succeeds
    and result == (if db.today is some(it) and now < it.until { some(it) } else { none })

  still_on(db, now)
}

fn still_on(db: State, now: Moment) -> Announcement? {
  announced = try db.today
  if now < announced.until { announced } else { none }
}

// Passing none takes the announcement down. Otherwise its `until` is the next 4 a.m. by the
// supervisor's clock, which only their page knows.
// allow(mass-assignment): what was seen is only compared, and both fields of `asked` are checked.
export mutation announce(
  _: Staff,
  edit db: State,
  edit tx: Tx,
  seen: Seen<Announcement?>,
  asked: Announcement?,
) {
  // An event that's still on is only ended or replaced by someone who has seen it.
  claim if succeeds and old db.today is some(was) and tx.now < was.until { seen.value == was }

  claim if succeeds { db.today?.event == asked?.event }

  // It ends when it was asked to, unless that's over 25 hours on.
  claim if succeeds and asked is some(it) { db.today?.until == min(it.until, tx.now + 25h) }

  seen.check_unchanged(still_on(db, tx.now), message: "Today's event has changed since you saw it.")
  Announcement { event, until } = asked else {
    db.today = none
    return
  }

  if db.choices.get(event)?.kind != :event {
    fail calls.invalid("That event is no longer on the list.")
  }

  if until <= tx.now {
    fail calls.invalid("That event would have ended already. Try again.")
  }

  db.today = Announcement { event, until: min(until, tx.now + longest_work_day) }
}
