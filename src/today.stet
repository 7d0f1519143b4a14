// Today's event, which is picked for attendants so that they only have to pick the other two.
import calls { Seen }
import server/backend { Now, Staff, Tx, User }
import ./state { Announcement, State }

// This covers an event day from the first shift to the last, and ends before the next begins.
const lasts = 16h

pub data Today { event: Int, until: Moment }

export query current(_: User, db: State, now: Now) -> Today? { still_on(db, now) }

fn still_on(db: State, now: Moment) -> Today? {
  announced = try db.today
  if now >= announced.until { return none }
  Today { event: announced.event, until: announced.until }
}

// Passing none takes the announcement down.
export mutation announce(_: Staff, edit db: State, edit tx: Tx, seen: Seen<Today?>, event: Int?) {
  // An event that's still on is only ended or replaced by someone who has seen it.
  claim if succeeds and old db.today is some(was) and tx.now < was.until {
    seen.value == Today { event: was.event, until: was.until }
  }

  claim if succeeds { db.today?.event == event }

  seen.check_unchanged(still_on(db, tx.now), message: "Today's event has changed since you saw it.")
  if event is some(id) and db.choices.get(id)?.kind != :event {
    fail calls.invalid("That event is no longer on the list.")
  }

  db.today = event.map(id => Announcement { event: id, until: tx.now + lasts })
}
