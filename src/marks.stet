// A supervisor marks a lot full, changes its mark, reopens it or puts its last mark back.
import calls { Seen }
import server/backend { Now, Staff, Tx, User }
import ../share/mark { Mark, Marks, Plan }
import ./access
import ./state { State, longest_work_day }

// The page follows these by itself, so it goes on sending drivers on where there's no signal.
export query current(_: User, db: State, now: Now) -> Marks {
  claim succeeds and every lot: Int {
    result.get(lot)
      == (if db.marks.row(lot) is some(it) and now < it.until { some(it) } else { none })
  }

  claim if succeeds and db.has_no_circles() { mark.leads_onward(result) }

  mark.still_on(db.marks.all().to_map(), now)
}

// A mark ends by this clock, since a phone's may be wrong.
export query clock(_: User, now: Now) -> Moment { now }

// The same, rounded down, so that a page which follows it hears of it only once a minute.
export query minute(_: User, now: Now) -> Moment { now.round_down(1m) }

// `revision` tells a lot that's been marked and reopened from one that's been left alone.
pub data Standing { key lot: Int, mark: Mark?, revision: Int }

export query standings(_: Staff, db: State, now: Now) -> List<Standing> {
  access.approved_book(db).list(:lot).map(lot => standing(db, lot.id, now))
}

fn standing(db: State, lot: Int, now: Moment) -> Standing {
  Standing { lot, mark: db.mark_on(lot, now), revision: revision_of(db, lot) }
}

fn revision_of(db: State, lot: Int) -> Int { db.history.count_by(it => it.lot, lot) }

// These are by lot. Full lots are included, since a page may see a mark end before it's told.
export query last_plans(_: Staff, db: State) -> Map<Int, Plan> {
  claim succeeds and every lot: Int { result.get(lot) == db.last_plan(lot) }

  var plans = db.last_plans.all().to_map()
  for lot, saved in db.marks.all().to_map() { plans[lot] = saved.plan }
  plans
}

// `until` is the next 4 a.m. by the supervisor's clock, which only their page knows.
// allow(mass-assignment): the mark that was seen is only compared, and the plan is checked.
export mutation save(
  _: Staff,
  edit db: State,
  edit tx: Tx,
  seen: Seen<Standing>,
  plan: Plan,
  until: Moment,
) {
  claim if succeeds { is_unchanged(seen.value, old db, tx.now) }

  // The mark says what was asked, and ends when it was asked to, unless that's over 25 hours on.
  claim if succeeds {
    db.marks.row(seen.value.lot) is some(saved)
      and saved.plan == plan
      and saved.until == min(until, tx.now + 25h)
  }

  claim if succeeds { is_allowed(plan, seen.value.lot, old db, tx.now) }
  claim if succeeds { changes_only(seen.value.lot, old db, db, tx.now) }

  lot = seen.value.lot
  check_standing(db, seen, tx.now)
  check_plan(db, lot, plan, tx.now)
  put_on(edit db, tx, lot, plan, until)
}

// `revision` is that of the lot's Standing. None of this changes at the moment that a mark ends.
pub data LastMark { lot: Int, plan: Plan, revision: Int }

// This is "Full again". `until` is as for `save`.
// allow(mass-assignment): the last mark that was seen is only compared.
export mutation put_back(
  _: Staff,
  edit db: State,
  edit tx: Tx,
  seen: Seen<LastMark>,
  until: Moment,
) {
  // It's refused for these reasons alone, so a replacement may have filled.
  claim succeeds
    == (is_current(seen.value, old db, tx.now)
      and until > tx.now
      and not would_circle(seen.value, old db, tx.now))

  // It saves just what the supervisor was shown.
  claim if succeeds {
    db.marks.row(seen.value.lot) is some(saved)
      and saved.plan == seen.value.plan
      and saved.until == min(until, tx.now + 25h)
  }

  claim if succeeds { changes_only(seen.value.lot, old db, db, tx.now) }

  lot = seen.value.lot
  plan = db.last_plan(lot) else fail calls.not_found("That lot no longer has a last mark.")
  seen.check_unchanged(LastMark { lot, plan, revision: revision_of(db, lot) }, message: has_changed)
  name = db.label_of(lot).name
  if db.mark_on(lot, tx.now) is not none { fail calls.invalid("“{name}” is full already.") }
  put_on(edit db, tx, lot, plan, until)

  // While this lot was open, one of its replacements may have filled and sent its drivers here.
  marks = db.marks.all().to_map()
  circling = mark.circling_lots(marks)
  proof same_circles(marks, seen.value, old db, tx.now)

  if not circling.is_empty() {
    other = circling.first_where(it => plan.has_replacement(it))
      else panic("any circle goes through this lot")
    fail calls.invalid(
      "“{db.label_of(other).name}” is full, and leads back to “{name}”. Use “Mark full” to pick another lot."
    )
  }
}

fn put_on(edit db: State, tx: Tx, lot: Int, plan: Plan, until: Moment) {
  if until <= tx.now {
    fail calls.invalid("That mark would have ended already. Try again.")
  }

  db.record_marking(tx, lot, plan)
  db.drop_ended_marks(tx.now)
  db.marks.put(lot, Mark { plan, until: min(until, tx.now + longest_work_day) })
}

// allow(mass-assignment): the mark that was seen is only compared.
export mutation reopen(_: Staff, edit db: State, edit tx: Tx, seen: Seen<Standing>) {
  claim if succeeds { is_unchanged(seen.value, old db, tx.now) }
  claim if succeeds { db.marks.row(seen.value.lot) is none }
  claim if succeeds { changes_only(seen.value.lot, old db, db, tx.now) }

  check_standing(db, seen, tx.now)
  db.record_marking(tx, seen.value.lot, none)
  db.take_mark_off(seen.value.lot)
}

const has_changed = "This lot's mark has changed since you saw it. Check it, and try again."

// Fails unless the lot still stands as the supervisor saw it.
fn check_standing(db: State, seen: Seen<Standing>, now: Moment) {
  lot = seen.value.lot
  if db.choices.get(lot)?.kind != :lot {
    fail calls.not_found("That lot is no longer on the list.")
  }

  seen.check_unchanged(standing(db, lot, now), message: has_changed)
}

fn check_plan(db: State, lot: Int, plan: Plan, now: Moment) {
  claim succeeds == is_allowed(plan, lot, db, now)

  was = db.mark_on(lot, now)?.plan
  check_replacement(db, lot, plan.usual.lot, was?.usual.lot, now)
  for vehicle, own in plan.own {
    if db.choices.get(vehicle)?.kind != :vehicle {
      fail calls.invalid("One of those vehicles is no longer on the list.")
    }

    check_replacement(db, lot, own.lot, was?.for_vehicle(vehicle).lot, now)
  }
}

// `kept` is the replacement that the same drivers have now.
fn check_replacement(db: State, lot: Int, replacement: Int?, kept: Int?, now: Moment) {
  id = replacement else return
  if id == lot { fail calls.invalid("A lot can't be its own replacement.") }
  if db.choices.get(id)?.kind != :lot {
    fail calls.invalid("One of those lots is no longer on the list. Pick again.")
  }

  if id != kept and db.mark_on(id, now) is not none {
    fail calls.invalid("“{db.label_of(id).name}” is full. Pick a lot that's open.")
  }
}

// ## What the claims mean

spec fn is_unchanged(seen: Standing, db: State, now: Moment) -> Bool {
  seen.mark == db.mark_on(seen.lot, now)
}

// The lot is open, and has the last mark that was seen, with no entry in the history since.
spec fn is_current(seen: LastMark, db: State, now: Moment) -> Bool {
  db.mark_on(seen.lot, now) is none
    and db.last_plan(seen.lot) == seen.plan
    and db.history.count_by(it => it.lot, seen.lot) == seen.revision
}

spec fn would_circle(last: LastMark, db: State, now: Moment) -> Bool {
  any lots: List<Int> { would_go_round(lots, last, db, now) }
}

spec fn plan_once_back(lot: Int, last: LastMark, db: State, now: Moment) -> Plan? {
  if lot == last.lot { last.plan } else { db.mark_on(lot, now)?.plan }
}

// With the last mark back, each of these lots would be full, and send some vehicle to one of them.
spec fn would_go_round(lots: [Int], last: LastMark, db: State, now: Moment) -> Bool {
  not lots.is_empty() and every lot in lots {
    plan_once_back(lot, last, db, now) is some(plan)
      and any next in lots { mark.sends_to(plan, next) }
  }
}

spec fn is_allowed(plan: Plan, lot: Int, db: State, now: Moment) -> Bool {
  was = db.mark_on(lot, now)?.plan
  may_replace(plan.usual.lot, lot, was?.usual.lot, db, now) and every vehicle, own in plan.own {
    db.choices.row(vehicle)?.kind == :vehicle
      and may_replace(own.lot, lot, was?.for_vehicle(vehicle).lot, db, now)
  }
}

// It's no lot, the one that these drivers had, or another that's open.
spec fn may_replace(replacement: Int?, lot: Int, had: Int?, db: State, now: Moment) -> Bool {
  id = replacement else return true
  db.choices.row(id)?.kind == :lot and id != lot and (id == had or db.mark_on(id, now) is none)
}

spec fn changes_only(lot: Int, before: State, after: State, now: Moment) -> Bool {
  identical(after.approved, before.approved)
    and identical(after.choices, before.choices)
    and every other: Int {
      other == lot or after.mark_on(other, now) == before.mark_on(other, now)
    }
}

proof fn same_circles(marks: Marks, last: LastMark, db: State, now: Moment) {
  require every lot: Int { marks.get(lot)?.plan == plan_once_back(lot, last, db, now) }
  claim would_circle(last, db, now) == not mark.leads_onward(marks)

  prove every lots: List<Int> {
    would_go_round(lots, last, db, now) == mark.go_round(marks, lots)
  }
}
