// The marks on full lots, and each lot's last mark.
part of state

pub fn State.mark_on(self, lot: Int, now: Moment) -> Mark? {
  // The rules and the mutations both call this, so only this claim would notice a slip in it.
  claim result == (if @marks.row(lot) is some(it) and now < it.until { some(it) } else { none })

  saved = try @marks.get(lot)
  if now < saved.until { saved } else { none }
}

// What the lot's newest mark says, whether it's still on or not. For an open lot, that's its last
// mark, so nothing has to be saved at the moment that a mark ends.
pub fn State.last_plan(self, lot: Int) -> Plan? {
  // The rules and the mutations both call this, so only this claim would notice a slip in it.
  claim result == (if @marks.row(lot) is some(it) { some(it.plan) } else { @last_plans.row(lot) })

  if @marks.get(lot) is some(saved) { saved.plan } else { @last_plans.get(lot) }
}

pub fn State.take_mark_off(edit self, lot: Int) {
  saved = @marks.get(lot) else return
  @marks.remove(lot)
  @last_plans.put(lot, saved.plan)
}

// Call this before a change that an ended mark would get in the way of. Then no such mark can come
// back if the server's clock is put back.
pub fn State.drop_ended_marks(edit self, now: Moment) {
  claim identical(self, State { ..old self, marks: @marks, last_plans: @last_plans })
  claim every lot: Int { @marks.row(lot) == (old self).mark_on(lot, now) }
  claim every lot: Int { @last_plan(lot) == (old self).last_plan(lot) }

  for lot in @marks.all().keys() {
    if @mark_on(lot, now) is none { @take_mark_off(lot) }
  }
}

// Call this when a choice is removed, after `drop_ended_marks`.
pub fn State.trim_last_plans(edit self, choice_id: Int) {
  claim identical(self, State { ..old self, last_plans: @last_plans })
  claim every lot: Int {
    is_what_remains(@last_plans.row(lot), (old self).last_plans.row(lot), lot, choice_id)
  }

  lots = @last_plans.all().keys()
  for at, lot in lots {
    invariant every other: Int {
      (left, was) = (@last_plans.row(other), (old self).last_plans.row(other))
      if lots[..at].has(other) {
        is_what_remains(left, was, other, choice_id)
      } else {
        identical(left, was)
      }
    }

    plan = @last_plans.get(lot) else never
    if lot == choice_id or plan.has_replacement(choice_id) {
      @last_plans.remove(lot)
    } else if plan.own.has(choice_id) {
      @last_plans.put(lot, Plan { ..plan, own: plan.own.filter((it, _) => it != choice_id) })
    }
  }
}

// A last mark is forgotten if it names the lot that's removed. Otherwise it loses only the removed
// vehicle's own replacement.
pub spec fn is_what_remains(left: Plan?, before: Plan?, lot: Int, removed: Int) -> Bool {
  was = before else return left is none
  if lot == removed or mark.sends_to(was, removed) { return left is none }
  left is some(now) and now.usual == was.usual and every vehicle: Int {
    now.own.get(vehicle) == (if vehicle == removed { none } else { was.own.get(vehicle) })
  }
}

pub fn State.lot_whose_mark_names(self, choice_id: Int) -> Int? {
  claim (result is none) == (every lot: Int {
    if @marks.row(lot) is some(it) { lot != choice_id and not it.plan.names(choice_id) }
  })

  @marks.all().to_list().first_where(((lot, it)) => lot == choice_id or it.plan.names(choice_id))?.0
}

// ## Rules

fn check_marks(before: State, after: State, edit tx: saved_state.Tx) {
  State { choices, marks, last_plans, .. } = after

  keeps_marked_choices = choices.all_changes(before.choices, (id, _, new_choice) => {
    new_choice is not none or after.lot_whose_mark_names(id) is none
  })

  kept_marked = tx.keeps_rule("a choice stays listed while a mark names it", keeps_marked_choices)
  proved require kept_marked

  is_choice_removed = not choices.all_changes(before.choices, (_, _, now) => now is not none)
  are_old_marks_kept =
    marks.all_changes(before.marks, (lot, _, _) => keeps_last_mark(before, after, lot, tx.now))
  are_last_plans_kept = last_plans.all_changes(before.last_plans, (lot, _, _) => {
    keeps_last_mark(before, after, lot, tx.now)
  })

  kept_last_marks = tx.keeps_rule(
    "only a new mark or a removal from a list changes a last mark",
    (are_old_marks_kept and are_last_plans_kept) or is_choice_removed,
  )
  proved require kept_last_marks

  if not tx.skips_proof {
    proved require if before.has_no_circles() { after.has_no_circles() }
  }

  end_in_time =
    marks.all_new_values(before.marks, it => it.until, until => until <= tx.now + longest_work_day)
  kept_ends = tx.keeps_rule("a mark ends within 25 hours", end_in_time)
  proved require kept_ends
}

fn keeps_last_mark(before: State, after: State, lot: Int, now: Moment) -> Bool {
  after.mark_on(lot, now) is not none or after.last_plan(lot) == before.last_plan(lot)
}

pub spec fn State.has_no_circles(self) -> Bool {
  every lots: List<Int> { not @go_round(lots) }
}

// Each of these lots has a mark that sends some vehicle to one of them.
pub spec fn State.go_round(self, lots: [Int]) -> Bool {
  not lots.is_empty() and every lot in lots {
    @marks.row(lot) is some(it) and any next in lots { mark.sends_to(it.plan, next) }
  }
}
