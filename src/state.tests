// These tests break each rule on purpose. The mutations never do, so nothing else would notice if
// a rule were weakened or removed.
import ../share/rule { Rule }

fn named(kind: Kind, name: Str) -> SavedChoice {
  SavedChoice { kind, label: Label { name }, position: 0 }
}

const to_north = Wording { pass: 1, lot: 2 }
const to_south = Wording { pass: 1, lot: 3 }

fn draft_by(author_id: Str, change: Change, is_waiting: Bool = true) -> Private<SavedDraft> {
  Private(author_id, SavedDraft { change, reason: "", sent_at: Moment.epoch(), is_waiting })
}

// The next revision of the draft "add" or "sent back", as it's sent again and as it's sent back.
const resent = SavedDraft {
  change: :add(to_south),
  reason: "",
  sent_at: Moment.epoch(),
  revision: 2,
}

const returned = SavedDraft { ..resent, is_waiting: false, feedback: "No" }

// Rules 1 and 2 send Gold to North, rule 7 is retired, and Lee has a draft of each kind.
fn sample_state() -> State {
  var sample = State {}
  sample.names.insert("lee", SavedName("Lee"))
  sample.names.insert("sam", SavedName("Sam"))
  sample.choices.insert(1, named(:pass, "Gold"))
  sample.choices.insert(2, named(:lot, "North"))
  sample.choices.insert(3, named(:lot, "South"))
  for number in 1..=2 {
    sample.approved.insert(number, SavedRule { wording: to_north, draft_id: "" })
  }

  sample.approved.insert(7, SavedRule { wording: none, draft_id: "" })
  sample.drafts.insert("revive", draft_by("lee", :reword(Rule { number: 7, wording: to_south })))
  sample.drafts.insert("add", draft_by("lee", :add(to_south)))
  sample.drafts.insert("reword", draft_by("lee", :reword(Rule { number: 1, wording: to_south })))
  sample.drafts.insert("retire", draft_by("lee", :retire(2)))
  sample.drafts.insert("sent back", draft_by("lee", :add(to_south), is_waiting: false))
  sample.drafts.insert("muddled", draft_by("lee", :add(Wording { pass: 2, lot: 1 })))
  sample.drafts.insert("earlier", draft_by("lee", :add(to_south)))  // Its id is in the history too.
  sample.history.insert("earlier", SavedEntry { position: 1, deed: :approval(approval_of(3)) })
  sample
}

fn approval_of(number: Int, approver_id: Str = "sam") -> Approval {
  Approval {
    number,
    before: none,
    after: none,
    reason: "",
    author_id: "lee",
    author_name: "Lee",
    approver_id,
    approver_name: "Sam",
    approved_at: Moment.epoch(),
  }
}

fn force_entry(edit db: State, id: Str, approval: Approval) {
  db.history.put(id, SavedEntry { position: 2, deed: :approval(approval) })
}

fn force_name(edit db: State, user_id: Str, name: UserName) {
  _ = db.set_name(saved_state.fake_tx("sam", Moment.epoch(), Role.supervisor.rank), user_id, name)
}

fn force_approval(edit db: State, draft_id: Str, number: Int, wording: Wording?) {
  db.approved.put(number, SavedRule { wording, draft_id })
  db.drafts.remove(draft_id)
  force_entry(edit db, draft_id, approval_of(number))
}

// Returns the name of the first rule that the edit breaks. Sam is the supervisor, Ada is an
// attendant, and anyone else is a lot leader.
fn broken_by(user_id: Str, make_edit: fn(edit State), before: State = sample_state()) -> Text? {
  role: Role = match user_id {
    "sam" => :supervisor
    "ada" => :attendant
    else => :leader
  }

  var after = copy before, tx = saved_state.fake_tx(user_id, Moment.epoch(), role.rank)
  make_edit(edit after)
  saved_state.run_rules(before, after, edit tx)
  tx.broken_rule.map(broken => "{broken.text()}")
}

test "only a supervisor sets someone else's name" {
  expect broken_by(each("ada", "sam"), db => force_name(edit db, "ada", "Ada")) is none
  expect broken_by("lee", db => force_name(edit db, "ada", "Ada"))
    == "only a supervisor sets someone else's name"
}

test "only a supervisor changes a name, even their own" {
  expect broken_by("sam", db => force_name(edit db, each("lee", "sam"), "New")) is none
  expect broken_by("lee", db => force_name(edit db, "lee", "Sam"))
    == "only a supervisor changes a name"
  expect broken_by("lee", db => db.names.remove("lee")) == "only a supervisor changes a name"
}

test "the earliest name on record never changes" {
  expect broken_by("sam", db => db.names.put("lee", SavedName { current: "Lee", earliest: "Kim" }))
    == "the earliest name on record never changes"
}

test "only a supervisor changes the lists" {
  (other, rule) = (each("ada", "lee"), "only a supervisor changes what attendants see")
  expect broken_by("sam", db => db.choices.put(9, named(:pass, "Blue"))) is none
  expect broken_by(other, db => db.choices.put(9, named(:pass, "Blue"))) == rule
  expect broken_by(other, db => db.choices.put(1, named(:pass, "Blue"))) == rule
}

test "only a supervisor says what today's event is" {
  announced = Announcement { event: 1, until: Moment.epoch() }
  expect broken_by("sam", db => { db.today = announced }) is none
  expect broken_by("lee", db => { db.today = announced })
    == "only a supervisor changes what attendants see"
}

test "today's event lasts 25 hours at most" {
  longest = Announcement { event: 1, until: Moment.epoch() + 25h }
  too_long = Announcement { ..longest, until: longest.until + 1ms }
  expect broken_by("sam", db => { db.today = longest }) is none
  expect broken_by("sam", db => { db.today = too_long }) == "today's event ends within 25 hours"
}

test "only a supervisor approves" {
  expect broken_by("sam", db => force_approval(edit db, "add", 3, to_south)) is none
  expect broken_by("sam", db => force_approval(edit db, "reword", 1, to_south)) is none
  expect broken_by("sam", db => force_approval(edit db, "retire", 2, none)) is none
  expect broken_by(each("ada", "lee"), db => force_approval(edit db, "add", 3, to_south))
    == "only a supervisor changes what attendants see"
}

test "a rule changes only as a waiting draft says" {
  rule = "a rule changes only as a waiting draft says"
  with_note = Wording { ..to_south, note: "Gate 2" }
  expect broken_by("sam", db => force_approval(edit db, "add", 3, with_note)) == rule
  expect broken_by("sam", db => force_approval(edit db, "reword", 1, with_note)) == rule
  expect broken_by("sam", db => force_approval(edit db, each("add", "reword"), 2, to_south)) == rule
  expect broken_by("sam", db => force_approval(edit db, "retire", 1, none)) == rule
  expect broken_by("sam", db => force_approval(edit db, "sent back", 3, to_south)) == rule
  expect broken_by("sam", db => force_approval(edit db, "unknown", 3, to_south)) == rule
  expect broken_by("sam", db => db.approved.remove(1)) == rule

  still_open = SavedRule { wording: to_south, draft_id: "add" }
  expect broken_by("sam", db => db.approved.put(3, still_open)) == rule
}

test "a retired rule's number is never used again, even if a draft asks for it" {
  expect broken_by("sam", db => force_approval(edit db, "revive", 7, to_south))
    == "a retired rule's number is never used again"
}

test "rules are numbered from 1" {
  expect broken_by("sam", db => force_approval(edit db, "add", each(0, -1), to_south))
    == "rules are numbered from 1"
}

test "only its author words a draft" {
  (other, rule) = (each("sam", "kim", "ada"), "only its author words a draft")
  reworded = Private("lee", SavedDraft { ..resent, change: :add(to_north) })
  expect broken_by("lee", db => db.drafts.put("add", reworded)) is none
  expect broken_by(other, db => db.drafts.put("add", reworded)) == rule
  expect broken_by(other, db => db.drafts.put("add", draft_by(other, :add(to_south)))) == rule
  expect broken_by(other, db => db.drafts.put("new", draft_by("lee", :add(to_north)))) == rule
  expect broken_by("ada", db => db.drafts.put("new", draft_by("ada", :add(to_north)))) == rule
  expect broken_by("kim", db => db.drafts.remove("add")) == rule

  sent_back = Private("lee", returned)
  expect broken_by("sam", db => db.drafts.put("add", sent_back)) is none
  expect broken_by("kim", db => db.drafts.put("add", sent_back)) == rule
}

test "a supervisor who sends a draft back says why, and changes nothing else" {
  tampered = each(
    Private("sam", returned),
    Private("kim", returned),
    Private("lee", SavedDraft { ..returned, change: :add(to_north) }),
    Private("lee", SavedDraft { ..returned, reason: "Sam's own" }),
    Private("lee", SavedDraft { ..returned, sent_at: Moment.epoch() + 1h }),
    Private("lee", SavedDraft { ..returned, feedback: none }),
    Private("lee", SavedDraft { ..returned, is_waiting: true }),
  )

  expect broken_by("sam", db => db.drafts.put("add", tampered)) == "only its author words a draft"
}

test "a draft that was sent back stays as it is until its author sends it again" {
  waiting = Private("lee", SavedDraft { ..returned, is_waiting: true })
  expect broken_by("lee", db => db.drafts.put("sent back", waiting)) is none
  expect broken_by("sam", db => db.drafts.put("sent back", each(waiting, Private("lee", returned))))
    == "only its author words a draft"
}

test "a supervisor discards someone else's draft only after it has been sent back" {
  rule = "only its author words a draft"
  expect broken_by("lee", db => db.drafts.remove(each("add", "sent back"))) is none
  expect broken_by("sam", db => db.drafts.remove("sent back")) is none
  expect broken_by("sam", db => db.drafts.remove("add")) == rule
  expect broken_by("kim", db => db.drafts.remove("sent back")) == rule
}

test "a draft's revision goes up whenever it changes" {
  uncounted = Private("lee", SavedDraft { ..returned, revision: each(0, 1) })
  expect broken_by(each("lee", "sam"), db => db.drafts.put("add", uncounted))
    == "a draft's revision goes up whenever it changes"
}

test "a rule's choices are on the right lists, and stay there" {
  expect broken_by("sam", db => force_approval(edit db, "muddled", 3, Wording { pass: 2, lot: 1 }))
    == "a rule names choices from the right lists"

  rule = "a choice stays listed while a rule names it"
  expect broken_by("sam", db => db.choices.remove(3)) is none
  expect broken_by("sam", db => db.choices.remove(each(1, 2))) == rule
  expect broken_by("sam", db => db.choices.put(1, named(:event, "Gold"))) == rule
}

test "the store refuses a name that's on the list already, and a second draft for a rule" {
  sample = sample_state()
  expect sample.choices.has_conflict(9, named(:pass, " gOLD "))
  expect not sample.choices.has_conflict(9, named(:lot, "Gold"))

  rewording = Change.to(to_south, 2)
  expect sample.drafts.has_conflict("new", draft_by("kim", each(rewording, :retire(1))))
  expect not sample.drafts.has_conflict("new", draft_by("kim", :add(to_south)))
}

test "every approval is in the history, which never changes" {
  record = each(none, some(approval_of(9)), some(approval_of(3, approver_id: "sue")))
  expect broken_by("sam", db => {
    force_approval(edit db, "add", 3, to_south)
    if record is some(wrong) {
      force_entry(edit db, "add", wrong)
    } else {
      db.history.remove("add")
    }
  }) == "every approval is in the history"

  rule = "the history never changes"
  expect broken_by("sam", db => db.history.remove("earlier")) == rule
  expect broken_by("sam", db => force_entry(edit db, "earlier", approval_of(2))) == rule
}

test "the history tells only of what was done, as it was" {
  rule = "the history tells only of what was done, as it was"
  expect broken_by("sam", db => force_entry(edit db, each("add", "unknown"), approval_of(1)))
    == rule

  misreported = each(
    Approval { ..approval_of(3), author_id: "sam" },
    Approval { ..approval_of(3), author_name: each(none, some("Sam")) },
    Approval { ..approval_of(3), approver_name: each(none, some("Lee")) },
    Approval { ..approval_of(3), reason: "Sam's own" },
    Approval { ..approval_of(3), approved_at: Moment.epoch() + 1h },
  )

  expect broken_by("sam", db => {
    force_approval(edit db, "add", 3, to_south)
    force_entry(edit db, "add", misreported)
  }) == rule
}

test "an old entry in the history doesn't count for a draft that has the same id" {
  expect broken_by("sam", db => force_approval(edit db, "earlier", 3, to_south))
    == "every approval is in the history"
  expect broken_by("sam", db => db.drafts.remove("earlier")) == "only its author words a draft"
}

const north_to_far = Rename {
  what: :choice(2, :lot),
  old_name: "North",
  new_name: "Far",
  renamer_id: "sam",
  renamer_name: "Sam",
  renamed_at: Moment.epoch(),
}

fn force_rename(edit db: State, rename: Rename, position: Int = 2) {
  db.choices.put(2, named(:lot, "Far"))
  db.history.put("rename 2", SavedEntry { position, deed: :rename(rename) })
}

test "every rename is in the history" {
  rule = "every rename is in the history"
  renamed = SavedName { current: "Kim", earliest: "Lee" }
  expect broken_by("sam", db => force_rename(edit db, north_to_far)) is none
  expect broken_by("sam", db => db.choices.put(2, named(:lot, "Far"))) == rule
  expect broken_by("sam", db => db.names.put("lee", renamed)) == rule

  other: Renamed = each(:choice(3, :lot), :choice(2, :pass), :person("lee"))
  expect broken_by("sam", db => force_rename(edit db, Rename { ..north_to_far, what: other }))
    == rule
}

test "a rename's entry is the only one for it, and has the names, the renamer and the time" {
  rule = "the history tells only of what was done, as it was"
  misreported = each(
    Rename { ..north_to_far, old_name: "South" },
    Rename { ..north_to_far, new_name: "Near" },
    Rename { ..north_to_far, renamer_id: "lee" },
    Rename { ..north_to_far, renamer_name: "Lee" },
    Rename { ..north_to_far, renamed_at: Moment.epoch() + 1h },
  )

  expect broken_by("sam", db => force_rename(edit db, misreported)) == rule
  expect broken_by("sam", db => force_rename(edit db, north_to_far, position: 1)) == rule
  expect broken_by("sam", db => {
    force_rename(edit db, north_to_far)
    db.history.put("again", SavedEntry { position: 2, deed: :rename(north_to_far) })
  }) == rule

  unchanged = SavedEntry {
    position: 2,
    deed: :rename(Rename { ..north_to_far, new_name: "North" }),
  }

  expect broken_by("sam", db => db.history.put("rename 2", unchanged)) == rule
}

const north_full = Mark {
  plan: Plan { usual: Replacement { lot: 3, note: "Gate 2" } },
  until: Moment.epoch() + 25h,
}

fn force_mark(edit db: State, user_id: Str, lot: Int, mark: Mark) {
  db.record_marking(saved_state.fake_tx(user_id, Moment.epoch(), 0), lot, mark.plan)
  db.marks.put(lot, mark)
}

test "only a supervisor marks a lot, and for 25 hours at most" {
  other = each("ada", "lee")
  expect broken_by("sam", db => force_mark(edit db, "sam", 2, north_full)) is none
  expect broken_by(other, db => force_mark(edit db, other, 2, north_full))
    == "only a supervisor changes what attendants see"

  too_long = Mark { ..north_full, until: north_full.until + 1ms }
  expect broken_by("sam", db => force_mark(edit db, "sam", 2, too_long))
    == "a mark ends within 25 hours"
}

test "every marking, change and reopening is in the history" {
  rule = "every change to a mark is in the history"
  expect broken_by("sam", db => db.marks.put(2, north_full)) == rule

  var marked = sample_state()
  marked.marks.put(2, north_full)
  for changed in [
    Mark { ..north_full, plan: Plan {} },
    Mark { ..north_full, until: Moment.epoch() },
  ] {
    expect broken_by("sam", db => db.marks.put(2, changed), before: marked) == rule
  }

  expect broken_by("sam", db => db.marks.remove(2), before: marked) == rule
}

test "a mark's entry has the lot, the replacements, the supervisor and the time" {
  var marked = sample_state()
  force_mark(edit marked, "sam", 2, north_full)
  some(:marking(marking)) = marked.history.get("marking 2")?.deed else never
  misreported = each(
    Marking { ..marking, lot: Label { name: "South" } },
    Marking { ..marking, before: marking.after },
    Marking { ..marking, after: each(none, some(marked.plan_phrase(Plan {}))) },
    Marking { ..marking, marker_id: "lee" },
    Marking { ..marking, marker_name: "Lee" },
    Marking { ..marking, marked_at: Moment.epoch() + 1h },
  )

  rule = "the history tells only of what was done, as it was"
  expect broken_by("sam", db => {
    db.marks.put(2, north_full)
    db.record("marking 2", :marking(misreported))
  }) == rule

  unchanged = Marking { ..marking, after: none }
  expect broken_by("sam", db => db.record("marking 2", :marking(unchanged))) == rule
}

test "a choice stays listed while a mark names it" {
  var marked = sample_state()
  marked.marks.put(2, north_full)
  expect broken_by("sam", db => db.choices.remove(3), before: marked)
    == "a choice stays listed while a mark names it"
}

test "only a new mark or a removal from a list changes a last mark" {
  rule = "only a new mark or a removal from a list changes a last mark"
  var ended = sample_state()
  ended.marks.put(2, Mark { ..north_full, until: Moment.epoch() })
  expect broken_by("sam", db => db.take_mark_off(2), before: ended) is none
  expect broken_by("sam", db => db.marks.remove(2), before: ended) == rule
  reworded = Mark { plan: Plan {}, until: Moment.epoch() }
  expect broken_by("sam", db => db.marks.put(2, reworded), before: ended) == rule

  ended.take_mark_off(2)
  expect broken_by("sam", db => db.last_plans.remove(2), before: ended) == rule
  expect broken_by("sam", db => db.last_plans.put(each(2, 3), Plan {}), before: ended) == rule
}
