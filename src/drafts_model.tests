// The server against a plain model of NOTES.md, with several drafts open at once. The model says
// which calls have to succeed as well as which are refused, which no claim does.
import calls { Edit, Seen }
import server/scenarios { TestClient }
import ../share/change { Change }
import ../share/rule { Rule, Wording }
import ./answers
import ./drafts { ListedDraft, Writing }
import ./history
import ./main { play }
import ./review
import ./scenes/requests { harms_of, propose, publish }
import ./scenes/stadium { bus, gold, north, set_up_lists, south }
import ./scenes/users { attendant, leader }

with scenarios

table Person | shown_as: Str {
  sam        | "Supervisor"
  lee        | "lee"
  kim        | "kim"
}

// With so few wordings, a draft often repeats a rule or differs from it only by a note.
data Drawn { is_for_buses: Bool, is_north: Bool, has_note: Bool }

fn Drawn.wording(self) -> Wording {
  Wording {
    pass: gold,
    vehicle: if @is_for_buses { bus } else { none },
    lot: if @is_north { north } else { south },
    note: if @has_note { "Gate 4" } else { "" },
  }
}

type Verb = add | reword | retire | revise | withdraw | send_back | approve

// `pick` chooses among the rules or the drafts that there are by then.
data Step { who: Person, verb: Verb, pick: u8, drawn: Drawn }
type Steps = List<Step> where it.size <= 20

data OpenDraft { author: Text, change: Change, reason: Text = "", is_waiting: Bool = true }

// `drafts` has the oldest first. `approvals` has the rules' numbers, with the newest first.
data Model { rules: List<Rule>, drafts: List<OpenDraft>, approvals: List<Int> }

fn Model.is_pointless(self, asked: Change) -> Bool {
  new = asked.wording() else return false
  @rules.any(rule => if rule.number == asked.number() {
    rule.wording == new
  } else {
    (rule.wording.vehicle, rule.wording.lot) == (new.vehicle, new.lot)
  })
}

// Each of the next two returns whether the call is allowed.
fn Model.open(edit self, who: Person, asked: Change, reason: Str) -> Bool {
  has_rival = asked is not :add(_) and @drafts.any(it => it.change.number() == asked.number())
  if has_rival or @is_pointless(asked) { return false }
  @drafts.push(OpenDraft { author: who.shown_as, change: asked, reason })
  true
}

fn Model.act_on(edit self, at: Int, step: Step, reason: Str) -> Bool {
  draft = copy @drafts[at]
  (is_author, is_supervisor) = (draft.author == step.who.shown_as, step.who is :sam)
  match step.verb {
    :revise => {
      asked = Change.to(step.drawn.wording(), draft.change.number())
      if not is_author or draft.change is :retire(_) or @is_pointless(asked) { return false }
      @drafts[at] = OpenDraft { author: draft.author, change: asked, reason }
    }
    :withdraw => {
      if not (is_author or (is_supervisor and not draft.is_waiting)) { return false }
      _ = @drafts.remove(at)
    }
    :send_back => {
      if not (is_supervisor and draft.is_waiting) { return false }
      @drafts[at].is_waiting = false
    }
    else => {
      if not (is_supervisor and draft.is_waiting) or @is_pointless(draft.change) { return false }
      number = draft.change.number() else ((@approvals.max() else 0) + 1)
      @rules.retain(rule => rule.number != number)
      if draft.change.wording() is some(wording) { @rules.push(Rule { number, wording }) }
      @rules.sort_by(rule => rule.number)
      @approvals.insert(0, number)
      _ = @drafts.remove(at)
    }
  }

  true
}

// Takes the step in both, unless there's no rule or draft to take it on.
fn take_step(edit model: Model, member: TestClient, step: Step, reason: Str) {
  typed = Writing { wording: step.drawn.wording(), reason }
  (reply, is_allowed) = match step.verb {
    :add => (
      member.post_call(Server.drafts.add(typed)),
      model.open(step.who, :add(typed.wording), reason),
    )
    :reword | :retire => {
      if model.rules.is_empty() { return }
      rule = copy model.rules[step.pick % model.rules.size]
      if step.verb is :retire {
        call = Server.drafts.retire(Seen.of(rule), reason)
        (member.post_call(call), model.open(step.who, :retire(rule.number), reason))
      } else {
        call = Server.drafts.reword(rule.number, Edit.of(Writing { wording: rule.wording }, typed))
        (
          member.post_call(call),
          model.open(step.who, Change.to(typed.wording, rule.number), reason),
        )
      }
    }
    else => {
      if model.drafts.is_empty() { return }
      at = step.pick % model.drafts.size
      (
        call_about(oldest_first(member)[at], member, step.verb, typed),
        model.act_on(at, step, reason),
      )
    }
  }

  expect if is_allowed { reply.status() == 200 } else { 400 <= reply.status() < 500 }
}

fn call_about(
  draft: ListedDraft,
  member: TestClient,
  verb: Verb,
  typed: Writing,
) -> scenarios.Reply {
  seen = Seen.of(draft.proposal)
  saved = Writing { wording: seen.value.change.wording() else typed.wording, reason: draft.reason }
  match verb {
    :revise => member.post_call(Server.drafts.revise(seen.value.id, Edit.of(saved, typed)))
    :withdraw => member.post_call(Server.drafts.withdraw(seen))
    :send_back => member.post_call(Server.review.send_back(seen, "No"))
    else => member.post_call(Server.review.approve(seen, harms_of(seen, member)))
  }
}

fn oldest_first(member: TestClient) -> List<ListedDraft> {
  member.send(Server.drafts.list()).sorted_by(it => it.proposal.id[..])
}

fn as_served(to_supervisor: TestClient, to_attendant: TestClient) -> Model {
  Model {
    rules: to_attendant.send(Server.answers.approved()).rules,
    drafts: oldest_first(to_supervisor).map(it => OpenDraft {
      author: it.author,
      change: it.proposal.change,
      reason: it.reason,
      is_waiting: it.is_waiting,
    }),
    approvals: to_supervisor.send(Server.history.list(none)).entries.map(entry => {
      :approval(approval) = entry.deed else panic("nothing is renamed here")
      approval.number
    }),
  }
}

test "the server agrees with a plain model of drafts and approvals" (steps: Steps) {
  set_time_limit(3m)
  play(() => {
    (crew, ada) = ([set_up_lists(), leader("lee"), leader("kim")], attendant("ada"))
    publish(crew[0], Wording { pass: gold, lot: north })
    _ = propose(crew[1], Wording { pass: gold, lot: south })
    _ = propose(crew[2], Wording { pass: gold, vehicle: bus, lot: south })

    var model = as_served(crew[0], ada)
    for at, step in steps {
      take_step(edit model, crew[Int(step.who)], step, "Step {at}")
      expect as_served(crew[0], ada) == model
    }
  })
}
