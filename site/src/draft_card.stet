// One draft: its wording, what it would do, and what this person may do about it.
import calls
import widgets/dialog
import widgets/relative_time { RelativeTime }
import widgets/toasts
import ../../share/book { Book }
import ../../share/change { Change }
import ../../share/impact { Effect, Shift }
import ../../src/drafts { ListedDraft }
import ../../src/review
import ./impact_report { ImpactReport, headline, is_new_note }
import ./labels { BeforeAndAfter }
import ./layout { Field }

// `is_paused` turns Approve off.
pub view DraftCard(book: Book, draft: ListedDraft, is_paused: Bool) {
  var is_sending_back = false
  live asked = draft.proposal.change
  live shifts = impact.shifts(book, @asked)
  live changes_note = @asked is :reword(rule) and is_new_note(book, rule.number, rule.wording.note)

  // If the draft changes under a supervisor's eyes, their next press is stopped.
  live decision = calls.deciding_on(draft.proposal)

  fn approve() {
    // This is read before the warning opens, since the book may change behind it.
    warned_of = impact.harms(@shifts)
    if not await accepts_any_harm(@shifts) { return }
    is_retiring = @asked is :retire(_)
    number = await Server.review.approve(@decision.seen, warned_of)
    toasts.show(
      "Rule {number} is {if is_retiring { "retired" } else { "in force" }}.",
      kind: :success,
    )
  }

  fn withdraw(verb: Str) {
    // allow(unchecked-edit): a draft is usually withdrawn because it has just been sent back.
    seen = calls.Seen.of(draft.proposal)
    if await dialog.confirm("{verb} this draft?", accept: "{verb} it", is_destructive: true) {
      await Server.drafts.withdraw(seen)
    }
  }

  <article class="card draft">
    <div class="stack">
      <DraftText draft={draft}/>
    </div>
    <div class="outcome">
      <h3>"If it's approved"</h3>
      <ImpactReport book={book} shifts={@shifts} changes_note={@changes_note}/>
    </div>
    if @is_sending_back and draft.may_review {
      <form
        on.submit={
          await Server.review.send_back(@decision.seen, form)
          @is_sending_back = false
        }
      >
        <Field label="What should change?" name="feedback" required autofocus autocomplete="off"/>
        <div class="row">
          <button class="primary">"Send it back"</button>
          <button type="button" on.click={@is_sending_back = false}>"Cancel"</button>
        </div>
      </form>
    } else if draft.may_review or draft.may_withdraw {
      <div class="row">
        if draft.may_review {
          <button class="primary" disabled={is_paused} on.click={await approve()}>"Approve"</button>
          <button on.click={@is_sending_back = true}>"Send back"</button>
        }
        if draft.is_mine and @asked is not :retire(_) {
          <a class="button" href="/drafts/{draft.proposal.id}">"Edit"</a>
        }
        if draft.may_withdraw {
          verb = if draft.is_mine { "Withdraw" } else { "Discard" }
          <button on.click={await withdraw(verb)}>{verb}</button>
        }
      </div>
    }
  </article>
}

view DraftText(draft: ListedDraft) {
  <div>
    <div class="row">
      <h2>{title(draft.proposal.change)}</h2>
      if draft.is_waiting {
        <span class="badge primary">"Waiting"</span>
      } else {
        <span class="badge warning">"Sent back"</span>
      }
    </div>
    <small class="muted">
      "{draft.author} · " <RelativeTime at={draft.sent_at} is_past={true}/>
    </small>
  </div>
  <BeforeAndAfter before={draft.proposal.before} after={draft.proposal.after}/>
  if not draft.reason.is_blank() { <p class="remark"><b>"Why: "</b>{draft.reason}</p> }
  if draft.feedback is some(feedback) {
    <p class="remark"><b>"{feedback_title(draft)}: "</b>{feedback}</p>
  }
}

pub fn feedback_title(draft: ListedDraft) -> Text {
  if draft.is_waiting { "Sent back earlier" } else { "Sent back" }
}

fn title(asked: Change) -> Text {
  match asked {
    :add(_) => "New rule"
    :reword(rule) => "Change rule {rule.number}"
    :retire(number) => "Retire rule {number}"
  }
}

// Asks first if the draft would leave attendants with a new conflict or gap.
fn accepts_any_harm(shifts: List<Shift>) -> Bool {
  var warnings = List<Text>()
  for effect in Effect.all {
    count = shifts.count(shift => shift.effect() == effect)
    if effect.is_harmful() and count > 0 { warnings.push("{headline(effect, count)}.") }
  }

  if warnings.is_empty() { return true }
  detail: Text = "{warnings.join(" ")} Attendants will be told to ask you."
  await dialog.confirm("Approve it anyway?", detail: detail, accept: "Approve anyway")
}
