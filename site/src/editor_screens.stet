// Where a leader writes: a new rule, a change to an approved one, or a draft of their own again.
import calls
import editing { Draft }
import router
import widgets/dialog
import widgets/toasts
import ../../share/book { Book }
import ../../share/rule { Rule }
import ../../src/drafts { ListedDraft, Writing }
import ./draft_card { feedback_title }
import ./labels { PhraseText }
import ./layout { Field, ListsNeeded, Shell }
import ./writing_fields { WritingFields }

// The grid links here with the situation that needs a rule. `occasion` is its event, as in
// lookup_screen.stet.
view NewRuleScreen(
  pass: Int? = none,
  vehicle: Int? = none,
  occasion: Int? = none,
) at "/rules/new" in Shell {
  live book = await Server.drafts.workbook()
  var draft = Draft<Writing>.blank().preset((edit new) => {
    new.wording.pass.set(pass)
    new.wording.vehicle.set(vehicle)
    new.wording.event.set(occasion)
  })

  <title>"New rule"</title>
  <hgroup>
    <h1>"New rule"</h1>
    <p>
      "Leave open whatever doesn't matter. The more conditions a rule names, the more it outranks."
    </p>
  </hgroup>
  if not @book.has_every_list() {
    <ListsNeeded/>
  } else {
    <form
      edits={edit @draft}
      key="{pass else 0} {vehicle else 0} {occasion else 0}"
      on.submit={
        _ = await Server.drafts.add(form)
        show_sent()
      }
    >
      <WritingFields
        writing={edit @draft}
        book={@book}
        number={none}
        on.cancel={router.push("/rules")}
      />
    </form>
  }
}

view ChangeRuleScreen(number: Int) at "/rules/{number}/change" in Shell {
  live book = await Server.drafts.workbook()
  live all = await Server.drafts.list()

  <title>"Change rule {number}"</title>
  if @book.rule(number) is some(current) {
    <RuleChanger
      book={@book}
      current={current}
      rival={@all.first_where(it => it.proposal.change.number() == number)}
    />
  } else {
    <h1>"Rule {number} isn't in the book"</h1>
    <a href="/rules">"See the rules"</a>
  }
}

// `rival` is a draft that's already open for this rule.
view RuleChanger(book: Book, current: Rule, rival: ListedDraft?) {
  var draft = Draft.of(Writing { wording: current.wording })
  var is_retiring = false

  <header>
    <hgroup>
      <h1>"Change rule {current.number}"</h1>
      <p>"It stays in force as it is until a supervisor approves your draft."</p>
    </hgroup>
    <button on.click={@is_retiring = true}>"Retire this rule"</button>
  </header>
  if rival is some(open) {
    <p class="alert warning">
      <span>
        "This rule has "
        <a href="/drafts">"an open draft"</a>
        " by {open.author}, and can only have one at a time."
      </span>
    </p>
  }
  <form
    edits={edit @draft}
    key={current.number}
    on.submit={
      await Server.drafts.reword(current.number, form)
      show_sent()
    }
  >
    <WritingFields
      writing={edit @draft}
      book={book}
      number={current.number}
      on.cancel={router.push("/rules")}
    />
  </form>
  if @is_retiring {
    <RetireDialog book={book} current={current} on.close={@is_retiring = false}/>
  }
}

view RetireDialog(book: Book, current: Rule, on.close) {
  live decision = calls.deciding_on(current)

  <dialog.Dialog aria-label="Retire rule {current.number}" on.close={on.close()}>
    <form
      on.submit={
        await Server.drafts.retire(@decision.seen, form)
        show_sent()
      }
    >
      <h2>"Retire rule {current.number}"</h2>
      <PhraseText phrase={book.phrase(current.wording)}/>
      <Field label="Why should it go?" name="reason" autocomplete="off" autofocus/>
      <footer>
        <button type="button" on.click={on.close()}>"Keep it"</button>
        <button class="primary">"Ask to retire it"</button>
      </footer>
    </form>
  </dialog.Dialog>
}

view EditDraftScreen(id: Text) at "/drafts/{id}" in Shell {
  live book = await Server.drafts.workbook()
  live all = await Server.drafts.list()
  live own = @all.first_where(it => it.proposal.id == id and it.is_mine)

  <title>"Edit your draft"</title>
  if @own is some(own) and own.proposal.change.wording() is some(wording) {
    <h1>"Edit your draft"</h1>
    if own.feedback is some(feedback) {
      <p class="alert warning">"{feedback_title(own)}: {feedback}"</p>
    }
    <DraftReviser
      book={@book}
      id={id}
      number={own.proposal.change.number()}
      saved={Writing { wording, reason: own.reason }}
    />
  } else {
    <h1>"This draft can't be edited"</h1>
    <p>
      "It has been approved or withdrawn, or it's someone else's. "
      <a href="/drafts">"See the drafts"</a>
    </p>
  }
}

view DraftReviser(book: Book, id: Str, number: Int?, saved: Writing) {
  var draft = Draft.of(saved)

  <form
    edits={edit @draft}
    key={id}
    on.submit={
      await Server.drafts.revise(id, form)
      show_sent()
    }
  >
    <WritingFields
      writing={edit @draft}
      book={book}
      number={number}
      on.cancel={router.push("/drafts")}
    />
  </form>
}

fn show_sent() {
  toasts.show("Sent for approval.", kind: :success)
  router.push("/drafts")
}
