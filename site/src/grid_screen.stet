// Every combination and its answer, to find the ones that the rules forget or contradict.
import icons { Icon }
import widgets/dialog
import widgets/tabs
import ../../share/book { Book }
import ../../share/coverage { Problem }
import ../../share/impact
import ../../share/matching
import ../../share/rule { Situation }
import ../../src/drafts
import ../../src/marks
import ./answer_sign { ExplainedAnswer }
import ./endings { marks_now }
import ./grid_tables { EventGrid, ProblemTable }
import ./impact_report { situation_text }
import ./labels { full_text }
import ./layout { ListsNeeded, Shell }

// `occasion` is the picked event, as in lookup_screen.stet.
view GridScreen(edit occasion: Int? = none, edit preview: Bool = false) at "/grid" in Shell {
  live approved = await Server.drafts.workbook()
  live all = await Server.drafts.list()
  live heard_marks = await Server.marks.current()
  var opened: Situation? = none

  live full = marks_now(@heard_marks)
  live full_ids = @approved.list(:lot).map(it => it.id).filter(id => @full.still_on.has(id))
  live waiting = @all.filter(it => it.is_waiting).map(it => it.proposal.change)
  live is_preview = @preview and not @waiting.is_empty()
  live book = if @is_preview { impact.with_changes(@approved, @waiting) } else { @approved }
  live problems = coverage.problems(@book)
  live events = @book.list(:event).map(it => it.id)
  live shown_event = @book.if_listed(:event, @occasion) else @events.first()

  <title>"Grid"</title>
  <header>
    <hgroup>
      <h1>"Grid"</h1>
      <p>"Where every pass and vehicle goes, at each kind of event."</p>
    </hgroup>
    if not @waiting.is_empty() {
      <label class="screen-only">
        <input type="checkbox" role="switch" checked={edit @preview}/>
        "Preview {@waiting.size.with_noun("waiting draft", "waiting drafts")}"
      </label>
    }
    <button class="ghost wide-only screen-only" on.click={Window.print()}>
      <Icon name={icons.printer}/>"Print"
    </button>
  </header>
  if @book.has_every_list() and @shown_event is some(shown_event) {
    if @is_preview {
      <p class="alert primary">"This is a preview. Attendants still get the approved answers."</p>
    }
    if not @full_ids.is_empty() {
      <p class="alert warning screen-only full-line">
        "{full_text(@approved, @full_ids)} The grid goes by the rules alone."
      </p>
    }
    <Totals total={coverage.situations(@book).size} problems={@problems}/>
    <tabs.Tabs
      id="events"
      class="events"
      aria-label="Events"
      items={@events}
      selected={shown_event}
      on.select={@occasion = value}
    >
      view label(id) {
        count = @problems.count(it => it.situation.event == id)
        {@book.label(id).name}
        if count > 0 { <span class="badge">"{count} to fix"</span> }
      }
    </tabs.Tabs>
    <tabs.Panel id="events">
      <h2 class="event-name screen-only">{@book.label(shown_event).name}</h2>
      <EventGrid book={@book} event_id={shown_event} on.open={@opened = value}/>
    </tabs.Panel>
    <section class="screen-only">
      <h2>"Everything to fix"</h2>
      if @problems.is_empty() {
        <p class="alert success">"Every combination has one answer."</p>
      } else {
        <ProblemTable book={@book} problems={@problems} on.open={@opened = value}/>
      }
    </section>
  } else {
    <ListsNeeded/>
  }
  if @opened is some(situation) {
    <SituationDialog
      book={@book}
      situation={situation}
      is_preview={@is_preview}
      on.close={@opened = none}
    />
  }
}

view Totals(total: Int, problems: List<Problem>) {
  live conflicts = problems.count(it => it.verdict is :conflict)
  live gaps = problems.count(it => it.verdict is :gap)

  <dl class="stats screen-only">
    <div>
      <dt>"Answered"</dt><dd>"{(total - problems.size).with_commas()} of {total.with_commas()}"</dd>
    </div>
    <div><dt>"Conflicts"</dt><dd class.danger={@conflicts > 0}>{@conflicts.with_commas()}</dd></div>
    <div><dt>"No answer"</dt><dd class.warning={@gaps > 0}>{@gaps.with_commas()}</dd></div>
  </dl>
}

view SituationDialog(book: Book, situation: Situation, is_preview: Bool, on.close) {
  // Nothing outranks a rule that names all three conditions, so a new one could only tie with it.
  live can_be_outranked =
    matching.answer(book.rules, situation).deciding.all(it => it.wording.condition_count() < 3)
  live advice = if @can_be_outranked {
    "A new rule can settle it."
  } else {
    "One has to be changed or retired."
  }

  <dialog.Dialog class="situation" aria-label="How this is answered" on.close={on.close()}>
    <div class="stack">
      <hgroup>
        <h2>{situation_text(book, situation)}</h2>
        if is_preview { <p>"If the waiting drafts are approved"</p> }
      </hgroup>
      <ExplainedAnswer book={book} situation={situation} advice={@advice}>
        view extra(rule) {
          if not is_preview {
            <a href="/rules/{rule.number}/change" aria-label="Change rule {rule.number}">
              "Change"
            </a>
          }
        }
      </ExplainedAnswer>
      <div class="row">
        if @can_be_outranked {
          <a
            class="button primary"
            href="/rules/new?pass={situation.pass}&vehicle={situation.vehicle}&occasion={situation.event}"
          >
            "Write a rule for this"
          </a>
        }
        <button autofocus on.click={on.close()}>"Close"</button>
      </div>
    </div>
  </dialog.Dialog>
}
