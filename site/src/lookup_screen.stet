// The attendant's screen. The picks are in the address, so they last through a reload. So is the
// time when the event was picked, in milliseconds, so that a reload doesn't extend it.
import calls { Seen }
import icons { Icon }
import tab
import ../../share/book { Book }
import ../../share/choice { Kind }
import ../../share/rule { Situation }
import ../../src/answers
import ../../src/marks
import ../../src/today
import ./answer_sign { ExplainedAnswer }
import ./full_lots { marks_now }
import ./labels { KindIcon, LabelText }
import ./layout { ListsNeeded, Shell }
import ./server_clock { due_at }
import ./today_line { TodayLine }
import ./work_day { WorkDay }

view LookupScreen(
  edit pass: Int? = none,
  edit vehicle: Int? = none,
  edit occasion: Int? = none,
  edit picked_at: Int? = none,
) at "/" in Shell {
  live book = await Server.answers.approved()
  live last_heard = await Server.today.current()
  live heard_marks = await Server.marks.current()
  live full = marks_now(@heard_marks)

  // With no signal the page isn't told that today's event is over, so it watches the clock too.
  var now = Clock.now()
  live event_end = @last_heard.map(heard => due_at(heard.until))
  live announced = if @event_end is some(end) and @now < end { @last_heard } else { none }

  // allow(unchecked-edit): it ends by itself each night, which shouldn't stop the morning's press.
  live seen = Seen.of(@last_heard)

  // The attendant only has their own pick while it's from this work day, and isn't today's event.
  live day = WorkDay.around(@now)
  live own_pick = if @picked_at is some(ms) and @day?.has_ms(ms) == true { @occasion } else { none }
  live event_id = @book.if_listed(:event, @own_pick) else @announced?.event
  live situation = picked_situation(@book, @pass, @vehicle, @event_id)

  fn pick_event(id: Int) {
    @now = Clock.now()
    (@occasion, @picked_at) = (id, @now.ms())
  }

  fn drop_pick() { (@occasion, @picked_at) = (none, none) }

  task watch_clock {
    run while tab.visible
    restart on @pass, @vehicle  // Timers stand still while a device sleeps.
    restart on @last_heard, server_clock.reading

    loop {
      @now = Clock.now()
      ends = [@day?.until, @event_end].filter_map(it => it).filter(end => end > @now)
      await sleep((ends.map(end => end - @now) + [10s]).min() else never)
    }
  }

  // A pick that turns out to be today's event then changes and ends with it.
  task follow_today {
    restart on @announced, @own_pick

    if @own_pick is none or @own_pick == @announced?.event { drop_pick() }
  }

  <h1 class="sr-only">"Which lot?"</h1>
  if not @book.has_every_list() {
    <ListsNeeded/>
  } else {
    <div class="lookup">
      <div class="pickers">
        <div class="event-picker">
          <Picker book={@book} kind={:event} picked={@event_id} on.pick={pick_event(value)}/>
          <TodayLine
            book={@book}
            announced={@announced}
            seen={@seen}
            picked={@event_id}
            on.follow={drop_pick()}
          />
        </div>
        <Picker book={@book} kind={:pass} picked={@pass} on.pick={@pass = value}/>
        <Picker book={@book} kind={:vehicle} picked={@vehicle} on.pick={@vehicle = value}/>
      </div>
      <div class="stack answer" aria-live="polite" tabindex="-1">
        if @situation is some(situation) {
          <ExplainedAnswer
            book={@book}
            situation={situation}
            marks={@full.still_on}
            advice="Ask your supervisor."
          />
          <button class="primary next" on.click={(@pass, @vehicle) = (none, none)}>
            "Next vehicle"
          </button>
        } else {
          <p class="unanswered">
            <Icon name={icons.signpost}/>"Pick what's in front of you, and the lot shows here."
          </p>
        }
      </div>
    </div>
  }
}

// An address may be old or made up, so a pick only counts if it's on its list.
fn picked_situation(book: Book, pass: Int?, vehicle: Int?, event: Int?) -> Situation? {
  Situation {
    pass: try book.if_listed(:pass, pass),
    vehicle: try book.if_listed(:vehicle, vehicle),
    event: try book.if_listed(:event, event),
  }
}

// On a phone, a list folds down to its pick, so that the answer shows without scrolling. Pressing
// the pick unfolds it.
view Picker(book: Book, kind: Kind, picked: Int?, on.pick: Int) {
  var is_reopened = false
  live is_folded = book.if_listed(kind, picked) is not none and not @is_reopened

  <div class="picker" class.folded={@is_folded} role="group" aria-label={kind.title}>
    <h2><KindIcon kind={kind}/>{kind.title}</h2>
    <div class="options">
      for listed in book.list(kind) {
        <button
          aria-pressed={listed.id == picked}
          on.click={
            @is_reopened = @is_folded and listed.id == picked
            on.pick(listed.id)
          }
        >
          <LabelText label={listed.label}/>
          <Icon name={icons.chevron_down} class="unfold"/>
        </button>
      }
    </div>
  </div>
}
