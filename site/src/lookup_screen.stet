// The attendant's screen. The picks are in the address, so they last through a reload. So is the
// time when the event was picked, in milliseconds, so that a reload doesn't extend it.
//
// Every address calls the event `occasion`. An address takes its names from the screen's
// parameters, and in a handler `event` is the browser's. Bookmarks now depend on the name, so keep
// it.
import calls { Seen }
import icons { Icon }
import ../../share/book { Book }
import ../../share/choice { Kind }
import ../../share/rule { Situation }
import ../../src/answers
import ../../src/marks
import ../../src/today
import ./answer_sign { ExplainedAnswer }
import ./endings { event_now, marks_now, work_day_now }
import ./labels { KindIcon, LabelText }
import ./layout { ListsNeeded, Shell }
import ./today_line { TodayLine }

view LookupScreen(
  edit pass: Int? = none,
  edit vehicle: Int? = none,
  edit occasion: Int? = none,
  edit picked_at: Int? = none,
) at "/" in Shell {
  live book = await Server.answers.approved()
  live last_heard = await Server.today.current()
  live heard_marks = await Server.marks.current()
  live full = marks_now(@heard_marks)
  live todays_event = event_now(@last_heard)
  live announced = @todays_event.still_on

  // allow(unchecked-edit): it ends by itself each night, which shouldn't stop the morning's press.
  live seen = Seen.of(@last_heard)

  // The attendant only has their own pick while it's from this work day, and isn't today's event.
  live work_day = work_day_now()
  live is_pick_recent = @picked_at is some(ms) and @work_day.day?.has_ms(ms) == true
  live own_pick = if @is_pick_recent { @occasion } else { none }
  live event_id = @book.if_listed(:event, @own_pick) else @announced?.event
  live situation = picked_situation(@book, @pass, @vehicle, @event_id)

  fn pick_event(id: Int) {
    (@occasion, @picked_at) = (id, Clock.now().ms())
    look_at_clocks()
  }

  fn drop_pick() { (@occasion, @picked_at) = (none, none) }

  // A tap may be the first sign that the device has slept.
  fn look_at_clocks() {
    @todays_event.look_again()
    @work_day.look_again()
  }

  task note_tap {
    restart on @pass, @vehicle

    look_at_clocks()
  }

  // A pick that turns out to be today's event then changes and ends with it.
  task follow_today {
    restart on @announced, @own_pick

    if @own_pick is none or @own_pick == @announced?.event { drop_pick() }
  }

  <h1 class="sr-only">"Which lot?"</h1>
  if not @book.has_every_list() {
    <ListsNeeded/>
  } else {
    <div class="lookup">
      <div class="pickers">
        <div class="event-picker">
          <Picker book={@book} kind={:event} picked={@event_id} on.pick={pick_event(value)}/>
          <TodayLine
            book={@book}
            announced={@announced}
            seen={@seen}
            picked={@event_id}
            on.follow={drop_pick()}
          />
        </div>
        <Picker book={@book} kind={:pass} picked={@pass} on.pick={@pass = value}/>
        <Picker book={@book} kind={:vehicle} picked={@vehicle} on.pick={@vehicle = value}/>
      </div>
      <div class="stack answer" aria-live="polite" tabindex="-1">
        if @situation is some(situation) {
          <ExplainedAnswer
            book={@book}
            situation={situation}
            marks={@full.still_on}
            advice="Ask your supervisor."
          />
          <button class="primary next" on.click={(@pass, @vehicle) = (none, none)}>
            "Next vehicle"
          </button>
        } else {
          <p class="unanswered">
            <Icon name={icons.signpost}/>"Pick what's in front of you, and the lot shows here."
          </p>
        }
      </div>
    </div>
  }
}

// An address may be old or made up, so a pick only counts if it's on its list.
fn picked_situation(book: Book, pass: Int?, vehicle: Int?, event: Int?) -> Situation? {
  Situation {
    pass: try book.if_listed(:pass, pass),
    vehicle: try book.if_listed(:vehicle, vehicle),
    event: try book.if_listed(:event, event),
  }
}

// On a phone, a list folds down to its pick, so that the answer shows without scrolling. Pressing
// the pick unfolds it.
view Picker(book: Book, kind: Kind, picked: Int?, on.pick: Int) {
  var is_reopened = false
  live is_folded = book.if_listed(kind, picked) is not none and not @is_reopened

  <div class="picker" class.folded={@is_folded} role="group" aria-label={kind.title}>
    <h2><KindIcon kind={kind}/>{kind.title}</h2>
    <div class="options">
      for listed in book.list(kind) {
        <button
          aria-pressed={listed.id == picked}
          on.click={
            @is_reopened = @is_folded and listed.id == picked
            on.pick(listed.id)
          }
        >
          <LabelText label={listed.label}/>
          <Icon name={icons.chevron_down} class="unfold"/>
        </button>
      }
    </div>
  </div>
}
