// Where a supervisor marks a lot full, and sees where its drivers end up.
import calls { Seen }
import locale
import widgets/toasts
import ../../share/book { Book }
import ../../share/mark { Detour, Marks }
import ../../src/answers
import ../../src/marks { LastMark, Standing }
import ./endings { marks_now }
import ./labels { LabelText, PlanText, full_text }
import ./layout { ListsNeeded, Shell }
import ./mark_editor { MarkEditor }
import ./server_clock { by_device_clock, end_of_work_day }

view LotsScreen() at "/lots" in Shell {
  live book = await Server.answers.approved()
  live standings = await Server.marks.standings()
  live last_plans = await Server.marks.last_plans()
  live full = marks_now(Map.of_pairs(@standings.filter_map(it => it.mark.map(on => (it.lot, on)))))
  var edited_lot: Int? = none

  <title>"Lots"</title>
  <hgroup>
    <h1>"Lots"</h1>
    <p>"Mark a lot full, and attendants send its drivers on at once."</p>
  </hgroup>
  if not @book.has_every_list() {
    <ListsNeeded/>
  } else {
    <ul class="lots">
      for standing in @standings {
        label = @book.label(standing.lot)
        <li>
          <h2><LabelText label={label}/></h2>
          if @full.still_on.get(standing.lot) is some(on) {
            <ReopenButton name={label.name} standing={standing}/>
            <button
              aria-label="Change the mark on {label.name}"
              on.click={@edited_lot = standing.lot}
            >
              "Change"
            </button>
            <p>
              <span class="badge danger">"Full"</span>
              <small class="muted">" until {locale.moment_time(by_device_clock(on.until))}"</small>
            </p>
            <Outcomes book={@book} marks={@full.still_on} lot={standing.lot}/>
          } else {
            <span class="status success">"Open"</span>
            <button aria-label="Mark {label.name} full" on.click={@edited_lot = standing.lot}>
              "Mark full"
            </button>
            if @last_plans.get(standing.lot) is some(plan) {
              <LastMarkOffer
                book={@book}
                last={LastMark { lot: standing.lot, plan, revision: standing.revision }}
              />
            }
          }
        </li>
      }
    </ul>
  }
  if @standings.first_where(it => it.lot == @edited_lot) is some(edited) {
    <MarkEditor
      book={@book}
      marks={@full.still_on}
      standing={edited}
      on.close={@edited_lot = none}
    />
  }
}

const time_to_read = 2s

// `calls.deciding_on` stops the first tap after someone else's change, however late it comes. A row
// is read at a glance, so this only does that while the part of `value` that's `drawn` is new. The
// server still refuses a page that's behind.
helper deciding_on_row<T: Owned + Copy + Equal, Drawn: Owned + Copy + Equal>(
  value: T,
  drawn: Drawn,
) {
  live decision = calls.deciding_on(value)
  var first = value, has_changed = false, drawn_at = Clock.monotonic()

  // Until there's a change, taps go through `decision`, so that it knows what their answers bring.
  task note_change {
    run while value != @first

    @has_changed = true
  }

  task note_redraw {
    restart on drawn

    @drawn_at = Clock.monotonic()
  }

  pub fn seen() -> Seen<T> {
    is_old_news = @has_changed and Clock.monotonic() - @drawn_at >= time_to_read

    // allow(unchecked-edit): the row has shown the change for long enough to be read.
    if is_old_news { Seen.of(value) } else { @decision.seen }
  }
}

view ReopenButton(name: Str, standing: Standing) {
  live decision = deciding_on_row(standing, standing.mark)

  <button
    aria-label="Reopen {name}"
    on.click={
      await Server.marks.reopen(@decision.seen())
      toasts.show("{name} is open.", kind: :success)
    }
  >
    "Reopen"
  </button>
}

// The button sends the same `last` that's drawn beside it.
view LastMarkOffer(book: Book, last: LastMark) {
  live decision = deciding_on_row(last, last.plan)
  live name = book.label(last.lot).name

  <div class="last-mark">
    <div>
      <small>"Last mark"</small>
      <PlanText plan={last.plan.phrase(id => book.label(id))}/>
    </div>
    <button
      aria-label="Mark {@name} full again"
      on.click={
        await Server.marks.put_back(@decision.seen(), end_of_work_day())
        toasts.show("{@name} is full again.", kind: :success)
      }
    >
      "Full again"
    </button>
  </div>
}

// Where each vehicle ends up from a full lot.
view Outcomes(book: Book, marks: Marks, lot: Int) {
  <ul class="outcomes">
    for at, outcome in outcomes(book, marks, lot) key at {
      (passed, last) = (outcome.detour.full[1..], outcome.detour.last)
      <li>
        "{outcome.vehicles.join(", ")} → "
        if last.lot is some(id) {
          <strong><LabelText label={book.label(id)}/></strong>
        } else {
          <strong class="nowhere conflict">"Nowhere"</strong>
        }
        if not last.note.is_blank() { <span class="muted">" “{last.note}”"</span> }
        if not passed.is_empty() {
          <div><small class="muted">{full_text(book, passed)}</small></div>
        }
      </li>
    }
  </ul>
}

// Vehicles that go the same way share a line.
data Outcome { vehicles: List<Text>, detour: Detour }

fn outcomes(book: Book, marks: Marks, lot: Int) -> List<Outcome> {
  var found = List<Outcome>()
  for vehicle in book.list(:vehicle) {
    detour = mark.detour(marks, :go(lot), vehicle.id) else continue
    if found.find_where(it => it.detour == detour) is some(at) {
      found[at].vehicles.push(vehicle.label.name)
    } else {
      found.push(Outcome { vehicles: [vehicle.label.name], detour })
    }
  }

  found
}
