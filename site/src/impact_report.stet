// What a draft would do: a count of each effect, which opens to list the situations.
import ../../share/book { Book }
import ../../share/impact { Effect, Shift }
import ../../share/matching { Verdict }
import ../../share/rule { Situation }

// A rule that leaves everything open can change thousands, which nobody would read.
const most_listed = 50

pub view ImpactReport(book: Book, shifts: List<Shift>, changes_note: Bool, is_open: Bool = false) {
  <div class="impact">
    if shifts.is_empty() {
      <p class="muted">
        "No driver would be sent anywhere different."
        if changes_note { " Attendants will see a different note." }
      </p>
    }
    for effect in Effect.all {
      group = shifts.filter(shift => shift.effect() == effect)
      if group.is_empty() { continue }
      <details open={is_open}>
        <summary><span class="status {tone(effect)}">{headline(effect, group.size)}</span></summary>
        <ul>
          for at, shift in group[..min(group.size, most_listed)] key at {
            <li>
              <span>{situation_text(book, shift.situation)}</span>
              <span class="muted">
                "{verdict_text(book, shift.from)} → {verdict_text(book, shift.to)}"
              </span>
            </li>
          }
          if group.size > most_listed { <li>"and {group.size - most_listed} more"</li> }
        </ul>
      </details>
    }
  </div>
}

// `number` is the approved rule that would get this note, if there is one.
pub fn is_new_note(book: Book, number: Int?, note: Str) -> Bool {
  current = book.rules.first_where(it => it.number == number) else return false
  current.wording.note.trim() != note.trim()
}

pub fn headline(effect: Effect, count: Int) -> Text {
  match effect {
    :opens_conflict => "Causes {count.with_noun("conflict", "conflicts")}"
    :opens_gap => "Leaves {count.with_noun("situation", "situations")} with no answer"
    :redirects => "Changes the lot in {count.with_noun("situation", "situations")}"
    :settles_conflict => "Settles {count.with_noun("conflict", "conflicts")}"
    :fills_gap => "Answers {count.with_noun("situation", "situations")} that had no answer"
  }
}

table tone(effect: Effect) -> Literal {
  :opens_conflict                 => "danger"
  :opens_gap                      => "warning"
  :redirects                      => "primary"
  :settles_conflict or :fills_gap => "success"
}

pub fn situation_text(book: Book, situation: Situation) -> Text {
  [situation.pass, situation.vehicle, situation.event]
    .map(id => Text(book.label(id).name))
    .join(" · ")
}

pub fn verdict_text(book: Book, verdict: Verdict) -> Text {
  match verdict {
    :go(lot) => book.label(lot).name
    :conflict => "Conflict"
    :gap => "No answer"
  }
}
