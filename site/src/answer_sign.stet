// The answer for one situation, drawn as a road sign, with the rules behind it.
import icons { Icon }
import ../../share/book { Book }
import ../../share/choice { Color }
import ../../share/mark { Detour, Marks }
import ../../share/matching { Answer }
import ../../share/rule { Rule, Situation }
import ./full_lots { full_text }
import ./labels { RuleList }

// `advice` says what to do about a gap or a conflict, and `extra` is drawn beside each deciding
// rule. With no `marks` it goes by the rules alone.
pub view ExplainedAnswer(
  book: Book,
  situation: Situation,
  marks: Marks = Map(),
  advice: Str,
  extra: view(Rule),
) {
  live answer = matching.answer(book.rules, situation)
  live outranked = matching.outranked(book.rules, situation)

  if mark.detour(marks, @answer.verdict, situation.vehicle) is some(detour) {
    <DetourSign book={book} detour={detour} advice={advice}/>
  } else {
    <Sign book={book} answer={@answer} advice={advice}/>
  }
  if not @answer.deciding.is_empty() {
    <RuleList id="deciding" book={book} rules={@answer.deciding} extra={extra}/>
  }
  if not @outranked.is_empty() {
    <details>
      <summary>
        {@outranked.size.with_noun(
          "less specific rule also matches",
          "less specific rules also match",
        )}
      </summary>
      <RuleList id="outranked" book={book} rules={@outranked}/>
    </details>
  }
}

view Sign(book: Book, answer: Answer, advice: Str) {
  match answer.verdict {
    :go(id) => {
      lot = book.label(id)
      <div class="sign paint-{(lot.color else Color.black).name}">
        <p>"Send them to"</p>
        <h2>{lot.name}</h2>
        for winner in answer.deciding if not winner.wording.note.is_blank() {
          <p>{winner.wording.note}</p>
        }
      </div>
    }
    :conflict => {
      <div class="sign trouble conflict">
        <h2><Icon name={icons.split}/>"Conflict"</h2>
        <p>"These rules are equally specific, and disagree. {advice}"</p>
      </div>
    }
    :gap => {
      <div class="sign trouble gap">
        <h2><Icon name={icons.circle_dashed}/>"No answer"</h2>
        <p>"No rule covers this. {advice}"</p>
      </div>
    }
  }
}

view DetourSign(book: Book, detour: Detour, advice: Str) {
  if detour.last.lot is some(id) {
    lot = book.label(id)
    <div class="sign paint-{(lot.color else Color.black).name}">
      <p class="full">{full_text(book, detour.full)}</p>
      <p>"Send them to"</p>
      <h2>{lot.name}</h2>
      if not detour.last.note.is_blank() { <p>{detour.last.note}</p> }
    </div>
  } else {
    <div class="sign trouble gap">
      <h2><Icon name={icons.circle_parking_off}/>"No lot"</h2>
      <p>{full_text(book, detour.full)}</p>
      if not detour.last.note.is_blank() { <p>{detour.last.note}</p> }
      <p>{advice}</p>
    </div>
  }
}
