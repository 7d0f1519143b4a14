// The answer for one situation, drawn as a road sign, with the rules behind it.
import icons { Icon }
import ../../share/book { Book }
import ../../share/choice { Color, Label }
import ../../share/mark { Detour, Marks }
import ../../share/matching { Answer }
import ../../share/rule { Note, Rule, Situation }
import ./labels { RuleList, full_text }

// `advice` says what to do about a gap or a conflict, and `extra` is drawn beside each deciding
// rule. With no `marks` it goes by the rules alone.
pub view ExplainedAnswer(
  book: Book,
  situation: Situation,
  marks: Marks = Map(),
  advice: Str,
  extra: view(Rule),
) {
  live answer = matching.answer(book.rules, situation)
  live outranked = matching.outranked(book.rules, situation)

  if mark.detour(marks, @answer.verdict, situation.vehicle) is some(detour) {
    <DetourSign book={book} detour={detour} advice={advice}/>
  } else {
    <Sign book={book} answer={@answer} advice={advice}/>
  }
  if not @answer.deciding.is_empty() {
    <RuleList id="deciding" book={book} rules={@answer.deciding} extra={extra}/>
  }
  if not @outranked.is_empty() {
    <details>
      <summary>
        {@outranked.size.with_noun(
          "less specific rule also matches",
          "less specific rules also match",
        )}
      </summary>
      <RuleList id="outranked" book={book} rules={@outranked}/>
    </details>
  }
}

view Sign(book: Book, answer: Answer, advice: Str) {
  match answer.verdict {
    :go(id) => <LotSign lot={book.label(id)} notes={answer.deciding.map(it => it.wording.note)}/>
    :conflict => {
      <div class="sign trouble conflict">
        <h2><Icon name={icons.split}/>"Conflict"</h2>
        <p>"These rules are equally specific, and disagree. {advice}"</p>
      </div>
    }
    :gap => {
      <div class="sign trouble gap">
        <h2><Icon name={icons.circle_dashed}/>"No answer"</h2>
        <p>"No rule covers this. {advice}"</p>
      </div>
    }
  }
}

view DetourSign(book: Book, detour: Detour, advice: Str) {
  if detour.last.lot is some(id) {
    <LotSign lot={book.label(id)} notes={[detour.last.note]} full={full_text(book, detour.full)}/>
  } else {
    <div class="sign trouble gap">
      <h2><Icon name={icons.circle_parking_off}/>"No lot"</h2>
      <p>{full_text(book, detour.full)}</p>
      if not detour.last.note.is_blank() { <p>{detour.last.note}</p> }
      <p>{advice}</p>
    </div>
  }
}

// `full` says which full lots the driver is being sent on from.
view LotSign(lot: Label, notes: List<Note>, full: Text? = none) {
  <div class="sign paint-{(lot.color else Color.black).name}">
    if full is some(text) { <p class="full">{text}</p> }
    <p>"Send them to"</p>
    <h2>{lot.name}</h2>
    for at, note in notes key at {
      if not note.is_blank() { <p>{note}</p> }
    }
  </div>
}
