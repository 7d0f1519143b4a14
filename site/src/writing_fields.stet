// The inside of the form for a rule, beside what the rule would do as it stands.
import editing { Draft }
import ../../share/book { Book }
import ../../share/change { Change }
import ../../share/choice { Kind }
import ../../share/impact
import ../../share/rule { Wording }
import ../../src/drafts { Writing }
import ./impact_report { ImpactReport, is_new_note }

// `number` is the approved rule that's being changed, if there is one.
pub view WritingFields(edit writing: Draft<Writing>, book: Book, number: Int?, on.cancel) {
  // The note is left out, since typing in it can't change any answer.
  live wording = @writing.wording.lot.value().map(lot => Wording {
    pass: @writing.wording.pass.value(),
    vehicle: @writing.wording.vehicle.value(),
    event: @writing.wording.event.value(),
    lot,
  })

  live changes_note = is_new_note(book, number, @writing.wording.note.text())

  <div class="writing">
    <div class="card stack">
      <div class="conditions">
        <ConditionField book={book} kind={:pass} picked={edit @writing.wording.pass}/>
        <ConditionField book={book} kind={:vehicle} picked={edit @writing.wording.vehicle}/>
        <ConditionField book={book} kind={:event} picked={edit @writing.wording.event}/>
      </div>
      <div>
        <label>
          "Send them to"
          <select value={edit @writing.wording.lot} required>
            <option value="">"Choose a lot"</option>
            <Options book={book} kind={:lot}/>
          </select>
        </label>
      </div>
      <div>
        <label>
          "Note for attendants"
          <input
            value={edit @writing.wording.note}
            placeholder="Optional, such as which gate to use"
            autocomplete="off"
          />
        </label>
      </div>
      <div>
        <label>
          "Reason for the supervisor"
          <input
            value={edit @writing.reason}
            placeholder="Optional. Attendants never see it"
            autocomplete="off"
          />
        </label>
      </div>
      <div class="row">
        <button class="primary">"Send for approval"</button>
        <button type="button" on.click={on.cancel()}>"Cancel"</button>
      </div>
    </div>
    <div class="outcome">
      <h2>"If it's approved"</h2>
      if @wording is some(wording) {
        <ImpactReport
          book={book}
          shifts={impact.shifts(book, Change.to(wording, number))}
          changes_note={@changes_note}
          is_open
        />
      } else {
        <p class="muted">"Choose a lot to see which answers would change."</p>
      }
    </div>
  </div>
}

view ConditionField(book: Book, kind: Kind, edit picked: Draft<Int?>) {
  <div>
    <label>
      {kind.title}
      <select value={edit @picked}>
        <option value="">"Any {kind.name}"</option>
        <Options book={book} kind={kind}/>
      </select>
    </label>
  </div>
}

view Options(book: Book, kind: Kind) {
  for listed in book.list(kind) { <option value="{listed.id}">{listed.label.name}</option> }
}
