// The form that marks a lot full, or changes its mark.
import calls
import editing { Draft }
import widgets/dialog
import ../../share/book { Book }
import ../../share/mark { Marks, Plan, Replacement }
import ../../share/rule { Note }
import ../../src/marks { Standing }
import ./server_clock { end_of_work_day }

// A plan, with a row for every vehicle.
data Entries { usual: Replacement, rows: List<VehicleRow> }
data VehicleRow { key vehicle: Int, own: Replacement? }

pub view MarkEditor(book: Book, marks: Marks, standing: Standing, on.close) {
  live saved = marks.get(standing.lot)?.plan else Plan {}

  // allow(unchecked-edit): the save is a decision on the lot's whole standing, which is checked.
  var draft = Draft.of(entries_for(@saved, book))
  live decision = calls.deciding_on(standing)
  live name = book.label(standing.lot).name
  live title = if marks.has(standing.lot) { "{@name} is full" } else { "Mark {@name} full" }

  fn save(entries: Entries) {
    own = entries.rows.filter_map(row => row.own.map(it => (row.vehicle, it)))
    plan = Plan { usual: entries.usual, own: Map.of_pairs(own) }
    await Server.marks.save(@decision.seen, plan, end_of_work_day())
  }

  <dialog.Dialog aria-label={@title} on.close={on.close()}>
    <form
      edits={edit @draft}
      key={standing.lot}
      on.submit={
        await save(form)
        on.close()
      }
    >
      <hgroup>
        <h2>{@title}</h2>
        <p>"It reopens by itself at 4 a.m."</p>
      </hgroup>
      <ReplacementFields
        lot={edit @draft.usual.lot}
        note={edit @draft.usual.note}
        options={options(book, marks, standing.lot, @saved.usual)}
      />
      for at, row in @draft.rows {
        vehicle = row.vehicle.value() else continue
        drivers = book.label(vehicle).name
        <label>
          <input type="checkbox" checked={edit @draft.rows[at].own}/>"Different for {drivers}"
        </label>
        if row.own.is_on() {
          <div class="stack own">
            <ReplacementFields
              lot={edit @draft.rows[at].own.lot}
              note={edit @draft.rows[at].own.note}
              options={options(book, marks, standing.lot, @saved.for_vehicle(vehicle))}
              for_whom=" for {drivers}"
            />
          </div>
        }
      }
      <footer>
        <button type="button" on.click={on.close()}>"Cancel"</button>
        <button class="primary">
          if marks.has(standing.lot) { "Save" } else { "Mark full" }
        </button>
      </footer>
    </form>
  </dialog.Dialog>
}

fn entries_for(plan: Plan, book: Book) -> Entries {
  rows = book.list(:vehicle).map(it => VehicleRow { vehicle: it.id, own: plan.own.get(it.id) })
  Entries { usual: plan.usual, rows }
}

data LotOption { key id: Int, text: Text, is_allowed: Bool }

// A full lot is still listed, since one may fill while it's picked.
fn options(book: Book, marks: Marks, lot: Int, kept: Replacement) -> List<LotOption> {
  book.list(:lot).filter(it => it.id != lot).map(it => LotOption {
    id: it.id,
    text: if marks.has(it.id) { "{it.label.name} (full)" } else { it.label.name },
    is_allowed: not marks.has(it.id) or it.id == kept.lot,
  })
}

view ReplacementFields(
  edit lot: Draft<Int?>,
  edit note: Draft<Note>,
  options: List<LotOption>,
  for_whom: Str = "",
) {
  <div>
    <label>
      "Replacement{for_whom}"
      <select value={edit @lot}>
        <option value="">"No replacement"</option>
        for option in options {
          <option value="{option.id}" disabled={not option.is_allowed}>{option.text}</option>
        }
      </select>
    </label>
  </div>
  <div>
    <label>
      "Note{for_whom}"
      <input value={edit @note} placeholder="Optional" autocomplete="off"/>
    </label>
  </div>
}
