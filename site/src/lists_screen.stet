// The supervisor's four lists.
import calls
import editing { Draft }
import icons { Icon }
import extra/sortable { Sortable }
import widgets/dialog
import ../../share/choice { Choice, Color, Kind, move_before }
import ../../src/lists
import ./labels { KindIcon, LabelText, Swatch }
import ./layout { Field, Shell }

view ListsScreen() at "/lists" in Shell {
  live choices = await Server.lists.all()

  <title>"Lists"</title>
  <hgroup>
    <h1>"Lists"</h1>
    <p>"What attendants pick from, and where rules can send a driver. Drag to change the order."</p>
  </hgroup>
  <div class="lists">
    for kind in Kind.all {
      <ChoiceList kind={kind} choices={@choices.filter(listed => listed.kind == kind)}/>
    }
  </div>
}

view ChoiceList(kind: Kind, choices: List<Choice>) {
  var edited_id: Int? = none

  // A row stays where it was dropped while the server is still being told.
  live shown = {
    var order = copy choices
    for call in Server.lists.move.pending {
      move_before(edit order, call.args.id, call.args.before)
    }

    order
  }

  <div class="card stack" id="list-{kind.name}">
    <h2 class="row"><KindIcon kind={kind}/>{kind.plural}</h2>
    if choices.is_empty() { <p class="muted">"None yet."</p> }
    <Sortable
      items={@shown}
      id={listed => listed.id}
      name={listed => Text(listed.label.name)}
      label={kind.plural}
      by_handle_only
      on.move={Server.lists.move(value.id, value.before)}
    >
      view row(listed) {
        <LabelText label={listed.label}/>
        <button
          class="ghost icon small"
          aria-label="Edit {listed.label.name}"
          on.click={@edited_id = listed.id}
        >
          <Icon name={icons.pencil}/>
        </button>
      }
    </Sortable>
    <NewChoiceForm kind={kind}/>
  </div>
  if choices.first_where(listed => listed.id == @edited_id) is some(edited) {
    <ChoiceEditor edited={edited} on.close={@edited_id = none}/>
  }
}

view NewChoiceForm(kind: Kind) {
  <form
    class="row"
    on.submit={
      _ = await Server.lists.add(kind, form)
      form.reset()
    }
  >
    <div>
      <input
        name="name"
        aria-label="New {kind.name}"
        placeholder="New {kind.name}"
        autocomplete="off"
        required
      />
    </div>
    <button aria-label="Add {kind.name}">"Add"</button>
  </form>
}

view ChoiceEditor(edited: Choice, on.close) {
  var draft = Draft.of(edited.label)
  live decision = calls.deciding_on(edited)

  <dialog.Dialog aria-label="Edit this {edited.kind.name}" on.close={on.close()}>
    <form
      edits={edit @draft}
      key={edited.id}
      on.submit={
        await Server.lists.relabel(edited.id, form)
        on.close()
      }
    >
      <hgroup>
        <h2>"Edit this {edited.kind.name}"</h2>
        <p>"Attendants see the change at once, in every rule that names it."</p>
      </hgroup>
      <Field label="Name" value={edit @draft.name} required autofocus/>
      <fieldset class="colors">
        <legend>"Color"</legend>
        for color in Color.all {
          <label>
            <input type="radio" value={color.name} checked={edit @draft.color}/>
            <span class="label-text"><Swatch color={color}/>{color.name}</span>
          </label>
        }
        <label><input type="radio" value="" checked={edit @draft.color}/>"none"</label>
      </fieldset>
      <footer>
        <button
          type="button"
          class="ghost danger remove"
          on.click={await Server.lists.remove(@decision.seen)}
        >
          "Remove"
        </button>
        <button type="button" on.click={on.close()}>"Cancel"</button>
        <button class="primary">"Save"</button>
      </footer>
    </form>
  </dialog.Dialog>
}
