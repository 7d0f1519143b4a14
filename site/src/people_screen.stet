// The supervisor's list of the crew, where they invite people, name them and give out roles.
import editing { Draft }
import fields
import icons { Icon }
import extra/data_table { DataTable }
import widgets/dialog
import widgets/menus
import widgets/toasts
import ../../src/account { UserName }
import ../../src/people { Person }
import ../../src/roles { Role }
import ./layout { Field, Shell }

data CrewRow { person: Person, role: Text, status: Text }
CrewRow is fields.Fields

view PeopleScreen() at "/people" in Shell {
  live everyone = await Server.people.list()
  var is_inviting = false
  var renamed_id: Text? = none
  live rows =
    @everyone.map(person => CrewRow { person, role: person.role.title, status: status_of(person) })
  live columns = [
    data_table.column("person.name", "Name"),
    data_table.column("person.email", "Email"),
    data_table.column("role", "Role", filter: true),
    data_table.column("status", "Status", filter: true),
    data_table.actions_column("Manage"),
  ]
  live table = data_table.table(@rows, row => row.person.id, @columns, default_sort: "person.name")

  <title>"Crew"</title>
  <header>
    <hgroup>
      <h1>"Crew"</h1>
      <p>"Attendants look up answers, lot leaders write rules, and supervisors approve them."</p>
    </hgroup>
    <button class="primary" on.click={@is_inviting = true}>
      <Icon name={icons.plus}/>"Invite someone"
    </button>
  </header>
  <DataTable table={@table} label="Crew">
    view cell(row, field) {
      if field != "actions" {
        "{@table.cell_text(row, field)}"
      } else {
        <PersonMenu person={row.person} on.rename={@renamed_id = row.person.id}/>
      }
    }
  </DataTable>
  if @is_inviting { <InviteDialog on.close={@is_inviting = false}/> }
  if @everyone.first_where(it => it.id == @renamed_id) is some(person)
      and UserName.of(person.name) is some(name) {
    <RenameDialog person={person} saved={name} on.close={@renamed_id = none}/>
  }
}

fn status_of(person: Person) -> Text {
  if person.is_disabled { "Disabled" } else if person.is_invited { "Invited" } else { "Active" }
}

view PersonMenu(person: Person, on.rename) {
  <menus.Menu aria-label="Manage {person.email}" class="ghost icon small">
    view label() { <Icon name={icons.ellipsis}/> }
    <menus.MenuItem on.click={on.rename()}>"Rename"</menus.MenuItem>
    if person.may_change {
      for role in Role.all.filter(it => it != person.role) key role {
        <menus.MenuItem on.click={Server.people.set_role(person.id, role)}>
          "Make {role.title.lower_ascii()}"
        </menus.MenuItem>
      }
      <menus.MenuItem on.click={Server.people.set_disabled(person.id, not person.is_disabled)}>
        if person.is_disabled { "Enable" } else { "Disable" }
      </menus.MenuItem>
      if person.is_invited {
        <menus.MenuItem on.click={Server.people.withdraw(person.id)}>
          "Withdraw the invitation"
        </menus.MenuItem>
      }
    }
  </menus.Menu>
}

view RenameDialog(person: Person, saved: UserName, on.close) {
  var name = Draft.of(saved)

  <dialog.Dialog aria-label="Rename {person.email}" on.close={on.close()}>
    <form
      edits={edit @name}
      key={person.id}
      on.submit={
        await Server.people.rename(person.id, form)
        on.close()
      }
    >
      <hgroup><h2>"Rename"</h2><p>{person.email}</p></hgroup>
      <Field label="Name" value={edit @name} required autofocus autocomplete="off"/>
      <footer>
        <button type="button" on.click={on.close()}>"Cancel"</button>
        <button class="primary">"Save"</button>
      </footer>
    </form>
  </dialog.Dialog>
}

view InviteDialog(on.close) {
  <dialog.Dialog aria-label="Invitation" on.close={on.close()}>
    <form
      on.submit={
        await Server.people.invite(form)
        toasts.show("Their invitation is on its way.", kind: :success)
        await on.close()
      }
    >
      <hgroup>
        <h2>"Invite someone"</h2>
        <p>"They'll be emailed a link to choose a password."</p>
      </hgroup>
      <Field label="Their name" name="name" required autocomplete="off"/>
      <Field label="Their email" name="email" type="email" required autocomplete="off"/>
      <label>
        "Their role"
        <select name="role">
          for role in Role.all key role { <option value={role}>{role.title}</option> }
        </select>
      </label>
      <small class="muted">"A supervisor can demote or disable any other, including you."</small>
      <footer>
        <button type="button" on.click={on.close()}>"Cancel"</button>
        <button class="primary">"Invite"</button>
      </footer>
    </form>
  </dialog.Dialog>
}
