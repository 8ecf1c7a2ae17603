// The chief editor's list of accounts. For anyone else the query is refused.
import extra/data_table
import widgets/dialog
import widgets/menus
import widgets/toasts
import ../../src/people { Person }
import ../../src/roles { Role }
import ./layout { Field, Shell }

table title_of(role: Role) -> Str {
  :reader => "Reader"
  :writer => "Writer"
  :editor => "Editor"
  :chief  => "Chief editor"
}

view PeopleScreen() at "/people" in Shell {
  live everyone = await Server.people.list()
  live columns = [
    data_table.column("name", "Name"),
    data_table.column("email", "Email"),
    data_table.column("role", "Role"),
    data_table.actions_column("Change", width: 110),
  ]
  live table = data_table.table(@everyone, person => person.id, @columns, default_sort: "name")

  <title>"People"</title>
  <hgroup>
    <h1>"People"</h1>
    <p>"Anyone who joins is a reader, until you make them a writer or an editor."</p>
  </hgroup>
  <div class="with-margin">
    <div class="stack">
      <data_table.Table table={@table} label="People">
        view cell(person, field) {
          match field {
            "role" => <RoleCell person={person}/>
            "actions" => if person.may_change { <PersonMenu person={person}/> }
            else => "{@table.cell_text(person, field)}"
          }
        }
      </data_table.Table>
      if @table.page_count > 1 { <data_table.Footer table={@table}/> }
    </div>
    <aside><InvitationForm/></aside>
  </div>
}

view RoleCell(person: Person) {
  "{title_of(person.role)} "
  if person.is_invited { <span class="badge">"Invited"</span> }
  if person.is_disabled { <span class="badge danger">"Disabled"</span> }
}

view PersonMenu(person: Person) {
  <menus.Menu aria-label="Change {person.email}" class="small">
    view label() { "Change" }
    for role in Role.all.filter(it => it != person.role) key role {
      <menus.MenuItem on.click={give_role(person, role)}>
        "Make {title_of(role).lower_ascii()}"
      </menus.MenuItem>
    }
    <menus.MenuItem on.click={Server.people.set_disabled(person.id, not person.is_disabled)}>
      if person.is_disabled { "Enable" } else { "Disable" }
    </menus.MenuItem>
    if person.is_invited {
      <menus.MenuItem on.click={Server.people.withdraw(person.id)}>
        "Cancel the invitation"
      </menus.MenuItem>
    }
  </menus.Menu>
}

action give_role(person: Person, role: Role) {
  queue if running

  if role is :chief {
    warning = "A chief editor can demote or disable any other, including you."
    if not await dialog.confirm("Make {person.name} a chief editor?", detail: warning) { return }
  }

  await Server.people.set_role(person.id, role)
}

view InvitationForm() {
  <form
    class="card"
    on.submit={
      await Server.people.invite(form)
      form.reset()
      toasts.show("The invitation is on its way.", kind: :success)
    }
  >
    <h2>"Invite someone"</h2>
    <Field label="Their name" name="name" required autocomplete="off"/>
    <Field label="Their email" name="email" type="email" required autocomplete="off"/>
    <label>
      "Their role"
      <select name="role" value="writer">
        for role in [Role.writer, Role.editor] key role {
          <option value={role}>{title_of(role)}</option>
        }
      </select>
    </label>
    <p class="muted">"Writers propose entries. Editors also accept or return other people's."</p>
    <button class="primary">"Invite"</button>
  </form>
}
