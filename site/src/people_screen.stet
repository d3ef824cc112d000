// The teacher's list of everyone in the club. For anyone else the query is refused, and they get
// the error page.
import icons { Icon }
import extra/data_table { DataTable }
import widgets/dialog
import widgets/menus
import ../../src/people { Person }
import ./layout { Shell }
import ./people_forms { FamilyDialog, InviteDialog }

view PeopleScreen() at "/people" in Shell {
  live everyone = await Server.people.list()
  live waiting = @everyone.count(person => person.is_waiting)
  live columns = [
    data_table.column("name", "Name", also_shows: ["email"]),
    data_table.column("family", "Family"),
    data_table.actions_column("Account"),
  ]
  live table = data_table.table(@everyone, person => person.id, @columns)
  var is_inviting = false
  var moving_id: Text? = none

  <title>"Families"</title>
  <header>
    <hgroup>
      <h1>"Families"</h1>
      <p>"Put parents who share a home in one family, since they'd forget together."</p>
    </hgroup>
    <button class="primary" on.click={@is_inviting = true}>"Invite someone"</button>
  </header>
  if @waiting > 0 {
    <p class="alert warning">
      "{@waiting.with_noun("person is", "people are")} waiting to be put in a family."
    </p>
  }
  <DataTable table={@table} label="People">
    view cell(person, field) {
      match field {
        "name" => <NameCell person={person}/>
        "family" => <FamilyCell person={person} on.move={@moving_id = person.id}/>
        else => <AccountMenu person={person}/>
      }
    }
  </DataTable>
  if @is_inviting {
    <InviteDialog everyone={@everyone} on.close={@is_inviting = false}/>
  }
  if @everyone.first_where(person => person.id == @moving_id) is some(person) {
    <FamilyDialog person={person} everyone={@everyone} on.close={@moving_id = none}/>
  }
}

view NameCell(person: Person) {
  <div class="person">
    <div class="row">
      <strong>{person.name}</strong>
      if person.role is :teacher { <span class="badge primary">"Teacher"</span> }
      if person.is_invited { <span class="badge">"Invited"</span> }
      if person.is_disabled { <span class="badge danger">"Disabled"</span> }
    </div>
    <small class="muted">{person.email}</small>
  </div>
}

view FamilyCell(person: Person, on.move) {
  if not person.is_disabled {
    <button
      class={if person.is_waiting { "small primary" } else { "small ghost" }}
      aria-label="Choose a family for {person.name}"
      on.click={on.move()}
    >
      {person.family else if person.is_waiting { "Choose a family" } else { "None" }}
      if not person.is_waiting { <Icon name={icons.pencil} class="muted"/> }
    </button>
  }
}

view AccountMenu(person: Person) {
  fn make_teacher() {
    detail = "They'll see every family's promises, and can demote or disable any teacher, even you."
    if await dialog.confirm("Make {person.name} a teacher?", detail, accept: "Make teacher") {
      await Server.people.set_role(person.id, :teacher)
    }
  }

  fn disable() {
    detail =
      "They'll be signed out and leave their family, so what they've yet to bring won't count."
    if await dialog.confirm(
      "Disable {person.name}?",
      detail,
      accept: "Disable",
      is_destructive: true,
    ) {
      await Server.people.set_disabled(person.id, true)
    }
  }

  if not person.may_change { return }
  <menus.Menu class="ghost icon" aria-label="Account of {person.name}">
    view label() { <Icon name={icons.ellipsis}/> }
    if person.role is :teacher {
      <menus.MenuItem on.click={await Server.people.set_role(person.id, :parent)}>
        "Make a parent"
      </menus.MenuItem>
    } else {
      <menus.MenuItem on.click={await make_teacher()}>"Make a teacher"</menus.MenuItem>
    }
    if person.is_disabled {
      <menus.MenuItem on.click={await Server.people.set_disabled(person.id, false)}>
        "Enable account"
      </menus.MenuItem>
    } else {
      <menus.MenuItem on.click={await disable()}>"Disable account"</menus.MenuItem>
    }
    if person.is_invited {
      <menus.MenuItem on.click={await Server.people.withdraw(person.id)}>
        "Withdraw invitation"
      </menus.MenuItem>
    }
  </menus.Menu>
}
