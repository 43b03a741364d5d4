// The manager's list of accounts. For anyone else the query is refused, and they get the error
// page.
import fields
import icons { Icon }
import extra/data_table { DataTable }
import widgets/dialog
import widgets/menus
import ../../src/newsroom { Desk }
import ../../src/people { Person }
import ./layout { Heading, PersonLabel, Shell }
import ./people_forms { InviteDialog, JobDialog }
import ./words

data PersonRow { person: Person, role: Text, desk: Text, status: Text }

PersonRow is fields.Fields

fn PersonRow.new(person: Person, desks: [Desk]) -> PersonRow {
  PersonRow {
    person,
    role: words.role(person.job.role),
    desk: desks.first_where(desk => desk.id == person.job.desk_id)?.name else "",
    status: if person.is_disabled {
      "Disabled"
    } else if person.is_invited {
      "Invited"
    } else {
      "Active"
    },
  }
}

view PeopleScreen() at "/people" in Shell {
  live everyone = await Server.people.list()
  live desks = await Server.newsroom.desks()
  live columns = [
    data_table.column("person.name", "Name", also_shows: ["person.email"]),
    data_table.column("role", "Role", filter: true),
    data_table.column("desk", "Desk"),
    data_table.column("status", "Account"),
    data_table.actions_column("Manage"),
  ]
  live rows = @everyone.map(person => PersonRow(person, @desks))
  live table = data_table.table(@rows, row => row.person.id, @columns, default_sort: "person.name")
  var is_inviting = false

  <main class="flow">
    <Heading
      title="People"
      lead="Anyone can create an account, but sees nothing until you give them a role."
    >
      <button class="primary" on.click={@is_inviting = true}>"Invite someone"</button>
    </Heading>
    <DataTable table={@table} label="People">
      view cell(row, field) {
        match field {
          "person.name" => <PersonLabel name={row.person.name} detail={row.person.email}/>
          "role" if row.person.job.role is :newcomer => <span class="badge warning">
            {row.role}
          </span>
          "actions" => if row.person.may_change { <PersonMenu person={row.person} desks={@desks}/> }
          else => "{@table.cell_text(row, field)}"
        }
      }
    </DataTable>
    if @is_inviting {
      <InviteDialog desks={@desks} on.close={@is_inviting = false}/>
    }
  </main>
}

view PersonMenu(person: Person, desks: [Desk]) {
  var is_changing = false

  action disable() {
    skip if running

    detail = "They'll be signed out. Their bookings stand, and nobody else can cancel an editor's."
    if await dialog.confirm(
      "Disable {person.name}?",
      detail,
      accept: "Disable account",
      is_destructive: true,
    ) {
      await Server.people.set_disabled(person.id, true)
    }
  }

  <menus.Menu class="ghost icon" aria-label="Manage {person.email}">
    view label() { <Icon name={icons.ellipsis}/> }
    <menus.MenuItem on.click={@is_changing = true}>"Change role or desk"</menus.MenuItem>
    if person.is_disabled {
      <menus.MenuItem on.click={await Server.people.set_disabled(person.id, false)}>
        "Enable"
      </menus.MenuItem>
    } else {
      <menus.MenuItem on.click={disable()}>"Disable"</menus.MenuItem>
    }
    if person.is_invited {
      <menus.MenuItem on.click={await Server.people.withdraw(person.id)}>
        "Withdraw invitation"
      </menus.MenuItem>
    }
  </menus.Menu>
  if @is_changing {
    <JobDialog person={person} desks={desks} on.close={@is_changing = false}/>
  }
}
