// The organizers' list of people. For anyone else the query is refused.
import fields
import icons { Icon }
import extra/data_table
import ../../src/family { BranchTag }
import ../../src/people { Person }
import ./branch_list { BranchList }
import ./layout { Shell }
import ./person_forms { InviteDialog, NewcomerRow, PersonDialog }
import ./tags { BranchBadge }

view PeopleScreen() at "/people" in Shell {
  live everyone = await Server.people.list()
  live branches = await Server.family.branches()
  live newcomers = @everyone.filter(person => person.standing == :waiting)
  var is_inviting = false
  var open_id = ""

  <title>"People"</title>
  <header>
    <hgroup>
      <h1>"People"</h1>
      <p>
        "Invite relatives by email, or share this site's address and let them in as they arrive."
      </p>
    </hgroup>
    <button class="primary" on.click={@is_inviting = true}>
      <Icon name={icons.user_plus}/>
      "Invite a relative"
    </button>
  </header>
  if not @newcomers.is_empty() {
    <section>
      <h2>"Waiting at the door"</h2>
      <ul class="list">
        for person in @newcomers { <NewcomerRow person={person} branches={@branches}/> }
      </ul>
    </section>
  }
  <BranchList branches={@branches}/>
  <section>
    <h2>"Relatives"</h2>
    <PeopleTable everyone={@everyone} branches={@branches} on.open={@open_id = value}/>
  </section>
  if @is_inviting {
    <InviteDialog branches={@branches} on.close={@is_inviting = false}/>
  }
  if @everyone.first_where(person => person.id == @open_id) is some(person) {
    <PersonDialog key={person.id} person={person} branches={@branches} on.close={@open_id = ""}/>
  }
}

data PersonRow { id: Text, name: Text, email: Text, branch: Text, status: Text }

PersonRow is fields.Fields

view PeopleTable(everyone: List<Person>, branches: List<BranchTag>, on.open: Text) {
  live rows = everyone.filter(person => person.standing != :waiting).map(person => PersonRow {
    id: person.id,
    name: person.name,
    email: person.email,
    branch: branches.first_where(branch => branch.id == person.placement.branch_id)?.name else "",
    status: status_of(person),
  })

  live columns = [
    data_table.column("name", "Name"),
    data_table.column("email", "Email"),
    data_table.column("branch", "Branch", filter: true),
    data_table.column("status", "Status", filter: true),
    data_table.actions_column("Change", width: 96),
  ]
  live table = data_table.table(@rows, row => row.id, @columns, default_sort: "name")

  <data_table.DataTable table={@table} label="Relatives">
    view cell(row, field) {
      match field {
        "branch" => <BranchBadge
          branch={branches.first_where(branch => branch.name == row.branch)}
        />
        "actions" => <button
          class="small"
          aria-label="Change {row.name}"
          on.click={on.open(row.id)}
        >
          "Change"
        </button>
        else => "{@table.cell_text(row, field)}"
      }
    }
  </data_table.DataTable>
}

fn status_of(person: Person) -> Text {
  if person.standing == :removed { return "Removed" }
  if person.standing == :invited { return "Invited" }
  if person.is_organizer { return "Organizer" }
  if person.has_organized or person.placement.branch_id is none { return "Reading along" }
  if person.placement.is_sitting_out { "Sitting out" } else { "Playing" }
}
