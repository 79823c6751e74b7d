// The coordinators' list of accounts. For anyone else the query is refused.
import icons { Icon }
import extra/data_table { DataTable, column }
import widgets/dialog { Dialog }
import widgets/toasts
import ../../src/people { Person }
import ../../src/roles { Role }
import ../../src/shifts { Loss }
import ./layout { DialogButtons, Field, Shell }

const working_roles: List<Role> = [:volunteer, :caseworker, :coordinator]

table describe(role: Role) -> Str {
  :waiting     => "Sees nothing yet."
  :volunteer   => "Records laptops and their own shifts. Never sees the families."
  :caseworker  => "Books promises and hands laptops over. Sees the families."
  :coordinator => "Does everything, and can demote or disable any other coordinator."
}

view PeopleScreen() at "/people" in Shell {
  live everyone = await Server.people.list()
  live columns = [
    column("name", "Name"),
    column("email", "Email"),
    column("role", "Role", filter: true),
    data_table.actions_column("Manage", width: 120),
  ]
  live table = data_table.table(@everyone, person => person.id, @columns, default_sort: "role,name")
  var is_inviting = false
  var managed_id: Text? = none

  <title>"People"</title>
  <header>
    <hgroup>
      <h1>"People"</h1>
      <p>"Anyone can create an account, and then waits here for you to let them in."</p>
    </hgroup>
    <button class="primary" on.click={@is_inviting = true}>
      <Icon name={icons.plus}/>
      "Invite someone"
    </button>
  </header>
  <DataTable table={@table} label="People">
    view cell(person, field) {
      match field {
        "role" => <RoleBadges person={person}/>
        "actions" => <ManageButton person={person} on.click={@managed_id = person.id}/>
        else => "{@table.cell_text(person, field)}"
      }
    }
  </DataTable>
  if @is_inviting { <InviteDialog on.close={@is_inviting = false}/> }
  if @everyone.first_where(person => person.id == @managed_id) is some(person) {
    <ManageDialog person={person} on.close={@managed_id = none}/>
  }
}

view RoleBadges(person: Person) {
  <span class="row">
    <span class="badge" class.warning={person.role is :waiting}>{person.role.name}</span>
    if person.is_invited { <span class="badge">"invited"</span> }
    if person.is_disabled { <span class="badge danger">"disabled"</span> }
  </span>
}

view ManageButton(person: Person, ...button) {
  live verb = if person.role is :waiting and not person.is_disabled { "Let in" } else { "Manage" }

  if person.may_change {
    <button class="small" aria-label="{@verb} {person.email}" ...>{@verb}</button>
  }
}

// Asks only if some shifts would be canceled.
fn is_accepted(question: Str, loss: Loss) -> Bool {
  if loss.shifts == 0 { return true }
  canceled = loss.shifts.with_noun("shift", "shifts")
  flagged = loss.promises.with_noun("promise that's", "promises that are")
  await dialog.confirm(
    question,
    detail: "{canceled} will be canceled, and that can't be undone. {flagged} on track would then be at risk.",
    accept: "Cancel shifts and continue",
    decline: "Go back",
    is_destructive: true,
  )
}

view ManageDialog(person: Person, on.close) {
  <Dialog aria-label="Manage {person.name}" class="stack" on.close={on.close()}>
    <hgroup><h2>{person.name}</h2><p>{person.email}</p></hgroup>
    <ul class="list">
      for role in working_roles key role {
        <li>
          <div><span class="capitalized">{role.name}</span><small>{describe(role)}</small></div>
          if role == person.role {
            <span class="badge primary">"Their role"</span>
          } else {
            <button
              on.click={
                loss = await Server.people.loss_if_made(person.id, role)
                if not await is_accepted("Make {person.name} a {role.name}?", loss) { return }
                await Server.people.set_role(person.id, role)
                await on.close()
              }
            >
              "Make {role.name}"
            </button>
          }
        </li>
      }
    </ul>
    <footer class="row">
      <button
        on.click={
          is_disabling = not person.is_disabled
          if is_disabling {
            loss = await Server.people.loss_if_disabled(person.id)
            if not await is_accepted("Disable {person.name}?", loss) { return }
          }

          await Server.people.set_disabled(person.id, is_disabling)
          await on.close()
        }
      >
        if person.is_disabled { "Enable" } else { "Disable" }
      </button>
      if person.is_invited {
        <button on.click={await Server.people.withdraw(person.id)}>"Withdraw invitation"</button>
      }
      <button class="end" on.click={on.close()}>"Close"</button>
    </footer>
  </Dialog>
}

view InviteDialog(on.close) {
  <Dialog aria-label="Invite someone" on.close={on.close()}>
    <form
      on.submit={
        await Server.people.invite(form)
        toasts.show("The invitation is on its way.", kind: :success)
        await on.close()
      }
    >
      <h2>"Invite someone"</h2>
      <Field label="Their name" name="name" required autocomplete="off"/>
      <Field label="Their email" name="email" type="email" required autocomplete="off"/>
      <label>
        "Their role"
        <select name="role">
          for role in working_roles key role { <option value={role}>{role.name}</option> }
        </select>
      </label>
      <DialogButtons accept="Send invitation" on.cancel={on.close()}/>
    </form>
  </Dialog>
}
