// The stewards' list of accounts. For anyone else the query is refused.
import avatar { Avatar }
import icons { Icon }
import messages
import widgets/menus
import widgets/toasts
import ../../src/people { Person }
import ../../src/roles { Role }
import ./forms { Field, FormButtons, FormDialog }
import ./layout { Shell }

view PeopleScreen() at "/people" in Shell {
  live everyone = await Server.people.list()
  var is_inviting = false

  <title>{say(:title)}</title>
  <header>
    <hgroup><h1>{say(:title)}</h1><p>{say(:lead)}</p></hgroup>
    <button class="primary" on.click={@is_inviting = true}>
      <Icon name={icons.mail}/>
      {say(:invite)}
    </button>
  </header>
  <ul class="list people">
    for person in @everyone.sorted_by(it => (not is_waiting(it), it.is_disabled)) {
      <PersonRow person={person}/>
    }
  </ul>
  if @is_inviting { <InvitationForm on.close={@is_inviting = false}/> }
}

pub fn is_waiting(person: Person) -> Bool { person.role is :newcomer and not person.is_disabled }

view PersonRow(person: Person) {
  <li tabindex="-1">
    <Avatar name={person.name}/>
    <div><strong>{person.name}</strong><small>{person.email}</small></div>
    <span class="standing">
      if person.is_invited { <span class="badge">{say(:invited)}</span> }
      if person.is_disabled { <span class="badge danger">{say(:disabled)}</span> }
      if is_waiting(person) {
        <button on.click={await Server.people.let_in(person.id)}>
          {say(:let_in(person.name))}
        </button>
      } else {
        <span class="badge" class.primary={person.role is :steward}>{say(:role(person.role))}</span>
      }
    </span>
    if person.may_change { <PersonMenu person={person}/> }
  </li>
}

view PersonMenu(person: Person) {
  <menus.Menu class="ghost icon" aria-label={say(:change(person.name))}>
    view label() { <Icon name={icons.ellipsis}/> }
    if person.role is :grower {
      <menus.MenuItem on.click={await Server.people.set_role(person.id, :steward)}>
        {say(:make_steward)}
      </menus.MenuItem>
    } else if person.role is :steward {
      <menus.MenuItem on.click={await Server.people.set_role(person.id, :grower)}>
        {say(:make_grower)}
      </menus.MenuItem>
    }
    <menus.MenuItem on.click={await Server.people.set_disabled(person.id, not person.is_disabled)}>
      {say(if person.is_disabled { :enable } else { :disable })}
    </menus.MenuItem>
    if person.is_invited {
      <menus.MenuItem on.click={await Server.people.withdraw(person.id)}>
        {say(:withdraw)}
      </menus.MenuItem>
    }
  </menus.Menu>
}

view InvitationForm(on.close) {
  <FormDialog title={say(:invite)} on.close={on.close()}>
    <form
      on.submit={
        await Server.people.invite(form)
        toasts.show(say(:invitation_sent), kind: :success)
        on.close()
      }
    >
      <Field label={say(:their_name)} name="name" required autocomplete="off"/>
      <Field label={say(:their_email)} name="email" type="email" required autocomplete="off"/>
      <FormButtons submit={say(:send)} on.cancel={on.close()}/>
    </form>
  </FormDialog>
}

table Say            | text: Literal? {
  title              | `People`
  lead               | `Whoever joins waits here until a steward lets them in.`
  role(role: Role)   | `{role, select, steward {Steward} grower {Grower} other {Newcomer}}`
  invited            | `Invited`
  disabled           | `Disabled`
  let_in(name: Text) | `Let {name} in`
  change(name: Text) | `Change {name}`
  make_steward       | `Make steward`
  make_grower        | `Make grower`
  enable             | `Enable`
  disable            | `Disable`
  withdraw           | `Withdraw the invitation`
  invite             | `Invite a grower`
  their_name         | `Their name`
  their_email        | `Their email`
  send               | `Send the invitation`
  invitation_sent    | `The invitation is on its way.`
}

Say is translated
