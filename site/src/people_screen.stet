// The producer's list of accounts. For anyone else the query is refused, and they get the error
// page.
import avatar { Avatar }
import widgets/menus
import ../../src/cast
import ../../src/own_part
import ../../src/people { Person }
import ../../src/roles { Role }
import ./layout { Field }
import ./shell { Shell }

table duties(role: Role) -> Str {
  :actor    => "Sees only their own lines and release, once you link them to the cast."
  :crew     => "Logs takes, drives and copies."
  :director => "Accepts or rejects picture and sound, which nobody else can."
  :producer => "Lists the script, signs releases, and can demote or disable anyone, including you."
}

view PeopleScreen() at "/people" in Shell {
  live everyone = await Server.people.list()

  <title>"People"</title>
  <main class="flow">
    <h1>"People"</h1>
    <div class="columns">
      <section class="wide">
        <h2>"Who can sign in"</h2>
        <ul class="list">
          for person in @everyone { <PersonRow person={person}/> }
        </ul>
      </section>
      <section><h2>"Invite someone"</h2><InvitationForm/></section>
    </div>
  </main>
}

view InvitationForm() {
  var role = Role.crew

  <form
    on.submit={
      await Server.people.invite(form)
      form.reset()
      @role = :crew
    }
  >
    <Field label="Their name" name="name" required autocomplete="off"/>
    <Field label="Their email" name="email" type="email" required autocomplete="off"/>
    <label>
      "Their role"
      <select name="role" value="crew" on.change={@role = Role.from_name(value) else :crew}>
        for choice in Role.all { <option value={choice}>{choice.name}</option> }
      </select>
    </label>
    <p class="muted">{duties(@role)}</p>
    <button class="primary">"Invite"</button>
  </form>
}

view PersonRow(person: Person) {
  <li tabindex="-1">
    <Avatar name={person.name}/>
    <div>{person.name} <small>{person.email}</small></div>
    if person.role is :actor { <CastPicker person={person}/> }
    if person.is_invited { <span class="badge warning">"invited"</span> }
    if person.is_disabled { <span class="badge danger">"disabled"</span> }
    <span class="badge">{person.role.name}</span>
    if person.may_change { <PersonMenu person={person}/> }
  </li>
}

const unlinked = "Not linked to the cast"

// The actor's phone follows the link at once. So this isn't a plain select, whose value changes at
// each arrow key.
view CastPicker(person: Person) {
  live actors = Server.cast.list()
  live links = Server.own_part.links()
  live saved = (@links else []).first_where(link => link.user_id == person.id)?.actor_id
  live actor_id = if Server.own_part.link.pending_for(person.id) is some(sent) {
    sent.actor_id
  } else {
    @saved
  }

  <menus.Select class="cast-picker" aria-label="Who {person.name} is in the cast">
    view label() {
      {(@actors else []).first_where(actor => actor.id == @actor_id)?.details.name else unlinked}
    }
    <menus.Option selected={@actor_id is none} on.click={Server.own_part.link(person.id, none)}>
      {unlinked}
    </menus.Option>
    for actor in @actors else [] {
      <menus.Option
        selected={actor.id == @actor_id}
        on.click={Server.own_part.link(person.id, actor.id)}
      >
        {actor.details.name}
        if not actor.details.character.is_blank() { ", as {actor.details.character}" }
      </menus.Option>
    }
  </menus.Select>
}

view PersonMenu(person: Person) {
  <menus.Menu class="small" aria-label="Change {person.email}">
    view label() { "Change" }
    for role in Role.all if role != person.role {
      <menus.MenuItem on.click={await Server.people.set_role(person.id, role)}>
        "Make {role.name}"
      </menus.MenuItem>
    }
    <menus.MenuItem on.click={await Server.people.set_disabled(person.id, not person.is_disabled)}>
      if person.is_disabled { "Enable" } else { "Disable" }
    </menus.MenuItem>
    if person.is_invited {
      <menus.MenuItem on.click={await Server.people.withdraw(person.id)}>
        "Withdraw the invitation"
      </menus.MenuItem>
    }
  </menus.Menu>
}
