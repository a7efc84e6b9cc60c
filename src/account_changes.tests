// Whatever a request changes on People, the activity has to say just that.
import calls { Seen }
import server/scenarios { TestClient }
import ./activity
import ./cast
import ./main { play }
import ./on_set { Unit }
import ./own_part
import ./people { Person }
import ./roles { Role }

with scenarios

// Funke is the producer and Tunde has joined. The other two are only ever invited.
table Who | title: Str | email: Str {
  ann     | "Ann"      | "ann@example.com"
  bo      | "Bo"       | "bo@example.com"
  tunde   | "Tunde"    | "tunde@example.com"
  funke   | "Funke"    | "producer@example.com"
}

type Extra = musa | bisi

type Request =
  | invite(Role)
  | withdraw
  | set_role(Role)
  | set_disabled(Bool)
  | link(Extra)
  | unlink
  | remove_from_cast(Extra)

data Account { person: Person, actor_name: Text? }

fn accounts(unit: Unit) -> List<Account> {
  (links, actors) =
    (unit.producer.send(Server.own_part.links()), unit.producer.send(Server.cast.list()))
  unit.producer.send(Server.people.list()).map(person => {
    actor_id = links.first_where(it => it.user_id == person.id)?.actor_id
    Account { person, actor_name: actors.first_where(it => it.id == actor_id)?.details.name }
  })
}

// Returns whether it was allowed.
fn send(unit: Unit, sender: TestClient, who: Who, request: Request) -> Bool {
  id = copy accounts(unit).first_where(it => it.person.email == who.email)?.person.id else "nobody"
  call = match request {
    :invite(role) => Server.people.invite(who.title, who.email, role)
    :withdraw => Server.people.withdraw(id)
    :set_role(role) => Server.people.set_role(id, role)
    :set_disabled(is_disabled) => Server.people.set_disabled(id, is_disabled)
    :link(extra) => Server.own_part.link(id, member(unit, extra).id)
    :unlink => Server.own_part.link(id, none)
    :remove_from_cast(extra) => Server.cast.remove(Seen.of(member(unit, extra)))
  }

  status = sender.post_call(call).status()
  expect status < 500
  status < 300
}

fn member(unit: Unit, extra: Extra) -> cast.CastMember {
  unit.producer.send(Server.cast.list()).first_where(it => it.details.name == extra.name) else never
}

// What the activity should say of an account that was there before.
fn entries_for(was: Account, now: Account?) -> List<Text> {
  Person { name, role, is_disabled, .. } = was.person
  var entries: List<Text> = match (was.actor_name, now?.actor_name) {
    (none, some(to)) => ["linked the account of {name} to {to} in the cast"]
    (some(from), none) => ["unlinked the account of {name} from {from} in the cast"]
    (some(from), some(to)) if from != to => [
      "relinked the account of {name} from {from} to {to} in the cast",
    ]
    else => []
  }

  person = now?.person else return entries + ["withdrew the invitation of {name}"]
  if person.role != role {
    entries.push("changed the role of {name} from {role.name} to {person.role.name}")
  }

  if person.is_disabled and not is_disabled { entries.push("disabled the account of {name}") }
  if is_disabled and not person.is_disabled { entries.push("enabled the account of {name}") }
  entries
}

// Returns whether it was allowed.
fn check_entries(unit: Unit, sender: TestClient, who: Who, request: Request) -> Bool {
  (before, known) = (accounts(unit), unit.producer.send(Server.activity.newest(none)).entries)
  is_allowed = send(unit, sender, who, request)
  after = accounts(unit)
  var expected =
    before.flat_map(was => entries_for(was, after.first_where(it => it.person.id == was.person.id)))
  if is_allowed and request is :invite(role) { expected.push("invited {who.title} as {role.name}") }
  if is_allowed and request is :remove_from_cast(extra) {
    expected.push("removed {extra.name} from the cast")
  }

  added = unit.producer.send(Server.activity.newest(none)).entries.filter(it => it.id > known[0].id)
  expect added.map(it => "{it.byline.name} {it.what}").sorted()
    == expected.map(what => "Funke {what}").sorted()
  if is_allowed and request is :remove_from_cast(extra) { _ = unit.add_actor(extra.name) }
  is_allowed
}

fn unit_with_extras() -> Unit {
  unit = Unit()
  for extra in Extra.all { _ = unit.add_actor(extra.name) }
  unit
}

data Errand { who: Who, requests: [Request; 5] }

test "the activity gains an entry for each change to an account, and no other" (
  errands: [Errand; 4],
) {
  set_time_limit(5m)
  play(() => {
    unit = unit_with_extras()
    for Errand { who, requests } in errands {
      for request in requests { _ = check_entries(unit, unit.producer, who, request) }
    }
  })
}

const every_request: List<Request> = [
  :invite(:crew),
  :invite(:crew),
  :invite(:director),  // This changes her role too.
  :set_role(:actor),
  :set_role(:actor),
  :set_disabled(true),
  :set_disabled(true),
  :set_disabled(false),
  :set_disabled(false),
  :link(:musa),
  :link(:musa),
  :link(:bisi),
  :unlink,
  :unlink,
  :link(:musa),
  :remove_from_cast(:musa),  // This undoes her link, and Tunde's.
  :link(:bisi),
  :withdraw,  // This undoes hers again.
]

test "each kind of request is on the record if it changes something, and not if it's refused" {
  play(() => {
    unit = unit_with_extras()
    expect check_entries(unit, unit.producer, :tunde, :link(:musa))
    for request in every_request {
      expect not check_entries(unit, unit.director, :ann, request)
      expect check_entries(unit, unit.producer, :ann, request)
    }

    for request in [Request.withdraw, :set_role(:producer), :set_disabled(false)] {
      for who in [Who.ann, :funke] { expect not check_entries(unit, unit.producer, who, request) }
    }
  })
}
