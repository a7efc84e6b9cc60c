import test_tabs { open_tab }
import server/scenarios { TestClient, anonymous, checkpoint }
import ./account { mailed_code, signed_in }
import ./activity
import ./main { play }
import ./people
import ./reset
import ./roles { Role }

// Returns someone whom the producer has invited, and their account's id.
pub fn invited(name: Str, role: Role = :actor) -> (TestClient, Text) {
  (producer, since) = (signed_in("producer"), checkpoint())
  producer.send(Server.people.invite(name, "{name.lower_ascii()}@example.com", role))
  anonymous().send(Server.reset.set_password(mailed_code(name, since), "a-password"))
  (signed_in(name), id_of(producer, name))
}

pub fn id_of(producer: TestClient, name: Str) -> Text {
  everyone = producer.send(Server.people.list())
  copy (everyone.first_where(it => it.email == "{name.lower_ascii()}@example.com")
    else panic("not listed")).id
}

test "the producer invites someone as crew, makes them director, and disables them"
    with scenarios, test_tabs {
  play(() => {
    (office, since) = (signed_in("producer").open_tab("/people"), checkpoint())
    office.type("Their name", "ann")
    office.type("Their email", "ann@example.com")
    office.type("Their role", "crew")
    office.click("Invite")
    anonymous().send(Server.reset.set_password(mailed_code("ann", since), "a-password"))

    ann = signed_in("ann")
    expect ann.send(Server.account.me()).rights == [:see, :log]
    office.click("Change ann@example.com")
    office.click("Make director")
    expect ann.send(Server.account.me()).rights == [:see, :log, :judge]
    office.click("Change ann@example.com")
    office.click("Disable")
    expect ann.send(Server.account.me()) fails e and e.kind is :signed_out
  })
}

test "nobody but a producer can invite people, give a role or disable someone" with scenarios {
  play(() => {
    ((ann, _), (_, bo_id)) = (invited("ann", each(:actor, :crew, :director)), invited("bo"))
    inviting = Server.people.invite("cy", "cy@example.com", :actor)
    expect ann.send(inviting) fails e and e.kind is :forbidden
    expect ann.send(Server.people.set_role(bo_id, :crew)) fails e and e.kind is :forbidden
    expect ann.send(Server.people.set_disabled(bo_id, true)) fails e and e.kind is :forbidden
  })
}

test "a producer can disable another, even the first, but can't change their own account"
    with scenarios {
  play(() => {
    ((ann, ann_id), first) = (invited("ann", :producer), signed_in("producer"))
    ann.send(Server.people.set_disabled(id_of(ann, "producer"), true))
    expect first.send(Server.people.list()) fails e and e.kind is :signed_out
    expect ann.send(Server.people.set_disabled(ann_id, true)) fails e and e.kind is :forbidden
    expect ann.send(Server.people.set_role(ann_id, :director)) fails e and e.kind is :forbidden
  })
}

test "inviting again mends a name, on the record, but not once they've accepted" with scenarios {
  play(() => {
    (producer, _) = (signed_in("producer"), invited("Kemi", :director))
    for name in ["Ane", "Ann"] {
      producer.send(Server.people.invite(name, "ann@example.com", :crew))
    }

    expect producer.send(Server.people.invite("Bayo", "kemi@example.com", :crew)) fails _
    expect producer.send(Server.people.list()).map(it => it.name).sorted()
      == ["Ann", "Kemi", "Producer"]
    expect producer.send(Server.activity.newest(none)).entries.map(it => it.what) == [
      "invited Ann as crew",
      "changed the name on an account from Ane to Ann",
      "invited Ane as crew",
      "invited Kemi as director",
    ]

    producer.send(Server.people.withdraw(id_of(producer, "Ann")))
    expect producer.send(Server.people.list()).size == 2
  })
}
