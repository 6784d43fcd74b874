import test_tabs { open_tab }
import server/scenarios { TestClient, anonymous, checkpoint }
import ./account { mailed_code, signed_in }
import ./main { play }
import ./people
import ./reset
import ./roles { Role }

// Returns someone whom the teacher has invited, and their account's id.
pub fn invited(name: Str, role: Role = :singer) -> (TestClient, Text) {
  (tamar, since) = (signed_in("tamar"), checkpoint())
  tamar.send(Server.people.invite(name, "{name}@example.com", role))
  anonymous().send(Server.reset.set_password(mailed_code(name, since), "a-password"))
  invitee = signed_in(name)
  (copy invitee, id_of(invitee))
}

pub fn id_of(person: TestClient) -> Text { person.send(Server.account.me()).id }

test "a teacher invites another, demotes them, and disables them" with scenarios, test_tabs {
  play(() => {
    (tab, since) = (signed_in("tamar").open_tab("/people"), checkpoint())
    tab.type("Their name", "ann")
    tab.type("Their email", "ann@example.com")
    tab.type("Their role", "teacher")
    tab.click("Invite")
    anonymous().send(Server.reset.set_password(mailed_code("ann", since), "a-password"))

    ann = signed_in("ann")
    expect ann.send(Server.people.list()).size == 2
    tab.click("Make ann@example.com singer")
    expect ann.send(Server.people.list()) fails e and e.kind is :forbidden
    tab.click("Disable ann@example.com")
    expect ann.send(Server.people.list()) fails e and e.kind is :signed_out
  })
}

test "a singer can't invite anyone, give a role or disable a teacher" with scenarios {
  play(() => {
    ((ana, ana_id), tamar_id) = (invited("ana"), id_of(signed_in("tamar")))
    inviting = Server.people.invite("cy", "cy@example.com", :teacher)
    expect ana.send(inviting) fails e and e.kind is :forbidden
    expect ana.send(Server.people.set_role(ana_id, :teacher)) fails e and e.kind is :forbidden
    expect ana.send(Server.people.set_disabled(tamar_id, true)) fails e and e.kind is :forbidden
  })
}

test "a teacher can disable another, even the first, but not themselves" with scenarios {
  play(() => {
    ((ann, ann_id), first) = (invited("ann", :teacher), signed_in("tamar"))
    ann.send(Server.people.set_disabled(id_of(first), true))
    expect first.send(Server.people.list()) fails e and e.kind is :signed_out
    expect ann.send(Server.people.set_disabled(ann_id, true)) fails e and e.kind is :forbidden
  })
}
