import calls { Edit }
import test_tabs { open_tab }
import server/scenarios { TestClient, anonymous, checkpoint, start }
import ./account { mailed_code, signed_in }
import ./main { play }
import ./people
import ./reset
import ./roles { Role }
import ./labels

// Returns someone whom the lead has invited, and their account's id.
pub fn invited(name: Str, role: Role = :translator) -> (TestClient, Text) {
  (lead, since) = (signed_in("lead"), checkpoint())
  lead.send(Server.people.invite(name, "{name}@example.com", role))
  anonymous().send(Server.reset.set_password(mailed_code(name, since), "a-password"))
  (signed_in(name), id_of(lead, name))
}

fn id_of(staff: TestClient, name: Str) -> Text {
  everyone = staff.send(Server.people.list())
  copy (everyone.first_where(it => it.email == "{name}@example.com") else panic("not listed")).id
}

test "a lead invites a reviewer, makes them a translator, and disables them"
    with scenarios, test_tabs {
  play(() => {
    (office, since) = (signed_in("lead").open_tab("/people"), checkpoint())
    office.type("Their name", "ann")
    office.type("Their email", "ann@example.com")
    office.type("Their role", "reviewer")
    office.click("Invite")
    anonymous().send(Server.reset.set_password(mailed_code("ann", since), "a-password"))

    ann = signed_in("ann")
    expect ann.send(Server.account.me()).role is :reviewer
    office.click("Change ann@example.com")
    office.click("Make translator")
    expect ann.send(Server.labels.add(:client, "Acme")) fails e and e.kind is :forbidden
    office.click("Change ann@example.com")
    office.click("Disable")
    expect ann.send(Server.labels.list()) fails e and e.kind is :signed_out
  })
}

test "a reviewer can't invite anyone, give a role or disable an account" with scenarios {
  play(() => {
    ((ann, ann_id), (_, tom_id)) = (invited("ann", :reviewer), invited("tom"))
    inviting = Server.people.invite("cy", "cy@example.com", :translator)
    expect ann.send(inviting) fails e and e.kind is :forbidden
    expect ann.send(Server.people.set_role(ann_id, :lead)) fails e and e.kind is :forbidden
    expect ann.send(Server.people.set_disabled(tom_id, true)) fails e and e.kind is :forbidden
  })
}

test "a lead can disable another, even the first, but not themselves" with scenarios {
  play(() => {
    ((ann, ann_id), first) = (invited("ann", :lead), signed_in("lead"))
    ann.send(Server.people.set_disabled(id_of(ann, "lead"), true))
    expect first.send(Server.people.list()) fails e and e.kind is :signed_out
    expect ann.send(Server.people.set_disabled(ann_id, true)) fails e and e.kind is :forbidden
  })
}

test "nobody is invited under a colleague's name, but an invitation can be sent again"
    with scenarios {
  play(() => {
    (lead, _) = (signed_in("lead"), invited("ann", :reviewer))
    expect lead.send(Server.people.invite("Ann", "other@example.com", :reviewer)) fails e
      and e.message == "A colleague already has that name."
    for _ in 0..2 {
      lead.send(Server.people.invite("Cy", "cy@example.com", :reviewer))
    }

    expect lead.send(Server.people.list()).map(it => it.name) == ["Lead reviewer", "ann", "Cy"]
  })
}

test "a joiner that nobody can see doesn't make a colleague's name free" with scenarios {
  play(() => {
    renaming = Server.account.rename(Edit.of("bo", "Lead reviewer\u{200d}"))
    expect invited("bo", :reviewer).0.send(renaming) fails e
      and e.message == "A colleague already has that name."
  })
}

test "each lead that the settings add has a name of their own" with scenarios {
  play(() => {
    for name in ["second", "third"] { start(["ADMIN_EMAIL={name}@example.com"]) }
    expect signed_in("third").send(Server.people.list()).map(it => it.name)
      == ["Lead reviewer", "Lead reviewer 2", "Lead reviewer 3"]
  })
}
