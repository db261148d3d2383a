import test_tabs { open_tab }
import server/scenarios { anonymous, checkpoint, wait }
import ./helpers/users { id_of, invited, joined, mailed_code, sign_in_by_form, signed_in }
import ./main { play }
import ./people
import ./reset

test "an admin invites an official, demotes them, and disables them" with scenarios, test_tabs {
  play(() => {
    (office, since) = (signed_in("admin").open_tab("/account"), checkpoint())
    office.click("Account menu")
    office.click("People")
    office.type("Their name", "ann")
    office.type("Their email", "ann@example.com")
    office.type("Their role", "official")
    office.click("Invite")
    anonymous().send(Server.reset.set_password(mailed_code("ann", since), "a-password"))

    ann = signed_in("ann")
    expect ann.send(Server.people.list()).size == 2
    office.click("Make ann@example.com secretary")
    expect ann.send(Server.people.list()) fails e and e.kind is :forbidden
    office.click("Disable ann@example.com")
    expect ann.send(Server.people.list()) fails e and e.kind is :signed_out
  })
}

test "a secretary who is enabled again can sign in, and is still a secretary"
    with scenarios, test_tabs {
  play(() => {
    (_, office) = (joined("ann"), signed_in("admin").open_tab("/people"))
    office.click("Disable ann@example.com")
    tab = open_tab("/sign-in", browser: "phone")
    sign_in_by_form(tab, "ann", "a-password")
    expect not tab.is_visible("Account menu")

    wait(1s)
    office.click("Enable ann@example.com")
    sign_in_by_form(tab, "ann", "a-password")
    expect tab.is_visible("Account menu")
    tab.visit("/new")
    expect tab.is_visible("Only an official can create a tournament.")
  })
}

test "officials can't give a role, or change their equals or an admin" with scenarios {
  play(() => {
    ((ann, _), _) = (invited("ann", :official), invited("bo", :official))
    inviting = Server.people.invite("cy", "cy@example.com", :official)
    expect ann.send(inviting) fails e and e.kind is :forbidden
    for person in ann.send(Server.people.list()) {
      expect ann.send(Server.people.set_disabled(person.id, true)) fails e and e.kind is :forbidden
    }
  })
}

test "an admin can disable another, even the first, but not themselves" with scenarios {
  play(() => {
    ((ann, ann_id), first) = (invited("ann", :admin), signed_in("admin"))
    ann.send(Server.people.set_disabled(id_of(ann, "admin"), true))
    expect first.send(Server.people.list()) fails e and e.kind is :signed_out
    expect ann.send(Server.people.set_disabled(ann_id, true)) fails e and e.kind is :forbidden
  })
}
