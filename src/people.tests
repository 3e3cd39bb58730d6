import test_tabs { css }
import server/scenarios { anonymous, checkpoint }
import ./account
import ./main { play }
import ./people
import ./reset
import ./testing/accounts {
  id_of, joined, joined_as, link_works, mailed_code, send_invitation, signed_in,
}

test "an admin invites someone as a buyer, demotes them, and disables them"
    with scenarios, test_tabs {
  play(() => {
    (office, since) = (signed_in("admin").open_tab("/prices"), checkpoint())
    office.click("People")
    office.type("Their name", "ann")
    office.type("Their email", "ann@example.com")
    office.type("Their role", "buyer")
    office.click("Invite")
    anonymous().send(Server.reset.set_password(mailed_code("ann", since), "a-password"))

    ann = signed_in("ann")
    expect ann.send(Server.people.list()).size == 2
    for step in ["Change ann@example.com", "Make farmer", "Change role"] { office.click(step) }
    expect ann.send(Server.people.list()) fails e and e.kind is :forbidden
    for step in ["Change ann@example.com", "Disable"] { office.click(step) }
    expect ann.send(Server.people.list()) fails e and e.kind is :signed_out
  })
}

test "a buyer withdraws one farm's invitation, which frees its address" with scenarios, test_tabs {
  play(() => {
    (bea, _) = joined_as("bea", :buyer)
    [eves_code, _] =
      ["eve", "flo"].map(name => send_invitation(bea, name, :farmer)) else panic("there are two")
    office = bea.open_tab("/people")
    for step in ["Change eve@example.com", "Withdraw the invitation"] { office.click(step) }
    expect office.texts(css(".list small"))
      == ["admin@example.com", "bea@example.com", "flo@example.com"]
    expect not link_works(eves_code)
    expect not joined("eve").send(Server.account.me()).is_buyer
  })
}

test "a buyer can't give a role, or change their equals or an admin" with scenarios {
  play(() => {
    ((ann, _), _) = (joined_as("ann", :buyer), joined_as("bo", :buyer))
    inviting = Server.people.invite("cy", "cy@example.com", :buyer)
    expect ann.send(inviting) fails e and e.kind is :forbidden
    for person in ann.send(Server.people.list()) {
      expect ann.send(Server.people.set_disabled(person.id, true)) fails e and e.kind is :forbidden
    }
  })
}

test "an admin can disable another, even the first, but not themselves" with scenarios {
  play(() => {
    ((ann, ann_id), first) = (joined_as("ann", :admin), signed_in("admin"))
    _ = ann.send(Server.people.set_disabled(id_of(ann, "admin"), true))
    expect first.send(Server.people.list()) fails e and e.kind is :signed_out
    expect ann.send(Server.people.set_disabled(ann_id, true)) fails e and e.kind is :forbidden
  })
}
