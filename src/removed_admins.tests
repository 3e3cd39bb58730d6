// What becomes of open invitations when an admin is disabled or demoted, which is in people.stet.
import calls { ExportCall }
import test_tabs { BrowserTab, css }
import server/scenarios { TestClient, anonymous, checkpoint, wait }
import ./account
import ./main { play }
import ./people
import ./reset
import ./roles { Role }
import ./testing/accounts { id_of, joined_as, link_works, mailed_code, send_invitation, signed_in }
import ./testing/races { race, winners }

with scenarios

// Cy is a second admin, and these four haven't accepted. Returns their codes, by name.
fn four_invitations() -> Map<Text, Text> {
  (cy, _) = joined_as("cy", :admin)
  var codes = Map<Text, Text>()
  codes["dee"] = send_invitation(cy, "dee", :admin)
  codes["eve"] = send_invitation(cy, "eve", :farmer)
  codes["flo"] = send_invitation(cy, "flo", :farmer)
  _ = cy.send(Server.people.set_role(id_of(cy, "flo"), :buyer))
  codes["gus"] = send_invitation(signed_in("admin"), "gus", :buyer)
  codes
}

fn change(office: BrowserTab, name: Str, choice: Str) {
  for step in ["Change {name}@example.com", choice] { office.click(step) }
  if choice.starts_with("Make") { office.click("Change role") }
}

fn listed(office: BrowserTab) -> List<Text> {
  office.texts(css(".list small")).map(email => email.replace("@example.com", ""))
}

test "removing an admin withdraws the invitations to the packing house, and says whose"
    with test_tabs {
  play(() => {
    (codes, admin) = (four_invitations(), signed_in("admin"))
    (office, choice) = (admin.open_tab("/people"), each("Disable", "Make buyer", "Make farmer"))
    change(office, "cy", choice)
    expect not link_works(codes["dee"]) and listed(office) == ["admin", "cy", "eve"]
    wait(1m)
    expect office.is_visible(
      "Since an admin was removed, the invitations to these addresses were withdrawn: dee@example.com, flo@example.com, gus@example.com."
    )

    change(office, "cy", if choice == "Disable" { "Enable" } else { "Make admin" })
    office.close()
    wait(15m)  // A member is mailed at most one link in ten minutes.
    since = checkpoint()
    for name in ["dee", "flo", "gus"] {
      expect not link_works(codes[name])
      anonymous().send(Server.reset.send_link("{name}@example.com"))
    }

    wait(1m)
    expect since.outgoing_calls("MAIL").is_empty() and link_works(codes["eve"])
    second_code = send_invitation(admin, "gus", :buyer)
    expect not link_works(codes["gus"]) and link_works(second_code)
    expect signed_in("gus").send(Server.account.me()).is_buyer
  })
}

test "changing an admin who is only invited withdraws nothing" with test_tabs {
  play(() => {
    (codes, office) = (four_invitations(), signed_in("admin").open_tab("/people"))
    change(office, "dee", "Make buyer")
    expect listed(office).size == 6 and not office.screen().contains("withdrawn")
    for _, code in codes { expect link_works(code) }
  })
}

test "a link from 'Forgot your password?' is withdrawn too, unless it has been used" {
  play(() => {
    ((cy, cy_id), admin) = (joined_as("cy", :admin), signed_in("admin"))
    _ = send_invitation(cy, "dee", :admin)
    wait(15m)  // A member is mailed at most one link in ten minutes.
    since = checkpoint()
    anonymous().send(Server.reset.send_link("dee@example.com"))
    (code, is_used) = (mailed_code("dee", since), each(false, true))
    if is_used { expect link_works(code) }
    expect admin.send(Server.people.set_disabled(cy_id, true)).is_empty() == is_used
    expect not link_works(code)
    expect admin.send(Server.people.list()).any(it => it.name == "dee") == is_used
  })
}

test "the addresses are told even if the reply is lost" with test_tabs {
  play(() => {
    (_, office) = (four_invitations(), signed_in("admin").open_tab("/people"))
    office.set_network(:lost_reply(1))
    change(office, "cy", "Disable")
    wait(45s)
    expect office.screen().contains("withdrawn: dee@example.com, flo@example.com, gus@example.com.")
  })
}

test "a buyer's attempt to disable an admin withdraws nothing, and nor does disabling a buyer" {
  play(() => {
    ((bea, bea_id), codes, admin) =
      (joined_as("bea", :buyer), four_invitations(), signed_in("admin"))
    expect bea.send(Server.people.set_disabled(id_of(bea, "cy"), true)) fails e
      and e.kind is :forbidden
    expect admin.send(Server.people.set_disabled(bea_id, true)).is_empty()
    for _, code in codes { expect link_works(code) }
  })
}

fn removing(id: Str, is_demotion: Bool) -> ExportCall<List<Text>> {
  if is_demotion {
    Server.people.set_role(id, :buyer)
  } else {
    Server.people.set_disabled(id, true)
  }
}

test "an admin can't slip an invitation in while they're being removed" {
  play(() => {
    ((cy, cy_id), admin) = (joined_as("cy", :admin), signed_in("admin"))
    _ = send_invitation(cy, "flo", :farmer)
    removal = removing(cy_id, is_demotion: each(false, true))
    promotion = Server.people.set_role(id_of(cy, "flo"), :admin)
    simulate(only: [], () => {
      won = winners([
        cy.new_call(Server.people.invite("dee", "dee@example.com", :admin)),
        admin.new_call(removal),
        cy.new_call(promotion),
      ])
      expect won[1]
      expect admin.send(Server.people.list()).all(it => not it.is_invited or it.role is :farmer)
    })
  })
}

test "an invitation that's accepted as an admin is removed is either accepted or withdrawn" {
  play(() => {
    ((cy, cy_id), admin) = (joined_as("cy", :admin), signed_in("admin"))
    code = send_invitation(cy, "dee", :admin)
    simulate(only: [], () => {
      replies = race([
        anonymous().new_call(Server.reset.set_password(code, "a-password")),
        admin.new_call(removing(cy_id, false)),
      ])
      (is_accepted, is_withdrawn) = (replies[0].status() == 200, replies[1].contains("dee@"))
      expect is_accepted != is_withdrawn
      expect is_accepted == admin.send(Server.people.list()).any(it => it.name == "dee")
    })
  })
}

// ## A plain model of the accounts

type Who = cy | dee | eve
type Act = invite(Role) | accept | give(Role) | disable | enable
data Move { who: Who, act: Act }
type Moves = List<Move> where it.size <= 8

// `code` is the one in their link, until that's used or ended.
data Account { name: Text, role: Role, is_invited: Bool, is_disabled: Bool = false, code: Text? }

fn Account.is_offered_power(self) -> Bool { @is_invited and @role is not :farmer }

// Has the first admin make the move, or its subject accept, if that makes sense.
fn make_move(edit accounts: List<Account>, admin: TestClient, move: Move) {
  name = move.who.name
  position = accounts.find_where(it => it.name == name) else {
    if move.act is :invite(role) {
      accounts.push(Account {
        name,
        role,
        is_invited: true,
        code: send_invitation(admin, name, role),
      })
    }

    return
  }

  (was, id) = (copy accounts[position], id_of(admin, name))
  var now = copy was, told = List<Text>()
  match move.act {
    :invite(role) => {
      if not was.is_invited or was.is_disabled { return }
      now = Account { ..was, role, code: send_invitation(admin, name, role) }
    }
    :accept => {
      expect link_works(was.code else return)
      now = Account { ..was, is_invited: false, code: none }
    }
    :give(role) => {
      told = admin.send(Server.people.set_role(id, role))
      now.role = role
    }
    :disable => {
      told = admin.send(Server.people.set_disabled(id, true))
      now = Account { ..was, is_disabled: true, code: none }
    }
    :enable => {
      told = admin.send(Server.people.set_disabled(id, false))
      now.is_disabled = false
    }
  }

  accounts[position] = now
  was_admin = was.role is :admin and not was.is_invited
  is_removed = was_admin and (now.role is not :admin or (now.is_disabled and not was.is_disabled))
  withdrawn = accounts.filter(it => is_removed and it.is_offered_power())
  expect told == withdrawn.map(it => "{it.name}@example.com")
  for code in withdrawn.filter_map(it => it.code) { expect not link_works(code) }
  accounts.retain(it => not withdrawn.has(it))
}

fn check_moves(moves: [Move]) {
  play(() => {
    admin = signed_in("admin")
    var accounts = List<Account>()
    for move in [Move { who: :cy, act: :invite(:admin) }, Move { who: :cy, act: :accept }] + moves {
      make_move(edit accounts, admin, move)
      others = admin.send(Server.people.list()).filter(it => it.name != "Admin")
      expect others.map(it => (it.name, it.role, it.is_invited, it.is_disabled))
        == accounts.map(it => (it.name, it.role, it.is_invited, it.is_disabled))
    }

    for code in accounts.filter_map(it => it.code) { expect link_works(code) }
  })
}

test "the accounts and their links agree with a plain model" (moves: Moves) {
  set_time_limit(5m)
  check_moves(moves)
}

const changes: List<Act> = [:give(:farmer), :give(:buyer), :give(:admin), :disable, :enable]

// A generated run seldom removes an admin while an invitation is open.
test "they agree for any invitation, whatever is done to it and then to an admin" {
  set_time_limit(5m)
  check_moves([
    Move { who: :dee, act: :invite(each(Role.all)) },
    Move { who: :dee, act: each(changes + [:accept]) },
    Move { who: :cy, act: each(changes) },
  ])
}

test "they agree whatever is done to an admin who is already disabled" {
  check_moves([
    Move { who: :cy, act: :disable },
    Move { who: :dee, act: :invite(:admin) },
    Move { who: :cy, act: each(changes) },
  ])
}
