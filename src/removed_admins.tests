// What becomes of open invitations when an admin is disabled or demoted, which is in people.stet.
import test_tabs { BrowserTab, css }
import server/scenarios { TestClient, anonymous, checkpoint, wait }
import ./account { mailed_code, signed_in }
import ./main { play }
import ./people { id_of, invited }
import ./reset
import ./roles { Role }

with scenarios

// Returns the code in their link.
fn invite(sender: TestClient, name: Str, role: Role) -> Text {
  since = checkpoint()
  sender.send(Server.people.invite(name, "{name}@example.com", role))
  mailed_code(name, since)
}

fn link_works(code: Str) -> Bool {
  anonymous().post_call(Server.reset.set_password(code, "a-password")).status() == 200
}

// Cy is a second admin, and these four haven't accepted. Returns their codes, by name.
fn four_invitations() -> Map<Text, Text> {
  (cy, _) = invited("cy", :admin)
  var codes = Map<Text, Text>()
  codes["dee"] = invite(cy, "dee", :admin)
  codes["eve"] = invite(cy, "eve", :farmer)
  codes["flo"] = invite(cy, "flo", :farmer)
  _ = cy.send(Server.people.set_role(id_of(cy, "flo"), :buyer))
  codes["gus"] = invite(signed_in("admin"), "gus", :buyer)
  codes
}

fn change(office: BrowserTab, name: Str, choice: Str) {
  for step in ["Change {name}@example.com", choice] { office.click(step) }
  if choice.starts_with("Make") { office.click("Change role") }
}

fn listed(office: BrowserTab) -> List<Text> {
  office.texts(css(".list small")).map(email => email.replace("@example.com", ""))
}

test "removing an admin withdraws the invitations to the packing house, and says whose"
    with test_tabs {
  play(() => {
    (codes, admin) = (four_invitations(), signed_in("admin"))
    (office, choice) = (admin.open_tab("/people"), each("Disable", "Make buyer", "Make farmer"))
    change(office, "cy", choice)
    expect not link_works(codes["dee"]) and listed(office) == ["admin", "cy", "eve"]
    wait(1m)
    expect office.is_visible(
      "Since an admin was removed, the invitations to these addresses were withdrawn: dee@example.com, flo@example.com, gus@example.com."
    )

    change(office, "cy", if choice == "Disable" { "Enable" } else { "Make admin" })
    office.close()
    wait(15m)  // A member is mailed at most one link in ten minutes.
    since = checkpoint()
    for name in ["dee", "flo", "gus"] {
      expect not link_works(codes[name])
      anonymous().send(Server.reset.send_link("{name}@example.com"))
    }

    wait(1m)
    expect since.outgoing_calls("MAIL").is_empty() and link_works(codes["eve"])
    second_code = invite(admin, "gus", :buyer)
    expect not link_works(codes["gus"]) and link_works(second_code)
    expect signed_in("gus").send(Server.account.me()).is_buyer
  })
}

test "changing an admin who is only invited withdraws nothing" with test_tabs {
  play(() => {
    (codes, office) = (four_invitations(), signed_in("admin").open_tab("/people"))
    change(office, "dee", "Make buyer")
    expect listed(office).size == 6 and not office.screen().contains("withdrawn")
    for _, code in codes { expect link_works(code) }
  })
}
