// No two people can come to have one name.
import calls { Edit }
import tasks
import test_tabs { open_tab }
import server/scenarios { TestClient, anonymous, checkpoint, kill, start, wait }
import ./account { joined, mailed_code, signed_in }
import ./main { play }
import ./people { id_of, invited }

with scenarios, test_tabs

const taken = "Someone already has that name. Add an initial or a surname."

fn renaming(person: TestClient, name: Text) -> calls.ExportCall<Text> {
  Server.account.rename(Edit.of(person.send(Server.account.my_name()), name))
}

fn all_names(admin: TestClient) -> List<Text> {
  admin.send(Server.people.list()).map(person => person.name).sorted()
}

test "nobody is renamed or invited as someone else, but Ann can respell her own name" {
  play(() => {
    (admin, ann, bo) = (signed_in("admin"), joined("Ann"), joined("Bo"))
    expect bo.send(renaming(bo, " ann ")) fails e and e.message == taken
    expect admin.send(Server.people.invite("ANN", "cy@example.com", :player)) fails e
      and e.message == taken
    expect ann.send(renaming(ann, "ANN")) == "ANN"
    expect all_names(admin) == ["ANN", "Admin", "Bo"]
  })
}

test "a joiner is told that a name is taken once their code is right, and can choose another" {
  play(() => {
    (_, tab, since) = (joined("Ann"), open_tab("/"), checkpoint())
    tab.click("Create an account")
    tab.type("Email", "cy@example.com")
    tab.type("Name", "Ann")
    tab.type("Password", "a-password")
    tab.click("Join")
    expect tab.is_visible("We've emailed you a code.") and not tab.is_visible(taken)
    tab.type("Code", "k7qm-2x9d-ht4b")
    tab.click("Join")
    expect tab.screen().contains("That code is wrong") and not tab.is_visible(taken)

    tab.type("Code", mailed_code("cy", since))
    tab.click("Join")
    expect tab.is_visible(taken)
    tab.type("Name", "Ann B")
    tab.click("Join")
    expect tab.is_visible("Sign out")
    expect all_names(signed_in("admin")) == ["Admin", "Ann", "Ann B"]
  })
}

test "an admin from the settings gets the first free name" {
  play(() => {
    ann = joined("ann")
    _ = ann.send(renaming(ann, "ADMIN 3"))
    for (address, name) in [("second", "Admin 2"), ("third", "Admin 4"), ("second", "Admin 2")] {
      kill()
      start(["ADMIN_EMAIL={address}@example.com"])
      expect signed_in(address).send(Server.account.my_name()) == name
    }
  })
}

test "an invited or disabled person holds their name, until the invitation is withdrawn" {
  play(() => {
    (admin, ann, (_, bo_id)) = (signed_in("admin"), joined("ann"), invited("bo"))
    admin.send(Server.people.set_disabled(bo_id, true))
    for name in ["cy", "Cy"] {
      admin.send(Server.people.invite(name, "cy@example.com", :player))
    }

    for name in ["Bo", "Cy"] {
      expect ann.send(renaming(ann, name)) fails e and e.message == taken
    }

    expect admin.send(Server.people.invite("Ann", "cy@example.com", :player)) fails e
      and e.message == taken

    admin.send(Server.people.withdraw(id_of(admin, "cy")))
    _ = ann.send(renaming(ann, "Cy"))
    admin.send(Server.people.invite("Ann", "di@example.com", :player))
    expect all_names(admin) == ["Admin", "Ann", "Cy", "bo"]
  })
}

test "the forms to rename and to invite say that a name is taken, and no invitation is mailed" {
  play(() => {
    _ = joined("ann")
    (tab, since) = (signed_in("admin").open_tab("/account"), checkpoint())
    tab.type("Your name in the tables", "Ann")
    tab.click("Change name")
    expect tab.is_visible(taken)

    tab.visit("/people")
    expect not tab.is_visible(taken)
    tab.type("Their name", "Ann")
    tab.type("Their email", "cy@example.com")
    tab.click("Invite")
    expect tab.is_visible(taken)
    wait(1m)
    expect since.outgoing_calls("MAIL cy@example.com").is_empty()
  })
}

test "of a joiner, a renamer and an inviter who reach for one name at once, exactly one gets it" {
  play(() => {
    (admin, bo, since) = (signed_in("admin"), joined("bo"), checkpoint())
    anonymous().send(Server.account.join("Ann", "cy@example.com", "a-password", none))
    code = mailed_code("cy", since)
    rivals = [
      anonymous().new_call(Server.account.join("Ann", "cy@example.com", "a-password", code)),
      bo.new_call(renaming(bo, "Ann")),
      admin.new_call(Server.people.invite("Ann", "di@example.com", :player)),
    ]

    replies = simulate(only: [], () => tasks.map_index(3, i => rivals[i].send()))
    expect replies.count(reply => reply.contains(taken)) == 2
    expect all_names(admin).count(name => name == "Ann") == 1
  })
}
