// No two people can come to have one name.
import calls { Edit }
import test_tabs { open_tab }
import server/scenarios { TestClient, checkpoint, kill, start }
import ./account { joined, mailed_code, signed_in }
import ./main { play }
import ./people

with scenarios, test_tabs

const taken = "Someone already has that name. Add an initial or a surname."

fn renaming(person: TestClient, name: Text) -> calls.ExportCall<Text> {
  Server.account.rename(Edit.of(person.send(Server.account.my_name()), name))
}

fn all_names(admin: TestClient) -> List<Text> {
  admin.send(Server.people.list()).map(person => person.name).sorted()
}

test "nobody is renamed or invited as someone else, but Ann can respell her own name" {
  play(() => {
    (admin, ann, bo) = (signed_in("admin"), joined("Ann"), joined("Bo"))
    expect bo.send(renaming(bo, " ann ")) fails e and e.message == taken
    expect admin.send(Server.people.invite("ANN", "cy@example.com", :player)) fails e
      and e.message == taken
    expect ann.send(renaming(ann, "ANN")) == "ANN"
    expect all_names(admin) == ["ANN", "Admin", "Bo"]
  })
}

test "a joiner is told that a name is taken once their code is right, and can choose another" {
  play(() => {
    (_, tab, since) = (joined("Ann"), open_tab("/"), checkpoint())
    tab.click("Create an account")
    tab.type("Email", "cy@example.com")
    tab.type("Name", "Ann")
    tab.type("Password", "a-password")
    tab.click("Join")
    expect tab.is_visible("We've emailed you a code.") and not tab.is_visible(taken)
    tab.type("Code", "k7qm-2x9d-ht4b")
    tab.click("Join")
    expect tab.screen().contains("That code is wrong") and not tab.is_visible(taken)

    tab.type("Code", mailed_code("cy", since))
    tab.click("Join")
    expect tab.is_visible(taken)
    tab.type("Name", "Ann B")
    tab.click("Join")
    expect tab.is_visible("Sign out")
    expect all_names(signed_in("admin")) == ["Admin", "Ann", "Ann B"]
  })
}

test "an admin from the settings gets the first free name" {
  play(() => {
    ann = joined("ann")
    _ = ann.send(renaming(ann, "ADMIN 3"))
    for (address, name) in [("second", "Admin 2"), ("third", "Admin 4"), ("second", "Admin 2")] {
      kill()
      start(["ADMIN_EMAIL={address}@example.com"])
      expect signed_in(address).send(Server.account.my_name()) == name
    }
  })
}
