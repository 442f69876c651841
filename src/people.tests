import calls { Edit }
import test_tabs { open_tab }
import server/scenarios { TestClient, anonymous, checkpoint, kill, start, wait }
import ./account { mailed_code, signed_in }
import ./charges
import ./helpers { details }
import ./main { play }
import ./people
import ./reset
import ./roles { Role }
import ./charge

// Returns someone whom the admin has invited, and their account's id.
pub fn invited(name: Str, role: Role = :colleague) -> (TestClient, Text) {
  (admin, since) = (signed_in("admin"), checkpoint())
  admin.send(Server.people.invite(name, "{name}@example.com", role))
  anonymous().send(Server.reset.set_password(mailed_code(name, since), "a-password"))
  (signed_in(name), id_of(admin, name))
}

pub fn id_of(staff: TestClient, name: Str) -> Text {
  everyone = staff.send(Server.people.list())
  copy (everyone.first_where(it => it.email == "{name}@example.com") else panic("not listed")).id
}

test "an admin invites someone as a bookkeeper, demotes them, and disables them"
    with scenarios, test_tabs {
  play(() => {
    (office, since) = (signed_in("admin").open_tab("/account"), checkpoint())
    office.click("Account menu")
    office.click("People")
    office.type("Their name", "ann")
    office.type("Their email", "ann@example.com")
    office.type("Their role", "bookkeeper")
    office.click("Invite")
    anonymous().send(Server.reset.set_password(mailed_code("ann", since), "a-password"))

    ann = signed_in("ann")
    expect ann.send(Server.people.list()).size == 2
    office.click("Change ann@example.com")
    office.click("Make colleague")
    expect ann.send(Server.people.list()) fails e and e.kind is :forbidden
    office.click("Change ann@example.com")
    office.click("Disable")
    expect ann.send(Server.people.list()) fails e and e.kind is :signed_out
  })
}

test "a bookkeeper can't give a role, or change their equals or an admin" with scenarios {
  play(() => {
    ((ann, _), _) = (invited("ann", :bookkeeper), invited("bo", :bookkeeper))
    inviting = Server.people.invite("cy", "cy@example.com", :bookkeeper)
    expect ann.send(inviting) fails e and e.kind is :forbidden
    for person in ann.send(Server.people.list()) {
      expect ann.send(Server.people.set_disabled(person.id, true)) fails e and e.kind is :forbidden
    }
  })
}

test "an admin can disable another, even the first, but not themselves" with scenarios {
  play(() => {
    ((ann, ann_id), first) = (invited("ann", :admin), signed_in("admin"))
    ann.send(Server.people.set_disabled(id_of(ann, "admin"), true))
    expect first.send(Server.people.list()) fails e and e.kind is :signed_out
    expect ann.send(Server.people.set_disabled(ann_id, true)) fails e and e.kind is :forbidden
  })
}

test "nobody gets in without an invitation, or with one that was withdrawn" with scenarios {
  play(() => {
    (admin, since) = (signed_in("admin"), checkpoint())
    admin.send(Server.people.invite("ann", "ann@example.com", :colleague))
    code = mailed_code("ann", since)
    admin.send(Server.people.withdraw(id_of(admin, "ann")))
    expect anonymous().send(Server.reset.set_password(code, "a-password")) fails e
      and e.kind is :invalid

    later = checkpoint()
    for email in ["ann@example.com", "eve@example.com"] {
      anonymous().send(Server.reset.send_link(email))
      expect anonymous().send(Server.account.sign_in(email, "a-password")) fails e
        and e.message == "Those details don't match an account."
    }

    wait(1m)
    expect later.outgoing_calls("MAIL").is_empty() and admin.send(Server.people.list()).size == 1
  })
}

test "an invitation can't be withdrawn while there are charges for that person" with scenarios {
  play(() => {
    admin = signed_in("admin")
    admin.send(Server.people.invite("ann", "ann@example.com", :colleague))
    id = id_of(admin, "ann")
    charge_id = admin.send(Server.charges.add(details(id, "Taxi", 12.00)))
    expect admin.send(Server.people.withdraw(id)) fails e
      and e.message == "ann already has charges. Disable their account instead."
    admin.send(Server.charges.delete(charge.Version { id: charge_id, revision: 1 }))
    admin.send(Server.people.withdraw(id))
  })
}

test "people can rename themselves, but nobody can take a name that's in use"
    with scenarios, test_tabs {
  play(() => {
    (admin, _) = (signed_in("admin"), invited("ann"))
    admin.send(Server.people.invite("bo", "bo@example.com", :colleague))
    admin.send(Server.people.invite("bo", "bo@example.com", :colleague))
    expect admin.send(Server.people.invite("Ann ", "other@example.com", :colleague)) fails e
      and e.message.contains("already called that")

    tab = admin.open_tab("/account")
    tab.type("Your name, as colleagues see it", "ANN")
    tab.click("Save name")
    expect tab.has_text(test_tabs.css("form:first-of-type"), "already called that")
    tab.type("Your name, as colleagues see it", "Kim")
    tab.click("Save name")
    expect admin.send(Server.account.me()).name == "Kim"
  })
}

test "a name stays taken after its owner leaves, until an invitation is withdrawn"
    with scenarios, test_tabs {
  play(() => {
    ((kim, _), (bo, _), (_, dee_id)) = (invited("Kim", :bookkeeper), invited("Bo"), invited("Dee"))
    kim.send(Server.people.set_disabled(dee_id, true))
    refusal = "That name belongs to someone who has left. Add a last name or an initial."
    office = kim.open_tab("/people")
    office.type("Their name", "dee")
    office.type("Their email", "park@example.com")
    office.click("Invite")
    expect office.is_visible(refusal) and kim.send(Server.people.list()).size == 4

    tab = bo.open_tab("/account")
    tab.type("Your name, as colleagues see it", "Dee")
    tab.click("Save name")
    expect tab.is_visible(refusal)

    kim.send(Server.people.invite("Dee Park", "park@example.com", :colleague))
    kim.send(Server.people.set_disabled(dee_id, false))
    renaming = Server.account.rename(Edit.of("Bo", "Dee Park"))
    expect bo.send(renaming) fails e and e.message.contains("already called that")
    kim.send(Server.people.withdraw(id_of(kim, "park")))
    expect bo.send(renaming) == "Dee Park"
  })
}

// Only an earlier release could save this, so no scene can get here.
fn two_dees(has_second_left: Bool = false) -> State {
  var db = State {}
  db.people.insert("first", state.Person { name: "Dee", has_left: true })
  db.people.insert("second", state.Person { name: "dee", has_left: has_second_left })
  db
}

test "someone can't be enabled again while a newcomer has their name" {
  var db = two_dees()
  expect check_may_return(db, "first") fails e
    and e.message == "Someone else here is now called Dee. Ask them to change their name first."

  db.people.put("second", state.Person { name: "Dee B" })
  expect check_may_return(db, "first") succeeds
  expect check_may_return(two_dees(has_second_left: true), "first") succeeds
}

test "a newcomer who has the name of someone who has left keeps it, just as it's spelled" {
  expect account.check_name_is_free(two_dees(), "dee", "second") succeeds
  expect account.check_name_is_free(two_dees(), "Dee", each("second", "third")) fails e
    and e.message.contains("someone who has left")
}

test "an admin that the settings add doesn't take the name of one who has left" with scenarios {
  play(() => {
    (ann, _) = invited("ann", :admin)
    ann.send(Server.people.set_disabled(id_of(ann, "admin"), true))
    kill()
    start(["ADMIN_EMAIL=second@example.com"])
    expect signed_in("second").send(Server.account.me()).name == "Admin 2"
  })
}

test "each admin that the settings add has a name of their own" with scenarios {
  play(() => {
    for name in ["second", "third"] {
      kill()
      start(["ADMIN_EMAIL={name}@example.com"])
    }

    expect signed_in("third").send(Server.people.list()).map(it => it.name)
      == ["Admin", "Admin 2", "Admin 3"]
  })
}

test "a name is taken if it only differs in what a page doesn't show" with scenarios {
  play(() => {
    (admin, (bo, _)) = (signed_in("admin"), invited("Bo"))
    admin.send(Server.people.invite("Ann Lee", "ann@example.com", :colleague))
    for twin in [UserName("Ann  Lee"), "Ann\u{a0}Lee", "Ann Lee\u{200b}"] {
      expect bo.send(Server.account.rename(Edit.of("Bo", twin))) fails e
        and e.message.contains("already called that")
    }

    expect bo.send(Server.account.rename(Edit.of("Bo", "Annlee"))) == "Annlee"
  })
}
