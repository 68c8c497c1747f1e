import test_tabs { css, open_tab }
import server/scenarios { anonymous, becomes_true, checkpoint }
import ./classes
import ./main { play }
import ./people
import ./reset
import ./scenes/classrooms { new_center }
import ./scenes/users { id_of, invited, mailed_code, signed_in }

test "an admin invites someone as a tutor, demotes them, and disables them"
    with scenarios, test_tabs {
  play(() => {
    (office, since) = (signed_in("admin").open_tab("/"), checkpoint())
    office.click("People")
    office.type("Their name", "ann")
    office.type("Their email", "ann@example.com")
    office.type("Their role", "tutor")
    office.click("Invite")
    anonymous().send(Server.reset.set_password(mailed_code("ann", since), "a-password"))

    ann = signed_in("ann")
    expect ann.send(Server.people.list()).map(it => it.name) == ["ann"]
    office.click("Make ann@example.com student")
    expect ann.send(Server.people.list()) fails e and e.kind is :forbidden
    office.click("Disable ann@example.com")
    expect ann.send(Server.people.list()) fails e and e.kind is :signed_out
  })
}

test "a tutor can't give a role, or change their equals or an admin" with scenarios {
  play(() => {
    ((ann, _), _) = (invited("ann", :tutor), invited("bo", :tutor))
    inviting = Server.people.invite("cy", "cy@example.com", :tutor)
    expect ann.send(inviting) fails e and e.kind is :forbidden
    for account in signed_in("admin").send(Server.people.list()) {
      expect ann.send(Server.people.set_disabled(account.id, true)) fails e and e.kind is :forbidden
    }
  })
}

test "an admin can disable another, even the first, but not themselves" with scenarios {
  play(() => {
    ((ann, ann_id), first) = (invited("ann", :admin), signed_in("admin"))
    ann.send(Server.people.set_disabled(id_of(ann, "admin"), true))
    expect first.send(Server.people.list()) fails e and e.kind is :signed_out
    expect ann.send(Server.people.set_disabled(ann_id, true)) fails e and e.kind is :forbidden
  })
}

test "a tutor's list has only themselves and their current students" with scenarios, test_tabs {
  play(() => {
    center = new_center()
    tab = center.friday.tutor.open_tab("/people")
    expect tab.texts(css(".list li > div"))
      == ["Owen (owen@example.com) tutor", "Bob (bob@example.com) student"]
    expect tab.count(css(".list button")) == 0

    center.friday.tutor.send(Server.classes.remove_student(center.friday.id, center.id_of("Bob")))
    expect becomes_true(15s, () => tab.count(css(".list li")) == 1)
    expect tab.has_text(css(".list li"), "owen@example.com")
    received = tab.received_text()
    expect received.contains("bob@example.com")
    for name in ["ann", "nora", "admin"] { expect not received.contains("{name}@example.com") }
  })
}

test "a tutor can't disable a student, even their own" with scenarios {
  play(() => {
    center = new_center()
    for (name, student) in [("Ann", copy center.ann), ("Bob", copy center.bob)] {
      disabling = Server.people.set_disabled(center.id_of(name), true)
      expect center.friday.tutor.send(disabling) fails e and e.kind is :forbidden
      expect student.send(Server.account.my_name()) == name
    }
  })
}

test "only an admin enables an account" with scenarios {
  play(() => {
    center = new_center()
    center.admin.send(Server.people.set_disabled(center.id_of("Ann"), true))
    enabling = Server.people.set_disabled(center.id_of("Ann"), false)
    for room in [copy center.monday, copy center.friday] {
      expect room.tutor.send(enabling) fails e and e.kind is :forbidden
    }

    expect anonymous().send(Server.account.sign_in("ann@example.com", "a-password")) fails _
    center.admin.send(enabling)
    expect signed_in("ann").send(Server.account.my_name()) == "Ann"
  })
}

test "a tutor invites a student, and only an admin deletes the invitation"
    with scenarios, test_tabs {
  play(() => {
    (center, since) = (new_center(), checkpoint())
    tab = center.monday.tutor.open_tab("/people")
    tab.type("Their name", "Cara")
    tab.type("Their email", "cara@example.com")
    tab.click("Invite")
    expect tab.is_visible("The invitation was sent.")

    (code, deleting) = (mailed_code("Cara", since), Server.people.withdraw(center.id_of("Cara")))
    for room in [copy center.monday, copy center.friday] {
      expect room.tutor.send(deleting) fails e and e.kind is :forbidden
    }

    center.admin.send(deleting)
    expect anonymous().send(Server.reset.set_password(code, "a-password")) fails _
  })
}

test "inviting someone again doesn't undo an admin's disabling of them" with scenarios {
  play(() => {
    center = new_center()
    inviting = Server.people.invite("Cara", "cara@example.com", :student)
    center.monday.tutor.send(inviting)
    center.admin.send(Server.people.set_disabled(center.id_of("Cara"), true))
    expect center.friday.tutor.send(inviting) fails _
    expect center.admin.send(Server.people.list()).last()?.is_disabled == true
  })
}

test "a tutor's list has a student of two classes once, and no classmate of their own"
    with scenarios {
  play(() => {
    center = new_center()
    _ = center.ann.send(Server.classes.join(center.thursday.register().code))
    _ = center.monday.tutor.send(Server.classes.join(center.friday.register().code))
    expect center.monday.tutor.send(Server.people.list()).map(it => it.name) == ["Nora", "Ann"]
    expect center.friday.tutor.send(Server.people.list()).map(it => it.name)
      == ["Nora", "Owen", "Bob"]
  })
}

test "People tells an admin and a tutor that an account is disabled, until it's enabled"
    with scenarios, test_tabs {
  play(() => {
    center = new_center()
    (office, desk) = (center.admin.open_tab("/people"), center.friday.tutor.open_tab("/people"))
    (bob, disabled) = (css(".list li > div", showing: "Bob"), css(".list li", showing: "disabled"))
    office.click("Disable bob@example.com")
    desk.reload()
    for tab in [office, desk] {
      expect tab.texts(bob) == ["Bob (bob@example.com) student, disabled"]
      expect tab.count(disabled) == 1
    }

    office.click("Enable bob@example.com")
    expect office.texts(bob) == ["Bob (bob@example.com) student"]
  })
}

test "a tutor mends a name by inviting someone again, whoever invited them" with scenarios {
  play(() => {
    center = new_center()
    center.monday.tutor.send(Server.people.invite("Kara", "cara@example.com", :student))
    center.friday.tutor.send(Server.people.invite("Cara", "cara@example.com", :student))
    expect center.admin.send(Server.people.list()).filter(it => it.is_invited).map(it => it.name)
      == ["Cara"]
  })
}
