import tasks
import test_tabs { css, open_tab }
import server/scenarios { becomes_true, kill, start, wait }
import ./main { play }
import ./people
import ./scenes/classrooms { new_classroom }
import ./scenes/users { invited, join_by_form, joined, signed_in }

test "a tutor starts classes, renames one, and sees the newest first" with scenarios, test_tabs {
  play(() => {
    tab = invited("Nora", :tutor).0.open_tab("/")
    for title in ["Autumn evenings", "Spring"] {
      tab.click("Classes")
      tab.type("Name of a new class", title)
      tab.click("Start the class")
    }

    tab.click("Rename")
    tab.type("Name of the class", "Spring mornings")
    tab.click("Save")
    tab.click("Classes")
    expect tab.texts(css(".classes h2")) == ["Spring mornings", "Autumn evenings"]
  })
}

test "a student joins with the code on the tutor's screen" with scenarios, test_tabs {
  play(() => {
    room = new_classroom()
    _ = room.enroll("Bo")
    (desk, tab) = (room.tutor.open_tab("/classes/{room.id}"), open_tab("/"))
    join_by_form(tab, "ann")
    expect not tab.is_visible("Start the class")
    tab.type("Class code", "ABCD-2345")
    tab.click("Join the class")
    expect tab.is_visible("No class has that code. Check it with your tutor.")

    tab.type("Class code", desk.texts(css(".join-code code"))[0].lower_ascii())
    tab.click("Join the class")
    expect tab.is_visible("Taught by Nora") and not tab.is_visible("Students")
    expect becomes_true(15s, () => desk.texts(css(".students li > div > span")) == ["ann", "Bo"])
  })
}

test "any accent goes as its plain letter, and names that then tie keep one order" with scenarios {
  play(() => {
    room = new_classroom()
    names = ["Sean", " Zoë", "Seán", "Łucja", "SEAN", "E\u{301}amon", "Mary", "Ṡeamus", "Eoin"]
    students = List.filled_by(names.size, i => room.enroll_as(names[i], "seat{i}"))
    in_order: List<Text> = [
      "E\u{301}amon",
      "Eoin",
      "Łucja",
      "Mary",
      "Ṡeamus",
      "Sean",
      "Seán",
      "SEAN",
      " Zoë",
    ]
    expect room.register().students.map(it => it.name) == in_order

    room.tutor.send(Server.classes.remove_student(room.id, room.id_of("Sean")))
    _ = students[0].send(Server.classes.join(room.register().code))
    kill()
    start([])
    expect room.register().students.map(it => it.name) == in_order
  })
}

test "a student who is removed stays out once the code has changed" with scenarios, test_tabs {
  play(() => {
    room = new_classroom()
    (ann, bo, old_code) = (room.enroll("Ann"), room.enroll("Bo"), room.register().code)
    desk = room.tutor.open_tab("/classes/{room.id}")
    desk.click("Remove Ann")
    desk.click("Remove")
    desk.click("Change the code")
    desk.click("Change it")
    expect ann.send(Server.classes.join(old_code)) fails e and e.kind is :invalid
    expect ann.send(Server.classes.one(room.id)) fails e and e.kind is :not_found
    expect bo.send(Server.classes.mine()).size == 1
  })
}

test "nobody can run through codes until one fits, and that holds up nobody else" with scenarios {
  play(() => {
    (room, guesser) = (new_classroom(), joined("Mal"))
    joining = Server.classes.join(room.register().code)
    guesses = tasks.map_index(4, worker => {
      List.filled_by(
        30,
        i => guesser.post_call(Server.classes.join("GUESS{worker}{i.zero_pad(2)}")),
      )
    })

    expect guesses.sum(replies => replies.count(it => it.contains("No class has that code"))) == 60
    for client in [copy guesser, signed_in("mal")] {
      expect client.send(joining) fails e and e.message.contains("too many codes")
    }

    _ = room.enroll("Ann")
    wait(2m)
    expect guesser.send(joining) == room.id
  })
}

test "only its own tutor manages a class, and only while they're a tutor" with scenarios {
  play(() => {
    room = new_classroom()
    (ann, admin) = (room.enroll("Ann"), signed_in("admin"))
    ann_id = room.id_of("Ann")
    expect ann.send(Server.classes.start("Mine")) fails e and e.kind is :forbidden
    expect ann.send(Server.classes.one(room.id)).register is none
    expect room.tutor.send(Server.classes.join(room.register().code)) fails e and e.kind is :invalid

    nora = admin.send(Server.people.list()).first_where(it => it.name == "Nora") else never
    admin.send(Server.people.set_role(nora.id, :student))
    expect room.tutor.send(Server.classes.mine()).is_empty()
    for other in [ann, admin, copy room.tutor] {
      expect other.send(Server.classes.change_code(room.id)) fails _
      expect other.send(Server.classes.remove_student(room.id, ann_id)) fails _
      expect other.send(Server.classes.rename(room.id, Edit.of("Nora's class", "Mine"))) fails _
    }
  })
}
