import calls { Edit }
import test_tabs { BrowserTab, css }
import server/scenarios { becomes_true, wait }
import ../share/records { Record, record, wedding }
import ../share/solution { Answer, Written }
import ./classes
import ./exercises
import ./handover
import ./main { play }
import ./people
import ./stages
import ./work
import ./writing
import ./scenes/classrooms { Classroom, new_center }
import ./scenes/drafts { add_entries, change_details, new_draft, of_life, open_sample }

fn warned_of(room: Classroom, id: Str) -> List<Text> {
  room.tutor.send(Server.copies.given_away(id)).map(it => "{it.title} in {it.class_title}")
}

test "copies are listed newest first, whichever class they're in, until they close" with scenarios {
  play(() => {
    center = new_center()
    (monday, thursday) = (copy center.monday, copy center.thursday)
    weddings = of_life(1, [wedding(1860), wedding(1870)])
    id = new_draft(monday, "First", ["Mary"], weddings)
    second = new_draft(thursday, "Second", ["Mary"], weddings)
    _ = new_draft(monday, "Third", ["Mary"], weddings)
    _ = new_draft(thursday, "Fourth", ["Mary"], weddings)
    for it in [id, second] { monday.tutor.send(Server.stages.open(it)) }
    expect warned_of(monday, id) == ["Fourth in Thursday", "Third in Monday", "Second in Thursday"]

    monday.tutor.send(Server.stages.close(second))
    expect warned_of(monday, id) == ["Fourth in Thursday", "Third in Monday"]
  })
}

test "it takes two of this exercise's entries, however many of the other's they read like"
    with scenarios {
  play(() => {
    room = new_center().monday
    twins =
      new_draft(room, "Twins", ["Mary"], of_life(1, [wedding(1860), wedding(1860), wedding(1870)]))
    single = new_draft(room, "Single", ["Mary"], of_life(1, [wedding(1860), wedding(1880)]))
    _ = new_draft(room, "Empty", ["Mary"])
    for it in [twins, single] { room.tutor.send(Server.stages.open(it)) }
    expect warned_of(room, twins) == ["Single in Monday"] and warned_of(room, single).is_empty()
  })
}

test "only the classes that a tutor now teaches count, and only they are told" with scenarios {
  play(() => {
    center = new_center()
    owen = copy center.friday.tutor
    (mondays, fridays) = (open_sample(center.monday), open_sample(center.friday))
    _ = open_sample(center.thursday)
    _ = owen.send(Server.classes.join(center.monday.register().code))
    expect warned_of(center.friday, fridays).is_empty()
    for student in [copy center.ann, copy owen] {
      expect student.send(Server.copies.given_away(mondays)) fails e and e.kind is :forbidden
    }

    center.admin.send(Server.people.set_disabled(center.id_of("Nora"), true))
    center.admin.send(Server.handover.give(center.thursday.id, center.id_of("Owen")))
    expect warned_of(center.friday, fridays) == ["The Mary Sullivans of Kilbrannock in Thursday"]
  })
}

// Presses Close, and returns the lines in its confirmation.
fn asked_to_close(desk: BrowserTab) -> List<Text> {
  desk.click("Close the exercise")
  expect desk.is_visible("Close it")
  desk.texts(css("dialog .alert"))
}

test "the confirmation of closing warns of a mended copy, and then closes"
    with scenarios, test_tabs {
  play(() => {
    center = new_center()
    nora = copy center.monday.tutor
    (mondays, fridays) = (open_sample(center.monday), open_sample(center.friday))
    thursdays = nora.send(Server.exercises.copy_to(mondays, center.thursday.id))
    Written { id, answer } = nora.send(Server.writing.read(thursdays)).entries[0]
    mended = Answer { ..answer, record: Record { ..answer.record, place: "Gortnagreagh" } }
    _ = nora.send(Server.writing.update_entry(thursdays, id, Edit.of(answer, mended)))
    expect asked_to_close(center.friday.tutor.open_tab("/exercises/{fridays}")).is_empty()

    line = "Closing this gives away the answer to “The Mary Sullivans of Kilbrannock” in Thursday, which hasn't closed."
    desk = nora.open_tab("/exercises/{mondays}/results")
    expect not desk.is_visible(line)
    expect asked_to_close(desk) == [line]
    desk.click("Cancel")
    nora.send(Server.stages.open(thursdays))
    expect asked_to_close(desk) == [line]
    desk.click("Close it")
    expect desk.is_visible("Closed") and not desk.is_visible(line)

    desk.visit("/exercises/{thursdays}/results")
    expect asked_to_close(desk).is_empty()
  })
}

test "a copy that has lost its last periods is still warned of" with scenarios, test_tabs {
  play(() => {
    room = new_center().monday
    (baptism, census) = (record(:baptism, 1851, 1851, 1851), record(:census, 1901, 1850, 1855))
    first = new_draft(room, "First", ["Mary"], of_life(1, [
      Record { ..baptism, details: "Three days old." },
      Record { ..census, details: "Wife, aged 50." },
    ]))
    _ = new_draft(room, "Second", ["Mary"], of_life(1, [
      Record { ..baptism, details: "Three days old" },
      Record { ..census, details: "Wife, aged 50" },
    ]))
    room.tutor.send(Server.stages.open(first))
    expect asked_to_close(room.tutor.open_tab("/exercises/{first}"))
      == ["Closing this gives away the answer to “Second” in Monday, which hasn't closed."]
  })
}

test "an exercise can be closed even if the check for copies fails" with scenarios, test_tabs {
  play(() => {
    room = new_center().monday
    desk = room.tutor.open_tab("/exercises/{open_sample(room)}/solution")
    desk.set_network(:lost_request(1000), only: "/_calls/copies/given_away")
    desk.click("Close the exercise")
    expect becomes_true(1m, () => desk.is_visible("Close it"))
    expect desk.texts(css("dialog .alert"))
      == ["The check for copies failed, so closing this may give one away."]
    desk.click("Close it")
    expect desk.is_visible("Closed")
  })
}

test "while an exercise has a closing time, its tutor's pages warn of copies, and no student's do"
    with scenarios, test_tabs {
  play(() => {
    center = new_center()
    (monday, id) = (copy center.monday, open_sample(center.monday))
    change_details(monday, id, details => { details.closes_at = Clock.now() + 24h })
    records = center.ann.send(Server.work.mine(id)).records
    revision = new_draft(monday, "Revision", ["Mary"], of_life(1, [copy records[0]]))
    (desk, tab) = (monday.tutor.open_tab("/exercises/{id}"), center.ann.open_tab("/exercises/{id}"))
    expect desk.count(css(".given-away")) == 0

    in_capitals = Record { ..records[1], name: records[1].name.upper_ascii() }
    add_entries(monday, revision, of_life(1, [in_capitals]))

    line = "Closing this gives away the answer to “Revision” in Monday, which hasn't closed."
    expect becomes_true(15s, () => desk.is_visible(line))
    for page in ["solution", "results", "results/{center.id_of("Ann")}"] {
      desk.visit("/exercises/{id}/{page}")
      expect desk.texts(css(".given-away")) == [line]
    }

    tab.reload()
    tab.click("Classes")
    expect tab.received_text().contains("Kilbrannock")
    expect not tab.received_text().contains("Revision")

    change_details(monday, id, details => { details.closes_at = Clock.now() + 1m })
    wait(1m)
    expect becomes_true(1m, () => desk.is_visible("Closed") and not desk.is_visible(line))
  })
}
