import calls { Seen }
import test_tabs { BrowserTab, css, open_blank_tab }
import server/scenarios { becomes_true, kill, start, wait }
import ../share/records { Name, Note, Record, Year, record }
import ../share/solution { Answer, Portrait }
import ./exercises
import ./main { play }
import ./state { Stage }
import ./writing
import ./scenes/classrooms { Classroom, new_classroom }
import ./scenes/drafts { change_details, draft_sample, new_draft, of_life, open_sample }
import ./scenes/users { sign_in_by_form }

fn stage_of(room: Classroom, id: Str) -> Stage {
  room.tutor.send(Server.exercises.overview(id)).stage
}

test "students see an exercise when it opens, and its solution when it closes"
    with scenarios, test_tabs {
  play(() => {
    room = new_classroom()
    id = draft_sample(room)
    (desk, tab) =
      (room.tutor.open_tab("/exercises/{id}/solution"), room.enroll("Ann").open_tab("/"))
    expect tab.is_visible("There are no exercises yet.")
    desk.click("Open to the class")
    desk.click("Open it")
    expect not desk.is_visible("Add a life") and not desk.is_visible("Edit entry 1")
    expect becomes_true(15s, () => tab.texts(css(".exercises .badge")) == ["Open"])

    tab.visit("/exercises/{id}/solution")
    expect tab.is_visible("The solution is hidden until the exercise closes.")
    desk.click("Close the exercise")
    desk.click("Close it")
    tab.reload()
    expect tab.count(css(".person")) == 5 and not tab.is_visible("Details")
  })
}

test "an exercise doesn't open while a life is impossible, or its time has passed" with scenarios {
  play(() => {
    room = new_classroom()
    id = draft_sample(room)
    change_details(room, id, details => { details.closes_at = Clock.now() + 1h })
    wait(2h)
    expect room.tutor.send(Server.stages.open(id)) fails e and e.message.contains("time has passed")

    baptism = Answer { record: record(:baptism, 1851, 1851, 1851), life_id: 1 }
    room.tutor.send(Server.writing.add_entry(id, baptism))
    expect room.tutor.send(Server.stages.open(id)) fails e
      and e.message.contains("Mary of Gortnagree")
    expect room.tutor.send(Server.stages.close(id)) fails e and e.kind is :invalid
  })
}

test "an open exercise can't be edited or deleted until it's taken back" with scenarios {
  play(() => {
    room = new_classroom()
    (id, ann) = (open_sample(room), room.enroll("Ann"))
    adding = Server.writing.add_life(id, Portrait { name: "Another" })
    draft = room.tutor.send(Server.exercises.overview(id)).draft
    expect room.tutor.send(adding) fails e and e.message.contains("has been opened")
    expect room.tutor.send(Server.exercises.delete(id, Seen.of(draft))) fails e
      and e.kind is :invalid
    expect ann.send(Server.stages.close(id)) fails e and e.kind is :forbidden
    expect ann.send(Server.stages.take_back(id)) fails e and e.kind is :forbidden

    room.tutor.send(Server.stages.take_back(id))
    _ = room.tutor.send(adding)
    expect ann.send(Server.exercises.overview(id)) fails e and e.kind is :not_found
  })
}

test "an exercise closes for good at its time, even if the server was down then" with scenarios {
  play(() => {
    room = new_classroom()
    id = open_sample(room)
    change_details(room, id, details => { details.closes_at = Clock.now() + 1h })
    wait(59m)
    expect stage_of(room, id) is :open
    is_down = each(false, true)
    if is_down { kill() }
    wait(2m)
    if is_down { start([]) }
    expect becomes_true(5s, () => stage_of(room, id) is :closed)

    change_details(room, id, details => { details.closes_at = none })
    expect room.tutor.send(Server.stages.open(id)) fails e and e.kind is :invalid
    expect room.tutor.send(Server.stages.take_back(id)) fails e and e.kind is :invalid
  })
}

test "a tutor who gives more time just too late is told so" with scenarios, test_tabs {
  play(() => {
    room = new_classroom()
    id = open_sample(room)
    change_details(room, id, details => { details.closes_at = Clock.now() + 1m })
    desk = room.tutor.open_tab("/exercises/{id}/solution")
    desk.click("Details")
    desk.type("Closes by itself at", "2027-03-08T18:00")
    wait(2m)
    desk.click("Save")
    expect desk.has_text(css("body"), "It has already closed, so it can't be given more time.")
  })
}

fn signed_in_at(zone: Str, name: Str) -> BrowserTab {
  tab = open_blank_tab(browser: name)
  tab.set_time_zone(zone)
  tab.visit("/")
  sign_in_by_form(tab, name, "a-password")
  tab
}

test "a closing time is typed and shown in the reader's own time zone" with scenarios, test_tabs {
  play(() => {
    room = new_classroom()
    (id, _) = (open_sample(room), room.enroll("Ann"))
    desk = signed_in_at("Europe/Dublin", "nora")
    desk.visit("/exercises/{id}/solution")
    desk.click("Details")
    desk.type("Closes by itself at", "2027-06-08T18:00")
    desk.click("Save")
    abroad = signed_in_at("America/New_York", "ann")
    expect abroad.has_text(css(".exercises .badge"), "Open until Jun 8, 2027, 1:00")
  })
}

// ## Entries that read alike

// Two Marys were born in 1851 and 1854. Each has a baptism, and a census with this name and
// wording.
fn draft_cousins(
  room: Classroom,
  elder: (Name, Note),
  younger: (Name, Note),
  elder_baptized: Year = 1851,
) -> Text {
  answers =
    of_life(1, cousin(1851, elder_baptized, elder)) + of_life(2, cousin(1854, 1854, younger))
  new_draft(room, "Two cousins", ["Mary of 1851", "Mary of 1854"], answers)
}

fn cousin(born: Year, baptized: Year, census: (Name, Note)) -> List<Record> {
  (name, details) = census
  [
    Record { ..record(:baptism, baptized, born, born), place: "Kenmare" },
    Record { ..record(:census, 1901, 1850, 1855), place: "Kenmare", name, details },
  ]
}

const wife = "Wife, aged 50."

// Their baptisms are of one year, but the years of birth tell those apart.
test "an exercise doesn't open if its mark would hang on which of two like entries is which"
    with scenarios {
  play(() => {
    room = new_classroom()
    id = draft_cousins(room, ("Mary", ""), ("Mary", ""), elder_baptized: 1854)
    expect room.tutor.send(Server.stages.open(id)) fails e
      and e.message.starts_with("Entries 3 and 4 read alike")
  })
}

test "spaces and punctuation don't tell two entries apart, so that draft doesn't open"
    with scenarios {
  play(() => {
    room = new_classroom()
    for id in [
      draft_cousins(room, ("Mary", wife), ("Mary", "Wife,aged 50.")),
      draft_cousins(room, ("Mary", wife), ("Mary", "Wife aged 50")),
      draft_cousins(room, ("Mary McCarthy", wife), ("Mary Mc Carthy", wife)),
      draft_cousins(room, ("Mary O'Shea", wife), ("Mary O’Shea", wife)),
    ] {
      expect room.tutor.send(Server.stages.open(id)) fails e
        and e.message
          == "Entries 3 and 4 read alike, but describe different lives. Change what one says, so that students can tell them apart."
    }
  })
}

test "a digit or a fada does tell them apart, so that draft opens" with scenarios {
  play(() => {
    room = new_classroom()
    for id in [
      draft_cousins(room, ("Mary", wife), ("Mary", "Wife, aged 51.")),
      draft_cousins(room, ("Máire", wife), ("Maire", wife)),
    ] {
      room.tutor.send(Server.stages.open(id))
      expect stage_of(room, id) is :open
    }
  })
}
