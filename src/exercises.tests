import test_tabs { css }
import server/scenarios
import ../share/solution { Portrait }
import ./classes
import ./main { play }
import ./stages
import ./work
import ./writing
import ./scenes/classrooms { new_classroom }
import ./scenes/drafts { change_details, new_draft, open_sample }
import ./scenes/groupings { sample_100 }
import ./scenes/students { sort_and_submit }

test "a tutor drafts an exercise, edits its details and deletes it" with scenarios, test_tabs {
  play(() => {
    room = new_classroom()
    tab = room.tutor.open_tab("/classes/{room.id}")
    tab.type("Title of a new exercise", "Bridgets")
    tab.click("Write it")
    tab.click("Details")
    tab.type("Title", "The Bridgets of Bantry")
    tab.type("Introduction", "How many are there?")
    tab.type("Closes by itself at", "2027-02-01T18:00")
    tab.click("Save")
    expect tab.is_visible("That time has already passed.")
    tab.type("Closes by itself at", "2027-03-08T18:00")
    tab.click("Save")
    expect tab.texts(css("h1")) == ["The Bridgets of Bantry"]
    expect tab.is_visible("How many are there?")

    tab.click("More")
    tab.click("Delete this draft")
    tab.click("Delete")
    expect tab.address() == "/classes/{room.id}" and tab.count(css(".exercises li")) == 0
  })
}

test "a student can't see a draft, or write one" with scenarios {
  play(() => {
    room = new_classroom()
    ann = room.enroll("Ann")
    id = new_draft(room, "Bridgets", [])
    expect room.tutor.send(Server.classes.one(room.id)).class.exercises.size == 1
    expect ann.send(Server.classes.one(room.id)).class.exercises.is_empty()
    expect ann.send(Server.exercises.overview(id)) fails e and e.kind is :not_found
    expect ann.send(Server.exercises.create(room.id, "Mine")) fails e and e.kind is :forbidden
  })
}

test "a tutor starts from the sample, and copies it to another class" with scenarios, test_tabs {
  play(() => {
    (room, owens) = (new_classroom(), new_classroom("Owen"))
    spring = room.tutor.send(Server.classes.start("Spring"))
    tab = room.tutor.open_tab("/classes/{room.id}")
    tab.click("Start from the sample")
    tab.click("More")
    tab.click("Copy to Spring")
    expect tab.texts(css(".back")) == ["Spring"]

    copied = room.tutor.send(Server.classes.one(spring)).class.exercises[0].id
    expect room.tutor.send(Server.writing.read(copied)).entries.size == 16
    expect room.tutor.send(Server.exercises.copy_to(copied, owens.id)) fails _
    expect owens.tutor.send(Server.exercises.copy_to(copied, owens.id)) fails _
  })
}

test "a copy has all of an exercise but its closing time and its students' work" with scenarios {
  play(() => {
    room = new_classroom()
    (id, ann) = (open_sample(room), room.enroll("Ann"))
    change_details(room, id, details => {
      details.title = "Week one"
      details.closes_at = Clock.now() + 24h
      details.holds_marks = true
    })

    sort_and_submit(ann, id, sample_100)
    room.tutor.send(Server.stages.close(id))
    copied = room.tutor.send(Server.exercises.copy_to(id, room.id))
    shown = room.tutor.send(Server.exercises.overview(copied))
    expect shown.stage is :draft and shown.class_id == room.id
    expect shown.details == Details {
      title: "Week one",
      introduction: sample.details.introduction,
      closes_at: none,
      holds_marks: true,
    }

    expect room.tutor.send(Server.writing.read(copied)) == room.tutor.send(Server.writing.read(id))

    room.tutor.send(Server.stages.open(copied))
    page = ann.send(Server.work.mine(copied))
    expect page.sorting.owners == List<Int?>.filled(16, none) and page.sorting.people.is_empty()
    expect page.handed_in_at is none
  })
}

test "a draft that looked empty isn't deleted once it has been written on another device"
    with scenarios, test_tabs {
  play(() => {
    room = new_classroom()
    id = new_draft(room, "Bridgets", [])
    tab = room.tutor.open_tab("/exercises/{id}/solution")
    tab.click("More")
    tab.click("Delete this draft")
    _ = room.tutor.send(Server.writing.add_life(id, Portrait { name: "The weaver" }))
    tab.click("Delete")
    expect room.tutor.send(Server.writing.read(id)).lives.size == 1
  })
}
