import server/scenarios
import ../share/lifespan { record }
import ../share/records { Record, Year }
import ../share/solution { Answer, Portrait }
import ./classes { Classroom, new_center }
import ./exercises
import ./handover
import ./main { play }
import ./people
import ./stages { open_sample }
import ./writing

fn wedding(year: Year) -> Record { record(:marriage, year, 1830, 1840) }

// Returns the id of a draft with one life.
fn draft_of(room: Classroom, title: Text, written: [Record]) -> Text {
  id = room.tutor.send(Server.exercises.create(room.id, title))
  life_id = room.tutor.send(Server.writing.add_life(id, Portrait { name: "Mary" }))
  for it in written {
    room.tutor.send(Server.writing.add_entry(id, Answer { record: it, life_id }))
  }

  id
}

fn warned_of(room: Classroom, id: Str) -> List<Text> {
  room.tutor.send(Server.copies.given_away(id)).map(it => "{it.title} in {it.class_title}")
}

test "copies are listed newest first, whichever class they're in, until they close" with scenarios {
  play(() => {
    center = new_center()
    (monday, thursday) = (copy center.monday, copy center.thursday)
    written = [wedding(1860), wedding(1870)]
    id = draft_of(monday, "First", written)
    second = draft_of(thursday, "Second", written)
    _ = draft_of(monday, "Third", written)
    _ = draft_of(thursday, "Fourth", written)
    for it in [id, second] { monday.tutor.send(Server.stages.open(it)) }
    expect warned_of(monday, id) == ["Fourth in Thursday", "Third in Monday", "Second in Thursday"]

    monday.tutor.send(Server.stages.close(second))
    expect warned_of(monday, id) == ["Fourth in Thursday", "Third in Monday"]
  })
}

test "it takes two of this exercise's entries, however many of the other's they read like"
    with scenarios {
  play(() => {
    room = new_center().monday
    twins = draft_of(room, "Twins", [wedding(1860), wedding(1860), wedding(1870)])
    single = draft_of(room, "Single", [wedding(1860), wedding(1880)])
    _ = draft_of(room, "Empty", [])
    for it in [twins, single] { room.tutor.send(Server.stages.open(it)) }
    expect warned_of(room, twins) == ["Single in Monday"] and warned_of(room, single).is_empty()
  })
}

test "only the classes that a tutor now teaches count, and only they are told" with scenarios {
  play(() => {
    center = new_center()
    owen = copy center.friday.tutor
    (mondays, fridays) = (open_sample(center.monday), open_sample(center.friday))
    _ = open_sample(center.thursday)
    _ = owen.send(Server.classes.join(center.monday.register().code))
    expect warned_of(center.friday, fridays).is_empty()
    for student in [copy center.ann, copy owen] {
      expect student.send(Server.copies.given_away(mondays)) fails e and e.kind is :forbidden
    }

    center.admin.send(Server.people.set_disabled(center.id_of("Nora"), true))
    center.admin.send(Server.handover.give(center.thursday.id, center.id_of("Owen")))
    expect warned_of(center.friday, fridays) == ["The Mary Sullivans of Kilbrannock in Thursday"]
  })
}
