// Derreen is an exercise that has every kind of entry.
import calls { Edit }
import test_tabs { BrowserTab, css }
import server/scenarios { Call }
import ../share/lifespan { record }
import ../share/records { Record }
import ../share/solution { Answer, Portrait }
import ./classes { Classroom, new_classroom }
import ./exercises
import ./main { play }
import ./writing { type_years }
import ./work

const lives: List<Text> = ["The infant", "The namesake", "The cousin"]

// These are in the order of their numbers. The lives' ids count from 1.
const answers: List<Answer> = [
  Answer { record: record(:baptism, 1857, 1857, 1857), life_id: 1 },
  Answer { record: record(:burial, 1858, 1856, 1858), life_id: 1 },
  Answer { record: record(:baptism, 1860, 1859, 1860), life_id: 2 },
  Answer { record: record(:marriage, 1882, 1845, 1861), life_id: 2 },
  Answer { record: record(:childs_baptism, 1884, 1840, 1868), life_id: 2 },
  Answer { record: record(:sponsor, 1884, 1840, 1870), life_id: 3 },
  Answer { record: record(:burial, 1885, 1855, 1862), life_id: 2 },
  Answer { record: record(:childs_baptism, 1886, 1840, 1870), life_id: 2 },
  Answer { record: record(:childs_baptism, 1887, 1845, 1871), life_id: 3 },
  Answer { record: record(:census, 1901, 1855, 1861), life_id: 3 },
  Answer { record: record(:burial, 1901, 1850, 1860), life_id: 3 },
]

fn draft_of_lives(room: Classroom) -> Text {
  id = room.tutor.send(Server.exercises.create(room.id, "Derreen"))
  for name in lives {
    _ = room.tutor.send(Server.writing.add_life(id, Portrait { name }))
  }

  id
}

fn draft_derreen(room: Classroom) -> Text {
  id = draft_of_lives(room)
  for answer in answers { room.tutor.send(Server.writing.add_entry(id, answer)) }
  id
}

// ## The tutor

test "a tutor writes Derreen backward, and it's numbered by date and opens"
    with scenarios, test_tabs {
  set_time_limit(5m)
  play(() => {
    room = new_classroom()
    id = draft_of_lives(room)
    tab = room.tutor.open_tab("/exercises/{id}/solution")
    for answer in answers.reversed() {
      tab.click("Add an entry for {lives[answer.life_id - 1]}")
      tab.type("Kind of record", answer.record.kind.label)
      tab.type("Name as written", "Mary")
      type_years(tab, answer.record.year, answer.record.born.earliest, answer.record.born.latest)
      tab.click("Save")
    }

    expect tab.texts(css(".entry-number")).join(" ") == "1 2 3 4 5 7 8 6 9 10 11"
    expect tab.texts(css("[aria-label='The cousin'] .kind"))
      == ["Sponsor or witness 1884", "Child's baptism 1887", "Census 1901", "Burial 1901"]
    expect tab.count(css(".warning-line")) == 0
    expect tab.texts(css(".born")) == ["Born 1857", "Born 1859–1860", "Born 1855–1860"]

    tab.click("Open to the class")
    tab.click("Open it")
    expect room.enroll("Ann").send(Server.work.mine(id)).records == answers.map(it => it.record)
  })
}

const too_young = "A parent must be born at least 12 years before the baptism."

test "the form refuses a parent who may have been under 12" with scenarios, test_tabs {
  play(() => {
    room = new_classroom()
    tab = room.tutor.open_tab("/exercises/{draft_derreen(room)}/solution")
    tab.click("Edit entry 5")
    tab.type("Latest year of birth", each("1873", "1885"))
    tab.click("Save")
    expect tab.has_text(css("dialog"), too_young)
    tab.type("Latest year of birth", "1872")
    tab.click("Save")
    expect tab.texts(css("[aria-label='Entry 5'] .range")) == ["Born 1840–1872"]

    tab.click("Edit entry 3")
    tab.type("Kind of record", "Child's baptism")
    tab.click("Save")
    expect tab.has_text(css("dialog"), too_young)
    tab.click("Cancel")
    expect tab.texts(css("[aria-label='Entry 3'] .kind")) == ["Baptism 1860"]
  })
}

// No such Record can be made, so this alters the text of a request for one that is allowed.
test "the server refuses a parent who may have been under 12" with scenarios {
  play(() => {
    room = new_classroom()
    id = draft_derreen(room)
    saved = room.tutor.send(Server.writing.read(id)).entries
    oldest = Answer { record: record(:childs_baptism, 1884, 1840, 1872), life_id: 2 }
    changing = Server.writing.update_entry(id, saved[4].id, Edit.of(saved[4].answer, oldest))
    for call in [
      room.tutor.new_call(changing),
      room.tutor.new_call(Server.writing.add_entry(id, oldest)),
    ] {
      reply = Call { ..call, body: call.body.replace(`"latest":1872`, `"latest":1873`) }.send()
      expect reply.status() == 400 and reply.text_at("message") == too_young
    }

    expect room.tutor.send(Server.writing.read(id)).entries == saved
    expect room.tutor.send(changing) == oldest
  })
}

test "the question before deleting an entry names its kind in words" with scenarios, test_tabs {
  play(() => {
    room = new_classroom()
    tab = room.tutor.open_tab("/exercises/{draft_derreen(room)}/solution")
    tab.click("Delete entry 5")
    expect tab.is_visible("Delete this child's baptism entry of 1884?")
  })
}
