// What a tutor does in a scene: writing an exercise, and opening it.
import calls { Edit }
import test_tabs { BrowserTab }
import ../../share/records { Name, Record, record }
import ../../share/solution { Answer, Portrait }
import ../exercises
import ../stages
import ../state { Details, Title }
import ../writing
import ./classrooms { Classroom }

// Writes a draft, and returns its id. The lives' ids count from 1, in the order given.
pub fn new_draft(room: Classroom, title: Title, lives: [Name], answers: [Answer] = []) -> Text {
  id = room.tutor.send(Server.exercises.create(room.id, title))
  for name in lives {
    _ = room.tutor.send(Server.writing.add_life(id, Portrait { name }))
  }

  add_entries(room, id, answers)
  id
}

pub fn add_entries(room: Classroom, id: Str, answers: [Answer]) {
  for answer in answers { room.tutor.send(Server.writing.add_entry(id, answer)) }
}

// The answers that give all of these records to one life.
pub fn of_life(life_id: Int, records: [Record]) -> List<Answer> {
  records.map(it => Answer { record: it, life_id })
}

pub fn change_details(room: Classroom, id: Str, change: fn(edit Details)) {
  seen = room.tutor.send(Server.exercises.overview(id)).details
  var changed = copy seen
  change(edit changed)
  _ = room.tutor.send(Server.exercises.update(id, Edit.of(seen, changed)))
}

// Fills in the years of the form for an entry.
pub fn type_years(tab: BrowserTab, year: Int, earliest: Int, latest: Int) {
  tab.type("Year of the record", "{year}")
  tab.type("Earliest year of birth", "{earliest}")
  tab.type("Latest year of birth", "{latest}")
}

// ## The sample
// groupings.tests has its lives, and Derreen's.

pub fn draft_sample(room: Classroom) -> Text {
  room.tutor.send(Server.exercises.create_sample(room.id))
}

pub fn open_sample(room: Classroom) -> Text {
  id = draft_sample(room)
  room.tutor.send(Server.stages.open(id))
  id
}

// ## Derreen, which has every kind of entry

pub const derreen_lives: List<Name> = ["The infant", "The namesake", "The cousin"]

// These are in the order of their numbers. The lives' ids count from 1.
pub const derreen_answers: List<Answer> = [
  Answer { record: record(:baptism, 1857, 1857, 1857), life_id: 1 },
  Answer { record: record(:burial, 1858, 1856, 1858), life_id: 1 },
  Answer { record: record(:baptism, 1860, 1859, 1860), life_id: 2 },
  Answer { record: record(:marriage, 1882, 1845, 1861), life_id: 2 },
  Answer { record: record(:childs_baptism, 1884, 1840, 1868), life_id: 2 },
  Answer { record: record(:sponsor, 1884, 1840, 1870), life_id: 3 },
  Answer { record: record(:burial, 1885, 1855, 1862), life_id: 2 },
  Answer { record: record(:childs_baptism, 1886, 1840, 1870), life_id: 2 },
  Answer { record: record(:childs_baptism, 1887, 1845, 1871), life_id: 3 },
  Answer { record: record(:census, 1901, 1855, 1861), life_id: 3 },
  Answer { record: record(:burial, 1901, 1850, 1860), life_id: 3 },
]

pub fn draft_derreen(room: Classroom) -> Text {
  new_draft(room, "Derreen", derreen_lives, derreen_answers)
}

pub fn open_derreen(room: Classroom) -> Text {
  id = draft_derreen(room)
  room.tutor.send(Server.stages.open(id))
  id
}
