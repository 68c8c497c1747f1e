import tasks
import test_tabs { BrowserTab, css }
import server/scenarios { TestClient, kill, start, wait }
import ../share/records
import ../share/sorting { Person }
import ./classes
import ./exercises
import ./main { play }
import ./stages
import ./writing
import ./scenes/classrooms { new_classroom }
import ./scenes/drafts { change_details, draft_sample, open_sample }
import ./scenes/students { entries_at, move, sort }

test "each student has their own sorting, which lasts through a restart" with scenarios {
  play(() => {
    room = new_classroom()
    (id, ann, bo) = (open_sample(room), room.enroll("Ann"), room.enroll("Bo"))
    sort(ann, id, [[1, 3], [2]])
    sort(bo, id, [[2, 3]])
    kill()
    start([])
    expect ann.send(Server.work.mine(id)).sorting.owners[..4] == [1, 2, 1, none]
    expect bo.send(Server.work.mine(id)).sorting.owners[..4] == [none, 1, 1, none]
    no_such = Entry { ..entries_at(ann, id)[0], number: each(0, 17, Int.min_value()) }
    expect ann.send(Server.work.place(id, no_such, 1)) fails e and e.kind is :invalid
  })
}

test "moves that arrive together are all kept, and leave an entry with one person" with scenarios {
  play(() => {
    room = new_classroom()
    (id, ann) = (open_sample(room), room.enroll("Ann"))
    entries = entries_at(ann, id)
    simulate(only: [], () => {
      moves = [(entries[0], 10), (entries[0], 20), (entries[1], 30), (entries[2], 30)]
      _ = tasks.map_index(4, i => ann.post_call(Server.work.place(id, moves[i].0, moves[i].1)))
      saved = ann.send(Server.work.mine(id)).sorting
      expect saved.owners[0] is some(10 | 20) and saved.owners[1..3] == [30, 30]
      expect saved.people.size == 2
    })
  })
}

test "only a student of the class sorts, and only until the exercise closes" with scenarios {
  play(() => {
    room = new_classroom()
    (id, ann, bo) = (open_sample(room), room.enroll("Ann"), room.enroll("Bo"))
    placing = Server.work.place(id, entries_at(ann, id)[0], 1)
    change_details(room, id, details => { details.closes_at = Clock.now() + 1h })
    ann.send(placing)
    room.tutor.send(Server.classes.remove_student(room.id, room.id_of("Bo")))
    expect bo.send(placing) fails e and e.kind is :not_found
    expect room.tutor.send(placing) fails e and e.kind is :forbidden
    wait(1h)
    expect ann.send(placing) fails e and e.message.contains("has closed")
  })
}

test "an exercise can't be taken back once a student has begun" with scenarios {
  play(() => {
    room = new_classroom()
    id = open_sample(room)
    sort(room.enroll("Ann"), id, [[1]])
    expect room.tutor.send(Server.stages.take_back(id)) fails e and e.message.contains("has begun")
  })
}

test "a call to open, to remove a person or to close does no harm if it comes again"
    with scenarios {
  play(() => {
    room = new_classroom()
    (id, ann) = (open_sample(room), room.enroll("Ann"))
    sort(ann, id, [[1, 5], [2]])
    page = ann.send(Server.work.mine(id))
    room.tutor.send(Server.stages.open(id))
    expect ann.send(Server.work.mine(id)) == page

    second = page.sorting.group(page.sorting.people[1])
    for _ in 0..2 { ann.send(Server.work.remove_person(id, Seen.of(second))) }
    left = ann.send(Server.work.mine(id)).sorting
    expect left.people.map(it => left.group(it).numbers) == [[1, 5]] and left.sorted_count() == 2
    naming = Server.work.describe(id, second.person.id, Edit.of(Notes {}, Notes { name: "Peg" }))
    expect ann.send(naming) fails e and e.message == "You've removed that person."

    for _ in 0..2 { room.tutor.send(Server.stages.close(id)) }
    expect ann.send(Server.exercises.overview(id)).stage is :closed
  })
}

test "a student can't pile up people without end" with scenarios {
  play(() => {
    room = new_classroom()
    (id, ann) = (open_sample(room), room.enroll("Ann"))
    first = entries_at(ann, id)[0]
    for person_id in 0..100 {
      ann.send(Server.work.place(id, first, person_id))
      _ = ann.send(Server.work.describe(id, person_id, Edit.of(Notes {}, Notes { name: "Mary" })))
    }

    expect ann.send(Server.work.place(id, first, 100)) fails e
      and e.message.contains("too many people")
  })
}

// ## Through the page

fn numbers_in(tab: BrowserTab, column: Str) -> Text {
  tab.texts(css("section[aria-label='{column}'] .entry-number")).join(" ")
}

test "each move narrows a person's years, and an impossible one is warned of"
    with scenarios, test_tabs {
  play(() => {
    room = new_classroom()
    tab = room.enroll("Ann").open_tab("/exercises/{open_sample(room)}")
    move(tab, 6, "Someone new")
    expect tab.texts(css(".born")) == ["Born 1845–1861"]
    move(tab, 11, "born 1857–1861")
    move(tab, 3, "born 1857")
    expect tab.texts(css(".born")) == ["Born 1857"] and tab.count(css(".warning-line")) == 0

    move(tab, 16, "can't fit")
    expect tab.texts(css(".born")) == ["No possible year of birth"]
    expect tab.texts(css(".warning-line"))
      == ["No year of birth fits. Entry 3 needs 1857 or earlier, and entry 16 needs 1858 or later."]
    expect tab.texts(css(".clashing .entry-number")) == ["3", "16"]

    move(tab, 3, "Someone new")
    move(tab, 11, "Back to the unsorted")
    tab.reload()
    expect tab.texts(css(".born")) == ["Born 1858–1861", "Born 1857"]
    expect numbers_in(tab, "Person A") == "6 16" and numbers_in(tab, "Person B") == "3"
    expect numbers_in(tab, "Unsorted") == "1 2 4 5 7 8 9 10 11 12 13 14 15"
    expect tab.is_visible("3 of 16 sorted, into 2 people")
  })
}

test "the bars are drawn to scale" with scenarios, test_tabs {
  play(() => {
    room = new_classroom()
    (id, ann) = (open_sample(room), room.enroll("Ann"))
    sort(ann, id, [[5, 12]])
    tab = ann.open_tab("/exercises/{id}")

    // The scale is the 50 years from 1830, so a year is 2% of it.
    expect tab.texts(css(".tick")) == ["1830", "1840", "1850", "1860", "1870"]
    expect tab.attribute(css(".person .marriage .bar"), "style") == "left: 10%; width: 38%;"
    expect tab.attribute(css(".ruler .overlap"), "style") == "left: 40%; width: 8%;"
    expect tab.attribute(css(".person .census .overlap"), "style") == "left: 40%; width: 8%;"
  })
}

test "an entry can be dragged to someone new, to a person, and back" with scenarios, test_tabs {
  play(() => {
    room = new_classroom()
    tab = room.enroll("Ann").open_tab("/exercises/{open_sample(room)}")
    tab.drag(css("[aria-label='Entry 1'] .written"), css(".new-person ul"))
    tab.drag(css("[aria-label='Entry 2'] .written"), css(".person h3"))
    expect numbers_in(tab, "Person A") == "1 2" and tab.count(css(".warning-line")) == 2
    tab.drag(css("[aria-label='Entry 1'] .written"), css("[aria-label='Entry 3'] .written"))
    tab.reload()
    expect numbers_in(tab, "Person A") == "2" and tab.count(css(".person")) == 1
  })
}

test "a dragged entry goes to the person it's dropped on, even once another has gone"
    with scenarios, test_tabs {
  play(() => {
    room = new_classroom()
    (id, ann) = (open_sample(room), room.enroll("Ann"))
    sort(ann, id, [[1], [2], [3]])
    tab = ann.open_tab("/exercises/{id}")
    tab.drag(css("[aria-label='Entry 9'] .written"), css("[aria-label='Person B'] h3"))
    expect numbers_in(tab, "Person B") == "2 9"
    expect tab.texts(css("[aria-label='Person B'] .born")) == ["Born 1853–1854"]

    tab.drag(css("[aria-label='Entry 1'] .written"), css("[aria-label='Person C'] h3"))
    expect tab.texts(css(".person h3")) == ["Person B", "Person C"]
    expect numbers_in(tab, "Person C") == "1 3"
    expect tab.count(css("[aria-label='Person C'] .warning-line")) == 2

    tab.drag(css("[aria-label='Entry 1'] .written"), css(".new-person ul"))
    tab.reload()
    expect tab.texts(css(".person h3")).map(name => "{name}: {numbers_in(tab, name)}")
      == ["Person B: 2 9", "Person C: 3", "Person A: 1"]
  })
}

test "while an entry is held, each person shows whether it would fit" with scenarios, test_tabs {
  play(() => {
    room = new_classroom()
    (id, ann) = (open_sample(room), room.enroll("Ann"))
    sort(ann, id, [[5], [8]])
    tab = ann.open_tab("/exercises/{id}")
    tab.point_at(css("[aria-label='Entry 1'] .written"), 20.0, 5.0)
    tab.pointer_down()
    tab.point_at(css(".new-person"), 100.0, 20.0)
    expect tab.texts(css(".would-fit h3")) == ["Person A"]
    expect tab.texts(css(".would-clash h3")) == ["Person B"]
  })
}

test "a student names a person, and then removes them" with scenarios, test_tabs {
  play(() => {
    room = new_classroom()
    (id, ann) = (open_sample(room), room.enroll("Ann"))
    sort(ann, id, [[1, 5], [2]])
    tab = ann.open_tab("/exercises/{id}")
    tab.click("Edit Person A")
    tab.type("What you call them", "Denis's daughter")
    tab.type("Your reasoning", "The father is the same.")
    tab.click("Save")
    expect tab.is_visible("The father is the same.")
    tab.click("Delete Denis's daughter")
    tab.click("Remove")
    expect tab.texts(css(".person h3")) == ["Person B"]
      and tab.is_visible("1 of 16 sorted, into 1 person")
  })
}

test "moves show at once, and are saved in order whatever the network does"
    with scenarios, test_tabs {
  play(() => {
    room = new_classroom()
    (id, ann) = (open_sample(room), room.enroll("Ann"))
    tab = ann.open_tab("/exercises/{id}")
    tab.set_network(each(:lost_request(1), :lost_reply(1), :late_request(5s), :repeat(5s)))
    move(tab, 1, "Someone new")
    move(tab, 5, "Person A")
    move(tab, 1, "Back to the unsorted")
    expect numbers_in(tab, "Person A") == "5"
    wait(45s)
    expect numbers_in(tab, "Person A") == "5" and tab.is_visible("Saved as you go")
    expect ann.send(Server.work.mine(id)).sorting.sorted_count() == 1
  })
}

test "a move that can't be saved goes back, and the student is told" with scenarios, test_tabs {
  play(() => {
    room = new_classroom()
    tab = room.enroll("Ann").open_tab("/exercises/{open_sample(room)}")
    tab.set_network(:offline)
    move(tab, 1, "Someone new")
    expect tab.count(css(".person")) == 1 and tab.is_visible("Saving…")
    wait(1m)
    expect tab.count(css(".person")) == 0
      and tab.has_text(css("body"), "The server can't be reached")
  })
}

test "a move from before the exercise was rewritten doesn't land on another entry"
    with scenarios, test_tabs {
  play(() => {
    room = new_classroom()
    (id, ann) = (open_sample(room), room.enroll("Ann"))
    tab = ann.open_tab("/exercises/{id}")
    tab.set_network(:offline)
    room.tutor.send(Server.stages.take_back(id))
    first = room.tutor.send(Server.writing.read(id)).entries[0]
    room.tutor.send(Server.writing.remove_entry(id, Seen.of(first)))
    room.tutor.send(Server.stages.open(id))
    move(tab, each(4, 16), "Someone new")
    tab.set_network(:ok)
    wait(20s)
    expect tab.is_visible("0 of 15 sorted, into 0 people")
    expect tab.has_text(css("body"), "Your tutor has changed the entries")
  })
}

test "a tutor tries out a draft, and nothing is saved" with scenarios, test_tabs {
  play(() => {
    room = new_classroom()
    id = draft_sample(room)
    tab = room.tutor.open_tab("/exercises/{id}/solution")
    tab.click("Try it out")
    move(tab, 2, "Someone new")
    expect tab.texts(css(".born")) == ["Born 1853–1854"]
    tab.reload()
    expect tab.count(css(".person")) == 0
  })
}

// ## A student with two devices

type WorkEdit = give | take_away | new_person | rename | note

// Person A, whose id is 1, has entries 1 and 5.
fn edit_work(student: TestClient, id: Str, change: WorkEdit) {
  match change {
    :give => sort(student, id, [[7]])
    :take_away => sort(student, id, [[], [5]])
    :new_person => sort(student, id, [[], [], [3]])
    :rename | :note => {
      notes = if change is :rename { Notes { name: "Peg" } } else { Notes { note: "A weaver" } }
      _ = student.send(Server.work.describe(id, 1, Edit.of(Notes {}, notes)))
    }
  }
}

type Piece = person(Person) | placing(index: Int, person_id: Int)

fn pieces_of(student: TestClient, id: Str) -> List<Piece> {
  saved = student.send(Server.work.mine(id)).sorting
  var pieces = saved.people.map(it => Piece.person(it))
  for index, owner in saved.owners {
    if owner is some(person_id) { pieces.push(:placing(index, person_id)) }
  }

  pieces
}

test "no removal or hand-in takes a part of the work that the student hadn't seen"
    with scenarios, test_tabs {
  set_time_limit(5m)
  play(() => {
    room = new_classroom()
    (id, ann) = (open_sample(room), room.enroll("Ann"))
    sort(ann, id, [[1, 5], [2]])
    (tab, shown) = (ann.open_tab("/exercises/{id}"), pieces_of(ann, id))
    is_hand_in = each(false, true)
    tab.click(if is_hand_in { "Hand in" } else { "Delete Person A" })
    edit_work(ann, id, each(WorkEdit.all))
    unseen = pieces_of(ann, id).filter(piece => not shown.has(piece))
    tab.click(if is_hand_in { "Hand it in" } else { "Remove" })
    left = pieces_of(ann, id)
    expect not unseen.is_empty() and unseen.filter(piece => not left.has(piece)) == []
    expect ann.send(Server.work.mine(id)).handed_in_at is none
  })
}

test "a student's own moves and notes never stop them from removing a person or handing in"
    with scenarios, test_tabs {
  play(() => {
    room = new_classroom()
    tab = room.enroll("Ann").open_tab("/exercises/{open_sample(room)}")
    for number in [1, 2, 3] { move(tab, number, "Someone new") }
    tab.set_network(each(:ok, :late_request(5s), :lost_reply(1)))
    move(tab, 5, "Person A")
    tab.click("Delete Person A")
    tab.click("Remove")
    wait(45s)
    tab.set_network(:ok)
    move(tab, 9, "Person B")
    tab.click("Delete Person B")
    tab.click("Remove")
    tab.click("Edit Person C")
    tab.type("Your reasoning", "She died young.")
    tab.click("Save")
    tab.click("Hand in")
    tab.click("Hand it in")
    expect tab.texts(css(".person h3")) == ["Person C", "Unsorted"]
      and tab.count(css(".score")) == 1
  })
}
