import calls { Edit, Seen }
import server/access_test { Customer }
import server/scenarios { Reply, TestClient, anonymous }
import server/two_worlds
import ../share/records { Entry, Name, Year, record, wedding }
import ../share/solution { Answer, Biography, Life, Portrait, Written }
import ../share/sorting { Group, Notes, Person }
import ./classes
import ./copies
import ./exercises { Contents }
import ./handover
import ./main { play, play_unlimited }
import ./namesakes
import ./people
import ./results
import ./stages
import ./state { Details }
import ./work
import ./writing
import ./scenes/classrooms { Classroom, new_classroom }
import ./scenes/drafts { add_entries, change_details, new_draft, open_derreen, open_sample }
import ./scenes/students { sort, sort_and_submit, submission }
import ./scenes/users { invited, joined, signed_in }

// This fails if a user can see or change what's another's, or use what's only for staff. It finds
// each export by itself.
test "each route keeps users apart" with scenarios {
  set_time_limit(5m)
  access_test.run(
    play,
    set_up_without_leavers,
    open_to_all + [
      // Whoever is handed a code is meant to get in.
      :shared_input("/_calls/classes/join", "code"),
    ],
  )
}

// This test would hand a leaver the code of their tutor's other class, and then object to their
// being in it. So joining is left to the test above, and to classes.tests.
test "a student who is removed is cut off from each route" with scenarios {
  set_time_limit(5m)
  access_test.run(play, set_up_users, open_to_all + [:untested("/_calls/classes/join")])
}

const open_to_all: List<access_test.Exception> = [
  :shared("/_calls/account/join"),
  :shared("/_calls/reset/*"),
  :shared("/_calls/people/invite"),  // Any tutor may invite any address.
]

test "each refusal gives its own reason, and none says what a classmate has done before the close"
    with scenarios {
  play(() => {
    room = new_classroom()
    (id, nora, ann) = (open_sample(room), copy room.tutor, room.enroll("Ann"))
    sort_and_submit(room.enroll("Bo"), id, [[1, 5]])
    sort(room.enroll("Cathal"), id, [[1]])
    (bo_id, closing) = (room.id_of("Bo"), Server.stages.close(id))
    nora.send(Server.classes.remove_student(room.id, bo_id))

    expect ann.send(closing) fails e and e.message == "Only the class's tutor can do that."
    expect signed_in("admin").send(closing) fails e
      and e.message == "That isn't in any of your classes."
    expect nora.send(Server.people.set_role(room.id_of("Ann"), :tutor)) fails e
      and e.message == "You aren't allowed to do that."

    bos = Server.results.of_student(id, bo_id)
    expect nora.send(bos) fails e and e.message == "That student isn't in this class."
    expect ann.send(bos) fails e
      and e.message == "Your classmates' work is hidden until the exercise closes."

    nora.send(closing)
    expect ann.send(bos) fails e and e.message == "That student isn't in this class."
    expect ann.send(Server.results.of_student(id, room.id_of("Cathal"))) fails e
      and e.message == "That wasn't handed in."
  })
}

// ## Secrets
// Each of these plays a scene twice, changing only a secret, and fails if any route then sends an
// outsider something different.

test "in these scenes, each try at joining gets its real reply" with scenarios {
  play_unlimited(() => {
    (room, guesser) = (new_classroom(), joined("Mal"))
    for i in 0..200 {
      expect guesser.post_call(Server.classes.join("GUESS{i}")).contains("No class has that code")
    }

    expect guesser.send(Server.classes.join(room.register().code)) == room.id
  })
}

test "only an admin or their own tutor can tell what someone's email address is" with scenarios {
  set_time_limit(5m)
  two_worlds.run(play_unlimited, worlds => {
    (admin, (bo, bo_id), room) = (signed_in("admin"), invited("bo"), new_classroom())
    _ = worlds.secretly_either(
      owner: admin,
      outsiders: [bo, room.tutor, anonymous()],
      () => admin.post_call(Server.people.invite("Ann", "ann@example.com", :student)),
      () => admin.post_call(Server.people.invite("Ann", "amy@example.com", :student)),
    )
    for outsider in [bo, room.tutor] {
      try_other_calls(outsider, "none")
      _ = outsider.post_call(Server.handover.give(room.id, bo_id))
    }
  })
}

test "classmates can't tell the address of a student who shares a name" with scenarios {
  set_time_limit(5m)
  two_worlds.run(
    play_unlimited,
    worlds => {
      (room, elsewhere) = (new_classroom(), new_classroom("Owen"))
      (id, mary) = (draft_bridgets(room), room.enroll_as("Mary Shea", "mary"))
      room.tutor.send(Server.stages.open(id))
      _ = elsewhere.tutor.send(Server.classes.join(room.register().code))
      sort_and_submit(mary, id, [[1, 2]])
      _ = worlds.secretly_either(
        owner: room.tutor,
        outsiders: [mary, elsewhere.tutor],
        () => second_mary_hands_in(room, id, "mshea"),
        () => second_mary_hands_in(room, id, "marys"),
      )
      room.tutor.send(Server.stages.close(id))
      (marys, next) = (room.tutor.send(Server.namesakes.in_exercise(id)).keys(), open_sample(room))
      expect marys.size == 2
      for outsider in [mary, elsewhere.tutor] {
        for it in marys { _ = outsider.send(Server.results.of_student(id, it)) }
        keep_sorting(outsider, next)
      }
    },
    // The test would hand the outsiders the second Mary's own mailed code and password.
    except: ["POST /_calls/account/join", "POST /_calls/account/sign_in"],
  )
}

fn second_mary_hands_in(room: Classroom, id: Str, mailbox: Str) -> Reply {
  mary = room.enroll_as("Mary Shea", mailbox)
  sort(mary, id, [[1], [2]])
  mary.post_call(submission(mary, id))
}

test "until a student gets marks, they can't tell whom an entry describes" with scenarios {
  set_time_limit(5m)
  holds_marks = each(false, true)
  two_worlds.run(
    play_unlimited,
    worlds => {
      room = new_classroom()
      (id, ann, bo) = (draft_bridgets(room), room.enroll("Ann"), room.enroll("Bo"))
      change_details(room, id, details => { details.holds_marks = holds_marks })
      _ = worlds.secretly_either(
        owner: room.tutor,
        outsiders: [ann, bo],
        () => room.tutor.post_call(Server.writing.add_entry(id, wedding_of(1, 1875))),
        () => room.tutor.post_call(Server.writing.add_entry(id, wedding_of(2, 1875))),
      )
      room.tutor.send(Server.stages.open(id))
      if holds_marks { sort_and_submit(ann, id, [[1, 2]]) } else { sort(ann, id, [[1, 2]]) }
      try_other_calls(ann, id)
      keep_sorting(bo, id)
    },
    except: if holds_marks { [] } else { ["POST /_calls/hand_in/submit"] },
  )
}

test "students can't tell apart two solutions that earn them the same marks" with scenarios {
  set_time_limit(5m)
  two_worlds.run(play_unlimited, worlds => {
    room = new_classroom()
    id = draft_bridgets(room)
    (ann, bo, cathal) = (room.enroll("Ann"), room.enroll("Bo"), room.enroll("Cathal"))
    dara = room.enroll("Dara")

    // The lives are entries 1, 2 and 3, 4 in one world, and 1, 3 and 2, 4 in the other.
    _ = worlds.secretly_either(
      owner: room.tutor,
      outsiders: [ann, bo, cathal, dara],
      () => finish_writing(room, id, [wedding_of(1, 1860), wedding_of(2, 1890)], "Peg"),
      () => finish_writing(room, id, [wedding_of(2, 1860), wedding_of(1, 1890)], "Peg"),
    )
    room.tutor.send(Server.stages.open(id))
    sort_and_submit(ann, id, [[1], [2], [3], [4]])
    sort_and_submit(bo, id, [[1]])
    sort_and_submit(cathal, id, [[1, 4], [2]])
    for student in [ann, bo, cathal] { try_other_calls(student, id) }
    keep_sorting(dara, id)
  })
}

test "marks don't give away the tutor's notes, or the order of writing" with scenarios {
  set_time_limit(5m)
  two_worlds.run(play_unlimited, worlds => {
    room = new_classroom()
    (id, ann, bo) = (draft_bridgets(room), room.enroll("Ann"), room.enroll("Bo"))
    (early, late) = (wedding_of(1, 1860), wedding_of(2, 1890))
    _ = worlds.secretly_either(
      owner: room.tutor,
      outsiders: [ann, bo],
      () => finish_writing(room, id, [early, late], "The weaver"),
      () => finish_writing(room, id, [late, early], "The widow"),
    )
    room.tutor.send(Server.stages.open(id))
    sort_and_submit(ann, id, [[1, 4], [2]])
    try_other_calls(ann, id)
    keep_sorting(bo, id)
  })
}

test "until the close, a student can't tell what a classmate has done" with scenarios {
  set_time_limit(5m)
  two_worlds.run(play_unlimited, worlds => {
    room = new_classroom()
    (id, ann, bo) = (open_sample(room), room.enroll("Ann"), room.enroll("Bo"))
    cathal = room.enroll("Cathal")
    _ = worlds.secretly(owner: bo, outsiders: [ann, cathal], () => {
      sort(bo, id, [[1, 5]])
      bo.post_call(submission(bo, id))
    })

    sort_and_submit(ann, id, [[1, 2]])
    expect ann.send(Server.results.of_student(id, room.id_of("Bo"))) fails _
    try_other_calls(ann, id)
    keep_sorting(cathal, id)
  })
}

// The closed exercise shows Ann one of Bo's marks, and his average would give away the other.
test "a student can't tell what a classmate's average is" with scenarios {
  set_time_limit(5m)
  two_worlds.run(play_unlimited, worlds => {
    room = new_classroom()
    (closed, id) = (open_sample(room), open_sample(room))
    (ann, bo, cathal) = (room.enroll("Ann"), room.enroll("Bo"), room.enroll("Cathal"))
    bo_id = room.id_of("Bo")
    sort_and_submit(bo, closed, [[1, 2]])
    room.tutor.send(Server.stages.close(closed))
    sort(bo, id, [[1, 5]])
    _ = worlds.secretly(owner: bo, outsiders: [ann, cathal], () => bo.post_call(submission(bo, id)))

    sort_and_submit(ann, id, [[1, 2]])
    for outsider in [ann, cathal] {
      _ = outsider.send(Server.classes.one(room.id))
      _ = outsider.send(Server.results.of_class(closed))
      _ = outsider.send(Server.results.of_student(closed, bo_id))
      expect outsider.send(Server.results.of_student(id, bo_id)) fails _
    }

    try_other_calls(ann, id)
    keep_sorting(cathal, id)
  })
}

test "a student can't tell that their exercise has a copy" with scenarios {
  set_time_limit(5m)
  two_worlds.run(play_unlimited, worlds => {
    room = new_classroom()
    (id, ann) = (draft_bridgets(room), room.enroll("Ann"))
    change_details(room, id, details => { details.closes_at = Clock.now() + 24h })
    room.tutor.send(Server.stages.open(id))
    _ = worlds.secretly(
      owner: room.tutor,
      outsiders: [ann],
      () => room.tutor.post_call(Server.exercises.copy_to(id, room.id)),
    )
    sort(ann, id, [[1], [2]])
    try_other_calls(ann, id)
  })
}

fn wedding_of(life_id: Int, year: Year) -> Answer { Answer { record: wedding(year), life_id } }

// Each of the two lives has one wedding.
fn draft_bridgets(room: Classroom) -> Text {
  weddings = [wedding_of(1, 1870), wedding_of(2, 1880)]
  new_draft(room, "Bridgets", ["Elder", "Younger"], weddings)
}

// Adds the entries in this order, and uses `name` for their clues and for the first life.
fn finish_writing(room: Classroom, id: Str, answers: [Answer], name: Name) -> Reply {
  add_entries(room, id, answers.map(it => Answer { ..it, clue: name }))
  renaming = Edit.of(Portrait { name: "Elder" }, Portrait { name, story: name })
  room.tutor.post_call(Server.writing.update_life(id, 1, renaming))
}

// two_worlds can't make up arguments for these, so outsiders try them in the scene.
fn try_other_calls(outsider: TestClient, id: Str) {
  written = Written { id: 3, answer: wedding_of(1, 1870) }
  _ = outsider.post_call(Server.writing.add_entry(id, written.answer))
  _ = outsider.post_call(
    Server.writing.update_entry(id, 3, Edit.of(written.answer, written.answer))
  )
  _ = outsider.post_call(Server.writing.remove_entry(id, Seen.of(written)))
  renaming = Edit.of(Portrait { name: "Elder" }, Portrait { name: "Mine" })
  _ = outsider.post_call(Server.writing.update_life(id, 1, renaming))
  elder = Biography {
    life: Life { id: 1, portrait: Portrait { name: "Elder" } },
    entries: [written],
  }

  _ = outsider.post_call(Server.writing.remove_life(id, Seen.of(elder)))
  contents = Contents {
    details: Details { title: "Bridgets" },
    lives: [elder.life],
    entries: [written],
  }

  _ = outsider.post_call(Server.exercises.delete(id, Seen.of(some(contents))))
  entry = Entry { number: 1, record: written.answer.record }
  _ = outsider.post_call(Server.work.place(id, entry, 1))
  _ = outsider.post_call(Server.work.describe(id, 1, Edit.of(Notes {}, Notes {})))
  second = Group { person: Person { id: 2, letter: 1 }, numbers: [2] }
  _ = outsider.post_call(Server.work.remove_person(id, Seen.of(second)))
}

// Someone who has handed in is refused every move, so a scene needs a student who hasn't.
fn keep_sorting(student: TestClient, id: Str) {
  sort(student, id, [[1], [2], [3]])
  try_other_calls(student, id)
}

// ## Setting up the first two tests

// These name what a lower role may use after `except`, so a new route is expected to refuse it.
const only_for_admins = """
  /_calls/people/* /_calls/handover/* except /_calls/people/list /_calls/people/invite
  """

const only_for_tutors = """
  /_calls/people/* /_calls/classes/* /_calls/exercises/* /_calls/writing/* /_calls/stages/*
  /_calls/handover/* /_calls/copies/*
  except /_calls/classes/mine /_calls/classes/one
  /_calls/classes/join /_calls/exercises/overview
  """

// This is called for each of two classes, on one server, and shows the test each call working.
fn set_up_users(name: Str) -> Customer {
  (room, signed_out, admin) = (new_classroom(name), joined("old-{name}"), signed_in("admin"))
  expect signed_out.post("/_calls/sign_out", "").status() == 204
  (student, leaver) = (room.enroll("student-{name}"), room.enroll("left-{name}"))
  other = room.enroll_as("student-{name}", "other-{name}")  // So the tutor is sent addresses.
  begun = open_sample(room)
  begin_sorting(student, begun, name)
  sort_and_submit(student, open_sample(room), [[1, 2]])
  expect room.tutor.send(Server.copies.given_away(begun)).size == 1
  removal = Server.classes.remove_student(room.id, room.id_of("left-{name}"))
  edit_a_draft(room, name)

  // These are the kinds that the sample lacks. Another student sorts them, since the test needs
  // the first to have finished before any entry is written.
  sort(other, open_derreen(room), [[5, 6, 7]])
  Customer {
    people: [copy room.tutor, copy student],
    refused: [
      (signed_out, "/_calls/account/my_name"),
      (copy room.tutor, only_for_admins),
      (student, only_for_tutors),
    ],
    staff: [admin],
    staff_only: [only_for_admins],
    leavers: [(leaver, room.tutor.new_call(removal))],
  }
}

fn set_up_without_leavers(name: Str) -> Customer { Customer { ..set_up_users(name), leavers: [] } }

// The test can't make up a valid entry, so this shows it one of each call that takes one.
fn edit_a_draft(room: Classroom, name: Str) {
  answer = Answer { record: record(:census, 1901, 1850, 1855), life_id: 1, clue: "{name}'s clue" }
  id = new_draft(room, "{name}'s draft", ["{name}'s Mary"], [copy answer, copy answer])
  [kept, dropped] = room.tutor.send(Server.writing.read(id)).entries else never
  _ = room.tutor.send(
    Server.writing.update_entry(id, kept.id, Edit.of(answer, wedding_of(1, 1870)))
  )
  room.tutor.send(Server.writing.remove_entry(id, Seen.of(dropped)))
  portrait = Portrait { name: "{name}'s spare" }
  spare = Life { id: room.tutor.send(Server.writing.add_life(id, portrait)), portrait }
  room.tutor.send(Server.writing.remove_life(id, Seen.of(Biography { life: spare, entries: [] })))
  mary = Portrait { name: "{name}'s Mary" }
  _ = room.tutor.send(Server.writing.update_life(id, 1, Edit.of(mary, mary)))
}

fn begin_sorting(student: TestClient, id: Str, name: Str) {
  sort(student, id, [[1, 5, 12], [2], [3]])  // The first has each of the sample's kinds.
  _ = student.send(Server.work.describe(id, 1, Edit.of(Notes {}, Notes { name })))

  // An edit that changes nothing goes on working, whatever the test has saved since.
  _ = student.send(Server.work.describe(id, 2, Edit.of(Notes {}, Notes {})))
  saved = student.send(Server.work.mine(id)).sorting
  student.send(Server.work.remove_person(id, Seen.of(saved.group(saved.people[2]))))
}
