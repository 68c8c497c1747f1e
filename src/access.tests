import calls { Edit, Seen }
import server/access_test { Customer }
import server/scenarios { TestClient, anonymous }
import server/two_worlds
import ./account { joined, signed_in }
import ../share/lifespan { record }
import ../share/solution { Answer, Portrait }
import ../share/sorting { Notes }
import ./classes { Classroom, new_classroom }
import ./hand_in { sort_and_submit }
import ./main { play }
import ./stages { open_sample }
import ./work
import ./people { invited }
import ./exercises
import ./writing

// This fails if a user can see or change what's another's, or use what's only for staff. It finds
// each export by itself.
test "each route keeps users apart" with scenarios {
  set_time_limit(5m)
  access_test.run(play, set_up_users, [
    :shared("/_calls/account/join"),
    :shared("/_calls/reset/*"),
    :shared("/_calls/people/*"),  // Tutors look after all of the center's accounts.
    // Whoever is handed a code is meant to get in, even a leaver. classes.tests covers this.
    :untested("/_calls/classes/join"),
  ])
}

// The test above lets a `:shared` route send anything. This one plays a scene twice, changing only
// a secret, and fails if any route then sends an outsider something different. Copy it for each
// thing that your app hides, such as a private title or a bid.
test "only staff can tell what a member's email address is" with scenarios {
  set_time_limit(5m)
  two_worlds.run(play, worlds => {
    (admin, (bo, _)) = (signed_in("admin"), invited("bo"))
    _ = worlds.secretly_either(
      owner: admin,
      outsiders: [bo, anonymous()],
      () => admin.post_call(Server.people.invite("Ann", "ann@example.com", :student)),
      () => admin.post_call(Server.people.invite("Ann", "amy@example.com", :student)),
    )
  })
}

// List what a lower role may use after `except`, so that a route that's added later is refused too.
const only_for_admins = """
  /_calls/people/* except /_calls/people/list /_calls/people/invite /_calls/people/withdraw
  /_calls/people/set_disabled
  """

const only_for_tutors = """
  /_calls/people/* /_calls/classes/* /_calls/exercises/* /_calls/writing/* /_calls/stages/*
  except /_calls/classes/mine /_calls/classes/one
  /_calls/classes/join /_calls/exercises/overview
  """

// This is called for each of two classes, on one server. If the test can't make an export work, it
// prints a line to add here, and a release waits for that.
fn set_up_users(name: Str) -> Customer {
  (room, signed_out, admin) = (new_classroom(name), joined("old-{name}"), signed_in("admin"))
  expect signed_out.post("/_calls/sign_out", "").status() == 204
  (student, leaver) = (room.enroll("student-{name}"), room.enroll("left-{name}"))
  write_a_draft(room, name)
  begin_sorting(student, open_sample(room), name)
  sort_and_submit(student, open_sample(room), [[1, 2]])
  removal = Server.classes.remove_student(room.id, room.id_of("left-{name}"))
  Customer {
    people: [copy room.tutor, copy student],
    refused: [
      (signed_out, "/_calls/account/my_name"),
      (copy room.tutor, only_for_admins),
      (student, only_for_tutors),
    ],
    staff: [admin],
    leavers: [(leaver, room.tutor.new_call(removal))],
  }
}

// The test can't make up a valid entry, so this shows it one of each call that takes one.
fn write_a_draft(room: Classroom, name: Str) {
  id = room.tutor.send(Server.exercises.create(room.id, "{name}'s draft"))
  life_id = room.tutor.send(Server.writing.add_life(id, Portrait { name: "{name}'s Mary" }))
  answer = Answer { record: record(:census, 1901, 1850, 1855), life_id, clue: "{name}'s clue" }
  for _ in 0..2 { room.tutor.send(Server.writing.add_entry(id, answer)) }
  [kept, dropped] = room.tutor.send(Server.writing.read(id)).entries else never
  _ = room.tutor.send(Server.writing.update_entry(id, kept.id, Edit.of(answer, answer)))
  room.tutor.send(Server.writing.remove_entry(id, Seen.of(dropped)))
  spare_id = room.tutor.send(Server.writing.add_life(id, Portrait { name: "{name}'s spare" }))
  room.tutor.send(Server.writing.remove_life(id, spare_id, Seen.of([])))
}

fn begin_sorting(student: TestClient, id: Str, name: Str) {
  work.sort(student, id, [[1], [2], [3]])
  _ = student.send(Server.work.describe(id, 1, Edit.of(Notes {}, Notes { name })))
  last = student.send(Server.work.mine(id)).sorting.people[2]
  student.send(Server.work.remove_person(id, Seen.of(last)))
}
