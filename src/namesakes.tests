import test_tabs { BrowserTab, css }
import server/scenarios { TestClient, becomes_true }
import ./classes
import ./main { play }
import ./people
import ./stages
import ./scenes/classrooms { Center, Classroom, new_center, new_classroom }
import ./scenes/drafts { open_sample }
import ./scenes/groupings { sample_100, sample_84 }
import ./scenes/students { sort_and_submit }
import ./scenes/widths

// Ann and two Mary Sheas have each handed in the sample. Ann is also the tutor of another class.
data Marys { room: Classroom, id: Text, ann: TestClient }

fn two_marys() -> Marys {
  center = new_center()
  (room, ann) = (copy center.monday, copy center.ann)
  id = open_sample(room)
  center.admin.send(Server.people.set_role(center.id_of("Ann"), :tutor))
  _ = ann.send(Server.classes.start("Ann's class"))
  sort_and_submit(ann, id, [[1, 2]])
  sort_and_submit(room.enroll_as("Mary Shea", "mshea"), id, sample_84)
  sort_and_submit(room.enroll_as("Mary Shea", "mary.s"), id, sample_100)
  Marys { room, id, ann }
}

fn register_of(tab: BrowserTab) -> List<Text> { tab.texts(css(".students li > div")) }

test "a tutor sees which Mary Shea has which mark, even on a phone" with scenarios, test_tabs {
  set_time_limit(2m)
  play(() => {
    Marys { room, id, .. } = two_marys()
    desk = room.tutor.open_tab("/classes/{room.id}")
    desk.resize(widths.narrowest, 800)
    expect register_of(desk) == [
      "Ann Average 0% over 1 exercise",
      "Mary Shea mshea@example.com Average 84% over 1 exercise",
      "Mary Shea mary.s@example.com Average 100% over 1 exercise",
    ]
    expect not desk.overflows_horizontally(css("html, .students li, .students small"))

    desk.visit("/exercises/{id}/results")
    expect desk.texts(css(".standings tbody tr")) == [
      "Ann 2 of 16 0%",
      "Mary Shea mshea@example.com 16 of 16 84%",
      "Mary Shea mary.s@example.com 16 of 16 100%",
    ]
    widths.check_fits_one_line(desk, widths.narrowest, css(".standings .figure"))
    expect not desk.overflows_horizontally(css(".standings, .standings td"))

    desk.click(css(".standings tr[aria-rowindex='3'] a"))
    expect desk.texts(css("hgroup :is(h2, small)")) == ["Mary Shea's work", "mshea@example.com"]
    expect desk.texts(css(".score strong")) == ["84%"]
    desk.back()
    desk.click("Ann")
    expect desk.is_visible("Ann's work") and not desk.screen().contains("@")
  })
}

test "the question before removing one has her address, and then the other has none"
    with scenarios, test_tabs {
  play(() => {
    Marys { room, id, .. } = two_marys()
    desk = room.tutor.open_tab("/classes/{room.id}")
    wall = room.tutor.open_tab("/exercises/{id}/results")
    desk.click("Remove Mary Shea (mshea@example.com)")
    expect desk.is_visible("Remove Mary Shea (mshea@example.com) from the class?")
    desk.click("Remove")
    expect register_of(desk)
      == ["Ann Average 0% over 1 exercise", "Mary Shea Average 100% over 1 exercise"]
    expect becomes_true(
      15s,
      () => wall.texts(css(".standings td:first-child")) == ["Ann", "Mary Shea"],
    )

    _ = room.enroll_as("Mary Shea", "third")
    expect becomes_true(15s, () => desk.is_visible("third@example.com"))
    expect desk.is_visible("mary.s@example.com")
  })
}

test "a classmate is sent neither address, though she's a tutor elsewhere"
    with scenarios, test_tabs {
  play(() => {
    Marys { room, id, ann } = two_marys()
    room.tutor.send(Server.stages.close(id))
    tab = ann.open_tab("/classes/{room.id}")
    tab.click("People")
    tab.visit("/exercises/{id}/results")
    expect tab.texts(css(".standings td:first-child")) == ["Ann", "Mary Shea", "Mary Shea"]
    tab.click(css(".standings tr[aria-rowindex='3'] a"))
    expect tab.is_visible("Mary Shea's work")
    received = tab.received_text()
    expect received.contains("Mary Shea")
    expect not received.contains("mshea@") and not received.contains("mary.s@")
  })
}

test "a space counts in the order of names, but not in which are the same, and a dash is a hyphen"
    with scenarios, test_tabs {
  play(() => {
    room = new_classroom()
    for seat, name in ["AnnWalsh", "Anna Byrne", "Ann–Walsh", "Ann-Walsh", "Ann Walsh"] {
      _ = room.enroll_as(name, "seat{seat}")
    }

    desk = room.tutor.open_tab("/classes/{room.id}")
    expect register_of(desk) == [
      "Ann Walsh seat4@example.com No marks yet",
      "Ann–Walsh seat2@example.com No marks yet",
      "Ann-Walsh seat3@example.com No marks yet",
      "Anna Byrne No marks yet",
      "AnnWalsh seat0@example.com No marks yet",
    ]

    desk.click("Remove Ann–Walsh (seat2@example.com)")
    desk.click("Remove")
    expect register_of(desk) == [
      "Ann Walsh seat4@example.com No marks yet",
      "Ann-Walsh No marks yet",
      "Anna Byrne No marks yet",
      "AnnWalsh seat0@example.com No marks yet",
    ]
  })
}

// ## Any class

// Names of one `kind` differ only in case, accents, spacing and the kind of apostrophe.
table Spelling | name: Str          | kind: Int {
  plain        | "Mary Shea"        | 1
  shouted      | " MARY  SHEA "     | 1
  accented     | "Máry Ṡhe\u{301}a" | 1
  run_together | "Mary\u{200b}Shea" | 1
  spread_out   | "Ma ry\u{a0}Shea"  | 1
  one_letter   | "Mary Shee"        | 2
  hyphenated   | "Mary-Shea"        | 3
  straight     | "Mary O'Shea"      | 4
  curly        | "Mary O’Shea"      | 4
  short        | "Mary"             | 5
}

// Someone who isn't `here` has been removed, or is in the tutor's other class.
type Whereabouts = here | removed | elsewhere
data Pupil { spelling: Spelling, whereabouts: Whereabouts }
type Pupils = List<Pupil> where 5 <= it.size <= 7  // With fewer, names seldom meet.

// The addresses that show are exactly these, once each.
fn check_addresses(desk: BrowserTab, due: [Text]) {
  screen = desk.texts(css("main"))[0]
  expect screen.bytes.count(it => it == '@') == due.size and due.all(it => screen.contains(it))
}

fn check_pages_of(pupils: [Pupil]) {
  Center { monday, thursday, admin, .. } = new_center()
  id = open_sample(monday)
  var current = List<(Text, Text, Spelling)>()
  for i, pupil in pupils {
    room = if pupil.whereabouts is :elsewhere { thursday } else { monday }
    _ = room.enroll_as(pupil.spelling.name, "pupil{i}")
    account = admin.send(Server.people.list()).last() else never
    match pupil.whereabouts {
      :here => current.push((account.id, account.email, pupil.spelling))
      :removed => monday.tutor.send(Server.classes.remove_student(monday.id, account.id))
      :elsewhere => {}
    }
  }

  due = current
    .filter(one => current.count(other => other.2.kind == one.2.kind) > 1)
    .map(it => it.1)
  desk = monday.tutor.open_tab("/classes/{monday.id}")
  check_addresses(desk, due)
  desk.visit("/exercises/{id}/results")
  check_addresses(desk, due)
  for (student_id, email, _) in current {
    desk.visit("/exercises/{id}/results/{student_id}")
    check_addresses(desk, due.filter(it => it == email))
  }
}

test "a tutor's pages have the addresses of just those current students who share a name" (
  pupils: Pupils,
) with scenarios, test_tabs {
  set_time_limit(5m)
  play(() => check_pages_of(pupils))
}

test "case, accents and spacing don't make a name different, and a letter or a hyphen does"
    with scenarios, test_tabs {
  set_time_limit(2m)
  gone = [
    Pupil { spelling: :one_letter, whereabouts: :removed },
    Pupil { spelling: :short, whereabouts: :elsewhere },
  ]
  here = Spelling.all.map(spelling => Pupil { spelling, whereabouts: :here })
  play(() => check_pages_of(here + gone))
}

test "the longest name and address can be read at any width, and hide no mark"
    with scenarios, test_tabs {
  set_time_limit(3m)
  play(() => {
    room = new_center().monday
    (id, name) = (open_sample(room), "W".repeat(100))
    sort_and_submit(room.enroll_as(name, "w".repeat(64)), id, sample_100)
    _ = room.enroll_as(name, "m".repeat(64))
    desk = room.tutor.open_tab("/")
    for path in [
      "/classes/{room.id}",
      "/exercises/{id}/results",
      "/exercises/{id}/results/{room.id_of(name)}",
    ] {
      desk.visit(path)
      for width in widths.all {
        desk.resize(width, 800)
        expect not desk.overflows_horizontally(css(".address, .standings, .students li"))
        widths.check_fits_across(desk, width, css(".address, .figure, .students button"))
      }
    }

    desk.visit("/classes/{room.id}")
    desk.resize(widths.narrowest, 800)
    desk.click(css(".students li:last-child button"))
    expect desk.has_text(css("dialog"), "m".repeat(64))
    expect not desk.overflows_horizontally(css("dialog"))
  })
}
