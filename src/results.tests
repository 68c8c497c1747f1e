import calls { Edit, Seen }
import test_tabs { css, open_blank_tab }
import server/scenarios { TestClient, becomes_true }
import ../share/records { Name, Record, Year, record }
import ../share/solution { Answer }
import ./main { play }
import ./stages
import ./state { Title }
import ./writing
import ./scenes/classrooms { Classroom, new_classroom }
import ./scenes/drafts { draft_sample, new_draft, of_life, open_sample }
import ./scenes/groupings { sample_100, sample_54, sample_76 }
import ./scenes/students { entries_at, move, sort, sort_and_submit, submission }
import ./scenes/users { sign_in_by_form, signed_in }
import ./scenes/widths

// Four students have handed in, Eoin has begun, and Fiona hasn't. Returns Ann.
fn fill_class(room: Classroom, id: Str) -> TestClient {
  ann = room.enroll("Ann")
  sort_and_submit(ann, id, sample_54)
  sort_and_submit(room.enroll("Bo"), id, sample_76)
  sort_and_submit(room.enroll("Cathal"), id, sample_76)
  sort_and_submit(room.enroll("Deirdre"), id, sample_100)
  sort(room.enroll("Eoin"), id, [[1, 2, 3]])
  _ = room.enroll("Fiona")
  ann
}

test "the tutor sees each student's mark, and the entries most often confused"
    with scenarios, test_tabs {
  play(() => {
    room = new_classroom()
    id = open_sample(room)
    _ = fill_class(room, id)
    tab = room.tutor.open_tab("/")
    expect tab.texts(css(".exercises small")) == ["4 of 6 handed in"]
    tab.click("The Mary Sullivans of Kilbrannock")
    expect tab.texts(css(".stats dd")) == ["4 of 6", "76%", "1"]
    expect tab.texts(css(".standings td:nth-child(3)"))
      == ["54%", "76%", "76%", "100%", "Not handed in", "Not handed in"]
    expect tab.texts(css(".standings td:nth-child(2)"))
      == ["14 of 16", "16 of 16", "16 of 16", "16 of 16", "3 of 16", "0 of 16"]

    expect tab.texts(css(".confused .entry-number")).join(" ") == "3 4 6 11 16 1 5 10 7 8 12 14 15"
    expect tab.texts(css(".confused td:nth-child(2)"))[0] == "The first Mary of Coomeen"
    columns = [3, 4, 5, 6].map(n => tab.texts(css(".confused td:nth-child({n})")).join(""))
    expect columns == ["2222211111111", "6022211200000", "0622233222222", "6644444422222"]
    expect tab.attribute(css(".confused tr[aria-rowindex='7'] .split"), "style") == "width: 50%;"

    expect tab.texts(css(".pairs .entry-number")).join(" ") == "3 6 3 11 3 16 4 6 4 11 4 16"
    expect tab.texts(css(".pairs .badge"))[2..4] == ["Merged by 2 of 4", "Split by 2 of 4"]

    tab.click("Eoin")
    expect tab.is_visible("This hasn't been handed in, and is marked as it stands.")
    expect tab.texts(css(".score dd")) == ["0", "3", "22"]
  })
}

test "results follow the class as it hands in, and drop a student who is removed"
    with scenarios, test_tabs {
  play(() => {
    room = new_classroom()
    id = draft_sample(room)
    ann = room.enroll("Ann")
    expect room.tutor.send(Server.results.of_student(id, room.id_of("Ann"))).page.feedback is none
    room.tutor.send(Server.stages.open(id))
    tab = room.tutor.open_tab("/exercises/{id}/results")
    expect tab.texts(css(".stats dd")) == ["0 of 1", "–", "0"]
    sort_and_submit(ann, id, sample_100)
    expect becomes_true(15s, () => tab.is_visible("Nobody who has handed in confused any entries."))
    room.tutor.send(Server.classes.remove_student(room.id, room.id_of("Ann")))
    expect becomes_true(15s, () => tab.texts(css(".stats dd")) == ["0 of 0", "–", "0"])
  })
}

test "a student sees classmates' work after the close, if it was handed in"
    with scenarios, test_tabs {
  play(() => {
    room = new_classroom()
    id = open_sample(room)
    ann = fill_class(room, id)
    (bos, eoins) = (
      Server.results.of_student(id, room.id_of("Bo")),
      Server.results.of_student(id, room.id_of("Eoin")),
    )
    expect ann.send(Server.results.of_class(id)) fails e and e.kind is :forbidden
    expect ann.send(bos) fails e and e.message.contains("hidden until the exercise closes")

    room.tutor.send(Server.stages.close(id))
    expect ann.send(eoins) fails e and e.kind is :not_found
    expect new_classroom("Owen").tutor.send(bos) fails e and e.kind is :not_found
    tab = ann.open_tab("/")
    expect tab.texts(css(".exercises small")) == ["You've handed this in, and got 54%"]
    tab.click("The Mary Sullivans of Kilbrannock")
    tab.click("Class results")
    expect tab.texts(css(".standings a")) == ["Ann", "Bo", "Cathal", "Deirdre"]
    tab.click("Bo")
    expect tab.is_visible("Bo's work") and tab.texts(css(".score strong")) == ["76%"]
  })
}

test "a name with a fada is listed where its plain letter goes" with scenarios, test_tabs {
  set_time_limit(2m)
  play(() => {
    room = new_classroom()
    id = open_sample(room)
    joiners = ["Zoe", "Úna", "Tom", "Sinéad", "Séamus", "Órla", "Éamon", "bríd", "Ann", "Áine"]
    for seat, name in joiners {
      sort_and_submit(room.enroll_as(name, "seat{seat}"), id, [[1]])
    }

    in_order = "Áine, Ann, bríd, Éamon, Órla, Séamus, Sinéad, Tom, Úna, Zoe"

    desk = room.tutor.open_tab("/classes/{room.id}")
    expect desk.texts(css(".students li > div > span")).join(", ") == in_order
    desk.visit("/exercises/{id}/results")
    expect desk.texts(css(".standings a")).join(", ") == in_order

    room.tutor.send(Server.stages.close(id))
    tab = signed_in("seat0").open_tab("/exercises/{id}/results")
    expect tab.texts(css(".standings a")).join(", ") == in_order
  })
}

test "the largest exercise can be sorted and marked" with scenarios, test_tabs {
  set_time_limit(120s)
  play(() => {
    room = new_classroom()

    // Each of 20 lives has three like weddings.
    weddings = List.filled_by(60, i => {
      year = Year(1981 + i / 3)
      Answer { record: record(:marriage, year, 1600, year), life_id: i / 3 + 1 }
    })

    id = new_draft(room, "Sixty weddings", List<Name>.filled(20, "Mary"), weddings)
    room.tutor.send(Server.stages.open(id))
    ann = room.enroll("Ann")
    sort(ann, id, [List.filled_by(59, i => i + 1)])
    tab = ann.open_tab("/exercises/{id}")
    move(tab, 60, "Person A")
    expect tab.texts(css(".tick")) == ["1600", "1670", "1740", "1810", "1880", "1950"]
    tab.click("Hand in")
    tab.click("Hand it in")
    expect tab.texts(css(".score strong, .score dd")) == ["3%", "60", "1710", "0"]

    entries = room.tutor.send(Server.results.of_class(id)).entries
    expect entries.size == 60 and entries.all(entry => entry.merged == 57 and entry.split == 0)

    bo = room.enroll("Bo")
    sort_and_submit(bo, id, List.filled_by(60, i => [i + 1]))
    lines = bo.open_tab("/exercises/{id}").texts(css(".findings li"))
    expect lines.size == 60 and lines[59] == "Person HHH has only part of a life."
  })
}

// ## On a phone

test "on a phone, each count of wrong pairs is on one line, and each mark is in view"
    with scenarios, test_tabs {
  set_time_limit(3m)
  play(() => {
    room = new_classroom()
    id = open_sample(room)
    for seat in 1..=7 {
      sort_and_submit(room.enroll("Bo{seat}"), id, [List.filled_by(16, i => i + 1)])
    }

    sort_and_submit(room.enroll_as("M".repeat(100), "longest"), id, sample_100)
    sort(room.enroll("Nuala"), id, [[1, 2, 3]])
    tab = open_blank_tab(browser: "phone")
    tab.add_touch_screen()
    tab.visit("/exercises/{id}/results")
    sign_in_by_form(tab, "nora", "a-password")
    line = tab.bounding_box(css(".wrong-pairs", text: "105")).height
    for width in widths.of_phones {
      tab.resize(width, 800)
      expect tab.texts(css(".confused .entry-number"))[..2] == ["3", "2"]
      expect tab.texts(css(".wrong-pairs"))[..2] == ["105", "91"]
      expect tab.bounding_boxes(css(".wrong-pairs")).all(box => box.height < line * 1.5)
      expect tab.texts(css(".standings td:nth-child(3)"))
        == List<Text>.filled(7, "18%") + ["100%", "Not handed in"]
      expect not tab.overflows_horizontally(css("html, .confused, .standings, td"))
    }
  })
}

// Every name is as long as it may be, with nowhere to break, and each count of wrong pairs has four
// digits.
test "at any width, each of the results' counts and marks is whole, on one line and in view"
    with scenarios, test_tabs {
  set_time_limit(5m)
  play(() => {
    (room, name) = (new_classroom(), Name("W".repeat(80)))
    title = Title("W".repeat(100))
    _ = room.tutor.send(Server.classes.rename(room.id, Edit.of("Nora's class", title)))
    longest = Record { ..record(:marriage, 1900, 1850, 1880), name, place: name }
    id = new_draft(room, title, [name], of_life(1, List.filled(60, longest)))
    room.tutor.send(Server.stages.open(id))
    for seat in 0..17 { sort_and_submit(room.enroll("Bo{seat}"), id, [[1]]) }
    sort_and_submit(room.enroll_as("W".repeat(100), "longest"), id, [
      List.filled_by(60, i => i + 1),
    ])
    _ = room.enroll("Nuala")

    tab = room.tutor.open_tab("/exercises/{id}/results")
    expect tab.texts(css(".wrong-pairs"))[0] == "1003"
    for width in widths.all {
      tab.resize(width, 800)
      widths.check_fits_one_line(tab, width, css(".figure, .pairs .badge"))
      widths.check_fits_one_line(tab, width, css(".stats dd"), line: 40.0)
      expect not tab.overflows_horizontally(css(".confused, .standings, td:has(.figure)"))
    }
  })
}

// ## Any run of calls

type Seat = Int where 0 <= it <= 1
type Pick = Int where 0 <= it <= 3

type Step =
  | open
  | take_back
  | drop_entry
  | close
  | remove(Seat)
  | join(Seat)
  | place(Seat, entry: Pick, person: Pick?)
  | hand_in(Seat)

type Steps = List<Step> where it.size <= 20

// Any of these may be refused, since they come in any order.
fn take_step(room: Classroom, id: Str, students: [(TestClient, Text)], step: Step) {
  match step {
    :open => room.tutor.send(Server.stages.open(id))
    :take_back => room.tutor.send(Server.stages.take_back(id))
    :drop_entry => {
      first = room.tutor.send(Server.writing.read(id)).entries.first() else return
      room.tutor.send(Server.writing.remove_entry(id, Seen.of(first)))
    }
    :close => room.tutor.send(Server.stages.close(id))
    :remove(seat) => room.tutor.send(Server.classes.remove_student(room.id, students[seat].1))
    :join(seat) => {
      _ = students[seat].0.send(Server.classes.join(room.register().code))
    }
    :place(seat, at, person) => {
      entry = entries_at(students[seat].0, id).get(at) else return
      students[seat].0.send(Server.work.place(id, entry, person.map(it => Int(it))))
    }
    :hand_in(seat) => students[seat].0.send(submission(students[seat].0, id))
  }
}

test "after any run of calls, the results are given, and agree with each student's page" (
  steps: Steps,
) with scenarios {
  set_time_limit(5m)
  play(() => {
    room = new_classroom()
    id = open_sample(room)
    students = ["Ann", "Bo"].map(name => (room.enroll(name), room.id_of(name)))
    for step in steps {
      take_step(room, id, students, step) catch e { expect e.kind is :invalid | :not_found }
      standings = room.tutor.send(Server.results.of_class(id)).standings
      registered = room.register().students
      expect standings.map(it => it.student)
        == registered.map(it => Student { id: it.id, name: it.name })
      expect registered.map(it => it.average?.percent) == standings.map(it => it.percent)
      for it in standings {
        page = room.tutor.send(Server.results.of_student(id, it.student.id)).page
        expect it.sorted == page.sorting.sorted_count()
        expect it.percent == if page.handed_in_at is none { none } else { page.feedback?.percent }
      }
    }
  })
}
