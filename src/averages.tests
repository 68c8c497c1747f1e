import tasks
import test_tabs { BrowserTab, css }
import server/scenarios { TestClient, becomes_true, kill, start }
import ./classes
import ./exercises
import ./handover
import ./main { play }
import ./people
import ./stages
import ./scenes/classrooms { Classroom, new_center, new_classroom }
import ./scenes/drafts { change_details, new_draft, open_derreen, open_sample }
import ./scenes/groupings { derreen_100, derreen_63, sample_100, sample_84 }
import ./scenes/students { sort, sort_and_submit, submission }
import ./scenes/widths

// A class with two open exercises. Its lists have Derreen first, since it's the newer.
data Term {
  monday: Classroom,
  thursday: Classroom,
  sample: Text,
  derreen: Text,
  ann: TestClient,
  bo: TestClient,
  cathal: TestClient,
}

fn new_term() -> Term {
  center = new_center()
  monday = center.monday
  (cathal, bo) = (monday.enroll("Cathal"), monday.enroll("Bo"))
  (sample, derreen) = (open_sample(monday), open_derreen(monday))
  Term { monday, thursday: center.thursday, sample, derreen, ann: center.ann, bo, cathal }
}

fn page(room: Classroom, reader: TestClient) -> BrowserTab { reader.open_tab("/classes/{room.id}") }

// Waits for a page that's already open to catch up.
fn check_shows(tab: BrowserTab, selector: Literal, lines: List<Text>) {
  _ = becomes_true(15s, () => tab.texts(css(selector)) == lines)
  expect tab.texts(css(selector)) == lines
}

// ## Marks in the lists

fn check_lists(tabs: [BrowserTab], derreen: Str, sample: Str) {
  for tab in tabs { check_shows(tab, ".exercises small", [derreen, sample]) }
}

test "both of a student's lists gain each mark as they hand in" with scenarios, test_tabs {
  play(() => {
    Term { monday, sample, derreen, ann, .. } = new_term()
    lists = [ann.open_tab("/"), page(monday, ann)]
    sort(ann, sample, [[1, 5]])
    check_lists(lists, "11 entries, not handed in yet", "16 entries, not handed in yet")

    sort_and_submit(ann, sample, sample_84)
    check_lists(lists, "11 entries, not handed in yet", "You've handed this in, and got 84%")
    check_lists([page(monday, monday.tutor)], "0 of 3 handed in", "1 of 3 handed in")

    sort_and_submit(ann, derreen, derreen_63)
    check_lists(lists, "You've handed this in, and got 63%", "You've handed this in, and got 84%")
  })
}

test "a list has a mark of 0%, and none for work that wasn't handed in" with scenarios, test_tabs {
  play(() => {
    Term { monday, sample, derreen, bo, cathal, .. } = new_term()
    sort_and_submit(bo, sample, [[1, 2]])
    sort_and_submit(bo, derreen, derreen_100)
    sort(cathal, sample, sample_100)
    monday.tutor.send(Server.stages.close(sample))
    bos = [page(monday, bo)]
    check_lists(bos, "You've handed this in, and got 100%", "You've handed this in, and got 0%")
    check_lists([page(monday, cathal)], "11 entries, not handed in yet", "You didn't hand this in")
  })
}

test "a mark that's kept back isn't in the lists until the close" with scenarios, test_tabs {
  play(() => {
    Term { monday, sample, ann, .. } = new_term()
    change_details(monday, sample, details => { details.holds_marks = true })
    sort_and_submit(ann, sample, sample_84)
    lists = [ann.open_tab("/"), page(monday, ann)]
    check_lists(lists, "11 entries, not handed in yet", "You've handed this in")

    monday.tutor.send(Server.stages.close(sample))
    check_lists(lists, "11 entries, not handed in yet", "You've handed this in, and got 84%")
  })
}

// ## A student's own average

expect of_marks([]) is none
expect of_marks([0]) == Average { percent: 0, exercise_count: 1 }
expect of_marks([100, 99, 100]) == Average { percent: 99, exercise_count: 3 }

fn check_average(tab: BrowserTab, line: Str) { check_shows(tab, "hgroup .average", [line]) }

test "a student's average follows each hand-in, and is rounded down" with scenarios, test_tabs {
  play(() => {
    Term { monday, sample, derreen, ann, .. } = new_term()
    sort(ann, sample, [[1, 5]])
    tab = page(monday, ann)
    check_average(tab, "No marks yet")
    sort_and_submit(ann, sample, sample_84)
    check_average(tab, "Your average is 84% over 1 exercise")
    sort_and_submit(ann, derreen, derreen_63)
    check_average(tab, "Your average is 73% over 2 exercises")
    expect page(monday, monday.tutor).count(css("hgroup .average")) == 0
  })
}

test "a mark of 0% counts, and a classmate's marks change nothing that a student is sent"
    with scenarios, test_tabs {
  play(() => {
    Term { monday, sample, derreen, ann, bo, .. } = new_term()
    sort_and_submit(ann, sample, sample_84)
    sort_and_submit(ann, derreen, derreen_63)
    anns = ann.post_call(Server.classes.one(monday.id)).body

    tab = page(monday, bo)
    sort_and_submit(bo, sample, [[1, 2]])
    check_average(tab, "Your average is 0% over 1 exercise")
    sort_and_submit(bo, derreen, derreen_100)
    check_average(tab, "Your average is 50% over 2 exercises")
    expect ann.post_call(Server.classes.one(monday.id)).body == anns
  })
}

test "each class has its own average" with scenarios, test_tabs {
  play(() => {
    Term { monday, thursday, sample, derreen, ann, .. } = new_term()
    sort_and_submit(ann, sample, sample_84)
    sort_and_submit(ann, derreen, derreen_63)
    copied = monday.tutor.send(Server.exercises.copy_to(derreen, thursday.id))
    monday.tutor.send(Server.stages.open(copied))
    _ = ann.send(Server.classes.join(thursday.register().code))
    sort_and_submit(ann, copied, derreen_100)
    check_average(page(thursday, ann), "Your average is 100% over 1 exercise")
    check_average(page(monday, ann), "Your average is 73% over 2 exercises")
  })
}

test "a mark that's kept back isn't in a student's average until the close"
    with scenarios, test_tabs {
  play(() => {
    Term { monday, sample, derreen, ann, .. } = new_term()
    change_details(monday, sample, details => { details.holds_marks = true })
    sort_and_submit(ann, sample, sample_84)
    tab = page(monday, ann)
    check_average(tab, "No marks yet")
    sort_and_submit(ann, derreen, derreen_63)
    check_average(tab, "Your average is 63% over 1 exercise")
    monday.tutor.send(Server.stages.close(sample))
    check_average(tab, "Your average is 73% over 2 exercises")
  })
}

// ## The tutor's list of students

fn check_register(desk: BrowserTab, ann: Str, bo: Str, cathal: Str) {
  check_shows(desk, ".students li > div > *", ["Ann", ann, "Bo", bo, "Cathal", cathal])
}

const no_marks = "No marks yet"

test "the tutor's averages follow each hand-in, and leave out work that wasn't handed in"
    with scenarios, test_tabs {
  play(() => {
    Term { monday, sample, derreen, ann, bo, cathal, .. } = new_term()
    _ = new_draft(monday, "A draft", [])
    sort(ann, sample, [[1, 5]])
    desk = page(monday, monday.tutor)
    check_register(desk, no_marks, no_marks, no_marks)
    sort_and_submit(ann, sample, sample_84)
    check_register(desk, "Average 84% over 1 exercise", no_marks, no_marks)
    sort_and_submit(ann, derreen, derreen_63)
    sort_and_submit(bo, sample, [[1, 2]])
    check_register(desk, "Average 73% over 2 exercises", "Average 0% over 1 exercise", no_marks)

    sort_and_submit(bo, derreen, derreen_100)
    sort(cathal, sample, sample_100)
    monday.tutor.send(Server.stages.close(sample))
    desk.reload()
    check_register(desk, "Average 73% over 2 exercises", "Average 50% over 2 exercises", no_marks)
    check_average(page(monday, cathal), no_marks)
    check_average(page(monday, ann), "Your average is 73% over 2 exercises")
    check_average(page(monday, bo), "Your average is 50% over 2 exercises")
  })
}

test "the tutor's average has a mark that's kept back from the student" with scenarios, test_tabs {
  play(() => {
    Term { monday, sample, bo, .. } = new_term()
    change_details(monday, sample, details => { details.holds_marks = true })
    sort_and_submit(bo, sample, sample_84)
    check_register(page(monday, monday.tutor), no_marks, "Average 84% over 1 exercise", no_marks)
  })
}

test "a former student who is given the class gets its averages, and none of their own"
    with scenarios, test_tabs {
  play(() => {
    center = new_center()
    (monday, ann_id) = (center.monday, center.id_of("Ann"))
    sample = open_sample(monday)
    sort_and_submit(center.ann, sample, sample_100)
    sort_and_submit(monday.enroll("Bo"), sample, sample_84)
    monday.tutor.send(Server.classes.remove_student(monday.id, ann_id))
    center.admin.send(Server.people.set_role(ann_id, :tutor))
    center.admin.send(Server.people.set_role(center.id_of("Nora"), :student))
    center.admin.send(Server.handover.give(monday.id, ann_id))

    expect center.ann.send(Server.classes.one(monday.id)).average is none
    desk = page(monday, center.ann)
    check_shows(desk, ".students li > div > *", ["Bo", "Average 84% over 1 exercise"])
  })
}

test "hand-ins that arrive together each count once, for their own student" with scenarios {
  play(() => {
    monday = new_classroom()
    (sample, derreen) = (open_sample(monday), open_derreen(monday))
    (ann, bo) = (monday.enroll("Ann"), monday.enroll("Bo"))
    sort(ann, sample, [[1, 5]])      // 4%
    sort(ann, derreen, [[3, 4, 5]])  // 17%
    sort(bo, derreen, [[1, 2]])      // 5%
    racers = [(copy ann, sample), (copy ann, derreen), (copy bo, derreen), (copy bo, derreen)].map(
      ((student, id)) => (copy student, submission(student, id))
    )
    simulate(only: [], () => {
      _ = tasks.map_index(4, i => racers[i].0.post_call(racers[i].1))
      expect monday.register().students.map(it => it.average)
        == [Average { percent: 10, exercise_count: 2 }, Average { percent: 5, exercise_count: 1 }]
    })
  })
}

test "an average comes back with its student, lasts through a restart, and fits a phone"
    with scenarios, test_tabs {
  set_time_limit(2m)
  play(() => {
    Term { monday, sample, derreen, ann, .. } = new_term()
    sort_and_submit(ann, sample, sample_84)
    sort_and_submit(ann, derreen, derreen_63)
    monday.tutor.send(Server.classes.remove_student(monday.id, monday.id_of("Ann")))
    expect monday.register().students.map(it => it.name) == ["Bo", "Cathal"]
    _ = ann.send(Server.classes.join(monday.register().code))
    kill()
    start([])

    (desk, tab) = (page(monday, monday.tutor), page(monday, ann))
    check_register(desk, "Average 73% over 2 exercises", no_marks, no_marks)
    check_average(tab, "Your average is 73% over 2 exercises")
    for phone in [desk, tab] {
      phone.resize(widths.phone, 800)
      expect not phone.overflows_horizontally(css("html"))
    }
  })
}

test "no average or mark is cut off, at any width" with scenarios, test_tabs {
  set_time_limit(2m)
  play(() => {
    Term { monday, derreen, ann, .. } = new_term()
    change_details(monday, derreen, details => { details.closes_at = Clock.now() + 24h })
    sort_and_submit(ann, derreen, derreen_100)
    (desk, tab) = (page(monday, monday.tutor), ann.open_tab("/"))
    for width in widths.all {
      desk.resize(width, 800)
      expect not desk.overflows_horizontally(css(".students li:first-child small"))
      tab.resize(width, 800)
      expect not tab.overflows_horizontally(css(".exercises li:first-child small"))
    }
  })
}
