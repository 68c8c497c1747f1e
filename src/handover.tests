import calls
import tasks
import test_tabs { BrowserTab, css }
import server/scenarios { TestClient, becomes_true, kill, start, stored_rows }
import ../share/records { record }
import ../share/solution { Answer }
import ./classes
import ./exercises
import ./main { play }
import ./people
import ./results
import ./stages
import ./work
import ./writing
import ./scenes/classrooms { Center, new_center }
import ./scenes/drafts { change_details, draft_sample, open_sample }
import ./scenes/groupings { sample_100 }
import ./scenes/students { sort_and_submit }

fn disable(center: Center, name: Str) {
  center.admin.send(Server.people.set_disabled(center.id_of(name), true))
}

fn give_monday(center: Center, name: Str) -> calls.ExportCall<()> {
  Server.handover.give(center.monday.id, center.id_of(name))
}

fn titles(client: TestClient) -> List<Text> {
  client.send(Server.classes.mine()).map(it => Text(it.title))
}

// What they're told by each query about a class and its exercise, and by a close.
fn replies(client: TestClient, class_id: Str, id: Str) -> List<(Int, Text)> {
  [
    client.post_call(Server.classes.one(class_id)),
    client.post_call(Server.exercises.overview(id)),
    client.post_call(Server.writing.read(id)),
    client.post_call(Server.work.mine(id)),
    client.post_call(Server.results.of_class(id)),
    client.post_call(Server.stages.close(id)),
  ].map(it => (it.status(), it.body))
}

fn is_stranger(client: TestClient, class_id: Str, id: Str) -> Bool {
  told = replies(client, class_id, id)
  told.all(it => it.0 == 404) and told == replies(client, "none", "none")
}

fn listed(office: BrowserTab) -> List<Text> { office.texts(css(".tutorless li > div")) }

test "an admin gives a disabled tutor's class to another, who carries on with it"
    with scenarios, test_tabs {
  play(() => {
    center = new_center()
    (monday, owen, code) =
      (copy center.monday, copy center.friday.tutor, center.monday.register().code)
    (draft, id) = (draft_sample(monday), open_sample(monday))
    change_details(monday, id, details => { details.holds_marks = true })
    sort_and_submit(center.ann, id, sample_100)

    office = center.admin.open_tab("/people")
    expect not office.is_visible("Classes whose tutor has gone")
    office.click("Disable nora@example.com")
    expect listed(office) == ["Thursday Was taught by Nora", "Monday Was taught by Nora"]
    office.click("Give Monday to…")
    expect office.texts(css("[role=menuitem]"))
      == ["Admin (admin@example.com)", "Owen (owen@example.com)"]
    office.click("Owen (owen@example.com)")
    office.click("Cancel")
    expect titles(owen) == ["Friday"]
    office.click("Give Monday to…")
    office.click("Owen (owen@example.com)")
    office.click("Give it")
    expect listed(office) == ["Thursday Was taught by Nora"]
    for secret in [code, code.replace("-", ""), "Kilbrannock", id] {
      expect not office.received_text().contains(secret)
    }

    kill()
    start([])
    tab = center.ann.open_tab("/")
    expect tab.is_visible("Taught by Owen")
    expect center.ann.send(Server.work.mine(id)).feedback is none
    expect owen.send(Server.classes.one(monday.id)).register?.code == code
    expect owen.send(Server.results.of_class(id)).standings.map(it => it.percent) == [some(100)]
    answer = Answer { record: record(:marriage, 1880, 1851, 1851), life_id: 1 }
    owen.send(Server.writing.add_entry(draft, answer))
    expect owen.send(Server.writing.read(draft)).entries.size == 17

    owen.send(Server.stages.close(id))
    tab.visit("/exercises/{id}")
    expect tab.texts(css(".score strong")) == ["100%"]
    expect center.ann.send(Server.writing.read(id)).lives.size == 5
    expect is_stranger(center.admin, monday.id, id) and is_stranger(center.admin, monday.id, draft)
  })
}

test "an admin is told why, if the tutor came back while they were being asked"
    with scenarios, test_tabs {
  play(() => {
    center = new_center()
    office = center.admin.open_tab("/people")
    office.click("Make owen@example.com student")
    expect listed(office) == ["Friday Was taught by Owen"]
    office.click("Give Friday to…")
    office.click("Nora (nora@example.com)")
    center.admin.send(Server.people.set_role(center.id_of("Owen"), :tutor))
    expect becomes_true(15s, () => office.count(css(".tutorless")) == 0)
    office.click("Give it")
    expect office.has_text(css("body"), "That class has a tutor now, so it can't be given away.")
    expect titles(center.friday.tutor) == ["Friday"]
  })
}

test "a tutor who is restored gets back only the classes that weren't given away" with scenarios {
  play(() => {
    center = new_center()
    (nora, id) = (copy center.monday.tutor, open_sample(center.monday))
    center.admin.send(Server.people.set_role(center.id_of("Nora"), :student))
    center.admin.send(give_monday(center, "Owen"))
    center.admin.send(Server.people.set_role(center.id_of("Nora"), :tutor))
    expect titles(nora) == ["Thursday"] and titles(center.friday.tutor) == ["Friday", "Monday"]
    expect is_stranger(nora, center.monday.id, id)
    expect nora.send(Server.people.list()).map(it => it.name) == ["Nora"]
  })
}

// Returns the reason, having checked that nothing changed.
fn refusal(client: TestClient, giving: calls.ExportCall<()>) -> Text {
  before = (stored_rows("classes"), stored_rows("enrollments"))
  reply = client.post_call(giving)
  expect 400 <= reply.status() < 500 and before.0.size == 3
  expect (stored_rows("classes"), stored_rows("enrollments")) == before
  reply.text_at("message")
}

test "only an admin gives a class, whose tutor has gone, to someone who can teach it"
    with scenarios {
  play(() => {
    center = new_center()
    (admin, owen, code) =
      (copy center.admin, copy center.friday.tutor, center.monday.register().code)
    expect refusal(admin, give_monday(center, "Owen"))
      == "That class has a tutor now, so it can't be given away."

    disable(center, "Nora")
    expect refusal(owen, give_monday(center, "Owen")) == "You aren't allowed to do that."
    expect owen.send(Server.handover.tutorless()) fails e and e.kind is :forbidden
    admin.send(Server.people.invite("Pat", "pat@example.com", :tutor))
    for id in [center.id_of("Bob"), center.id_of("Nora"), center.id_of("Pat"), "nobody"] {
      expect refusal(admin, Server.handover.give(center.monday.id, id))
        == "A class can only be given to a tutor or an admin who can sign in."
    }

    _ = owen.send(Server.classes.join(code))
    expect refusal(admin, give_monday(center, "Owen"))
      == "They're a student of that class, so they can't be its tutor."

    admin.send(give_monday(center, "Admin"))
    expect admin.send(Server.classes.one(center.monday.id)).register?.code == code
  })
}

test "of two handovers and a join that race, none leaves a class with the wrong tutor"
    with scenarios {
  play(() => {
    center = new_center()
    (owen, code) = (copy center.friday.tutor, center.monday.register().code)
    disable(center, "Nora")
    racers = [
      center.admin.new_call(give_monday(center, "Owen")),
      center.admin.new_call(give_monday(center, "Admin")),
      owen.new_call(Server.classes.join(code)),
    ]

    simulate(only: [], () => {
      worked = tasks.map_index(3, i => racers[i].send().status() < 300)
      expect worked == [true, false, false] or worked == [false, true, true]
      tutor = center.ann.send(Server.classes.one(center.monday.id)).class.tutor
      expect tutor == if worked[0] { "Owen" } else { "Admin" }
    })
  })
}
