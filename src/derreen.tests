// Derreen is an exercise that has every kind of entry.
import calls { Edit }
import test_tabs { BrowserTab, css }
import server/scenarios { Call, kill, start }
import ../share/records { record }
import ../share/solution { Answer }
import ./copies
import ./main { play }
import ./stages
import ./work
import ./writing
import ./scenes/classrooms { new_classroom }
import ./scenes/drafts {
  derreen_answers, derreen_lives, draft_derreen, new_draft, open_derreen, type_years,
}
import ./scenes/groupings { derreen_63 }
import ./scenes/students { derreen_board, move, sort_and_submit }

// ## The tutor

test "a tutor writes Derreen backward, and it's numbered by date and opens"
    with scenarios, test_tabs {
  set_time_limit(5m)
  play(() => {
    room = new_classroom()
    id = new_draft(room, "Derreen", derreen_lives)
    tab = room.tutor.open_tab("/exercises/{id}/solution")
    for answer in derreen_answers.reversed() {
      tab.click("Add an entry for {derreen_lives[answer.life_id - 1]}")
      tab.type("Kind of record", answer.record.kind.label)
      tab.type("Name as written", "Mary")
      type_years(tab, answer.record.year, answer.record.born.earliest, answer.record.born.latest)
      tab.click("Save")
    }

    expect tab.texts(css(".entry-number")).join(" ") == "1 2 3 4 5 7 8 6 9 10 11"
    expect tab.texts(css("[aria-label='The cousin'] .kind"))
      == ["Sponsor or witness 1884", "Child's baptism 1887", "Census 1901", "Burial 1901"]
    expect tab.count(css(".warning-line")) == 0
    expect tab.texts(css(".born")) == ["Born 1857", "Born 1859–1860", "Born 1855–1860"]
    expect tab.texts(css(".extent"))
      == ["Buried 1858, aged 0 to 1", "Buried 1885, aged 24 to 26", "Buried 1901, aged 40 to 46"]
    expect tab.texts(css(".chart-name")) == derreen_lives
    expect tab.texts(css(".chart-entry")).join(" ") == "1 2 3 4 5 7 8 6 9 10 11"
    [census, burial] = tab.bounding_boxes(css(".chart-entry[title$='1901']")) else never
    expect census.x == burial.x and not census.overlaps(burial)

    tab.click("Open to the class")
    tab.click("Open it")
    expect room.enroll("Ann").send(Server.work.mine(id)).records
      == derreen_answers.map(it => it.record)
  })
}

const too_young = "A parent must be born at least 12 years before the baptism."

test "the form refuses a parent who may have been under 12" with scenarios, test_tabs {
  play(() => {
    room = new_classroom()
    tab = room.tutor.open_tab("/exercises/{draft_derreen(room)}/solution")
    tab.click("Edit entry 5")
    tab.type("Latest year of birth", each("1873", "1885"))
    tab.click("Save")
    expect tab.texts(css(".field-error")) == [too_young]
    tab.type("Latest year of birth", "1872")
    tab.click("Save")
    expect tab.texts(css("[aria-label='Entry 5'] .range")) == ["Born 1840–1872"]

    tab.click("Edit entry 3")
    tab.type("Kind of record", "Child's baptism")
    tab.click("Save")
    expect tab.texts(css(".field-error")) == [too_young]
    expect tab.texts(css("[aria-label='Entry 3'] .kind")) == ["Baptism 1860"]
    tab.type("Year of the record", "1872")
    tab.click("Save")
    expect tab.texts(css("[aria-label='Entry 3'] .kind")) == ["Child's baptism 1872"]
  })
}

// No such Record can be made, so this alters the text of a request for one that is allowed.
test "the server refuses a parent who may have been under 12" with scenarios {
  play(() => {
    room = new_classroom()
    id = draft_derreen(room)
    saved = room.tutor.send(Server.writing.read(id)).entries
    oldest = Answer { record: record(:childs_baptism, 1884, 1840, 1872), life_id: 2 }
    changing = Server.writing.update_entry(id, saved[4].id, Edit.of(saved[4].answer, oldest))
    for call in [
      room.tutor.new_call(changing),
      room.tutor.new_call(Server.writing.add_entry(id, oldest)),
    ] {
      reply = Call { ..call, body: call.body.replace(`"latest":1872`, `"latest":1873`) }.send()
      expect reply.status() == 400 and reply.text_at("message") == too_young
    }

    expect room.tutor.send(Server.writing.read(id)).entries == saved
    expect room.tutor.send(changing) == oldest
  })
}

test "the question before deleting an entry names its kind in words" with scenarios, test_tabs {
  play(() => {
    room = new_classroom()
    tab = room.tutor.open_tab("/exercises/{draft_derreen(room)}/solution")
    tab.click("Delete entry 5")
    expect tab.is_visible("Delete this child's baptism entry of 1884?")
  })
}

test "a life that goes on after its burial keeps the exercise from opening"
    with scenarios, test_tabs {
  play(() => {
    room = new_classroom()
    id = draft_derreen(room)
    tab = room.tutor.open_tab("/exercises/{id}/solution")
    tab.click("Edit entry 9")
    tab.type("Whom it describes", "The namesake")
    tab.click("Save")
    expect room.tutor.send(Server.stages.open(id)) fails e
      and e.message == "The entries for “The namesake” can't all be one person's."

    tab.click("Edit entry 9")
    tab.type("Whom it describes", "The cousin")
    tab.click("Save")
    room.tutor.send(Server.stages.open(id))
  })
}

// ## A student

fn warnings(tab: BrowserTab) -> List<Text> { tab.texts(css(".warning-line")) }

test "a burial rules out a later marriage" with scenarios, test_tabs {
  play(() => {
    tab = derreen_board([[1, 4]])
    expect tab.texts(css(".extent")) == ["Last known alive in 1882, aged 24 to 25"]
    expect warnings(tab) == []

    move(tab, 2, "can't fit")
    expect tab.texts(css(".born")) == ["Born 1857"] and tab.count(css(".extent")) == 0
    expect warnings(tab) == ["Entry 4 is from 1882, but entry 2 has them buried in 1858."]
    expect tab.texts(css(".clashing .entry-number")) == ["2", "4"]
    expect tab.texts(css(".chart-name > *")) == ["Person A", "Can't fit"]
    expect tab.texts(css(".chart-entry")) == ["1", "2", "4"] and tab.count(css(".chart-life")) == 0

    move(tab, 4, "Back to the unsorted")
    expect tab.texts(css(".extent")) == ["Buried 1858, aged 0 to 1"]
    expect tab.texts(css(".chart-name > *")) == ["Person A"] and tab.count(css(".chart-life")) == 1
    expect warnings(tab) == []
  })
}

test "a child can be baptized in the year after a parent's burial, and no later"
    with scenarios, test_tabs {
  play(() => {
    tab = derreen_board([[8]])
    expect tab.texts(css(".extent")) == ["Last known alive in 1885, aged 14 to 45"]
    move(tab, 7, "Person A")
    expect tab.texts(css(".extent")) == ["Buried 1885, aged 22 to 30"]
    expect warnings(tab) == []
    move(tab, 9, "Person A")
    expect warnings(tab) == ["Entry 9 is from 1887, but entry 7 has them buried in 1885."]
  })
}

const buried_twice = "Entries 2 and 7 are both burials, and nobody is buried twice."

test "two burials get one warning" with scenarios, test_tabs {
  play(() => { expect warnings(derreen_board([[2, 7]])) == [buried_twice] })
}

test "a person with every entry gets each warning once, in order" with scenarios, test_tabs {
  play(() => {
    expect warnings(derreen_board([List.filled_by(11, i => i + 1)])) == [
      "No year of birth fits. Entry 1 needs 1857 or earlier, and entry 3 needs 1859 or later.",
      "Entries 1 and 3 are both baptisms, and nobody is baptized twice.",
      buried_twice,
      "Entry 3 is from 1860, but entry 2 has them buried in 1858.",
    ]
  })
}

test "a student hands in despite a warning, and is marked the same after a restart"
    with scenarios, test_tabs {
  play(() => {
    tab = derreen_board(derreen_63)
    tab.click("Hand in")
    expect tab.has_text(css("dialog"), "1 person is impossible")
    tab.click("Hand it in")
    if each(false, true) {
      kill()
      start([])
      tab.reload()
    }

    expect tab.texts(css(".score strong, .score dd")) == ["63%", "14", "5", "3"]
    expect tab.texts(css(".findings li")) == [
      "Person B is really 2 different people.",
      "Person B has only part of a life.",
      "Person C has only part of a life.",
    ]
    expect tab.texts(css(".chart-name > *")) == ["Person A", "Person B", "Can't fit", "Person C"]
    for name in derreen_lives { expect not tab.received_text().contains(name) }
  })
}

// ## Results and copies

test "a child's baptism is named by its kind in the class's results" with scenarios, test_tabs {
  play(() => {
    room = new_classroom()
    id = open_derreen(room)
    sort_and_submit(room.enroll("Ann"), id, derreen_63)
    tab = room.tutor.open_tab("/exercises/{id}/results")
    expect tab.texts(css(".stats dd")) == ["1 of 1", "63%", "0"]
    expect tab.texts(css(".confused .entry-line small"))[0] == "Child's baptism 1887"
  })
}

test "a sponsor, a child's baptism and a burial each count toward a copy" with scenarios {
  play(() => {
    room = new_classroom()
    (id, other) = (open_derreen(room), new_draft(room, "Derreen", derreen_lives))
    for number in each([5, 6], [6, 7]) {
      expect room.tutor.send(Server.copies.given_away(id)) == []
      room.tutor.send(Server.writing.add_entry(other, derreen_answers[number - 1]))
    }

    expect room.tutor.send(Server.copies.given_away(id)).map(it => it.id) == [other]
  })
}
