import calls { Edit }
import tasks
import test_tabs { BrowserTab, css }
import server/scenarios { becomes_true, kill, start, wait }
import ../share/sorting { Notes }
import ./classes
import ./main { play }
import ./stages
import ./work
import ./scenes/classrooms { new_classroom }
import ./scenes/drafts { change_details, open_sample }
import ./scenes/groupings { sample_100, sample_54, sample_76 }
import ./scenes/students { entries_at, move, sort, sort_and_submit, submission }

test "a student hands in and sees their mistakes, and the true lives at the close"
    with scenarios, test_tabs {
  play(() => {
    room = new_classroom()
    (id, ann) = (open_sample(room), room.enroll("Ann"))
    sort(ann, id, sample_54)
    tab = ann.open_tab("/exercises/{id}")
    tab.click("Hand in")
    expect tab.has_text(css("dialog"), "2 entries are unsorted")
      and tab.has_text(css("dialog"), "1 person is impossible")
    tab.click("Hand it in")
    expect tab.texts(css(".score strong, .score dd")) == ["54%", "13", "2", "9"]
    expect tab.has_text(css(".score small"), "That's 13 right, of the 24 pairs")
    expect tab.texts(css(".findings li")) == [
      "Person A is really 2 different people.",
      "Person A has only part of a life.",
      "Person B has only part of a life.",
      "Some unsorted entries belong with others.",
    ]
    expect tab.texts(css(".person .badge"))
      == ["Merged", "Split", "Split", "Right", "Right", "Right"]
    expect not tab.is_visible("Hand in") and not tab.received_text().contains("Mary of Gortnagree")

    in_full: List<Text> = [
      "Person A merges Mary of Gortnagree (entries 1 and 5) and Mary who married in (entry 10).",
      "Mary of Gortnagree is split between Person A (entries 1 and 5) and Person B (entries 7, 12 and 15).",
      "Mary who married in is split between Person A (entry 10) and unsorted entries 8 and 14.",
    ]
    desk = room.tutor.open_tab("/exercises/{id}/results/{room.id_of("Ann")}")
    expect desk.texts(css(".findings li")) == in_full

    room.tutor.send(Server.stages.close(id))
    expect becomes_true(15s, () => tab.count(css(".true-life")) == 16)
    expect tab.texts(css(".findings li")) == in_full
    expect tab.texts(css("[aria-label='Person A'] .true-life b"))
      == ["Mary of Gortnagree", "Mary of Gortnagree", "Mary who married in"]
  })
}

test "the question before handing in counts what's unsorted and who is impossible"
    with scenarios, test_tabs {
  play(() => {
    room = new_classroom()
    (id, ann) = (open_sample(room), room.enroll("Ann"))
    sort(ann, id, [[1, 2], [3, 4], [5, 7, 12, 15], [9, 13], [6, 11], [8, 10, 14]])
    tab = ann.open_tab("/exercises/{id}")
    tab.click("Hand in")
    expect tab.texts(css("dialog p")) == [
      "1 entry is unsorted, and an unsorted entry counts as a person by itself. 2 people are impossible. You can't change anything afterward.",
    ]
    tab.click("Hand it in")
    expect tab.texts(css(".score strong, .score dd")) == ["45%", "11", "2", "11"]
  })
}

test "a person with no entries is counted and listed, but gets no caution, badge or row"
    with scenarios, test_tabs {
  set_time_limit(2m)
  play(() => {
    room = new_classroom()
    tab = room.enroll("Ann").open_tab("/exercises/{open_sample(room)}")
    move(tab, 3, "Someone new")
    tab.click("Edit Person A")
    tab.type("What you call them", "Peg")
    tab.click("Save")
    move(tab, 3, "Back to the unsorted")
    others = ["B", "C", "D", "E", "F"].map(letter => "Person {letter}")
    for i, group in sample_100 {
      move(tab, group[0], "Someone new")
      for number in group[1..] { move(tab, number, others[i]) }
    }

    expect tab.is_visible("16 of 16 sorted, into 6 people")
    tab.click("Hand in")
    expect tab.texts(css("dialog p")) == ["You can't change anything afterward."]
    tab.click("Hand it in")
    expect tab.texts(css(".score strong")) == ["100%"]
    expect tab.texts(css(".person h3")) == ["Peg"] + others
    expect tab.texts(css("[aria-label='Peg'] .born")) == ["No entries yet"]
    expect tab.count(css("[aria-label='Peg'] .badge")) == 0
    for name in others {
      expect tab.texts(css("[aria-label='{name}'] .badge")) == ["Right"]
    }

    expect tab.texts(css(".chart-name")) == others
  })
}

// Hands in this sorting of the sample, and opens the student's marks.
fn marks_for(groups: List<List<Int>>) -> BrowserTab {
  room = new_classroom()
  (id, ann) = (open_sample(room), room.enroll("Ann"))
  sort_and_submit(ann, id, groups)
  ann.open_tab("/exercises/{id}")
}

test "handing in one entry doesn't show where the others belong" with scenarios, test_tabs {
  play(() => {
    tab = marks_for([[1]])
    expect tab.texts(css(".score strong, .score dd")) == ["0%", "0", "0", "22"]
    expect tab.is_visible("No two lives were merged.")
    expect tab.texts(css(".findings li"))
      == ["Person A has only part of a life.", "Some unsorted entries belong with others."]
  })
}

test "giving each entry its own person doesn't show which of them are one"
    with scenarios, test_tabs {
  play(() => {
    tab = marks_for(List.filled_by(16, i => [i + 1]))
    expect tab.texts(css(".score strong, .score dd")) == ["0%", "0", "0", "22"]
    letters = "A B D E F G H I J K L M N O P".words().list()
    expect tab.texts(css(".findings li"))
      == letters.map(letter => "Person {letter} has only part of a life.")
    expect tab.texts(css("[aria-label='Person C'] .badge")) == ["Right"]
  })
}

test "a life that's left unsorted gets one line, which names no entry" with scenarios, test_tabs {
  play(() => {
    tab = marks_for(sample_100.filter(it => it != [8, 10, 14]))
    expect tab.texts(css(".score strong, .score dd")) == ["86%", "19", "0", "3"]
    expect tab.texts(css(".person .badge")) == ["Right", "Right", "Right", "Right"]
    expect tab.texts(css(".findings li")) == ["Some unsorted entries belong with others."]
  })
}

test "an unsorted entry that's a whole life is no mistake" with scenarios, test_tabs {
  play(() => {
    tab = marks_for(sample_100.filter(it => it != [3]))
    expect tab.texts(css(".score strong")) == ["100%"] and tab.count(css(".findings li")) == 0
  })
}

test "the right groups get 100%, in any order" with scenarios, test_tabs {
  play(() => {
    tab = marks_for([4, 2, 0, 3, 1].map(i => sample_100[i]))
    expect tab.texts(css(".score strong, .score dd")) == ["100%", "22", "0", "0"]
    expect tab.is_visible("Every life is whole, and none is mixed with another.")
  })
}

test "there are no marks before hand-in, or before the close if the tutor holds them"
    with scenarios, test_tabs {
  play(() => {
    room = new_classroom()
    (id, ann, bo) = (open_sample(room), room.enroll("Ann"), room.enroll("Bo"))
    sort(bo, id, sample_54)
    expect bo.send(Server.work.mine(id)).feedback is none

    desk = room.tutor.open_tab("/exercises/{id}/solution")
    desk.click("Details")
    desk.click("Keep marks back until it closes")
    desk.click("Save")
    sort_and_submit(ann, id, sample_76)
    tab = ann.open_tab("/exercises/{id}")
    expect tab.has_text(css(".alert"), "Your marks will be here when the exercise closes.")
    expect ann.send(Server.work.mine(id)).feedback is none

    room.tutor.send(Server.stages.close(id))
    expect ann.send(Server.work.mine(id)).feedback?.percent == 76
    expect bo.send(submission(bo, id)) fails e and e.message.contains("has closed")
    expect bo.open_tab("/exercises/{id}").has_text(css(".alert"), "closed before you handed in")
  })
}

test "a hand-in is final, even after a restart or joining again" with scenarios {
  play(() => {
    room = new_classroom()
    (id, ann) = (open_sample(room), room.enroll("Ann"))
    expect ann.send(submission(ann, id)) fails e and e.message.contains("Sort some entries")
    sort_and_submit(ann, id, sample_54)
    kill()
    start([])
    room.tutor.send(Server.classes.remove_student(room.id, room.id_of("Ann")))
    _ = ann.send(Server.classes.join(room.register().code))

    saved = ann.send(Server.work.mine(id)).sorting
    for call in [
      Server.work.place(id, entries_at(ann, id)[7], 1),
      Server.work.remove_person(id, Seen.of(saved.group(saved.people[0]))),
      submission(ann, id),
    ] {
      expect ann.send(call) fails e
        and e.message == "You've handed this in, so it can't be changed."
    }
  })
}

test "a student hands in just after a move, and once if the reply is lost"
    with scenarios, test_tabs {
  play(() => {
    room = new_classroom()
    tab = room.enroll("Ann").open_tab("/exercises/{open_sample(room)}")
    expect tab.is_disabled("Hand in")
    move(tab, 1, "Someone new")
    move(tab, 5, "Person A")
    tab.click("Hand in")
    tab.set_network(:lost_reply(1))
    tab.click("Hand it in")
    wait(45s)
    expect tab.texts(css(".score dd")) == ["1", "0", "21"]
    expect not tab.has_text(css("body"), "can't be changed")
  })
}

test "a screen that's out of date can't hand in a move that it doesn't show" with scenarios {
  play(() => {
    room = new_classroom()
    (id, ann) = (open_sample(room), room.enroll("Ann"))
    sort(ann, id, [[1, 5]])
    stale = submission(ann, id)
    sort(ann, id, [[2]])
    expect ann.send(stale) fails e and e.code == "changed_elsewhere"
  })
}

test "a screen that's out of date can't hand in a note that it doesn't show" with scenarios {
  play(() => {
    room = new_classroom()
    (id, ann) = (open_sample(room), room.enroll("Ann"))
    sort(ann, id, [[1, 5]])
    stale = submission(ann, id)
    _ = ann.send(
      Server.work.describe(id, 1, Edit.of(Notes {}, Notes { note: "Delete this later" }))
    )
    expect ann.send(stale) fails e and e.code == "changed_elsewhere"
  })
}

test "a hand-in that races the close is either kept or refused, as the student is told"
    with scenarios {
  play(() => {
    room = new_classroom()
    (id, ann) = (open_sample(room), room.enroll("Ann"))
    sort(ann, id, [[1, 5]])
    racers = [(copy ann, submission(ann, id)), (copy room.tutor, Server.stages.close(id))]
    simulate(only: [], () => {
      replies = tasks.map_index(2, i => racers[i].0.post_call(racers[i].1))
      is_kept = ann.send(Server.work.mine(id)).handed_in_at is not none
      expect replies[1].status() < 300 and is_kept == (replies[0].status() < 300)
    })
  })
}

test "a hand-in that's delayed past the closing time is refused" with scenarios, test_tabs {
  play(() => {
    room = new_classroom()
    (id, ann) = (open_sample(room), room.enroll("Ann"))
    sort(ann, id, [[1, 5]])
    change_details(room, id, details => { details.closes_at = Clock.now() + 10s })
    tab = ann.open_tab("/exercises/{id}")
    tab.click("Hand in")
    tab.set_network(:offline)
    tab.click("Hand it in")
    wait(11s)
    tab.set_network(:ok)
    expect becomes_true(30s, () => tab.has_text(css("body"), "can't be changed or handed in"))
    expect ann.send(Server.work.mine(id)).handed_in_at is none
  })
}
