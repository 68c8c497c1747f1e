// What a student does in a scene: sorting an exercise, and handing it in.
import calls { Seen }
import test_tabs { BrowserTab, css }
import server/scenarios { TestClient }
import ../../share/records { Entry }
import ../hand_in
import ../work
import ./classrooms { new_classroom }
import ./drafts { open_derreen }

pub fn entries_at(student: TestClient, id: Str) -> List<Entry> {
  records.numbered(student.send(Server.work.mine(id)).records)
}

// Makes a person of each group of entry numbers. Their ids count from 1. groupings.tests has some
// whole answers.
pub fn sort(student: TestClient, id: Str, groups: List<List<Int>>) {
  entries = entries_at(student, id)
  for i, group in groups {
    for number in group {
      student.send(Server.work.place(id, entries[number - 1], i + 1))
    }
  }
}

// The call that hands in their work as it now stands.
pub fn submission(student: TestClient, id: Str) -> calls.ExportCall<()> {
  Server.hand_in.submit(id, Seen.of(student.send(Server.work.mine(id)).sorting))
}

pub fn sort_and_submit(student: TestClient, id: Str, groups: List<List<Int>>) {
  sort(student, id, groups)
  student.send(submission(student, id))
}

// ## Through the page

// Uses the entry's menu, and picks the item that shows `to`.
pub fn move(tab: BrowserTab, number: Int, to: Str) {
  tab.click("Give entry {number} to")
  tab.click(css("[role=menuitem]", showing: to))
}

// Opens Ann's board, with Derreen sorted like this.
pub fn derreen_board(groups: List<List<Int>>) -> BrowserTab {
  room = new_classroom()
  (id, ann) = (open_derreen(room), room.enroll("Ann"))
  sort(ann, id, groups)
  ann.open_tab("/exercises/{id}")
}
