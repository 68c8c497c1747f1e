import test_tabs { BrowserTab, css }
import server/scenarios { TestClient, becomes_true }
import ./averages { sample_84 }
import ./classes { Classroom, new_center }
import ./hand_in { perfect, sort_and_submit }
import ./main { play }
import ./people
import ./stages { open_sample }
import ./widths

// Ann and two Mary Sheas have each handed in the sample. Ann is also the tutor of another class.
data Marys { room: Classroom, id: Text, ann: TestClient }

fn two_marys() -> Marys {
  center = new_center()
  (room, ann) = (copy center.monday, copy center.ann)
  id = open_sample(room)
  center.admin.send(Server.people.set_role(center.id_of("Ann"), :tutor))
  _ = ann.send(Server.classes.start("Ann's class"))
  sort_and_submit(ann, id, [[1, 2]])
  sort_and_submit(room.enroll_as("Mary Shea", "mshea"), id, sample_84)
  sort_and_submit(room.enroll_as("Mary Shea", "mary.s"), id, perfect)
  Marys { room, id, ann }
}

fn register_of(tab: BrowserTab) -> List<Text> { tab.texts(css(".students li > div")) }

test "a tutor sees which Mary Shea has which mark, even on a phone" with scenarios, test_tabs {
  set_time_limit(2m)
  play(() => {
    Marys { room, id, .. } = two_marys()
    desk = room.tutor.open_tab("/classes/{room.id}")
    desk.resize(320, 800)
    expect register_of(desk) == [
      "Ann Average 0% over 1 exercise",
      "Mary Shea mshea@example.com Average 84% over 1 exercise",
      "Mary Shea mary.s@example.com Average 100% over 1 exercise",
    ]
    expect not desk.overflows_horizontally(css("html, .students li, .students small"))

    desk.visit("/exercises/{id}/results")
    expect desk.texts(css(".standings tbody tr")) == [
      "Ann 2 of 16 0%",
      "Mary Shea mshea@example.com 16 of 16 84%",
      "Mary Shea mary.s@example.com 16 of 16 100%",
    ]
    widths.check_can_be_read(desk, 320, css(".standings .figure"))
    expect not desk.overflows_horizontally(css(".standings, .standings td"))

    desk.click(css(".standings tr[aria-rowindex='3'] a"))
    expect desk.has_text(css("hgroup"), "Mary Shea's work mshea@example.com")
    expect desk.texts(css(".score strong")) == ["84%"]
    desk.back()
    desk.click("Ann")
    expect desk.is_visible("Ann's work") and not desk.screen().contains("@")
  })
}

test "the question before removing one has her address, and then the other has none"
    with scenarios, test_tabs {
  play(() => {
    Marys { room, id, .. } = two_marys()
    desk = room.tutor.open_tab("/classes/{room.id}")
    wall = room.tutor.open_tab("/exercises/{id}/results")
    desk.click("Remove Mary Shea (mshea@example.com)")
    expect desk.is_visible("Remove Mary Shea (mshea@example.com) from the class?")
    desk.click("Remove")
    expect register_of(desk)
      == ["Ann Average 0% over 1 exercise", "Mary Shea Average 100% over 1 exercise"]
    expect becomes_true(
      15s,
      () => wall.texts(css(".standings td:first-child")) == ["Ann", "Mary Shea"],
    )

    _ = room.enroll_as("Mary Shea", "third")
    expect becomes_true(15s, () => desk.is_visible("third@example.com"))
    expect desk.is_visible("mary.s@example.com")
  })
}

test "a classmate is sent neither address, though she's a tutor elsewhere"
    with scenarios, test_tabs {
  play(() => {
    Marys { room, id, ann } = two_marys()
    room.tutor.send(Server.stages.close(id))
    tab = ann.open_tab("/classes/{room.id}")
    tab.click("People")
    tab.visit("/exercises/{id}/results")
    expect tab.texts(css(".standings td:first-child")) == ["Ann", "Mary Shea", "Mary Shea"]
    tab.click(css(".standings tr[aria-rowindex='3'] a"))
    expect tab.is_visible("Mary Shea's work")
    received = tab.received_text()
    expect received.contains("Mary Shea")
    expect not received.contains("mshea@") and not received.contains("mary.s@")
  })
}
