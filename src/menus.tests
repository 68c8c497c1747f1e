// Every menu that lists what people have named, with the longest names that are allowed.
import calls { Edit }
import test_tabs { BrowserTab, css }
import server/scenarios
import ../share/sorting { Nickname, Notes }
import ./classes
import ./main { play }
import ./people
import ./state { Title }
import ./work
import ./scenes/classrooms { new_center, new_classroom }
import ./scenes/drafts { open_sample }
import ./scenes/students { sort }
import ./scenes/widths

// At each width, all that's in the menu can be read without scrolling sideways.
fn check_menu(tab: BrowserTab, button: Str, hint_count: Int) {
  for width in widths.from_320_up {
    tab.resize(width, 800)
    tab.click(button)
    widths.check_is_in_view(tab, width, css("[role=menuitem], [role=menuitem] *"))
    expect not tab.overflows_horizontally(css(".floating-panel, [role=menu], [role=menuitem]"))
    expect tab.count(css("[role=menuitem] small")) == hint_count
    if hint_count > 0 {
      widths.check_can_be_read(tab, width, css("[role=menuitem] small"))
      parts = tab.bounding_boxes(css("[role=menuitem] > *"))
      for i, part in parts { expect not parts[..i].any(other => other.overlaps(part)) }
    }

    tab.press("escape")
  }
}

test "an entry's menu fits any window, whatever its people are called" with scenarios, test_tabs {
  set_time_limit(3m)
  play(() => {
    room = new_classroom()
    (id, ann) = (open_sample(room), room.enroll("Ann"))

    // With entry 5, these have one year, a range of years, and none.
    sort(ann, id, [[1], [12], [3], [2], [4], [7], [8]])
    for i, name in ["W".repeat(60), "Ww ".repeat(20), "﷽".repeat(60), "瑪".repeat(60), "x"] {
      notes = Notes { name: Nickname(name) }
      _ = ann.send(Server.work.describe(id, i + 1, Edit.of(Notes {}, notes)))
    }

    check_menu(ann.open_tab("/exercises/{id}"), "Give entry 5 to", hint_count: 7)
  })
}

test "the menus of classes and of tutors fit any window" with scenarios, test_tabs {
  set_time_limit(3m)
  play(() => {
    center = new_center()
    (monday, title) = (copy center.monday, Title("W".repeat(100)))
    _ = monday.tutor.send(Server.classes.rename(monday.id, Edit.of("Monday", title)))
    check_menu(monday.tutor.open_tab("/exercises/{open_sample(monday)}"), "More", hint_count: 0)

    _ = center.friday.enroll_as(title, "w".repeat(64))
    center.admin.send(Server.people.set_role(center.id_of(title), :tutor))
    center.admin.send(Server.people.set_disabled(center.id_of("Owen"), true))
    check_menu(center.admin.open_tab("/people"), "Give Friday to…", hint_count: 0)
  })
}
