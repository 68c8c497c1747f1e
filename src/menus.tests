// Every menu that lists what people have named, with the longest names that are allowed.
import calls { Edit }
import test_tabs { BrowserTab, css }
import server/scenarios
import ../share/sorting { Nickname, Notes }
import ./classes
import ./main { play }
import ./people
import ./state { Title }
import ./work
import ./scenes/classrooms { new_center, new_classroom }
import ./scenes/drafts { open_sample }
import ./scenes/students { sort }
import ./scenes/widths

// At each width, the menu has these items, and all of it can be read without scrolling sideways.
// Each hint beside a name stays on one line.
fn check_menu(tab: BrowserTab, button: Str, items: [Text], hint_count: Int = 0) {
  for width in widths.all {
    tab.resize(width, 800)
    tab.click(button)
    expect tab.texts(css("[role=menuitem]")) == items
    widths.check_fits_across(tab, width, css("[role=menuitem], [role=menuitem] *"))
    expect not tab.overflows_horizontally(
      css(".floating-panel, .move-menu, [role=menu], [role=menuitem]")
    )
    expect tab.count(css("[role=menuitem] small")) == hint_count
    if hint_count > 0 {
      widths.check_fits_one_line(tab, width, css("[role=menuitem] small"))
      widths.check_are_apart(tab, css("[role=menuitem] > *"))
    }

    tab.press("escape")
  }
}

// Each of Ann's people has one entry of the sample, and entry 5's menu has this hint for them.
const hints: List<(Int, Text)> = [
  (1, "born 1851"),
  (12, "born 1850–1853"),
  (3, "can't fit"),
  (2, "born 1853"),
  (4, "can't fit"),
  (7, "born 1840–1853"),
  (8, "can't fit"),
]

test "an entry's menu fits any window, whatever its people are called" with scenarios, test_tabs {
  set_time_limit(5m)

  // These name the first few people, and the others keep their letters.
  names: List<Text> = each(
    ["Denis Sullivan's daughter from Gortnagree, married twice"],
    ["M".repeat(60)],
    ["W".repeat(60), "Ww ".repeat(20), "﷽".repeat(60), "瑪".repeat(60), "x"],
  )

  play(() => {
    room = new_classroom()
    (id, ann) = (open_sample(room), room.enroll("Ann"))
    sort(ann, id, hints.map(it => [it.0]))
    for i, name in names {
      notes = Notes { name: Nickname(name) }
      _ = ann.send(Server.work.describe(id, i + 1, Edit.of(Notes {}, notes)))
    }

    items = List.filled_by(hints.size, i => {
      name = if i < names.size { names[i].trim() } else { "Person {"ABCDEFG"[i..i + 1]}" }
      "{name} {hints[i].1}"
    })

    tab = ann.open_tab("/exercises/{id}")
    check_menu(tab, "Give entry 5 to", items + ["Someone new"], hint_count: hints.size)
  })
}

test "the menus of classes and of tutors fit any window" with scenarios, test_tabs {
  set_time_limit(3m)
  play(() => {
    center = new_center()
    (monday, title) = (copy center.monday, Title("W".repeat(100)))
    _ = monday.tutor.send(Server.classes.rename(monday.id, Edit.of("Monday", title)))
    desk = monday.tutor.open_tab("/exercises/{open_sample(monday)}")
    check_menu(desk, "More", ["Copy to Thursday", "Copy to {title}", "Take back to a draft"])

    _ = center.friday.enroll_as(title, "w".repeat(64))
    center.admin.send(Server.people.set_role(center.id_of(title), :tutor))
    center.admin.send(Server.people.set_disabled(center.id_of("Owen"), true))
    check_menu(center.admin.open_tab("/people"), "Give Friday to…", [
      "Admin (admin@example.com)",
      "Nora (nora@example.com)",
      "{title} ({"w".repeat(64)}@example.com)",
    ])
  })
}
