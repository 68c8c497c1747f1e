// Lives at a glance. derreen.tests has its rows for people who can't fit.
import calls { Edit }
import test_tabs { BoundingBox, BrowserTab, css }
import server/scenarios { wait }
import ../share/records { Year, record }
import ../share/sorting { Notes }
import ./main { play }
import ./work
import ./scenes/classrooms { new_classroom }
import ./scenes/drafts { new_draft, of_life, open_sample }
import ./scenes/groupings { sample_100 }
import ./scenes/students { derreen_board, move, sort, submission }
import ./scenes/widths

test "the chart follows each move, and has a row for each person who has entries"
    with scenarios, test_tabs {
  play(() => {
    room = new_classroom()
    (id, ann) = (open_sample(room), room.enroll("Ann"))
    sort(ann, id, [[5], [2], [1]])
    _ = ann.send(Server.work.describe(id, 2, Edit.of(Notes {}, Notes { name: "Peg" })))
    tab = ann.open_tab("/exercises/{id}")
    expect tab.texts(css(".chart-name")) == ["Person A", "Peg", "Person C"]

    tab.set_network(:late_request(5s))
    move(tab, 2, "Back to the unsorted")
    move(tab, 12, "Person A")
    expect tab.texts(css(".person h3")) == ["Person A", "Peg", "Person C"]
    expect tab.texts(css(".chart-name")) == ["Person A", "Person C"]
    expect tab.name_of(css(".chart-row", showing: "Person A"))
      == "Person A Born 1850–1853. Last known alive in 1901, aged 47 to 51 Entry 5: Marriage 1874 Entry 12: Census 1901"

    wait(45s)
    expect tab.texts(css(".chart-entry")) == ["5", "12", "1"] and tab.is_visible("Saved as you go")
  })
}

test "there's no chart until someone has an entry, and it stays folded away"
    with scenarios, test_tabs {
  play(() => {
    tab = derreen_board([])
    expect not tab.is_visible("Lives at a glance")
    move(tab, 1, "Someone new")
    tab.click("Lives at a glance")
    move(tab, 1, "Back to the unsorted")
    move(tab, 2, "Someone new")
    expect not tab.is_visible(css(".chart-row"))
    tab.click("Lives at a glance")
    expect tab.texts(css(".chart-entry")) == ["2"]
  })
}

fn right(box: BoundingBox) -> F64 { box.x + box.width }
fn middle(box: BoundingBox) -> F64 { box.x + box.width / 2.0 }

test "the chart is drawn to a scale that covers the unsorted entries too"
    with scenarios, test_tabs {
  play(() => {
    tab = derreen_board([[3, 8]])
    tab.resize(each(widths.laptop, widths.phone), 900)
    expect tab.is_visible(css(".chart-scale span", text: "1900"))

    // This reads a place back as a year, by the labels. Each year is as wide as the others.
    start = tab.bounding_box(css(".chart-scale span", text: "1840")).x
    width = (tab.bounding_box(css(".chart-scale span", text: "1900")).x - start) / 60.0
    (born, line) = (tab.bounding_box(css(".chart-born")), tab.bounding_box(css(".chart-line")))
    icons = tab.bounding_boxes(css(".chart-entry svg"))
    places = [born.x, right(born), line.x, right(line), middle(icons[0]), middle(icons[1])]
    expect places.map(x => (1840.0 + (x - start) / width).to_fixed(1))
      == ["1859.0", "1861.0", "1859.0", "1885.5", "1860.5", "1886.5"]
  })
}

// The window is 900 pixels high, and the bar along its top is less than 60.
fn fits_top_to_bottom(box: BoundingBox) -> Bool { box.y >= 60.0 and box.y + box.height <= 900.0 }

type Screen = board | marked_work | true_lives

// Opens the sample as it's rightly sorted.
fn sorted_sample(screen: Screen) -> BrowserTab {
  room = new_classroom()
  (id, ann) = (open_sample(room), room.enroll("Ann"))
  if screen is :true_lives { return room.tutor.open_tab("/exercises/{id}/solution") }
  sort(ann, id, sample_100)
  if screen is :marked_work { ann.send(submission(ann, id)) }
  ann.open_tab("/exercises/{id}")
}

test "on a laptop, the sample's five rows are in view, and the last one leads to its person"
    with scenarios, test_tabs {
  set_time_limit(2m)
  play(() => {
    tab = sorted_sample(each(Screen.all))
    tab.resize(widths.laptop, 900)
    rows = tab.bounding_boxes(css(".chart-row"))
    expect rows.size == 5 and rows.all(fits_top_to_bottom)

    (name, fifth) = (tab.texts(css(".person h3"))[4], css(".person:has([aria-label='Entry 8'])"))
    expect not fits_top_to_bottom(tab.bounding_box(fifth))
    tab.click(css(".chart-row:last-child", showing: name))
    expect fits_top_to_bottom(tab.bounding_box(fifth)) and tab.is_focused(css("h3", text: name))
  })
}

// No label or entry covers another, or is outside the chart.
fn check_chart(tab: BrowserTab, width: Int) {
  for drawn in [css(".chart-entry, .chart-name > *"), css(".chart-scale span")] {
    widths.check_fits_within(tab, width, drawn, css(".chart"))
    widths.check_are_apart(tab, drawn)
  }
}

test "on a phone, the sample's chart can be read, and a row leads to its person"
    with scenarios, test_tabs {
  set_time_limit(2m)
  play(() => {
    tab = sorted_sample(each(Screen.all))
    tab.resize(widths.phone, 900)
    check_chart(tab, widths.phone)
    expect tab.texts(css(".chart-scale span")) == ["1830", "1850", "1870", "1890", "1910"]
    expect tab.count(css(".chart-entry")) == 16

    name = tab.texts(css(".person h3"))[1]
    tab.click(css(".chart-row", showing: name))
    expect fits_top_to_bottom(tab.bounding_box(css(".person:has([aria-label='Entry 2'])")))
  })
}

test "60 crowded entries don't hide each other, at any width" with scenarios, test_tabs {
  set_time_limit(2m)
  play(() => {
    room = new_classroom()

    // These are the longest scale and the shortest, with half the entries in its last year.
    (first, last) = each((1600, 2000), (1890, 1899))
    crowd = List.filled_by(60, i => {
      year = if i < 30 { first + (last - first) * i * i / 900 } else { last }
      record(:sponsor, Year(year), Year(first), Year(first))
    })

    id = new_draft(room, "A crowd", ["M".repeat(80)], of_life(1, crowd))
    tab = room.tutor.open_tab("/exercises/{id}/solution")
    for width in widths.all {
      tab.resize(width, 900)
      check_chart(tab, width)
    }

    expect tab.count(css(".chart-entry")) == 60
  })
}
