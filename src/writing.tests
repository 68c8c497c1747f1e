import test_tabs { BrowserTab, css }
import server/scenarios
import ../share/lifespan { record }
import ./classes { Classroom, new_classroom }
import ./main { play }
import ./exercises

// Returns the ids of a new draft, and of its one life.
fn draft_with_a_life(room: Classroom) -> (Text, Int) {
  id = room.tutor.send(Server.exercises.create(room.id, "Bridgets"))
  (copy id, room.tutor.send(Server.writing.add_life(id, Portrait { name: "The weaver" })))
}

fn census_for(life_id: Int) -> Answer {
  Answer { record: record(:census, 1901, 1850, 1855), life_id }
}

test "a screen that's out of date can't lose an entry, or give one to a life that has gone"
    with scenarios {
  play(() => {
    room = new_classroom()
    (id, weaver) = draft_with_a_life(room)
    room.tutor.send(Server.writing.add_entry(id, census_for(weaver)))
    expect room.tutor.send(Server.writing.remove_life(id, weaver, Seen.of([]))) fails e
      and e.code == "changed_elsewhere"

    seen = room.tutor.send(Server.writing.read(id)).entries
    moving = Edit.of(census_for(weaver), census_for(99))
    expect room.tutor.send(Server.writing.update_entry(id, seen[0].id, moving)) fails e
      and e.message == "That life has been deleted."
    room.tutor.send(Server.writing.remove_life(id, weaver, Seen.of(seen)))
    expect room.tutor.send(Server.writing.add_entry(id, census_for(weaver))) fails e
      and e.message == "That life has been deleted."
    expect room.tutor.send(Server.writing.remove_entry(id, Seen.of(seen[0]))) fails e
      and e.message == "That entry has been deleted."
  })
}

test "an exercise has room for 60 entries" with scenarios {
  play(() => {
    room = new_classroom()
    (id, weaver) = draft_with_a_life(room)
    for _ in 0..60 {
      room.tutor.send(Server.writing.add_entry(id, census_for(weaver)))
    }

    expect room.tutor.send(Server.writing.add_entry(id, census_for(weaver))) fails e
      and e.message == "An exercise can have up to 60 entries."
  })
}

test "neither a student nor another tutor can read or write a draft" with scenarios {
  play(() => {
    room = new_classroom()
    (id, weaver) = draft_with_a_life(room)
    for other in [room.enroll("Ann"), new_classroom("Owen").tutor] {
      expect other.send(Server.writing.read(id)) fails e and e.kind is :not_found
      expect other.send(Server.writing.add_entry(id, census_for(weaver))) fails e
        and e.kind is :not_found
    }
  })
}

// ## Through the page

fn type_years(tab: BrowserTab, year: Int, earliest: Int, latest: Int) {
  tab.type("Year of the record", "{year}")
  tab.type("Earliest year of birth", "{earliest}")
  tab.type("Latest year of birth", "{latest}")
}

test "a tutor writes a life and its entries, and is told of mistakes" with scenarios, test_tabs {
  play(() => {
    room = new_classroom()
    (id, _) = draft_with_a_life(room)
    tab = room.tutor.open_tab("/exercises/{id}/solution")
    tab.click("Add an entry for The weaver")
    tab.type("Kind of record", "census")
    tab.type("Name as written", "Bridget Walsh")
    type_years(tab, 1901, 1860, 1850)
    tab.click("Save")
    expect tab.has_text(css("dialog"), "The earliest year of birth can't be after the latest.")
    type_years(tab, 1901, 1850, 1902)
    tab.click("Save")
    expect tab.has_text(css("dialog"), "Nobody can be born after the entry about them was written.")
    type_years(tab, 1901, 1850, 1855)
    expect tab.is_visible("That makes them 46 to 51 in 1901.")
    tab.click("Save")

    tab.click("Add an entry for The weaver")
    expect tab.value("Name as written") == "Bridget Walsh"
    type_years(tab, 1857, 1856, 1857)
    tab.click("Save")
    expect tab.texts(css(".kind")) == ["Baptism 1857", "Census 1901"]
    expect tab.texts(css(".born")) == ["No possible year of birth"]
    expect tab.texts(css(".tally"))
      == ["2 entries in 1 life. The entries for “The weaver” can't all be one person's."]

    tab.click("Add a life")
    tab.type("What you call them", "Her cousin")
    tab.click("Save")
    tab.click("Edit entry 1")
    tab.type("Whom it describes", "Her cousin")
    tab.click("Save")
    expect tab.texts(css(".born")) == ["Born 1850–1855", "Born 1856–1857"]
  })
}

test "a tutor renames and deletes lives and entries" with scenarios, test_tabs {
  play(() => {
    room = new_classroom()
    id = room.tutor.send(Server.exercises.create_sample(room.id))
    tab = room.tutor.open_tab("/exercises/{id}/solution")
    tab.click("Delete Mary of Gortnagree")
    expect tab.is_visible("Delete Mary of Gortnagree, and 5 entries?")
    tab.click("Delete")
    tab.click("Delete entry 1")
    tab.click("Delete")
    tab.click("Edit Mary the dressmaker")
    tab.type("What you call them", "Máire")
    tab.click("Save")
    expect tab.texts(css(".person h3"))[0] == "Máire"
    expect tab.texts(css(".born"))
      == ["Born 1852–1856", "Born 1857", "Born 1859–1860", "Born 1874–1878"]
    expect tab.has_text(css(".tally"), "10 entries in 4 lives.")
  })
}
