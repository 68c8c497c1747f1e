import test_tabs { BrowserTab, css }
import server/scenarios { wait }
import ../share/records { Name, record }
import ./classes
import ./exercises
import ./main { play }
import ./state { Details }
import ./scenes/classrooms { Classroom, new_classroom }
import ./scenes/drafts { change_details, draft_sample, new_draft, type_years }

// The id of a draft's first life.
const weaver = 1

fn census_for(life_id: Int) -> Answer {
  Answer { record: record(:census, 1901, 1850, 1855), life_id }
}

test "a screen that's out of date can't lose an entry, or give one to a life that has gone"
    with scenarios {
  play(() => {
    room = new_classroom()
    id = new_draft(room, "Bridgets", ["The weaver"])
    life = room.tutor.send(Server.writing.read(id)).lives[0]
    room.tutor.send(Server.writing.add_entry(id, census_for(weaver)))
    expect room.tutor.send(Server.writing.remove_life(id, Seen.of(Biography {
      life,
      entries: [],
    }))) fails e and e.code == "changed_elsewhere"

    seen = room.tutor.send(Server.writing.read(id)).entries
    moving = Edit.of(census_for(weaver), census_for(99))
    expect room.tutor.send(Server.writing.update_entry(id, seen[0].id, moving)) fails e
      and e.message == "That life has been deleted."
    room.tutor.send(Server.writing.remove_life(id, Seen.of(Biography { life, entries: seen })))
    expect room.tutor.send(Server.writing.add_entry(id, census_for(weaver))) fails e
      and e.message == "That life has been deleted."
    expect room.tutor.send(Server.writing.remove_entry(id, Seen.of(seen[0]))) fails e
      and e.message == "That entry has been deleted."
  })
}

test "an exercise has room for 60 entries" with scenarios {
  play(() => {
    room = new_classroom()
    id = new_draft(room, "Bridgets", ["The weaver"], List.filled(60, census_for(weaver)))
    expect room.tutor.send(Server.writing.add_entry(id, census_for(weaver))) fails e
      and e.message == "An exercise can have up to 60 entries."
  })
}

test "an exercise has room for 60 lives" with scenarios {
  play(() => {
    room = new_classroom()
    id = new_draft(room, "Bridgets", List<Name>.filled(60, "Bridget"))
    adding = Server.writing.add_life(id, Portrait { name: "Another" })
    expect room.tutor.send(adding) fails e and e.message == "An exercise can have up to 60 lives."
    expect room.tutor.send(Server.writing.read(id)).lives.size == 60
  })
}

test "neither a student nor another tutor can read or write a draft" with scenarios {
  play(() => {
    room = new_classroom()
    id = new_draft(room, "Bridgets", ["The weaver"])
    for other in [room.enroll("Ann"), new_classroom("Owen").tutor] {
      expect other.send(Server.writing.read(id)) fails e and e.kind is :not_found
      expect other.send(Server.writing.add_entry(id, census_for(weaver))) fails e
        and e.kind is :not_found
    }
  })
}

// ## Through the page

test "a tutor writes a life and its entries, and is told of mistakes" with scenarios, test_tabs {
  play(() => {
    room = new_classroom()
    id = new_draft(room, "Bridgets", ["The weaver"])
    tab = room.tutor.open_tab("/exercises/{id}/solution")
    tab.click("Add an entry for The weaver")
    tab.type("Kind of record", "census")
    tab.type("Name as written", "Bridget Walsh")
    type_years(tab, 1901, 1860, 1850)
    tab.click("Save")
    expect tab.has_text(css("dialog"), "The earliest year of birth can't be after the latest.")
    type_years(tab, 1901, 1850, 1902)
    tab.click("Save")
    expect tab.has_text(css("dialog"), "Nobody can be born after the entry about them was written.")
    type_years(tab, 1901, 1850, 1855)
    expect tab.is_visible("That makes them 46 to 51 in 1901.")
    tab.click("Save")

    tab.click("Add an entry for The weaver")
    expect tab.value("Name as written") == "Bridget Walsh"
    type_years(tab, 1857, 1856, 1857)
    tab.click("Save")
    expect tab.texts(css(".kind")) == ["Baptism 1857", "Census 1901"]
    expect tab.texts(css(".born")) == ["No possible year of birth"]
    expect tab.texts(css(".tally"))
      == ["2 entries in 1 life. The entries for “The weaver” can't all be one person's."]

    tab.click("Add a life")
    tab.type("What you call them", "Her cousin")
    tab.click("Save")
    tab.click("Edit entry 1")
    tab.type("Whom it describes", "Her cousin")
    tab.click("Save")
    expect tab.texts(css(".born")) == ["Born 1850–1855", "Born 1856–1857"]
  })
}

test "a tutor renames and deletes lives and entries" with scenarios, test_tabs {
  play(() => {
    room = new_classroom()
    id = draft_sample(room)
    tab = room.tutor.open_tab("/exercises/{id}/solution")
    tab.click("Delete Mary of Gortnagree")
    expect tab.is_visible("Delete Mary of Gortnagree, and 5 entries?")
    tab.click("Delete")
    tab.click("Delete entry 1")
    tab.click("Delete")
    tab.click("Edit Mary the dressmaker")
    tab.type("What you call them", "Máire")
    tab.click("Save")
    expect tab.texts(css(".person h3"))[0] == "Máire"
    expect tab.texts(css(".born"))
      == ["Born 1852–1856", "Born 1857", "Born 1859–1860", "Born 1874–1878"]
    expect tab.has_text(css(".tally"), "10 entries in 4 lives.")
  })
}

// ## A tutor with two devices

type DraftEdit = retitle | new_life | story | new_entry | clue | other_life
type Deletion = draft | life | entry

// The sample's first entry belongs to its first life.
fn edit_sample(room: Classroom, id: Str, change: DraftEdit) {
  page = room.tutor.send(Server.writing.read(id))
  (life, first, second) = (page.lives[0], page.entries[0], page.entries[1])
  match change {
    :retitle => change_details(room, id, details => { details.title = "The Marys" })
    :new_life => {
      _ = room.tutor.send(Server.writing.add_life(id, Portrait { name: "Peg" }))
    }
    :story => {
      retelling = Edit.of(life.portrait, Portrait { ..life.portrait, story: "An hour's work" })
      _ = room.tutor.send(Server.writing.update_life(id, life.id, retelling))
    }
    :new_entry => room.tutor.send(Server.writing.add_entry(id, census_for(life.id)))
    :clue => {
      hinting = Edit.of(first.answer, Answer { ..first.answer, clue: "Look at her father." })
      _ = room.tutor.send(Server.writing.update_entry(id, first.id, hinting))
    }
    :other_life => {
      moving = Edit.of(second.answer, Answer { ..second.answer, life_id: life.id })
      _ = room.tutor.send(Server.writing.update_entry(id, second.id, moving))
    }
  }
}

type Piece = details(Details) | life(Life) | entry(Written)

fn pieces_of(room: Classroom, id: Str) -> List<Piece> {
  if room.tutor.send(Server.classes.one(room.id)).class.exercises.is_empty() { return [] }
  page = room.tutor.send(Server.writing.read(id))
  [Piece.details(room.tutor.send(Server.exercises.overview(id)).details)]
    + page.lives.map(it => Piece.life(it))
    + page.entries.map(it => Piece.entry(it))
}

fn ask_to_delete(tab: BrowserTab, deletion: Deletion) {
  match deletion {
    :draft => {
      tab.click("More")
      tab.click("Delete this draft")
    }
    :life => tab.click("Delete Mary of Gortnagree")
    :entry => tab.click("Delete entry 1")
  }
}

test "no deletion takes a part of a draft that the tutor hadn't seen, and a second try works"
    with scenarios, test_tabs {
  set_time_limit(5m)
  play(() => {
    room = new_classroom()
    id = draft_sample(room)
    (tab, shown) = (room.tutor.open_tab("/exercises/{id}/solution"), pieces_of(room, id))
    deletion = each(Deletion.all)
    ask_to_delete(tab, deletion)
    edit_sample(room, id, each(DraftEdit.all))
    saved = pieces_of(room, id)
    tab.click("Delete")
    left = pieces_of(room, id)
    expect saved.filter(piece => not left.has(piece) and not shown.has(piece)) == []

    if left == saved {
      wait(15s)
      ask_to_delete(tab, deletion)
      tab.click("Delete")
      expect pieces_of(room, id).size < saved.size
    }
  })
}

test "a tutor's own edits never stop them from deleting" with scenarios, test_tabs {
  play(() => {
    room = new_classroom()
    id = draft_sample(room)
    tab = room.tutor.open_tab("/exercises/{id}/solution")
    tab.click("Edit Mary of Gortnagree")
    tab.type("Their story", "She married twice.")
    tab.click("Save")
    var sizes = List<Int>()
    for deletion in Deletion.all.reversed() {
      ask_to_delete(tab, deletion)
      tab.click("Delete")
      sizes.push(pieces_of(room, id).size)
    }

    expect sizes == [21, 16, 0]
  })
}
