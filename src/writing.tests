import server/scenarios
import ../share/lifespan { record }
import ./classes { Classroom, new_classroom }
import ./main { play }
import ./exercises

// Returns the ids of a new draft, and of its one life.
fn draft_with_a_life(room: Classroom) -> (Text, Int) {
  id = room.tutor.send(Server.exercises.create(room.id, "Bridgets"))
  (copy id, room.tutor.send(Server.writing.add_life(id, Portrait { name: "The weaver" })))
}

fn census_for(life_id: Int) -> Answer {
  Answer { record: record(:census, 1901, 1850, 1855), life_id }
}

test "a screen that's out of date can't lose an entry, or give one to a life that has gone"
    with scenarios {
  play(() => {
    room = new_classroom()
    (id, weaver) = draft_with_a_life(room)
    room.tutor.send(Server.writing.add_entry(id, census_for(weaver)))
    expect room.tutor.send(Server.writing.remove_life(id, weaver, Seen.of([]))) fails e
      and e.code == "changed_elsewhere"

    seen = room.tutor.send(Server.writing.read(id)).entries
    moving = Edit.of(census_for(weaver), census_for(99))
    expect room.tutor.send(Server.writing.update_entry(id, seen[0].id, moving)) fails e
      and e.message == "That life has been deleted."
    room.tutor.send(Server.writing.remove_life(id, weaver, Seen.of(seen)))
    expect room.tutor.send(Server.writing.add_entry(id, census_for(weaver))) fails e
      and e.message == "That life has been deleted."
    expect room.tutor.send(Server.writing.remove_entry(id, Seen.of(seen[0]))) fails e
      and e.message == "That entry has been deleted."
  })
}

test "an exercise has room for 60 entries" with scenarios {
  play(() => {
    room = new_classroom()
    (id, weaver) = draft_with_a_life(room)
    for _ in 0..60 {
      room.tutor.send(Server.writing.add_entry(id, census_for(weaver)))
    }

    expect room.tutor.send(Server.writing.add_entry(id, census_for(weaver))) fails e
      and e.message == "An exercise can have up to 60 entries."
  })
}

test "neither a student nor another tutor can read or write a draft" with scenarios {
  play(() => {
    room = new_classroom()
    (id, weaver) = draft_with_a_life(room)
    for other in [room.enroll("Ann"), new_classroom("Owen").tutor] {
      expect other.send(Server.writing.read(id)) fails e and e.kind is :not_found
      expect other.send(Server.writing.add_entry(id, census_for(weaver))) fails e
        and e.kind is :not_found
    }
  })
}
