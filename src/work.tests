import tasks
import server/scenarios { TestClient, kill, start, wait }
import ./classes { new_classroom }
import ./main { play }
import ./stages { change_details, open_sample }

// Makes a person of each group of entry numbers. Their ids count from 1.
pub fn sort(student: TestClient, id: Str, groups: List<List<Int>>) {
  for i, group in groups {
    for number in group { student.send(Server.work.place(id, number, i + 1)) }
  }
}

test "each student has their own sorting, which lasts through a restart" with scenarios {
  play(() => {
    room = new_classroom()
    (id, ann, bo) = (open_sample(room), room.enroll("Ann"), room.enroll("Bo"))
    sort(ann, id, [[1, 3], [2]])
    sort(bo, id, [[2, 3]])
    kill()
    start([])
    expect ann.send(Server.work.mine(id)).sorting.owners[..4] == [1, 2, 1, none]
    expect bo.send(Server.work.mine(id)).sorting.owners[..4] == [none, 1, 1, none]
    expect ann.send(Server.work.place(id, each(0, 17), 1)) fails e and e.kind is :invalid
  })
}

test "moves that arrive together are all kept, and leave an entry with one person" with scenarios {
  play(() => {
    room = new_classroom()
    (id, ann) = (open_sample(room), room.enroll("Ann"))
    simulate(only: [], () => {
      moves = [(1, 10), (1, 20), (2, 30), (3, 30)]
      _ = tasks.map_index(4, i => ann.post_call(Server.work.place(id, moves[i].0, moves[i].1)))
      saved = ann.send(Server.work.mine(id)).sorting
      expect saved.owners[0] is some(10 | 20) and saved.owners[1..3] == [30, 30]
      expect saved.people.size == 2
    })
  })
}

test "only a student of the class sorts, and only until the exercise closes" with scenarios {
  play(() => {
    room = new_classroom()
    (id, ann, bo) = (open_sample(room), room.enroll("Ann"), room.enroll("Bo"))
    placing = Server.work.place(id, 1, 1)
    change_details(room, id, details => { details.closes_at = Clock.now() + 1h })
    ann.send(placing)
    room.tutor.send(Server.classes.remove_student(room.id, room.id_of("Bo")))
    expect bo.send(placing) fails e and e.kind is :not_found
    expect room.tutor.send(placing) fails e and e.kind is :forbidden
    wait(1h)
    expect ann.send(placing) fails e and e.message.contains("has closed")
  })
}

test "an exercise can't be taken back once a student has begun" with scenarios {
  play(() => {
    room = new_classroom()
    id = open_sample(room)
    sort(room.enroll("Ann"), id, [[1]])
    expect room.tutor.send(Server.stages.take_back(id)) fails e and e.message.contains("has begun")
  })
}

test "a student can't pile up people without end" with scenarios {
  play(() => {
    room = new_classroom()
    (id, ann) = (open_sample(room), room.enroll("Ann"))
    for person_id in 0..100 {
      ann.send(Server.work.place(id, 1, person_id))
      _ = ann.send(Server.work.describe(id, person_id, Edit.of(Notes {}, Notes { name: "Mary" })))
    }

    expect ann.send(Server.work.place(id, 1, 100)) fails e and e.message.contains("too many people")
  })
}
