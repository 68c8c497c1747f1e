// Classes, with their tutors and students. Most scenes begin with `new_classroom`, and one that
// needs several tutors with `new_center`.
import server/scenarios { TestClient }
import ../classes { Register }
import ../state { Title }
import ./users { id_of, invited, joined, joined_as, signed_in }

pub data Classroom { tutor: TestClient, id: Text }

pub fn new_classroom(tutor_name: Str = "Nora") -> Classroom {
  start_class(invited(tutor_name, :tutor).0, "{tutor_name}'s class")
}

fn start_class(tutor: TestClient, title: Title) -> Classroom {
  Classroom { id: tutor.send(Server.classes.start(title)), tutor }
}

pub fn Classroom.register(self) -> Register {
  @tutor.send(Server.classes.one(@id)).register else panic("the tutor sees it")
}

// Has a new student join with the code.
pub fn Classroom.enroll(self, name: Str) -> TestClient { @admit(joined(name)) }

// For a name that won't do as an address, or that two students have.
pub fn Classroom.enroll_as(self, name: Str, mailbox: Str) -> TestClient {
  @admit(joined_as(name, mailbox))
}

fn Classroom.admit(self, take student: TestClient) -> TestClient {
  _ = student.send(Server.classes.join(@register().code))
  student
}

pub fn Classroom.id_of(self, name: Str) -> Text {
  (@register().students.first_where(student => student.name == name) else panic("not listed")).id
}

// Nora teaches Monday, where Ann is a student, and Thursday. Owen teaches Friday, where Bob is one.
pub data Center {
  admin: TestClient,
  monday: Classroom,
  thursday: Classroom,
  friday: Classroom,
  ann: TestClient,
  bob: TestClient,
}

pub fn new_center() -> Center {
  ((nora, _), (owen, _)) = (invited("Nora", :tutor), invited("Owen", :tutor))
  (monday, thursday) = (start_class(nora, "Monday"), start_class(nora, "Thursday"))
  friday = start_class(owen, "Friday")
  (ann, bob) = (monday.enroll("Ann"), friday.enroll("Bob"))
  Center { admin: signed_in("admin"), monday, thursday, friday, ann, bob }
}

pub fn Center.id_of(self, name: Str) -> Text { id_of(@admin, name) }
