// Who may see other people's accounts and their email addresses.
part of access

// The students of this class whose addresses the viewer may see, which is none unless they teach
// it.
pub fn students_taught(db: State, viewer: Member) -> List<Text> {
  if viewer.part is :tutor { student_ids(db, viewer) } else { [] }
}

// An admin sees everyone's account, and a tutor only their own and their current students'.
pub fn accounts(db: State, user: User, everyone: [members.Member]) -> List<members.Member> {
  claim every it: members.Member {
    result.has(it) == (everyone.has(it) and may_see_account(db, user, it.id))
  }

  class_ids = taught(db, user)
  everyone.filter(account => {
    user.role >= Role.admin.rank()
      or account.id == user.id
      or class_ids.any(class_id => db.enrollments.has((class_id, account.id)))
  })
}

// ## What the claims mean

spec fn may_see_account(db: State, user: User, id: Str) -> Bool {
  user.role >= Role.admin.rank() or id == user.id or any class_id: Text {
    teaches(db, user, class_id) and db.enrollments.row((class_id, id)) is not none
  }
}
