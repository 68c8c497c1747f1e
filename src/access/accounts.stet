// Who may see other people's accounts and their email addresses, and who may change those accounts.
part of access

// The page asks these, to know what to offer. An admin counts as a tutor too.
pub fn is_tutor(user: User) -> Bool { user.role >= Role.tutor.rank() }
pub fn is_admin(user: User) -> Bool { user.role >= Role.admin.rank() }

// ## Seeing them

// A class's tutor may see its students' addresses, and a student may see nobody's.
pub fn whose_addresses_may_be_seen(db: State, viewer: Member) -> List<Text> {
  if viewer.class_role is :tutor { student_ids(db, viewer) } else { [] }
}

// An admin sees everyone's account, and a tutor only their own and their current students'.
pub fn accounts(db: State, user: User, everyone: [members.Member]) -> List<members.Member> {
  claim every it: members.Member {
    result.has(it) == (everyone.has(it) and may_see_account(db, user, it.id))
  }

  class_ids = classes_taught(db, user)
  everyone.filter(account => {
    user.role >= Role.admin.rank()
      or account.id == user.id
      or class_ids.any(class_id => db.enrollments.has((class_id, account.id)))
  })
}

// ## Changing them

// A tutor can only invite a student.
pub fn check_may_invite(staff: Staff, role: Role) {
  if role is not :student { roles.check_at_least(staff.role, :admin) }
}

// Only an admin gives a role, disables or enables an account, or deletes an invitation.
pub fn check_may_change_accounts(staff: Staff) { roles.check_at_least(staff.role, :admin) }

// Admins can change each other's accounts. server/members refuses a change to their own, so an
// admin is always left.
pub fn may_change_account(staff: Staff, id: Str) -> Bool {
  staff.role >= Role.admin.rank() and id != staff.id
}

// ## What the claims mean

spec fn may_see_account(db: State, user: User, id: Str) -> Bool {
  user.role >= Role.admin.rank() or id == user.id or any class_id: Text {
    teaches(db, user, class_id) and db.enrollments.row((class_id, id)) is not none
  }
}
