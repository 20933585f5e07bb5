// The bureau's roles. Each may do all that the ones before it may. Everyone who is signed in works
// for the one bureau and sees all of its data, so no row is private to a member.
import server/http
import server/members
import server/saved_state { Tx }
import server/verbs

// `rank` is the role's number in server/members.
pub table Role | rank: Int {
  forecaster   | 0
  senior       | 1
  admin        | 2
}

// A handler takes one of these to say who may call it.
pub type Forecaster = http.SignedIn<Text>
pub type Senior = verbs.HasRole<Text, 1>
pub type Admin = http.Staff<Text>

// Returns the permission to remove a member or set their role, inside the change that does so. The
// library's own for staff covers only lower roles. Another admin is let through too, so long as the
// caller is still one, which leaves an admin whoever wins a race.
pub fn permission_over(admin: Admin, tx: Tx, id: Str) -> members.Permission {
  if id != tx.user_id and is_admin(tx, tx.user_id) and is_admin(tx, id) {
    members.allowed_by_app()
  } else {
    members.as_staff(admin)
  }
}

fn is_admin(tx: Tx, id: Str) -> Bool { tx.members.get(id)?.role == some(Role.admin.rank) }
