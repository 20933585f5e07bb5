// The bureau's roles. Each may do all that the ones before it may. Everyone who is signed in works
// for the one bureau and sees all of its data, so no row is private to a member.
import server/http
import server/verbs

// `rank` is the role's number in server/members.
pub table Role | rank: Int {
  forecaster   | 0
  senior       | 1
  admin        | 2
}

// A handler takes one of these to say who may call it.
pub type Forecaster = http.SignedIn<Text>
pub type Senior = verbs.HasRole<Text, 1>
pub type Admin = http.Staff<Text>
