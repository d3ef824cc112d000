// Who may see and do what. An export that takes `Staff` is only for teachers, and any other asks
// this module.
import calls
import server/backend { Staff, User }
import server/private_rows { Private }
import ./roles
import ./state { State }

pub fn is_teacher(user: User) -> Bool { roles.with_rank(user.role) is :teacher }

// Someone who is in the club. Only this module can make one, so a query can't skip the check.
pub check Viewer {
  pub readonly id: Text,
  pub readonly family: Text?,
  pub readonly is_teacher: Bool,
}

pub fn viewer(db: State, user: User) -> Viewer {
  claim succeeds == (user.role >= 1 or db.families.row(user.id) is not none)
  claim if succeeds {
    result.id == user.id and result.is_teacher == (user.role >= 1)
  }

  family = db.families.get(user.id)
  if family is none and not is_teacher(user) {
    fail calls.forbidden("The teacher hasn't put you in a family yet.").with_code("waiting")
  }

  Viewer { id: user.id, family, is_teacher: is_teacher(user) }
}

pub fn teacher(db: State, staff: Staff) -> Viewer {
  Viewer { id: staff.id, family: db.families.get(staff.id), is_teacher: true }
}

// Looks inside a saved promise. Returns none if it's someone else's, unless the viewer is a
// teacher.
pub fn Viewer.open<T>(self, stored: Private<T>) -> read T? {
  from stored
  claim (result is not none) == (@is_teacher or stored.owner == @id)

  stored.read(private_rows.read_as(if @is_teacher { stored.owner } else { @id }))
}

// Returns why the viewer can't change their own promise of a need, or none if they can. The board
// asks this too, so the page offers only what the server would allow.
pub fn Viewer.promise_refusal(self, is_day_over: Bool) -> Str? {
  if @family is none { return "You need to be in a family to promise something." }
  if is_day_over { return "That filming day is over." }
  none
}
