// Who may see and do what. An export that takes `Staff` is only for teachers, and any other asks
// this module.
import calls
import server/backend { Staff, User }
import server/private_rows { Reader }
import ../share/progress { Progress }
import ./roles
import ./state { Day, State }

pub fn is_teacher(user: User) -> Bool { roles.with_rank(user.role) is :teacher }

// Someone who is in the club. Only this module can make one, so a query can't skip the check.
pub check Viewer {
  pub readonly id: Text,
  pub readonly family: Text?,
  pub readonly is_teacher: Bool,
}

pub fn viewer(db: State, user: User) -> Viewer {
  claim succeeds == (user.role >= 1 or db.families.row(user.id) is not none)
  claim if succeeds {
    result.id == user.id and result.is_teacher == (user.role >= 1)
  }

  claim if succeeds { result.family == db.families.row(user.id) }
  claim if fails refusal { identical(refusal, waiting()) }

  family = db.families.get(user.id)
  if family is none and not is_teacher(user) { fail waiting() }

  Viewer { id: user.id, family, is_teacher: is_teacher(user) }
}

pub fn waiting() -> calls.CallError {
  calls.forbidden("The teacher hasn't put you in a family yet.").with_code("waiting")
}

pub fn teacher(db: State, staff: Staff) -> Viewer {
  Viewer { id: staff.id, family: db.families.get(staff.id), is_teacher: true }
}

// Reads for the parent that an email is to, unless they've left. Nobody has signed in as them, so
// main.stet limits who may call this.
pub fn addressee(db: State, parent_id: Str) -> Reader? {
  claim (result is none) == (db.families.row(parent_id) is none)
  claim if result is some(reader) { reader.owner == parent_id }

  if db.families.has(parent_id) { private_rows.read_as(parent_id) } else { none }
}

// The right to look inside one parent's promises, and at what has become of them.
pub fn Viewer.reader_for(self, parent_id: Str) -> Reader {
  claim succeeds == (@is_teacher or parent_id == @id)
  claim if succeeds { result.owner == parent_id }

  if not @is_teacher and parent_id != @id { fail calls.forbidden("That isn't your promise.") }
  private_rows.read_as(parent_id)
}

pub fn Viewer.progress(self, db: State, need_id: Str, parent_id: Str) -> Progress {
  db.progress(@reader_for(parent_id), need_id)
}

// Returns why the viewer can't change their own promise of a need, or none if they can. The board
// asks this too, so the page offers only what the server would allow.
pub fn Viewer.promise_refusal(self, own: Progress, day: Day, now: Moment) -> Str? {
  if @family is none { return "You need to be in a family to promise something." }
  if day.is_over(now) { return "That filming day is over." }
  if day.has_started(now) {
    return "Filming has started, so that day's promises are closed."
  }

  if own.is_missed {
    return "The teacher has marked this as not coming. Tell them if you can bring it after all."
  }

  none
}
