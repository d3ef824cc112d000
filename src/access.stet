// Who may see and do what. An export that takes `Staff` is only for teachers, and any other asks
// this module.
import server/backend { User }
import ./roles

pub fn is_teacher(user: User) -> Bool { roles.with_rank(user.role) is :teacher }
