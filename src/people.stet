// What teachers do to other people's accounts. They can demote or disable each other, but not
// themselves, so a teacher is always left.
//
// Nothing here sets a password or an address, since whoever can do that can sign in as anyone, and
// read what's private to them. People choose their own passwords, by a link that's mailed to them.
import fields
import server/backend { After, Staff, Tx }
import server/members
import server/password_reset
import ./account
import ./account { UserName }
import ./account_mail
import ./families { FamilyName }
import ./roles
import ./roles { Role }
import ./state { database, State }

// If the role went to whoever joined first, a stranger could take over a new server. If no teacher
// can sign in, a new ADMIN_EMAIL adds another, who can then disable the old ones.
pub fn add_first_teacher() {
  members.add_admin_from_env_with(
    "ADMIN_EMAIL",
    "ADMIN_PASSWORD",
    database,
    Role.teacher.rank(),
    (draft, teacher) => { draft.state.names.insert(teacher.id, "Teacher") },
  )
}

pub data Person {
  key id: Text,
  name: Text,
  email: Text,
  family: FamilyName?,
  role: Role,
  is_waiting: Bool,  // to be put in a family
  is_invited: Bool,
  is_disabled: Bool,
  may_change: Bool,
}

pub Person is fields.Fields

// Those who are waiting come first, and then each family in turn.
export query list(staff: Staff) -> List<Person> {
  db = database.state()
  everyone = database.members().list().items.map(member => describe(db, staff, member))
  everyone.sorted_by(person => (not person.is_waiting, person.family else "", person.name))
}

fn describe(db: State, staff: Staff, member: members.Member) -> Person {
  (family, role) = (db.families.get(member.id), roles.with_rank(member.role))
  Person {
    id: member.id,
    name: account.name_of(db, member.id),
    email: member.name,
    family,
    role,
    is_waiting: family is none and role is :parent and not member.disabled,
    is_invited: member.invited,
    is_disabled: member.disabled,
    may_change: member.id != staff.id,
  }
}

// Adds a member, and mails them a link. Until they've used it, inviting them again sends a new one.
// Checking the mail settings needs a port, which a transaction can't use. So this returns `After`,
// and Invitation's `save` is the transaction.
export mutation invite(
  _: Staff,
  name: UserName,
  email: Text,
  family: FamilyName?,
  role: Role,
) -> After<Invitation, ()> {
  account_mail.check_can_send()
  After(Invitation { name, email, family, role })
}

data Invitation { name: UserName, email: Text, family: FamilyName?, role: Role }

Invitation is backend.Change {
  fn save(self, staff: Staff, edit db: State, edit tx: Tx) {
    member = password_reset.invite(edit tx, @email, members.as_staff(staff), database)
    members.set_role(edit tx, member.id, @role.rank(), members.as_staff(staff), database)
    db.names.put(member.id, @name)
    if @family is some(family) { families.place(staff, edit db, edit tx, member.id, family) }
  }
}

// Removes someone who hasn't accepted, which ends their link and frees their address.
export mutation withdraw(staff: Staff, edit db: State, edit tx: Tx, id: Text) {
  members.withdraw_invitation(edit tx, id, members.as_staff(staff), database)
  db.names.remove(id)
  db.families.remove(id)
}

export mutation set_role(staff: Staff, edit _db: State, edit tx: Tx, id: Text, role: Role) {
  members.set_role(edit tx, id, role.rank(), members.as_staff(staff), database)
}

// For someone who has left. They're signed out and can't sign in, and their rows stay. They leave
// their family too, so that the board stops counting on them.
export mutation set_disabled(
  staff: Staff,
  edit db: State,
  edit tx: Tx,
  id: Text,
  is_disabled: Bool,
) {
  if is_disabled {
    members.disable(edit tx, id, members.as_staff(staff), database)
    db.families.remove(id)
  } else {
    members.enable(edit tx, id, members.as_staff(staff), database)
  }
}
