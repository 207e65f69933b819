// What coordinators and admins do to other people's accounts. Each can change those of a lower
// rank, and admins can also demote or disable each other. Nobody can change their own, so an admin
// is always left.
//
// Nothing here sets a password or an address, since whoever can do that can sign in as anyone, and
// read what's private to them. People choose their own passwords, by a link that's mailed to them.
import calls
import fields
import time { Date }
import server/backend { After, Staff, Tx }
import server/members
import server/password_reset
import ../share/naming { NameCell }
import ./account_mail
import ./names
import ./profile { check_name_is_free }
import ./rides
import ./roles
import ./roles { Role }
import ./state { Person, State, UserName, database }

// If the role went to whoever joined first, a stranger could take over a new server. If no admin
// can sign in, a new ADMIN_EMAIL adds another, who can then disable the old ones.
pub fn add_first_admin() {
  members.add_admin_from_env_with(
    "ADMIN_EMAIL",
    "ADMIN_PASSWORD",
    database,
    Role.admin.rank(),
    (draft, admin) => {
      draft.state.people.insert(admin.id, Person { name: name_for_admin(draft.state, admin.id) })
    },
  )
}

// The first of "Admin", "Admin 2" and so on that's free.
fn name_for_admin(db: State, id: Str) -> UserName {
  claim not db.is_name_taken(id, result)

  var name = "Admin", number = 1
  while db.is_name_taken(id, name) {
    number += 1
    name = "Admin {number}"
  }

  UserName.of(name) else panic("a numbered name is short enough")
}

pub data Account {
  key id: Text,
  bare_name: NameCell,
  email: Text,
  role: Role,
  is_invited: Bool,
  is_disabled: Bool,
  may_change: Bool,
}

pub Account is fields.Fields

export query list(staff: Staff) -> List<Account> {
  database.members().list().items.map(member => {
    name = database.state().person(member.id).name
    Account {
      id: member.id,
      bare_name: names.cell(name),
      email: member.name,
      role: roles.with_rank(member.role),
      is_invited: member.invited,
      is_disabled: member.disabled,
      may_change: member.role < staff.role
        or (member.role == staff.role
          and staff.role >= Role.admin.rank()
          and member.id != staff.id),
    }
  })
}

// Adds a member, and mails them a link. Until they've used it, inviting them again sends a new one.
// Checking the mail settings needs a port, which a transaction can't use. So this returns `After`,
// and Invitation's `save` is the transaction.
export mutation invite(_: Staff, name: UserName, email: Text, role: Role) -> After<Invitation, ()> {
  account_mail.check_can_send()
  After(Invitation { name, email, role })
}

data Invitation { name: UserName, email: Text, role: Role }

Invitation is backend.Change {
  fn save(self, staff: Staff, edit db: State, edit tx: Tx) {
    if @role is not :member { roles.check_at_least(staff.role, :admin) }
    member = password_reset.invite(edit tx, @email, members.as_staff(staff), database)
    members.set_role(edit tx, member.id, @role.rank(), members.as_staff(staff), database)
    check_name_is_free(db, member.id, @name)
    db.people.put(member.id, Person { name: @name, seats: db.people.get(member.id)?.seats })
  }
}

// Removes someone who hasn't accepted, which ends their link and frees their address.
export mutation withdraw(staff: Staff, edit db: State, edit tx: Tx, id: Text) {
  members.withdraw_invitation(edit tx, id, members.as_staff(staff), database)
  set_has_left(edit db, tx, id, true)
}

export mutation set_role(staff: Staff, edit _db: State, edit tx: Tx, id: Text, role: Role) {
  roles.check_at_least(staff.role, :admin)
  members.set_role(edit tx, id, role.rank(), members.as_staff(staff), database)
}

// For someone who has left. They're signed out and can't sign in, and their trips stay.
export mutation set_disabled(
  staff: Staff,
  edit db: State,
  edit tx: Tx,
  id: Text,
  is_disabled: Bool,
) {
  // Nobody is counted on for a seat or a car after they've left.
  claim if succeeds and is_disabled {
    every day: Date { day < db.today(tx.now) or db.rides.row((day, id)) is none }
  }

  if is_disabled {
    members.disable(edit tx, id, members.as_staff(staff), database)
  } else {
    members.enable(edit tx, id, members.as_staff(staff), database)
  }

  set_has_left(edit db, tx, id, is_disabled)
}

// Someone who leaves gives up their coming days.
fn set_has_left(edit db: State, tx: Tx, id: Text, has_left: Bool) {
  is_found = db.people.update(id, person => { person.has_left = has_left })
  if not is_found { fail calls.not_found("That person isn't in the carpool.") }
  if has_left {
    rides.clear_from(edit db, db.today(tx.now), id)
  } else {
    check_name_is_free(db, id, db.person(id).name)
  }
}
