// What the referee does to other people's accounts. Referees can demote or disable each other, but
// nobody can change their own account, so a referee is always left.
//
// Nothing here sets a password or an address, since whoever can do that can sign in as anyone, and
// read what's private to them. People choose their own passwords, by a link that's mailed to them.
import calls { Edit }
import server/backend { After, Staff, Tx }
import server/members
import server/password_reset
import ../share/roles { Role }
import ../share/words { Name, TypedName }
import ./account
import ./account_mail
import ./state { database, State }

// If the role went to whoever joined first, a stranger could take over a new server. If no referee
// can sign in, a new ADMIN_EMAIL adds another, who can then disable the old ones.
pub fn add_first_referee() {
  members.add_admin_from_env_with(
    "ADMIN_EMAIL",
    "ADMIN_PASSWORD",
    database,
    Role.referee.rank,
    (draft, referee) => {
      draft.state.names.insert(referee.id, stand_in_name(draft.state, referee.id))
    },
  )
}

// An earlier referee who was added this way may never have chosen a name of their own.
fn stand_in_name(db: State, user_id: Str) -> Name {
  var name: Name = "Meet referee", number = 1
  while db.is_name_taken(name, user_id) {
    number += 1
    name = "Meet referee {number}"
  }

  name
}

// What someone does at a meet. The club decides whose notes a coach can read.
pub data Duty { role: Role, club_id: Text? }

pub data Person {
  key id: Text,
  name: Text,
  email: Text,
  duty: Duty,
  is_invited: Bool,
  is_disabled: Bool,
  may_change: Bool,
}

export query list(staff: Staff) -> List<Person> {
  database.members().list().items.map(member => Person {
    id: member.id,
    name: account.name_of(database.state(), member.id),
    email: member.name,
    duty: duty_of(database.state(), member),
    is_invited: member.invited,
    is_disabled: member.disabled,
    may_change: member.id != staff.id,
  })
}

pub data Club { key id: Text, name: Text }

// Every club that has been on a start list.
export query clubs(_: Staff, db: State) -> List<Club> {
  db.clubs.all().map(row => Club { id: row.key(), name: row.value() })
}

// Adds a member, and mails them a link. Until they've used it, inviting them again sends a new one.
// Checking the mail settings needs a port, which a transaction can't use. So this returns `After`,
// and Invitation's `save` is the transaction.
export mutation invite(
  _: Staff,
  name: TypedName,
  email: Text,
  role: Role,
  club_id: Text? = none,
) -> After<Invitation, ()> {
  account_mail.check_can_send()
  After(Invitation { name, email, role, club_id })
}

data Invitation { name: TypedName, email: Text, role: Role, club_id: Text? }

Invitation is backend.Change {
  fn save(self, staff: Staff, edit db: State, edit tx: Tx) {
    member = password_reset.invite(edit tx, @email, members.as_staff(staff), database)
    members.set_role(edit tx, member.id, @role.rank, members.as_staff(staff), database)
    account.put_name(edit db, member.id, @name)
    put_club(edit db, member.id, @club_id)
  }
}

// Removes someone who hasn't accepted, which ends their link and frees their address.
export mutation withdraw(staff: Staff, edit db: State, edit tx: Tx, id: Text) {
  members.withdraw_invitation(edit tx, id, members.as_staff(staff), database)
  db.names.remove(id)
  db.coaches.remove(id)
}

export mutation set_duty(
  staff: Staff,
  edit db: State,
  edit tx: Tx,
  id: Text,
  duty: Edit<Duty>,
) -> Duty {
  member = tx.members.get(id) else fail calls.not_found("That account has been deleted.")
  chosen = duty.over(duty_of(db, member))
  members.set_role(edit tx, id, chosen.role.rank, members.as_staff(staff), database)
  put_club(edit db, id, chosen.club_id)
  chosen
}

fn duty_of(db: State, member: members.Member) -> Duty {
  Duty { role: roles.with_rank(member.role), club_id: db.coaches.get(member.id) }
}

fn put_club(edit db: State, user_id: Str, club_id: Text?) {
  id = club_id else return db.coaches.remove(user_id)
  if not db.clubs.has(id) { fail calls.not_found("That club isn't on any start list.") }
  db.coaches.put(user_id, id)
}

// For someone who has left. They're signed out and can't sign in, and their rows stay.
export mutation set_disabled(
  staff: Staff,
  edit _db: State,
  edit tx: Tx,
  id: Text,
  is_disabled: Bool,
) {
  if is_disabled {
    members.disable(edit tx, id, members.as_staff(staff), database)
  } else {
    members.enable(edit tx, id, members.as_staff(staff), database)
  }
}
