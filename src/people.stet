// What teachers do to other people's accounts. They can also demote or disable each other. Nobody
// can change their own, so a teacher is always left.
//
// Nothing here sets a password or an address, since whoever can do that can sign in as anyone, and
// read what's private to them. People choose their own passwords, by a link that's mailed to them.
import calls
import fields
import server/backend { After, Staff, Tx }
import server/members { Member }
import server/password_reset
import ../share/voices { Cover }
import ./account_mail
import ./alphabet
import ./labels
import ./names { UserName }
import ./roles { Role }
import ./singers { known_singer }
import ./state { Singer, State, database }

// If the role went to whoever joined first, a stranger could take over a new server. If no teacher
// can sign in, a new ADMIN_EMAIL adds another, who can then disable the old ones.
pub fn add_first_teacher() {
  members.add_admin_from_env_with(
    "ADMIN_EMAIL",
    "ADMIN_PASSWORD",
    database,
    Role.teacher.rank(),
    (draft, teacher) => { draft.state.singers.insert(teacher.id, Singer("Teacher")) },
  )
}

pub data Account {
  key id: Text,
  name: Text,
  label: Text,
  email: Text,
  role: Role,
  is_invited: Bool,
  is_disabled: Bool,
  may_change: Bool,
  cover: Cover,  // how many parts they have
}

pub Account is fields.Fields

export query list(staff: Staff) -> List<Account> {
  // The accounts are read first, so that someone who joins just now can't be without their row.
  (accounts, db) = (database.members(), database.state())
  accounts.list().items.map(member => Account {
    id: member.id,
    name: known_singer(db, member.id).shown_name(),
    label: labels.label(db, accounts, member.id),
    email: member.name,
    role: roles.with_rank(member.role),
    is_invited: member.invited,
    is_disabled: member.disabled,
    may_change: member.id != staff.id,
    cover: Cover(db.standings_of(member.id)),
  })
}

// Adds a member, and mails them a link. Until they've used it, inviting them again sends a new one.
// Checking the mail settings needs a port, which a transaction can't use. So this returns `After`,
// and Invitation's `save` is the transaction.
export mutation invite(_: Staff, name: UserName, email: Text, role: Role) -> After<Invitation, ()> {
  names.check_shows(name)
  account_mail.check_can_send()
  After(Invitation { name, email, role })
}

data Invitation { name: UserName, email: Text, role: Role }

Invitation is backend.Change {
  fn save(self, staff: Staff, edit db: State, edit tx: Tx) {
    member = password_reset.invite(edit tx, @email, members.as_staff(staff), database)
    give_role(staff, edit tx, member.id, @role)
    invitee = db.singers.get(member.id) else {
      db.singers.insert(member.id, Singer(@name))
      return
    }

    // Under another name it may be another person, who would get this one's standing and turns.
    if invitee.name_key() != Singer(@name).name_key() {
      fail calls.invalid(
        "That address has already been invited as {invitee.shown_name()}. Use that name to send a new link, or withdraw the invitation first.",
        field: "email",
      )
    }
  }
}

// Removes someone who hasn't accepted, which ends their link and frees their address.
export mutation withdraw(staff: Staff, edit db: State, edit tx: Tx, id: Text) {
  // The account that's removed is that of the singer who leaves.
  claim before members.withdraw_invitation(id: removed) { removed == id }
  claim if succeeds {
    members.withdraw_invitation returned _ and is_marked(db, id, has_left: true)
  }

  members.withdraw_invitation(edit tx, id, members.as_staff(staff), database)
  _ = db.singers.update(id, singer => { singer.has_left = true })
}

// Returns the labels of those who are no longer invited as teachers because of it.
export mutation set_role(
  staff: Staff,
  edit db: State,
  edit tx: Tx,
  id: Text,
  role: Role,
) -> List<Text> {
  was = tx.members.get(id)
  give_role(staff, edit tx, id, role)
  demote_invitees_if_removed(staff, db, edit tx, id, was)
}

// For someone who has left. They're signed out and can't sign in, and their rows stay. It returns
// what `set_role` does.
export mutation set_disabled(
  staff: Staff,
  edit db: State,
  edit tx: Tx,
  id: Text,
  is_disabled: Bool,
) -> List<Text> {
  // The account and the singer's row change together, and in the same direction.
  claim before members.disable(id: disabled) { disabled == id and is_disabled }
  claim before members.enable(id: enabled) { enabled == id and not is_disabled }
  claim if succeeds { members.disable returned _ or members.enable returned _ }
  claim if succeeds { is_marked(db, id, has_left: is_disabled) }

  was = tx.members.get(id)
  _ = db.singers.update(id, singer => { singer.has_left = is_disabled })
  if is_disabled {
    members.disable(edit tx, id, members.as_staff(staff), database)
  } else {
    members.enable(edit tx, id, members.as_staff(staff), database)
  }

  demote_invitees_if_removed(staff, db, edit tx, id, was)
}

spec fn is_marked(db: State, id: Text, has_left: Bool) -> Bool {
  if db.singers.row(id) is some(singer) { singer.has_left == has_left }
}

// Give every role through this. The rules see each role that's set, but not the one that it
// replaces, so they'd take a singer who was made a singer again for a teacher who was demoted.
fn give_role(staff: Staff, edit tx: Tx, id: Str, role: Role) {
  if role is :teacher or tx.members.get(id)?.role != role.rank() {
    members.set_role(edit tx, id, role.rank(), members.as_staff(staff), database)
  }
}

// ## Removing a teacher

// This follows a change to an account, and is told how that `was`. If a teacher has been removed,
// any invitation to be one could be a way back in, so each becomes one to be a singer.
// Returns those invitees' labels, in alphabetical order.
fn demote_invitees_if_removed(
  staff: Staff,
  db: State,
  edit tx: Tx,
  id: Str,
  was: Member?,
) -> List<Text> {
  (some(before), some(after)) =
    (was, tx.members.get(id)) else panic("the account has just been changed")
  if not removes_a_teacher(before, after) { return [] }

  invitees = tx.members.list().items.filter(it => it.invited and roles.is_teacher(it.role))
  for invitee in invitees { give_role(staff, edit tx, invitee.id, :singer) }
  invitees.map(it => labels.label(db, tx.members, it.id)).sorted_by(it => alphabet.sort_key(it))
}

// Someone who is only invited has had no chance to invite anyone. A teacher who is disabled could
// be enabled again, so making them a singer still counts.
fn removes_a_teacher(before: Member, after: Member) -> Bool {
  has_joined_as_teacher = roles.is_teacher(before.role) and not before.invited
  is_demoted = not roles.is_teacher(after.role)
  is_newly_disabled = after.disabled and not before.disabled
  has_joined_as_teacher and (is_demoted or is_newly_disabled)
}
