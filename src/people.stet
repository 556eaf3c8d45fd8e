// What supervisors and admins do to other people's accounts. Each can change those of a lower rank,
// and admins can also demote or disable each other. Nobody can change their own, so an admin is
// always left.
//
// Nothing here sets a password or an address, since whoever can do that can sign in as anyone, and
// read what's private to them. People choose their own passwords, by a link that's mailed to them.
import calls
import settings
import unicode
import server/backend { After, Staff, Tx }
import server/config
import server/members { Member }
import server/password_reset
import ../share/labels
import ../share/names { UserName }
import ./account
import ./account_mail
import ./history
import ./roles
import ./roles { Role }
import ./standing
import ./state { database, State }

// If the role went to whoever joined first, a stranger could take over a new server. If no admin
// can sign in, a new ADMIN_EMAIL adds another, who can then disable the old ones.
pub fn add_first_admin() {
  name = UserName.of("{settings.text("ADMIN_NAME") else "Admin"}")
    else fail config.invalid("ADMIN_NAME", "set it to a name of up to 100 characters")
  members.add_admin_from_env_with(
    "ADMIN_EMAIL",
    "ADMIN_PASSWORD",
    database,
    Role.admin.rank(),
    (draft, admin) => { draft.state.names.insert(admin.id, name) },
  )
}

pub data Person {
  key id: Text,
  name: Text,
  email: Text,
  role: Role,
  is_invited: Bool,
  is_disabled: Bool,
  may_change: Bool,
}

export query list(staff: Staff) -> List<Person> {
  database.members().list().items.map(member => Person {
    id: member.id,
    name: account.name_of(database.state(), member.id),
    email: member.name,
    role: roles.with_rank(member.role),
    is_invited: member.invited,
    is_disabled: member.disabled,
    may_change: member.role < staff.role
      or (member.role == staff.role and staff.role >= Role.admin.rank() and member.id != staff.id),
  })
}

// Adds a member, and mails them a link. Until they've used it, inviting them again sends a new one.
// Checking the mail settings needs a port, which a transaction can't use. So this returns `After`,
// and Invitation's `save` is the transaction.
export mutation invite(_: Staff, name: UserName, email: Text, role: Role) -> After<Invitation, ()> {
  account_mail.check_can_send()
  After(Invitation { name, email, role })
}

data Invitation { name: UserName, email: Text, role: Role }

Invitation is backend.Change {
  fn save(self, staff: Staff, edit db: State, edit tx: Tx) {
    claim if succeeds {
      any password_reset.invite(_, _, _, _) returned member { is_logged(old db, db, tx, member.id) }
    }

    if @role is not :counter { roles.check_at_least(staff.role, :admin) }
    member = password_reset.invite(edit tx, @email, members.as_staff(staff), database)
    check_name_is_free(db, tx, member.id, @name)
    if member.role != @role.rank() { change_role(staff, edit tx, member.id, @role) }
    again = if db.names.has(member.id) { " again" } else { "" }
    db.names.put(member.id, @name)
    entry = "Invited {named(db, member)}{again} as {@role.with_article()}."
    history.record(edit db, tx, entry, account_id: member.id)
  }
}

// A report knows people only by their names. Someone who is invited again may keep theirs, even if
// it's shared.
fn check_name_is_free(db: State, tx: Tx, id: Str, name: Str) {
  if db.names.get(id) is some(own) and look_alike(own, name) { return }

  // This goes by the accounts, since `names` still has those whose invitations were withdrawn.
  for other in tx.members.list().items {
    taken = account.name_of(db, other.id)
    if look_alike(taken, name) {
      fail calls.invalid(
        "There's already someone named {taken}. Add an initial to tell them apart.",
        field: "name",
      )
    }
  }
}

// These are the two ways in which `shelves.find` matches a name.
fn look_alike(a: Str, b: Str) -> Bool {
  unicode.name_key(a) == unicode.name_key(b) or labels.plain(a) == labels.plain(b)
}

// Removes someone who hasn't accepted, which ends their link and frees their address and their
// name. Their row in `names` stays, since they may have been given a shelf that has to be taken
// back.
export mutation withdraw(staff: Staff, edit db: State, edit tx: Tx, id: Text) {
  claim if succeeds { is_logged(old db, db, tx, id) }

  before = tx.members.get(id)
  members.withdraw_invitation(edit tx, id, members.as_staff(staff), database)
  if before is some(member) {
    history.record(edit db, tx, "Withdrew the invitation to {named(db, member)}.", account_id: id)
  }
}

export mutation set_role(staff: Staff, edit db: State, edit tx: Tx, id: Text, role: Role) {
  claim if succeeds and members.set_role called { is_logged(old db, db, tx, id) }

  roles.check_at_least(staff.role, :admin)
  member = tx.members.get(id) else fail calls.not_found("That account has been removed.")
  if member.role == role.rank() { return }
  change_role(staff, edit tx, id, role)
  history.record(edit db, tx, "Made {named(db, member)} {role.with_article()}.", account_id: id)
}

fn change_role(staff: Staff, edit tx: Tx, id: Str, role: Role) {
  if role is :counter {
    fail calls.forbidden("Someone who has had access to the register can't be made a counter.")
  }

  members.set_role(edit tx, id, role.rank(), members.as_staff(staff), database)
}

// For someone who has left. They're signed out and can't sign in, and their rows stay.
export mutation set_disabled(
  staff: Staff,
  edit db: State,
  edit tx: Tx,
  id: Text,
  is_disabled: Bool,
) {
  claim if succeeds and (old tx).members.get(id)?.disabled != is_disabled {
    is_logged(old db, db, tx, id)
  }

  before = tx.members.get(id)
  if is_disabled {
    members.disable(edit tx, id, members.as_staff(staff), database)
  } else {
    members.enable(edit tx, id, members.as_staff(staff), database)
  }

  if before is some(member) and member.disabled != is_disabled {
    verb = if is_disabled { "Disabled" } else { "Enabled" }
    history.record(edit db, tx, "{verb} {named(db, member)}.", account_id: id)
  }
}

// Whether the log has one more entry, which is by the caller and about this account.
spec fn is_logged(before: State, after: State, tx: Tx, id: Str) -> Bool {
  after.log.size() == before.log.size() + 1
    and after.log.row(after.log.size()) is some(stored)
    and standing.inside(stored) is some(event)
    and event.stamp.user_id == tx.user_id
    and event.account_id == id
}

// How the log refers to someone. A member's `name` is their address.
fn named(db: State, member: Member) -> Text { "{account.name_of(db, member.id)} ({member.name})" }
