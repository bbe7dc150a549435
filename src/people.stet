// What the head does to other people's accounts. Heads can also demote or disable each other.
// Nobody can change their own account here, so a head is always left.
//
// Nothing here sets a password or an address, since whoever can do that can sign in as anyone, and
// read what's private to them. People choose their own passwords, by a link that's mailed to them.
import fields
import server/backend { After, Staff, Tx }
import server/members
import server/password_reset
import ./account
import ./account { UserName }
import ./account_mail
import ./roles
import ./roles { Role }
import ./state { database, State }

// If the role went to whoever joined first, a stranger could take over a new server. If no head
// can sign in, a new ADMIN_EMAIL adds another, who can then disable the old ones.
pub fn add_first_head() {
  members.add_admin_from_env_with(
    "ADMIN_EMAIL",
    "ADMIN_PASSWORD",
    database,
    Role.head.rank(),
    (draft, head) => {
      draft.state.names.insert(head.id, free_title(draft.state, head.id))
    },
  )
}

// An earlier head may never have chosen a name of their own.
fn free_title(db: State, head_id: Str) -> UserName {
  claim not db.is_name_taken(result, head_id)

  var title: UserName = "Head of Legal", number = 1
  while db.is_name_taken(title, head_id) {
    number += 1
    title = "Head of Legal {number}"
  }

  title
}

pub data Person {
  key id: Text,
  name: Text,
  email: Text,
  role: Role,
  is_invited: Bool,
  is_disabled: Bool,
  may_change: Bool,
}

pub Person is fields.Fields

export query list(head: Staff) -> List<Person> {
  database.members().list().items.map(member => Person {
    id: member.id,
    name: account.name_of(database.state(), member.id),
    email: member.name,
    role: roles.with_rank(member.role),
    is_invited: member.invited,
    is_disabled: member.disabled,
    may_change: member.id != head.id,
  })
}

// Adds a member, and mails them a link. Until they've used it, inviting them again sends a new one.
// Checking the mail settings needs a port, which a transaction can't use. So this returns `After`,
// and Invitation's `save` is the transaction.
export mutation invite(_: Staff, name: UserName, email: Text, role: Role) -> After<Invitation, ()> {
  account_mail.check_can_send()
  After(Invitation { name, email, role })
}

data Invitation { name: UserName, email: Text, role: Role }

Invitation is backend.Change {
  fn save(self, head: Staff, edit db: State, edit tx: Tx) {
    member = password_reset.invite(edit tx, @email, members.as_staff(head), database)
    members.set_role(edit tx, member.id, @role.rank(), members.as_staff(head), database)
    account.set_name(edit db, member.id, @name)
    db.inviters.put(member.id, head.id)
  }
}

// Removes someone who hasn't accepted, which ends their link and frees their address.
export mutation withdraw(head: Staff, edit db: State, edit tx: Tx, id: Text) {
  members.withdraw_invitation(edit tx, id, members.as_staff(head), database)
  db.names.remove(id)
  db.inviters.remove(id)
}

export mutation set_role(head: Staff, edit db: State, edit tx: Tx, id: Text, role: Role) {
  if role != :head { withdraw_invitations_from(head, edit db, edit tx, id) }
  members.set_role(edit tx, id, role.rank(), members.as_staff(head), database)
}

// For someone who has left. They're signed out and can't sign in, and their rows stay.
export mutation set_disabled(
  head: Staff,
  edit db: State,
  edit tx: Tx,
  id: Text,
  is_disabled: Bool,
) {
  if is_disabled {
    withdraw_invitations_from(head, edit db, edit tx, id)
    members.disable(edit tx, id, members.as_staff(head), database)
  } else {
    members.enable(edit tx, id, members.as_staff(head), database)
  }
}

// Otherwise a head who is being removed could come back by a link that they've sent to themselves.
fn withdraw_invitations_from(head: Staff, edit db: State, edit tx: Tx, leaver_id: Str) {
  leaver = tx.members.get(leaver_id) else return
  if leaver.invited or not roles.is_head(leaver.role) { return }
  everyone = tx.members.list().items
  for member in everyone {
    // The first release didn't record who sent an invitation, so it may have been any head.
    may_be_theirs = (db.inviters.get(member.id) else leaver.id) == leaver.id
    if member.invited and may_be_theirs { withdraw(head, edit db, edit tx, member.id) }
  }
}
