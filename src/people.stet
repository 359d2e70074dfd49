// What directors and admins do to other people's accounts. Each can change those of a lower rank,
// and admins can also demote or disable each other. Nobody can change their own, so an admin is
// always left.
//
// Nothing here sets a password or an address, since whoever can do that can sign in as anyone, and
// read what's private to them. People choose their own passwords, by a link that's mailed to them.
import calls
import fields
import server/backend { After, Now, Staff, Tx, User }
import server/members
import server/password_reset
import ./access
import ./account
import ./account { UserName }
import ./account_mail
import ./cairo
import ./notices
import ./offer { OfferKey }
import ./offering
import ./promises { Caller }
import ./roles
import ./roles { Role }
import ./state { database, State }

// If the role went to whoever joined first, a stranger could take over a new server. If no admin
// can sign in, a new ADMIN_EMAIL adds another, who can then disable the old ones.
pub fn add_first_admin() {
  members.add_admin_from_env_with(
    "ADMIN_EMAIL",
    "ADMIN_PASSWORD",
    database,
    Role.admin.rank(),
    (draft, admin) => { draft.state.names.insert(admin.id, "Admin") },
  )
}

pub data Person {
  key id: Text,
  name: Text,
  email: Text,
  role: Role,
  is_invited: Bool,
  is_disabled: Bool,
  may_change: Bool,
}

pub Person is fields.Fields

export query list(staff: Staff) -> List<Person> {
  database.members().list().items.map(member => Person {
    id: member.id,
    name: account.name_of(database.state(), member.id),
    email: member.name,
    role: roles.with_rank(member.role),
    is_invited: member.invited,
    is_disabled: member.disabled,
    may_change: member.role < staff.role
      or (member.role == staff.role and staff.role >= Role.admin.rank() and member.id != staff.id),
  })
}

// Adds a member, and mails them a link. Until they've used it, inviting them again sends a new one.
// Checking the mail settings needs a port, which a transaction can't use. So this returns `After`,
// and Invitation's `save` is the transaction.
export mutation invite(_: Staff, name: UserName, email: Text, role: Role) -> After<Invitation, ()> {
  account_mail.check_can_send()
  After(Invitation { name, email, role })
}

data Invitation { name: UserName, email: Text, role: Role }

Invitation is backend.Change {
  fn save(self, staff: Staff, edit db: State, edit tx: Tx) {
    if @role is not :actor { roles.check_at_least(staff.role, :admin) }
    member = password_reset.invite(edit tx, @email, members.as_staff(staff), database)
    members.set_role(edit tx, member.id, @role.rank(), members.as_staff(staff), database)
    db.names.put(member.id, @name)
    update_listing(staff, edit db, edit tx, member.id, agreed: none)
  }
}

// Removes someone who hasn't accepted, which ends their link and frees their address.
export mutation withdraw(staff: Staff, edit db: State, edit tx: Tx, id: Text) {
  members.withdraw_invitation(edit tx, id, members.as_staff(staff), database)
  db.names.remove(id)
}

// How many offers would be withdrawn if this person left the roster. The page asks about them
// first, and passes the count back as `agreed`, in case it has changed.
export query offers_at_stake(user: User, db: State, now: Now, id: Text) -> Int {
  access.check_is_director(user)
  access.offers_at_stake(db, user, id, cairo.today(now)).size
}

export mutation set_role(
  staff: Staff,
  edit db: State,
  edit tx: Tx,
  id: Text,
  role: Role,
  agreed: Int? = none,
) {
  roles.check_at_least(staff.role, :admin)
  members.set_role(edit tx, id, role.rank(), members.as_staff(staff), database)
  update_listing(staff, edit db, edit tx, id, agreed)
}

// For someone who has left. They're signed out and can't sign in, and their rows stay, though any
// parts that they hold are withdrawn.
export mutation set_disabled(
  staff: Staff,
  edit db: State,
  edit tx: Tx,
  id: Text,
  is_disabled: Bool,
  agreed: Int? = none,
) {
  if is_disabled {
    members.disable(edit tx, id, members.as_staff(staff), database)
  } else {
    members.enable(edit tx, id, members.as_staff(staff), database)
  }

  update_listing(staff, edit db, edit tx, id, agreed)
}

// The search reads only the State, so it's told there who can't be cast. Call this after any change
// to a role, or to whether an account is disabled.
fn update_listing(staff: Staff, edit db: State, edit tx: Tx, id: Str, agreed: Int?) {
  claim if succeeds {
    promises.are_kept(old db, db, Caller.of_change(old tx), cairo.today(old tx.now))
  }

  claim every key: OfferKey {
    promises.offer_at(db, key) is none or promises.offer_at(old db, key) is not none
  }

  member = tx.members.get(id) else return
  if member.disabled or member.role != Role.actor.rank() {
    take_off_the_roster(User.of_staff(staff), edit db, edit tx, id, agreed)
  } else {
    db.unlisted.remove(id)
  }
}

fn take_off_the_roster(user: User, edit db: State, edit tx: Tx, id: Text, agreed: Int?) {
  claim if succeeds {
    promises.are_kept(old db, db, Caller.of_change(old tx), cairo.today(old tx.now))
  }

  claim every key: OfferKey {
    promises.offer_at(db, key) is none or promises.offer_at(old db, key) is not none
  }

  // The proofs don't know this of a user who was made from a `Staff`.
  if user.id != tx.user_id or user.role > tx.role { panic("a change is made for its caller") }

  today = cairo.today(tx.now)
  ending = access.offers_at_stake(db, user, id, today)
  if agreed is some(count) and count != ending.size {
    fail calls.invalid("Their offers have changed since you looked, so nothing was done.")
  }

  offering.withdraw_offers(edit db, edit tx, ending)
  for placed in ending { notices.left_the_roster(db, edit tx, placed) }
  spec (caller, withdrawn) = (Caller.of_change(old tx), db)
  proof promises.directors_edit_keeps_them(old db, db, ending, caller, today)
  db.unlisted.put(id, ())
  proof promises.leaving_keeps_them(old db, withdrawn, db, id, caller, today)
}
