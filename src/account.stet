// Signing in, and a user's own account.
import calls { Edit }
import server/backend { Password, Session, Staff, Tx, User }
import ./access
import ./roles { Role }
import ./state { database, State }

pub type UserName = state.UserName

pub data Me { name: UserName, role: Role, may_draft: Bool, may_supervise: Bool }

export query me(user: User, db: State) -> Me {
  Me {
    name: own_name(db, user.id),
    role: roles.with_rank(user.role),
    may_draft: access.may_draft(user),
    may_supervise: access.may_supervise(user),
  }
}

// The first supervisor comes from the server's settings, and has no name of their own until this.
export mutation rename(
  staff: Staff,
  edit db: State,
  edit tx: Tx,
  name: Edit<UserName>,
) -> UserName {
  db.set_name(tx, staff.id, name.over(own_name(db, staff.id)))
}

fn own_name(db: State, user_id: Str) -> UserName {
  db.names.get(user_id)?.current else panic("every account is added with a name")
}

// Nobody joins by themselves, and no screen offers it. A caller who tries is told why.
export mutation join(
  edit _session: Session,
  name: UserName,
  email: Text,
  password: Password,
  code: Text?,
) by anyone {
  safe to repeat

  // A request with a field that isn't listed above would get some other refusal.
  _ = (name, email, password, code)
  fail calls.forbidden("You need an invitation to join.")
}

export mutation sign_in(edit session: Session, email: Text, password: Password) by anyone {
  safe to repeat

  backend.sign_in(edit session, email, password, database)
}

export mutation change_password(
  edit session: Session,
  user: User,
  old_password: Password,
  new_password: Password,
) {
  backend.change_password(edit session, user, old_password, new_password, database, (_, _) => {})
}
