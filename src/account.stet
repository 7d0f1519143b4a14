// Joining, signing in, and a user's own account.
import calls { Edit }
import server/backend { Password, Session, Staff, Tx, User }
import ../share/joining { anyone_may_join }
import ./access
import ./account_mail
import ./roles { Role }
import ./state { database, SavedName, State }

pub type UserName = state.UserName

pub data Me { name: UserName, role: Role, may_draft: Bool, may_supervise: Bool }

export query me(user: User, db: State) -> Me {
  Me {
    name: own_name(db, user.id),
    role: roles.with_rank(user.role),
    may_draft: access.may_draft(user),
    may_supervise: access.may_supervise(user),
  }
}

// The first supervisor comes from the server's settings, and has no name of their own until this.
export mutation rename(
  staff: Staff,
  edit db: State,
  edit tx: Tx,
  name: Edit<UserName>,
) -> UserName {
  db.set_name(tx, staff.id, name.over(own_name(db, staff.id)))
}

fn own_name(db: State, user_id: Str) -> UserName {
  db.names.get(user_id)?.current else panic("every account is added with a name")
}

// The page calls this twice: the first call mails a code, and the second brings it. Without that, a
// stranger could take someone's address, and be given their records by staff who go by it. The
// function that's passed last runs in the transaction that adds the user. It can refuse them or
// save rows.
export mutation join(
  edit session: Session,
  name: UserName,
  email: Text,
  password: Password,
  code: Text?,
) by anyone {
  safe to repeat

  if not anyone_may_join { fail calls.forbidden("You need an invitation to join.") }
  account_mail.check_can_send()
  backend.sign_up_with_code(edit session, email, password, code, database, (draft, user) => {
    draft.state.names.insert(user.id, SavedName(name))
  })
}

export mutation sign_in(edit session: Session, email: Text, password: Password) by anyone {
  safe to repeat

  backend.sign_in(edit session, email, password, database)
}

export mutation change_password(
  edit session: Session,
  user: User,
  old_password: Password,
  new_password: Password,
) {
  backend.change_password(edit session, user, old_password, new_password, database, (_, _) => {})
}
