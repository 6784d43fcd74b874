// Joining, signing in, and a user's own account.
import calls { Edit }
import server/backend { Password, Session, Tx, User }
import ../share/joining { anyone_may_join }
import ./account_mail
import ./names
import ./roles
import ./singers { known_singer }
import ./state { Singer, State, database }

pub type UserName = names.UserName

pub data Me { id: Text, name: Text, is_teacher: Bool }

export query me(user: User, db: State) -> Me {
  Me {
    id: user.id,
    name: known_singer(db, user.id).shown_name(),
    is_teacher: roles.is_teacher(user.role),
  }
}

export mutation rename(edit db: State, edit tx: Tx, name: Edit<UserName>) -> UserName {
  var singer = known_singer(db, tx.user_id)
  typed = name.over(singer.shown_name())
  names.check_shows(typed)
  singer.rename(typed)
  db.singers.put(tx.user_id, singer)
  singer.shown_name()
}

// The page calls this twice: the first call mails a code, and the second brings it. Without that, a
// stranger could take someone's address, and be given their records by a teacher who goes by it.
// The function that's passed last runs in the transaction that adds the user. It can refuse them or
// save rows.
export mutation join(
  edit session: Session,
  name: UserName,
  email: Text,
  password: Password,
  code: Text?,
) by anyone {
  safe to repeat

  if not anyone_may_join { fail calls.forbidden("You need an invitation to join.") }
  names.check_shows(name)
  account_mail.check_can_send()
  backend.sign_up_with_code(edit session, email, password, code, database, (draft, user) => {
    draft.state.singers.insert(user.id, Singer(name))
  })
}

export mutation sign_in(edit session: Session, email: Text, password: Password) by anyone {
  safe to repeat

  backend.sign_in(edit session, email, password, database)
}

export mutation change_password(
  edit session: Session,
  user: User,
  old_password: Password,
  new_password: Password,
) {
  backend.change_password(edit session, user, old_password, new_password, database, (_, _) => {})
}
