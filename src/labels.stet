// What a teacher is shown in place of a singer's name, so that no two are taken for each other.
// A label may have an email address in it, so main.stet says who may ask for one.
import server/members { Members }
import ./names
import ./singers { known_singer }
import ./state { State }

// The name, with the address if the name is shared.
pub fn label(db: State, accounts: Members, id: Str) -> Text {
  claim is_label(result, db, accounts, id)

  singer = known_singer(db, id)
  if not is_shared(db, id, singer) { return singer.shown_name() }

  // Someone whose invitation was withdrawn has no account.
  "{singer.shown_name()} ({accounts.get(id)?.name else "left"})"
}

pub fn label_in_turn(db: State, accounts: Members, id: Str) -> Text {
  claim db.singers.row(id) is some(row)
    and if row.has_left and has_shared_name(db, id, row) {
      result == "{row.shown_name()} (left)"
    } else {
      is_label(result, db, accounts, id)
    }

  singer = known_singer(db, id)
  if singer.has_left and is_shared(db, id, singer) { return "{singer.shown_name()} (left)" }
  label(db, accounts, id)
}

// A name with an @ in it could imitate another's label, and someone with no name has only an
// address to be known by.
fn is_shared(db: State, id: Str, singer: state.Singer) -> Bool {
  claim result == has_shared_name(db, id, singer)

  name = singer.shown_name()
  if name.has('@') or name == names.no_name { return true }
  for row in db.singers.all_with_key(it => it.name, singer.name_key()) {
    if row.key() != id { return true }
  }

  false
}

// ## What's proved

pub spec fn is_label(shown: Text, db: State, accounts: Members, id: Text) -> Bool {
  db.singers.row(id) is some(singer)
    and if not has_shared_name(db, id, singer) {
      shown == singer.shown_name()
    } else if accounts.get(id) is some(account) {
      shown == "{singer.shown_name()} ({account.name})"
    } else {
      shown == "{singer.shown_name()} (left)"
    }
}

spec fn has_shared_name(db: State, id: Text, singer: state.Singer) -> Bool {
  singer.shown_name().has('@') or singer.shown_name() == names.no_name or any other: Text {
    other != id
      and db.singers.row(other) is some(row)
      and not row.has_left
      and row.name_key() == singer.name_key()
  }
}

// Whatever they call themselves, two singers who haven't left never have the same label. That their
// addresses differ, and look like addresses, is up to Stet's accounts.
pub proof fn no_two_are_alike(db: State, accounts: Members, ids: (Text, Text), shown: Text) {
  require db.singers.row(ids.0)?.has_left == false and db.singers.row(ids.1)?.has_left == false
  require accounts.get(ids.0) is some(one)
    and accounts.get(ids.1) is some(other)
    and one.name != other.name
    and is_address(one.name)
    and is_address(other.name)
  claim not (is_label(shown, db, accounts, ids.0) and is_label(shown, db, accounts, ids.1))
}

spec fn is_address(text: Text) -> Bool { text.has('@') and not text.has(' ') }
