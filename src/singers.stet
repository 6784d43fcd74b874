// Fetching a singer's row. Which of these to call depends on where the id came from.
import calls
import ./state { Singer, State }

// For an id that a caller sent, which may be anything.
pub fn saved_singer(db: State, id: Str) -> Singer {
  db.singers.get(id) else fail calls.not_found("There's no such singer.")
}

// For the id of an account, or one from a saved row. Each account is added with its row, and that's
// never removed, so only a bug could leave it missing.
pub fn known_singer(db: State, id: Str) -> Singer {
  db.singers.get(id) else panic("a singer's row is never removed")
}
