// The rules about saved data. They run after every change, and if one is broken, nothing is saved.
// `stet prove` also shows that no mutation can break one, including any that's added later.
part of state

pub State is saved_state.Stored {
  keeps_members = true
  keeps_jobs = true
  staff_role = Role.teacher.rank()

  fn rules(before: State, after: State, edit tx: saved_state.Tx) {
    // A new table won't compile until it's listed here.
    State { singers, songs } = after
    is_teacher = tx.role >= Role.teacher.rank()

    only_own_name = singers.all_changes(before.singers, (id, _, _) => id == tx.user_id)
    tx.guard_rule("a singer changes only their own name", is_teacher or only_own_name)

    same_songs = songs.all_changes(before.songs, (_, _, _) => false)
    kept_songs = tx.keeps_rule("only a teacher changes the songs", is_teacher or same_songs)
    proved require kept_songs
  }
}
