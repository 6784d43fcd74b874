// The rules about saved data. They run after every change, and if one is broken, nothing is saved.
// `stet prove` also shows that no mutation can break one, including any that's added later.
part of state

pub State is saved_state.Stored {
  keeps_members = true
  keeps_jobs = true
  staff_role = Role.teacher.rank()

  fn rules(before: State, after: State, edit tx: saved_state.Tx) {
    // A new table won't compile until it's listed here.
    State { singers, songs, standings, rehearsals, attendances, turns } = after
    is_teacher = tx.role >= Role.teacher.rank()

    only_own_name = singers.all_changes(before.singers, (id, _, _) => id == tx.user_id)
    tx.guard_rule("a singer changes only their own name", is_teacher or only_own_name)

    same_songs = songs.all_changes(before.songs, (_, _, _) => false)
    kept_songs = tx.keeps_rule("only a teacher changes the songs", is_teacher or same_songs)
    proved require kept_songs

    same_rehearsals = rehearsals.all_changes(before.rehearsals, (_, _, _) => false)
    kept_rehearsals =
      tx.keeps_rule("only a teacher changes the rehearsals", is_teacher or same_rehearsals)
    proved require kept_rehearsals

    same_steady = standings.all_changes(before.standings, (_, old_standing, new_standing) => {
      (old_standing == some(:steady)) == (new_standing == some(:steady))
    })

    kept_steady = tx.keeps_rule("only a teacher says who is steady", is_teacher or same_steady)
    proved require kept_steady

    own_requests =
      standings.all_changes(before.standings, ((singer, _, _), _, _) => singer == tx.user_id)
    kept_requests =
      tx.keeps_rule("a singer changes only their own requests", is_teacher or own_requests)
    proved require kept_requests

    own_answers = attendances.all_changes(before.attendances, ((day, singer), _, _) => {
      singer == tx.user_id
        and rehearsals.get(day) is some(rehearsal)
        and tx.now < rehearsal.day_ends
    })

    kept_answers = tx.keeps_rule(
      "a singer changes only their own attendance, and only until the day is over",
      is_teacher or own_answers,
    )
    proved require kept_answers

    same_turns = turns.all_changes(before.turns, (_, _, _) => false)
    kept_turns = tx.keeps_rule("only a teacher records or removes a turn", is_teacher or same_turns)
    proved require kept_turns

    sound_turns = turns.all_changes(before.turns, ((day, _), _, new_turn) => {
      stored = new_turn else return true
      turn = stored.read(private_rows.read_as(stored.owner)) else return false
      after.is_sound(day, turn.trio)
        and stored.owner == turn.trio.part().singer
        and rehearsals.get(day) is some(rehearsal)
        and rehearsal.day_begins <= tx.now
    })

    kept_sound =
      tx.keeps_rule("a turn is its learner's, in a sound trio, and not before the day", sound_turns)
    proved require kept_sound
  }
}
