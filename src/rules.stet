// The rules about saved data. They run after every change, and if one is broken, nothing is saved.
// For a `keeps_rule`, `stet prove` also shows that no mutation can break it, including any that's
// added later. The functions that `rules` lists are below, one for each rule, and those that
// `invariants` lists are in invariants.stet.
part of state

pub State is saved_state.Stored {
  keeps_members = true
  keeps_jobs = true
  staff_role = Role.teacher.rank()

  fn rules(before: State, after: State, edit tx: Tx) {
    // A new table won't compile until it's listed here.
    State {
      singers: _,
      songs: _,
      standings: _,
      rehearsals: _,
      last_zone,
      attendances: _,
      turns: _,
      orders: _,
    } = after

    a_singer_changes_only_their_name(before, after, edit tx)
    nobody_renames_another(before, after, edit tx)
    no_singer_is_deleted(before, after, edit tx)

    leaving_follows_the_account(before, after, edit tx)
    a_removed_teacher_has_no_way_back(before, after, edit tx)

    only_a_teacher_changes_songs(before, after, edit tx)
    no_song_is_deleted(before, after, edit tx)
    a_new_link_opens(before, after, edit tx)

    only_a_teacher_changes_rehearsals(before, after, edit tx)
    a_day_never_moves(before, after, edit tx)
    a_new_rehearsal_has_a_zone(before, after, edit tx)

    only_a_teacher_says_who_is_steady(before, after, edit tx)
    a_singer_changes_only_their_requests(before, after, edit tx)
    a_request_is_for_a_song_in_use(before, after, edit tx)

    a_singer_answers_for_themselves_in_time(before, after, edit tx)
    a_singer_answers_only_while_it_is_on(before, after, edit tx)

    only_a_teacher_changes_turns(before, after, edit tx)
    a_new_turn_is_sound(before, after, edit tx)
    a_new_turn_is_in_a_song_in_use(before, after, edit tx)
    no_turn_is_edited(before, after, edit tx)

    only_a_teacher_changes_orders(before, after, edit tx)
    an_order_changes_only_in_time(before, after, edit tx)
    a_new_slot_is_sound(before, after, edit tx)
    saving_an_order_changes_nothing_else(before, after, edit tx)
    a_sung_slot_never_moves(before, after, edit tx)

    // One rule has to be written here. A function only hands its callees' proofs on to each
    // mutation if it has a `proved require` of its own.
    may_set_zone = roles.is_teacher(tx.role) or last_zone == before.last_zone
    kept = tx.keeps_rule("only a teacher changes the offered zone", may_set_zone)
    proved require kept
  }

  fn invariants(before: State, after: State, edit checks: Checks) {
    held = [
      turns_have_rehearsals(before, after, edit checks),
      a_sung_rehearsal_stays_on(before, after, edit checks),
      answers_have_rehearsals(before, after, edit checks),
      no_answer_is_left_behind(before, after, edit checks),
      orders_have_rehearsals(before, after, edit checks),
      no_order_is_left_behind(before, after, edit checks),
      no_order_has_a_clash(before, after, edit checks),
    ]

    // Those look at the rows that change. This shows that they cover all the rows.
    all_hold = held.all(it => it)
    proved require if before.is_valid() and checks.have_passed() and all_hold { after.is_valid() }
  }
}

// ## Singers

// Someone who joins adds their own row, which starts out with nothing but their name.
fn a_singer_changes_only_their_name(before: State, after: State, edit tx: Tx) {
  is_own_name = after.singers.all_changes(before.singers, (id, old_singer, new_singer) => {
    singer = new_singer else return false
    was = old_singer else Singer { name: singer.name }
    id == tx.user_id and singer == Singer { ..was, name: singer.name }
  })

  kept =
    tx.keeps_rule("a singer changes only their own name", roles.is_teacher(tx.role) or is_own_name)
  proved require kept
}

// The teacher knows a singer by name, so a new name would hand their standing to someone else.
fn nobody_renames_another(before: State, after: State, edit tx: Tx) {
  others_stay = after.singers.all_changes(before.singers, (id, old_singer, new_singer) => {
    (some(was), some(singer)) = (old_singer, new_singer) else return true
    id == tx.user_id or singer.name == was.name
  })

  kept = tx.keeps_rule("not even a teacher changes another's name", others_stay)
  proved require kept
}

fn no_singer_is_deleted(before: State, after: State, edit tx: Tx) {
  rows_stay = after.singers.all_changes(before.singers, (_, _, singer) => singer is not none)
  kept = tx.keeps_rule("a singer's row is never removed", rows_stay)
  proved require kept
}

// ## Accounts
// A proof can't see into the accounts, so these two are only checked.

// This misses an account that changes while its row doesn't, which the claims in people.stet rule
// out.
fn leaving_follows_the_account(before: State, after: State, edit tx: Tx) {
  agrees = after.singers.all_changes(before.singers, (id, old_singer, new_singer) => {
    is_shut_out = tx.members.get(id)?.disabled else true
    new_singer?.has_left == old_singer?.has_left or new_singer?.has_left == is_shut_out
  })

  tx.guard_rule("a singer has left just when their account is disabled or gone", agrees)
}

// An invitation doesn't say who sent it, so any of them could be a way back in.
fn a_removed_teacher_has_no_way_back(before: State, after: State, edit tx: Tx) {
  teacher = Role.teacher.rank()
  none_is_disabled = after.singers.all_changes(before.singers, (id, old_singer, new_singer) => {
    is_leaving = old_singer?.has_left == false and new_singer?.has_left == true
    not (is_leaving and tx.members.get(id) is some(it) and it.role >= teacher and not it.invited)
  })

  // A rule can't see the role that an account had, so giving someone who has joined a singer's role
  // counts as demoting them.
  none_is_demoted = tx.members.new_roles().all(given => {
    given.role >= teacher or tx.members.get(given.id)?.invited != false
  })

  tx.guard_rule(
    "removing a teacher leaves nobody invited to be one",
    (none_is_disabled and none_is_demoted)
      or not tx.members.list().items.any(it => it.invited and it.role >= teacher),
  )
}

// ## Songs

fn only_a_teacher_changes_songs(before: State, after: State, edit tx: Tx) {
  is_unchanged = after.songs.all_changes(before.songs, (_, _, _) => false)
  kept =
    tx.keeps_rule("only a teacher changes the songs", roles.is_teacher(tx.role) or is_unchanged)
  proved require kept
}

fn no_song_is_deleted(before: State, after: State, edit tx: Tx) {
  songs_stay = after.songs.all_changes(before.songs, (_, _, new_song) => new_song is not none)
  kept = tx.keeps_rule("a song is never deleted", songs_stay)
  proved require kept
}

// The page only offers a link that `safe_href` accepts. One that's already saved may stay.
fn a_new_link_opens(before: State, after: State, edit tx: Tx) {
  links_open = after.songs.all_changes(before.songs, (_, old_song, new_song) => {
    link = new_song?.details.recording else return true
    old_song?.details.recording == link or safe_href(link) is not none
  })

  kept = tx.keeps_rule("a song's new link is one that can be opened", links_open)
  proved require kept
}

// ## Rehearsals

fn only_a_teacher_changes_rehearsals(before: State, after: State, edit tx: Tx) {
  is_unchanged = after.rehearsals.all_changes(before.rehearsals, (_, _, _) => false)
  kept = tx.keeps_rule(
    "only a teacher changes the rehearsals",
    roles.is_teacher(tx.role) or is_unchanged,
  )
  proved require kept
}

// The deadlines for answers and turns go by these two moments, and the zone says why.
fn a_day_never_moves(before: State, after: State, edit tx: Tx) {
  days_stay = after.rehearsals.all_changes(before.rehearsals, (_, old_rehearsal, new_rehearsal) => {
    (some(was), some(rehearsal)) = (old_rehearsal, new_rehearsal) else return true
    rehearsal.day_begins == was.day_begins
      and rehearsal.day_ends == was.day_ends
      and rehearsal.zone == was.zone
  })

  kept = tx.keeps_rule("a rehearsal's day is never moved", days_stay)
  proved require kept
}

fn a_new_rehearsal_has_a_zone(before: State, after: State, edit tx: Tx) {
  has_zone = after.rehearsals.all_changes(before.rehearsals, (_, old_rehearsal, new_rehearsal) => {
    (none, some(rehearsal)) = (old_rehearsal, new_rehearsal) else return true
    rehearsal.zone is not none and rehearsal.zone == after.last_zone
  })

  kept = tx.keeps_rule("a new rehearsal has a zone, which is offered next", has_zone)
  proved require kept
}

// ## Standings

fn only_a_teacher_says_who_is_steady(before: State, after: State, edit tx: Tx) {
  marks_stay = after.standings.all_changes(before.standings, (_, old_standing, new_standing) => {
    (old_standing == some(:steady)) == (new_standing == some(:steady))
  })

  kept = tx.keeps_rule("only a teacher says who is steady", roles.is_teacher(tx.role) or marks_stay)
  proved require kept
}

fn a_singer_changes_only_their_requests(before: State, after: State, edit tx: Tx) {
  is_own = after.standings.all_changes(before.standings, ((singer, _, _), _, _) => {
    singer == tx.user_id
  })

  kept =
    tx.keeps_rule("a singer changes only their own requests", roles.is_teacher(tx.role) or is_own)
  proved require kept
}

fn a_request_is_for_a_song_in_use(before: State, after: State, edit tx: Tx) {
  is_in_use = after.standings.all_changes(before.standings, ((_, song, _), _, new_standing) => {
    new_standing is none or after.songs.get(song)?.is_put_away == false
  })

  kept =
    tx.keeps_rule("a song that's put away gets no requests", roles.is_teacher(tx.role) or is_in_use)
  proved require kept
}

// ## Attendance

fn a_singer_answers_for_themselves_in_time(before: State, after: State, edit tx: Tx) {
  is_own_in_time = after.attendances.all_changes(before.attendances, ((day, singer), _, _) => {
    singer == tx.user_id
      and after.rehearsals.get(day) is some(rehearsal)
      and tx.now < rehearsal.day_ends
  })

  kept = tx.keeps_rule(
    "a singer changes only their own attendance, and only until the day is over",
    roles.is_teacher(tx.role) or is_own_in_time,
  )
  proved require kept
}

fn a_singer_answers_only_while_it_is_on(before: State, after: State, edit tx: Tx) {
  is_on = after.attendances.all_changes(before.attendances, ((day, _), _, _) => {
    after.rehearsals.get(day)?.is_canceled == false
  })

  kept = tx.keeps_rule(
    "a singer doesn't answer for a canceled rehearsal",
    roles.is_teacher(tx.role) or is_on,
  )
  proved require kept
}

// ## Turns

fn only_a_teacher_changes_turns(before: State, after: State, edit tx: Tx) {
  is_unchanged = after.turns.all_changes(before.turns, (_, _, _) => false)
  kept = tx.keeps_rule(
    "only a teacher records or removes a turn",
    roles.is_teacher(tx.role) or is_unchanged,
  )
  proved require kept
}

fn a_new_turn_is_sound(before: State, after: State, edit tx: Tx) {
  are_sound = after.turns.all_changes(before.turns, ((day, _), _, new_turn) => {
    stored = new_turn else return true
    turn = stored.read(private_rows.read_as(stored.owner)) else return false
    is_sound(after, day, turn.trio)
      and stored.owner == turn.trio.part().singer
      and after.rehearsals.get(day) is some(rehearsal)
      and rehearsal.day_begins <= tx.now
  })

  kept =
    tx.keeps_rule("a turn is its learner's, in a sound trio, and not before the day", are_sound)
  proved require kept
}

// This is no invariant, since a turn stays if its song is put away later.
fn a_new_turn_is_in_a_song_in_use(before: State, after: State, edit tx: Tx) {
  is_in_use = after.turns.all_changes(before.turns, (_, _, new_turn) => {
    stored = new_turn else return true
    turn = stored.read(private_rows.read_as(stored.owner)) else return false
    after.songs.get(turn.trio.song)?.is_put_away == false
  })

  kept = tx.keeps_rule("a song that's put away gets no turns", is_in_use)
  proved require kept
}

fn no_turn_is_edited(before: State, after: State, edit tx: Tx) {
  is_unedited = after.turns.all_changes(before.turns, (_, old_turn, new_turn) => {
    old_turn is none or new_turn is none
  })

  kept = tx.keeps_rule("a turn is never edited", is_unedited)
  proved require kept
}

// ## Running orders

fn only_a_teacher_changes_orders(before: State, after: State, edit tx: Tx) {
  is_unchanged = after.orders.all_changes(before.orders, (_, _, _) => false)
  kept = tx.keeps_rule("only a teacher changes an order", roles.is_teacher(tx.role) or is_unchanged)
  proved require kept
}

fn an_order_changes_only_in_time(before: State, after: State, edit tx: Tx) {
  is_in_time = after.orders.all_changes(before.orders, (day, _, new_order) => {
    rehearsal = after.rehearsals.get(day) else return true
    new_order is not none and not rehearsal.is_canceled and tx.now < rehearsal.day_ends
  })

  kept = tx.keeps_rule(
    "an order only changes while its rehearsal is on and isn't over, and only goes with it",
    is_in_time,
  )
  proved require kept
}

// This is no invariant, since a slot stays when it breaks.
fn a_new_slot_is_sound(before: State, after: State, edit tx: Tx) {
  are_sound = after.orders.all_changes(before.orders, (day, old_order, new_order) => {
    order = new_order else return true
    order.slots.all(slot => {
      (old_order is some(was) and was.slots.has(slot))
        or (is_sound(after, day, slot.trio)
          and after.songs.get(slot.trio.song)?.is_put_away == false)
    })
  })

  kept = tx.keeps_rule("a new slot is a sound trio, in a song that's in use", are_sound)
  proved require kept
}

fn saving_an_order_changes_nothing_else(before: State, after: State, edit tx: Tx) {
  none_saved = after.orders.all_changes(before.orders, (_, _, new_order) => new_order is none)
  others_stay = after.turns.all_changes(before.turns, (_, _, _) => false)
    and after.standings.all_changes(before.standings, (_, _, _) => false)
    and after.attendances.all_changes(before.attendances, (_, _, _) => false)
  kept =
    tx.keeps_rule("saving an order changes no standing, answer or turn", none_saved or others_stay)
  proved require kept
}

// Planning again may drop a sung slot, but nothing puts one in another place.
fn a_sung_slot_never_moves(before: State, after: State, edit tx: Tx) {
  sung_stay = after.orders.all_changes(before.orders, (day, old_order, new_order) => {
    order = new_order else return true
    order.slots.all(slot => {
      (old_order is some(was) and was.slots.has(slot)) or not is_sung(after, day, slot.trio.part())
    })
  })

  kept = tx.keeps_rule("a sung slot never moves", sung_stay)
  proved require kept
}
