// The rules about saved data. They run after every change, and if one is broken, nothing is saved.
// For a `keeps_rule`, `stet prove` also shows that no mutation can break it, including any that's
// added later.
part of state

pub State is saved_state.Stored {
  keeps_members = true
  keeps_jobs = true
  staff_role = Role.teacher.rank()

  fn rules(before: State, after: State, edit tx: saved_state.Tx) {
    // A new table won't compile until it's listed here.
    State { singers, songs, standings, rehearsals, last_zone, attendances, turns, orders } = after
    is_teacher = roles.is_teacher(tx.role)

    // ## Singers

    // Someone who joins adds their own row, which starts out with nothing but their name.
    only_own_name = singers.all_changes(before.singers, (id, old_singer, new_singer) => {
      singer = new_singer else return false
      was = old_singer else Singer { name: singer.name }
      id == tx.user_id and singer == Singer { ..was, name: singer.name }
    })

    kept_name = tx.keeps_rule("a singer changes only their own name", is_teacher or only_own_name)
    proved require kept_name

    // The teacher knows a singer by name, so a new name would hand their standing to someone else.
    names_stay = singers.all_changes(before.singers, (id, old_singer, new_singer) => {
      (some(was), some(singer)) = (old_singer, new_singer) else return true
      id == tx.user_id or singer.name == was.name
    })

    kept_names = tx.keeps_rule("not even a teacher changes another's name", names_stay)
    proved require kept_names

    rows_stay = singers.all_changes(before.singers, (_, _, new_singer) => new_singer is not none)
    kept_rows = tx.keeps_rule("a singer's row is never removed", rows_stay)
    proved require kept_rows

    // A proof can't see into the accounts, so this is only checked. It misses an account that
    // changes while its row doesn't, which the claims in people.stet rule out.
    follows_account = singers.all_changes(before.singers, (id, old_singer, new_singer) => {
      is_shut_out = tx.members.get(id)?.disabled else true
      new_singer?.has_left == old_singer?.has_left or new_singer?.has_left == is_shut_out
    })

    tx.guard_rule("a singer has left just when their account is disabled or gone", follows_account)

    // An invitation doesn't say who sent it, so any of them could be a way back in. A rule can't
    // see the role that an account had, so giving someone who has joined a singer's role counts as
    // removing a teacher.
    no_teacher_leaves = singers.all_changes(before.singers, (id, old_singer, new_singer) => {
      is_leaving = old_singer?.has_left == false and new_singer?.has_left == true
      not (is_leaving
        and tx.members.get(id) is some(it)
        and roles.is_teacher(it.role)
        and not it.invited)
    })

    nobody_steps_down = tx.members.new_roles().all(given => {
      given.role >= Role.teacher.rank() or tx.members.get(given.id)?.invited != false
    })

    tx.guard_rule(
      "removing a teacher leaves nobody invited to be one",
      (no_teacher_leaves and nobody_steps_down)
        or not tx.members.list().items.any(it => it.invited and it.role >= Role.teacher.rank()),
    )

    // ## Songs and rehearsals

    same_songs = songs.all_changes(before.songs, (_, _, _) => false)
    kept_songs = tx.keeps_rule("only a teacher changes the songs", is_teacher or same_songs)
    proved require kept_songs

    songs_stay = songs.all_changes(before.songs, (_, _, new_song) => new_song is not none)
    kept_songs_stay = tx.keeps_rule("a song is never deleted", songs_stay)
    proved require kept_songs_stay

    // The page only offers a link that `safe_href` accepts. One that's already saved may stay.
    links_open = songs.all_changes(before.songs, (_, old_song, new_song) => {
      link = new_song?.details.recording else return true
      old_song?.details.recording == link or safe_href(link) is not none
    })

    kept_links = tx.keeps_rule("a song's new link is one that can be opened", links_open)
    proved require kept_links

    same_rehearsals = rehearsals.all_changes(before.rehearsals, (_, _, _) => false)
    kept_rehearsals =
      tx.keeps_rule("only a teacher changes the rehearsals", is_teacher or same_rehearsals)
    proved require kept_rehearsals

    same_zone = last_zone == before.last_zone
    kept_zone = tx.keeps_rule("only a teacher changes the offered zone", is_teacher or same_zone)
    proved require kept_zone

    // The deadlines for answers and turns go by these two moments, and the zone says why.
    same_days = rehearsals.all_changes(before.rehearsals, (_, old_rehearsal, new_rehearsal) => {
      (some(was), some(rehearsal)) = (old_rehearsal, new_rehearsal) else return true
      rehearsal.day_begins == was.day_begins
        and rehearsal.day_ends == was.day_ends
        and rehearsal.zone == was.zone
    })

    kept_days = tx.keeps_rule("a rehearsal's day is never moved", same_days)
    proved require kept_days

    zones_named = rehearsals.all_changes(before.rehearsals, (_, old_rehearsal, new_rehearsal) => {
      (none, some(rehearsal)) = (old_rehearsal, new_rehearsal) else return true
      rehearsal.zone is not none and rehearsal.zone == last_zone
    })

    kept_named = tx.keeps_rule("a new rehearsal has a zone, which is offered next", zones_named)
    proved require kept_named

    // ## Standing

    same_steady = standings.all_changes(before.standings, (_, old_standing, new_standing) => {
      (old_standing == some(:steady)) == (new_standing == some(:steady))
    })

    kept_steady = tx.keeps_rule("only a teacher says who is steady", is_teacher or same_steady)
    proved require kept_steady

    own_requests =
      standings.all_changes(before.standings, ((singer, _, _), _, _) => singer == tx.user_id)
    kept_requests =
      tx.keeps_rule("a singer changes only their own requests", is_teacher or own_requests)
    proved require kept_requests

    open_requests = standings.all_changes(before.standings, ((_, song, _), _, new_standing) => {
      new_standing is none or songs.get(song)?.is_put_away == false
    })

    kept_open =
      tx.keeps_rule("a song that's put away gets no requests", is_teacher or open_requests)
    proved require kept_open

    // ## Attendance

    own_answers = attendances.all_changes(before.attendances, ((day, singer), _, _) => {
      singer == tx.user_id
        and rehearsals.get(day) is some(rehearsal)
        and tx.now < rehearsal.day_ends
    })

    kept_answers = tx.keeps_rule(
      "a singer changes only their own attendance, and only until the day is over",
      is_teacher or own_answers,
    )
    proved require kept_answers

    open_answers = attendances.all_changes(before.attendances, ((day, _), _, _) => {
      rehearsals.get(day)?.is_canceled == false
    })

    kept_canceled =
      tx.keeps_rule("a singer doesn't answer for a canceled rehearsal", is_teacher or open_answers)
    proved require kept_canceled

    // ## Turns

    same_turns = turns.all_changes(before.turns, (_, _, _) => false)
    kept_turns = tx.keeps_rule("only a teacher records or removes a turn", is_teacher or same_turns)
    proved require kept_turns

    sound_turns = turns.all_changes(before.turns, ((day, _), _, new_turn) => {
      stored = new_turn else return true
      turn = stored.read(private_rows.read_as(stored.owner)) else return false
      is_sound(after, day, turn.trio)
        and stored.owner == turn.trio.part().singer
        and rehearsals.get(day) is some(rehearsal)
        and rehearsal.day_begins <= tx.now
    })

    kept_sound =
      tx.keeps_rule("a turn is its learner's, in a sound trio, and not before the day", sound_turns)
    proved require kept_sound

    // This is no invariant, since a turn stays if its song is put away later.
    songs_in_use = turns.all_changes(before.turns, (_, _, new_turn) => {
      stored = new_turn else return true
      turn = stored.read(private_rows.read_as(stored.owner)) else return false
      songs.get(turn.trio.song)?.is_put_away == false
    })

    kept_in_use = tx.keeps_rule("a song that's put away gets no turns", songs_in_use)
    proved require kept_in_use

    unedited = turns.all_changes(
      before.turns,
      (_, old_turn, new_turn) => old_turn is none or new_turn is none,
    )
    kept_unedited = tx.keeps_rule("a turn is never edited", unedited)
    proved require kept_unedited

    // ## Running orders

    same_orders = orders.all_changes(before.orders, (_, _, _) => false)
    kept_orders = tx.keeps_rule("only a teacher changes an order", is_teacher or same_orders)
    proved require kept_orders

    in_time = orders.all_changes(before.orders, (day, _, new_order) => {
      rehearsal = rehearsals.get(day) else return true
      new_order is not none and not rehearsal.is_canceled and tx.now < rehearsal.day_ends
    })

    kept_in_time = tx.keeps_rule(
      "an order only changes while its rehearsal is on and isn't over, and only goes with it",
      in_time,
    )
    proved require kept_in_time

    // This is no invariant, since a slot stays when it breaks.
    sound_slots = orders.all_changes(before.orders, (day, old_order, new_order) => {
      order = new_order else return true
      order.slots.all(slot => {
        (old_order is some(was) and was.slots.has(slot))
          or (is_sound(after, day, slot.trio) and songs.get(slot.trio.song)?.is_put_away == false)
      })
    })

    kept_slots = tx.keeps_rule("a new slot is a sound trio, in a song that's in use", sound_slots)
    proved require kept_slots

    none_saved = orders.all_changes(before.orders, (_, _, new_order) => new_order is none)
    same_records = same_turns
      and standings.all_changes(before.standings, (_, _, _) => false)
      and attendances.all_changes(before.attendances, (_, _, _) => false)
    kept_records = tx.keeps_rule(
      "saving an order changes no standing, answer or turn",
      none_saved or same_records,
    )
    proved require kept_records

    // Planning again may drop a sung slot, but nothing puts one in another place.
    sung_stay = orders.all_changes(before.orders, (day, old_order, new_order) => {
      order = new_order else return true
      order.slots.all(slot => {
        (old_order is some(was) and was.slots.has(slot))
          or not is_sung(after, day, slot.trio.part())
      })
    })

    kept_sung = tx.keeps_rule("a sung slot never moves", sung_stay)
    proved require kept_sung
  }

  // These are true of all the rows, so a release also tests them on those that it starts with.
  fn invariants(before: State, after: State, edit checks: saved_state.Checks) {
    State { rehearsals, attendances, turns, orders, .. } = after

    turns_have_rehearsals = turns.all_changes(before.turns, ((day, _), _, new_turn) => {
      new_turn is none or rehearsals.get(day)?.is_canceled == false
    })

    kept_turns = checks.keeps_rule("a turn is in a rehearsal that's on", turns_have_rehearsals)
    proved require kept_turns

    still_on = rehearsals.all_changes(before.rehearsals, (day, old_rehearsal, new_rehearsal) => {
      is_called_off = old_rehearsal?.is_canceled == false and new_rehearsal?.is_canceled != false
      not is_called_off or turns.count_under(day) == 0
    })

    kept_on = checks.keeps_rule("a rehearsal that has turns isn't canceled or removed", still_on)
    proved require kept_on

    // An answer that was left behind would count for a new rehearsal on the same day.
    answers_have_rehearsals = attendances.all_changes(before.attendances, ((day, _), _, answer) => {
      answer is none or rehearsals.has(day)
    })

    kept_answers = checks.keeps_rule("an answer is about a rehearsal", answers_have_rehearsals)
    proved require kept_answers

    none_left = rehearsals.all_changes(before.rehearsals, (day, _, new_rehearsal) => {
      new_rehearsal is not none or attendances.count_under(day) == 0
    })

    kept_none_left = checks.keeps_rule("a rehearsal's answers are removed with it", none_left)
    proved require kept_none_left

    // So would an order.
    orders_have_rehearsals = orders.all_changes(before.orders, (day, _, new_order) => {
      new_order is none or rehearsals.has(day)
    })

    kept_orders = checks.keeps_rule("an order is for a rehearsal", orders_have_rehearsals)
    proved require kept_orders

    no_order_left = rehearsals.all_changes(before.rehearsals, (day, _, new_rehearsal) => {
      new_rehearsal is not none or not orders.has(day)
    })

    kept_no_order = checks.keeps_rule("a rehearsal's order is removed with it", no_order_left)
    proved require kept_no_order

    // A proof starts from any rows at all, so this lets off an order that already had a clash. The
    // last line here shows that there never is one.
    no_clashes = orders.all_changes(before.orders, (_, old_order, new_order) => {
      order = new_order else return true
      has_no_clash(order.slots) or (old_order is some(was) and not has_no_clash(was.slots))
    })

    kept_apart = checks.keeps_rule(
      "nobody has two slots in a round, no room has two, and no part has two in an order",
      no_clashes,
    )
    proved require kept_apart

    // Those rules are about the rows that change. This shows that they cover all the rows.
    all_hold = turns_have_rehearsals
      and still_on
      and answers_have_rehearsals
      and none_left
      and orders_have_rehearsals
      and no_order_left
      and no_clashes
    proved require if before.is_valid() and checks.have_passed() and all_hold { after.is_valid() }
  }
}

pub fn has_no_clash(slots: [Slot]) -> Bool {
  every i in 0..slots.size {
    every j in 0..i { are_apart(slots[i], slots[j]) }
  }
}

pub fn are_apart(one: Slot, other: Slot) -> Bool {
  ByVoice { top, middle, bass } = other.trio.singers
  one.trio.part() != other.trio.part()
    and (one.round != other.round
      or (one.room != other.room
        and not one.trio.has(top)
        and not one.trio.has(middle)
        and not one.trio.has(bass)))
}

// Every turn is in a rehearsal that exists and isn't canceled, and every answer and order is about
// one that exists. No order has a clash.
spec fn State.is_valid(self) -> Bool {
  (every day: Date {
    if @orders.row(day) is some(order) {
      @rehearsals.row(day) is not none and has_no_clash(order.slots)
    }
  })
    and every key: (Date, Text) {
      (@turns.row(key) is none or @rehearsals.row(key.0)?.is_canceled == false)
        and (@attendances.row(key) is none or @rehearsals.row(key.0) is not none)
    }
}

pub proof fn new_state_is_valid() { claim State {}.is_valid() }
