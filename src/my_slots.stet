// A singer's own waiting slots, in the rehearsals that are coming up.
import server/backend { Now, User }
import server/private_rows
import ./access { OwnSlot }
import ./rehearsals
import ./right_order
import ./state { State }

// Soonest first.
export query list(user: User, db: State, now: Now) -> List<OwnSlot> {
  // It opens no turn, so it can't say how one went.
  claim never uses private_rows.read_as
  claim if succeeds {
    every told in result {
      db.rehearsals.row(told.day)?.is_canceled == false
        and db.order_on(told.day) is some(saved)
        and any slot in saved.slots { right_order.tells_of(told, slot, user.id, db, told.day) }
    }
  }

  rehearsals.coming_up(db, now)
    .filter(it => not it.is_canceled)
    .flat_map(it => access.own_slots(db, user, it.day))
}
