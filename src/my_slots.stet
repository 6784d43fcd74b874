// A singer's own waiting slots, in the rehearsals that are coming up.
import server/backend { Now, User }
import ./access { OwnSlot }
import ./rehearsals
import ./state { State }

// Soonest first.
export query list(user: User, db: State, now: Now) -> List<OwnSlot> {
  rehearsals.coming_up(db, now)
    .filter(it => not it.is_canceled)
    .flat_map(it => access.own_slots(db, user, it.day))
}
