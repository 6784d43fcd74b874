// The dialog in which a teacher chooses another round or room for a slot.
import calls
import time { Date }
import widgets/dialog
import ../../share/voices { Trio, by_voice }
import ../../src/moves { Move, Place }
import ../../src/orders
import ../../src/running_order { RunningOrder, ShownSlot }

// `pressed` is the slot as it was when the dialog opened. What's shown follows `order`.
pub view MoveDialog(day: Date, order: RunningOrder, pressed: ShownSlot, on.close) {
  var round = pressed.round
  var room = pressed.room
  var refusal: Text? = none
  live slot = order.slots.first_where(it => it.part == pressed.part)
  live there = order.slots.first_where(it => it.round == @round and it.room == @room)
  live decision = calls.deciding_on(Move {
    source: Place {
      round: @slot?.round else pressed.round,
      room: @slot?.room else pressed.room,
      trio: @slot.map(trio_in),
    },
    target: Place { round: @round, room: @room, trio: @there.map(trio_in) },
  })

  live obstacle = obstacle_to(@slot, @there)

  // A form would go on showing the reason after another place had been chosen.
  fn move() {
    @refusal = none
    await Server.orders.move(day, @decision.seen) catch error {
      if error.kind is not :invalid { fail error }
      @refusal = error.message
      return
    }

    await on.close()
  }

  <dialog.AlertDialog aria-label="Move a slot" class="move-dialog" on.close={on.close()}>
    <h2>"Move a slot"</h2>
    <form on.submit={await move()} on.change={@refusal = none}>
      if @slot is some(moving) { <SlotSummary slot={moving}/> }
      <div class="place">
        <label>
          "To round"
          <select value={edit @round} autofocus>
            for choice in 1..=order.rounds { <option value={choice}>"{choice}"</option> }
          </select>
        </label>
        <label>
          "To room"
          <select value={edit @room}>
            for choice in 1..=order.rooms { <option value={choice}>"{choice}"</option> }
          </select>
        </label>
      </div>
      <div class="preview" aria-live="polite">
        if @obstacle is some(why) {
          <p class="lacking">{why}</p>
        } else if @there == @slot {
          <p class="muted">"That's where it is now."</p>
        } else if @there is some(other) {
          <p>"It will change places with:"</p>
          <SlotSummary slot={other}/>
        } else {
          <p>"That place is empty."</p>
        }
        if @obstacle is none and @refusal is some(why) { <p class="lacking" role="alert">{why}</p> }
      </div>
      <footer>
        <button type="button" on.click={on.close()}>"Cancel"</button>
        <button class="primary" disabled={@obstacle is not none}>"Move it"</button>
      </footer>
    </form>
  </dialog.AlertDialog>
}

view SlotSummary(slot: ShownSlot) {
  supporters = slot.part.voice.others().map(voice => slot.singers.of(voice).label)

  <p class="slot-summary">
    <strong>
      "{slot.singers.of(slot.part.voice).label}, {slot.part.voice.name} in {slot.song.label}"
    </strong>
    <small>"Round {slot.round}, room {slot.room}, with {supporters.join(" and ")}"</small>
  </p>
}

// The server has the last word, and also refuses a move that puts someone in two rooms at once.
fn obstacle_to(slot: ShownSlot?, there: ShownSlot?) -> Text? {
  moving = slot else return "That slot is no longer in the running order."
  for it in [some(moving), there].filter_map(it => it) {
    why = match it.status {
      :sung(_) => "has been sung"
      :broken(_) => "is broken"
      :waiting => continue
    }

    return "The slot in round {it.round}, room {it.room} {why}, so it stays where it is."
  }

  none
}

fn trio_in(slot: ShownSlot) -> Trio {
  singers = by_voice(voice => slot.singers.of(voice).id)
  Trio { song: slot.part.song, learning: slot.part.voice, singers }
}
