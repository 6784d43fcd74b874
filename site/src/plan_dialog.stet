// The dialog in which a teacher chooses the rounds and rooms, and plans the running order.
import time { Date }
import widgets/dialog
import ../../src/orders { Rooms, Rounds }
import ../../src/running_order { RunningOrder }
import ./layout { Field }

pub view PlanDialog(day: Date, saved: RunningOrder?, on.close) {
  // These stay as they were when the form opened, though `saved` follows another teacher's plan.
  var offered_rounds = saved?.rounds else 12
  var offered_rooms = saved?.rooms else 1

  fn plan(rounds: Rounds, rooms: Rooms) {
    may_replace = saved is not none
    if may_replace
        and not await dialog.confirm(
          "Replace the running order?",
          "Every slot is planned afresh. The turns that have been recorded stay.",
          accept: "Replace",
          decline: "Keep it",
          is_destructive: true,
        ) {
      return
    }

    await Server.orders.plan(day, rounds, rooms, may_replace)
    await on.close()
  }

  <dialog.AlertDialog aria-label="Rounds and rooms" on.close={on.close()}>
    <h2>"Rounds and rooms"</h2>
    // allow(unchecked-edit): It only suggests the last numbers, and `plan` asks before replacing.
    <form on.submit={await plan(form)}>
      <p class="muted">"In each round, one trio sings in each room."</p>
      <div class="field-pair">
        <Field
          label="Rounds"
          name="rounds"
          inputmode="numeric"
          value="{@offered_rounds}"
          required
          autofocus
          autocomplete="off"
        />
        <Field
          label="Rooms"
          name="rooms"
          inputmode="numeric"
          value="{@offered_rooms}"
          required
          autocomplete="off"
        />
      </div>
      <footer>
        <button type="button" on.click={on.close()}>"Cancel"</button>
        <button class="primary">"Plan"</button>
      </footer>
    </form>
  </dialog.AlertDialog>
}
