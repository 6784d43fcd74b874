// The buttons with which someone says whether they're coming to a rehearsal.
import icons { Icon }
import ../../src/my_rehearsals { MyRehearsal }
import ./rehearsal_parts { day_name }

pub view MyAnswer(rehearsal: MyRehearsal) {
  live day = rehearsal.info.day

  // An answer shows at once, and goes back if the server refuses it.
  live shown = Server.my_rehearsals.answer.pending_for(@day)?.attendance else rehearsal.attendance

  <span class="segmented answer">
    <button
      data-attendance="coming"
      aria-label="I'm coming on {day_name(@day)}"
      aria-pressed={@shown is :coming}
      on.click={Server.my_rehearsals.answer(@day, :coming)}
    >
      <Icon name={icons.check}/>"I'm coming"
    </button>
    <button
      data-attendance="away"
      aria-label="I can't come on {day_name(@day)}"
      aria-pressed={@shown is :away}
      on.click={Server.my_rehearsals.answer(@day, :away)}
    >
      <Icon name={icons.x}/>"I can't come"
    </button>
  </span>
}
