// When and where someone sings at a rehearsal.
import time { Date }
import ../../src/access { OwnSlot }
import ./rehearsal_parts { day_name }

// `slots` may have other days' too.
pub view MySlotList(day: Date, slots: List<OwnSlot>) {
  that_day = slots.filter(it => it.day == day)

  if not that_day.is_empty() {
    <ol class="my-slots" aria-label="Your slots on {day_name(day)}">
      for slot in that_day key slot.round {
        <li class.learner={slot.is_learning}>
          <strong>"Round {slot.round}, room {slot.room}"</strong>
          <span>
            if slot.is_learning { "Learning" } else { "Supporting in" }
            " the {slot.voice.name} of {slot.song.label}"
          </span>
        </li>
      }
    </ol>
  }
}
