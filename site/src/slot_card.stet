// One slot of a running order, as a teacher sees it.
import icons { Icon }
import ../../src/running_order { ShownSlot }
import ./turn_parts { OutcomeBadge }
import ./voice_parts { Stave }

pub view SlotCard(slot: ShownSlot, can_move: Bool, can_sing: Bool, on.move, on.sing) {
  <article
    class="card slot"
    class.broken={slot.status is :broken(_)}
    class.sung={slot.status is :sung(_)}
  >
    <header>
      <h3><small>"Room {slot.room} · "</small>{slot.song.label}</h3>
      match slot.status {
        :sung(outcome) => <OutcomeBadge outcome={outcome}/>
        :broken(_) => <span class="badge danger">"Broken"</span>
        :waiting => <div class="row">
          if can_move {
            <button
              class="ghost"
              aria-label="Move round {slot.round}, room {slot.room}"
              on.click={on.move()}
            >
              <Icon name={icons.arrow_up_down}/>"Move"
            </button>
          }
          if can_sing {
            <button aria-label="Sing round {slot.round}, room {slot.room}" on.click={on.sing()}>
              <Icon name={icons.mic_vocal}/>"Sing"
            </button>
          }
        </div>
      }
    </header>
    <Stave learning={slot.part.voice}>
      view singer(voice) {
        <strong>{slot.singers.of(voice).label}</strong>
        if voice == slot.part.voice { <small>"learner"</small> }
      }
    </Stave>
    if slot.status is :broken(why) { <p class="lacking">{why}</p> }
  </article>
}
