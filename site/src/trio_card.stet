// The trio that's suggested for one learner, and how that learner is getting on.
import calls { Seen }
import icons { Icon }
import widgets/toasts
import ../../share/voices { Voice }
import ../../src/standings { Mark }
import ../../src/trio_cards { Card }
import ./turn_parts { ProgressLine }
import ./voice_parts { Stave }

pub view TrioCard(card: Card, sung_here: Int, can_sing: Bool, on.sing) {
  live learner = card.suggested.of(card.part.voice).label
  live name = "{@learner}, {card.part.voice.name} in {card.song.label}"
  live decision = calls.deciding_on(Mark { part: card.part, standing: :learning })

  <article class="card trio-card">
    <Stave learning={card.part.voice}>
      view singer(voice) {
        <strong>{card.suggested.of(voice).label}</strong>
        if voice == card.part.voice {
          <small>"is learning"</small>
        } else {
          <StandIns card={card} voice={voice}/>
        }
      }
    </Stave>
    if card.progress.looks_ready() {
      <p class="looks-ready">
        "Held the last three"
        <button
          class="small"
          aria-label="Mark steady: {@name}"
          on.click={mark_steady(@decision.seen, @learner)}
        >
          <Icon name={icons.anchor}/>"Mark steady"
        </button>
      </p>
    }
    <footer>
      <div>
        <ProgressLine progress={card.progress}/>
        <small class="trio-count">
          {card.trio_count.with_noun("possible trio", "possible trios")}
          if sung_here > 0 { " · {sung_here} sung" }
        </small>
      </div>
      if can_sing {
        <button aria-label="Sing with {@name}" on.click={on.sing()}>
          <Icon name={icons.mic_vocal}/>"Sing"
        </button>
      }
    </footer>
  </article>
}

// This is outside the card, since the card goes once its learner is steady.
action mark_steady(seen: Seen<Mark>, learner: Text) {
  overlap if running

  await Server.standings.set(seen, :steady)
  if await toasts.show_with_button("{learner} is now steady.", "Undo", kind: :success) {
    // allow(unchecked-edit): Undo is about the mark that has just been made.
    await Server.standings.set(Seen.of(Mark { ..seen.value, standing: :steady }), :learning)
  }
}

const first_named = 3

// The others who could take a supporting voice.
view StandIns(card: Card, voice: Voice) {
  var names_all = false

  others = card.choices.of(voice).filter(it => it.id != card.suggested.of(voice).id)
  named = if @names_all { others.size } else { min(others.size, first_named) }

  if named > 0 {
    <small>
      "or {others[..named].map(it => it.label).join(", ")} "
      if named < others.size {
        <button class="link" on.click={@names_all = true}>"and {others.size - named} more"</button>
      }
    </small>
  }
}
