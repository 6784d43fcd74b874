// The dialog that's open while a trio sings, in which the teacher says how it went.
import icons { Icon }
import time { Date }
import widgets/dialog
import widgets/toasts
import ../../share/progress { Outcome }
import ../../share/voices { ByVoice, Trio, Voice, by_voice }
import ../../src/roster { Person, RollEntry }
import ../../src/trio_cards { Card }
import ../../src/turns
import ./voice_parts { Stave }

// `card` is as it was when the dialog opened, so that the trio doesn't change in mid-song. The
// labels follow `roll`.
pub view TurnDialog(day: Date, card: Card, roll: List<RollEntry>, on.close) {
  var singers = by_voice(voice => card.suggested.of(voice).id)
  live learner = label_now(roll, card.suggested.of(card.part.voice))

  fn record(outcome: Outcome, note: turns.Note) {
    trio = Trio { song: card.part.song, learning: card.part.voice, singers: @singers }
    await Server.turns.record(day, trio, outcome, note)
    toasts.show("{@learner}'s turn has been recorded.", kind: :success)
    await on.close()
  }

  <dialog.AlertDialog aria-label="{@learner}'s turn" class="turn-dialog" on.close={on.close()}>
    <hgroup>
      <h2>"{@learner}'s turn"</h2>
      <p>"{card.part.voice.label} in {card.song.label}"</p>
    </hgroup>
    <form on.submit={await record(form)}>
      <Stave learning={card.part.voice}>
        view singer(voice) {
          if voice == card.part.voice {
            <strong>{@learner}</strong>
          } else {
            for person in card.choices.of(voice) {
              label = label_now(roll, person)
              <button
                type="button"
                class="small choice"
                aria-label="{label} sings {voice.name}"
                aria-pressed={@singers.of(voice) == person.id}
                on.click={@singers = with_supporter(card, @singers, voice, person.id)}
              >
                if @singers.of(voice) == person.id { <Icon name={icons.check}/> }
                {label}
              </button>
            }
          }
        }
      </Stave>
      <div>
        <label>
          "A note for {@learner}, if you like" <textarea name="note" rows="2"></textarea>
        </label>
      </div>
      <footer>
        <button type="button" class="ghost" on.click={on.close()}>"Cancel"</button>
        <button name="outcome" value="not_yet">"Not yet"</button>
        <button name="outcome" value="held" class="primary">
          <Icon name={icons.check}/>"Held it"
        </button>
      </footer>
    </form>
  </dialog.AlertDialog>
}

// Someone who has left since the dialog opened keeps the label that they had.
fn label_now(roll: [RollEntry], person: Person) -> Text {
  roll.first_where(entry => entry.person.id == person.id)?.person.label else person.label
}

// Gives `voice` to `singer`. If they had the other supporting voice, that goes to someone else.
fn with_supporter(card: Card, singers: ByVoice<Text>, voice: Voice, singer: Str) -> ByVoice<Text> {
  by_voice(other => {
    if other == voice { return Text(singer) }
    if singers.of(other) != singer { return singers.of(other) }
    card.choices.of(other).first_where(it => it.id != singer)?.id
      else panic("each choice is in a trio, so the other voice has someone else")
  })
}
