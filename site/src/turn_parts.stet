// How turns and progress are shown, to a teacher and to the learner.
import icons { Icon }
import locale
import widgets/dialog
import ../../share/progress { Outcome, Progress }
import ../../src/turns { TurnInfo }

// A dot for each of the latest turns, which is filled if it was held, and the same in words.
pub view ProgressLine(progress: Progress) {
  <span class="progress">
    if progress.total == 0 {
      <small>"No turns yet"</small>
    } else {
      <span
        class="dots"
        role="img"
        aria-label="Latest turns: {progress.latest.map(it => Text(it.label)).join(", ")}"
      >
        for i, outcome in progress.latest key i { <i data-outcome={outcome.name}></i> }
      </span>
      <small>"Held {progress.held} of {progress.total}"</small>
    }
  </span>
}

const first_shown = 8

// A teacher's list names each learner, and can have turns removed from it.
pub view TurnList(turns: List<TurnInfo>, empty: Str = "", is_teacher: Bool = false) {
  var shows_all = false

  if turns.is_empty() {
    <p class="empty">{empty}</p>
  } else {
    <ul class="list turns">
      for i, turn in turns if @shows_all or i < first_shown {
        <TurnRow turn={turn} is_teacher={is_teacher}/>
      }
    </ul>
    if turns.size > first_shown and not @shows_all {
      <p>
        <button class="link" on.click={@shows_all = true}>"Show all {turns.size} turns"</button>
      </p>
    }
  }
}

view TurnRow(turn: TurnInfo, is_teacher: Bool) {
  live learner = turn.names.of(turn.part.voice)
  live part_name = "{turn.part.voice.label} in {turn.song.label}"
  live supporters = turn.part.voice.others().map(voice => turn.names.of(voice)).join(" and ")

  action remove() {
    skip if running

    detail = "{@part_name}, with {@supporters}. Its note goes too."
    if await dialog.confirm(
      "Remove {@learner}'s turn?",
      detail,
      accept: "Remove",
      is_destructive: true,
    ) {
      await Server.turns.remove(turn.day, turn.id)
    }
  }

  <li>
    <div>
      <p class="turn-title">
        if is_teacher { "{@learner} · " }
        {@part_name}
      </p>
      <small>"{locale.date(turn.day)}, with {@supporters}"</small>
      if not turn.note.is_blank() { <q>{turn.note}</q> }
    </div>
    <OutcomeBadge outcome={turn.outcome}/>
    if is_teacher {
      <button class="ghost icon small" aria-label="Remove {@learner}'s turn" on.click={remove()}>
        <Icon name={icons.trash_2}/>
      </button>
    }
  </li>
}

pub view OutcomeBadge(outcome: Outcome) {
  <span class="outcome" data-outcome={outcome.name}>
    <Icon name={if outcome is :held { icons.check } else { icons.repeat }}/>
    {outcome.label}
  </span>
}
