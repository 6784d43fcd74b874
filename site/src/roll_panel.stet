// Who is coming to a rehearsal, which a teacher can correct.
import avatar { Avatar }
import time { Date }
import ../../share/attendance { Attendance }
import ../../src/board
import ../../src/roster { RollEntry }

pub view RollPanel(day: Date, roll: List<RollEntry>) {
  <div class="stack">
    <p class="muted">
      "These are the singers' own answers. Correct them if someone turns up or stays away, and the trios will follow. Mark yourself as coming to sing in them."
    </p>
    <ul class="roll">
      for entry in roll key entry.person.id { <RollRow day={day} entry={entry}/> }
    </ul>
  </div>
}

view RollRow(day: Date, entry: RollEntry) {
  live person = entry.person
  live shown = Server.board.set_attendance.pending_for(@person.id)?.attendance else entry.attendance

  <li>
    <Avatar name={entry.avatar_name} aria-hidden="true"/>
    <div>
      {@person.label}
      if @shown is :unanswered { <small>"No answer yet"</small> }
    </div>
    <span class="segmented answer">
      for choice in [Attendance.coming, Attendance.away] {
        <button
          class="small"
          data-attendance={choice.name}
          aria-label="{@person.label} is {choice.name}"
          aria-pressed={@shown == choice}
          on.click={Server.board.set_attendance(@person.id, day, choice)}
        >
          {choice.label}
        </button>
      }
    </span>
  </li>
}
