// A rehearsal's trios, song by song, beside the learners who lack support.
import ../../src/board { Board }
import ../../src/plan { Practice }
import ../../src/songs { SongName }
import ./shortage_list { ShortageList }
import ./trio_card { TrioCard }
import ./turn_dialog { TurnDialog }

pub view PlanPanel(board: Board) {
  live plan = board.plan
  var singing: Practice? = none

  if board.rehearsal.is_canceled {
    <p class="empty">"This rehearsal has been canceled, so it has no trios."</p>
  } else if @plan.practices.is_empty() and @plan.shortages.is_empty() {
    <p class="empty">
      "Nobody who is coming has asked to learn a voice yet. Trios appear here as the answers come in."
    </p>
  } else {
    if board.rehearsal.timing is :past {
      <p class="alert plan-notice">
        "This rehearsal is over. These trios go by today's standings, in case you have a turn to record late."
      </p>
    } else if board.rehearsal.timing is :upcoming {
      <p class="muted plan-notice">
        "These go by the answers so far. You can record turns on the day."
      </p>
    }
    <div class="plan">
      <ShortageList shortages={@plan.shortages}/>
      <div class="plan-songs">
        if @plan.practices.is_empty() {
          <p class="empty">"No trio can be made from those who are coming."</p>
        }
        for song in songs_of(@plan.practices) {
          <SongTrios song={song} board={board} on.sing={@singing = value}/>
        }
      </div>
    </div>
  }
  if @singing is some(practice) {
    <TurnDialog
      day={board.rehearsal.day}
      practice={practice}
      roll={board.roll}
      on.close={@singing = none}
    />
  }
}

fn songs_of(practices: [Practice]) -> List<SongName> {
  Map.of(practices, it => (it.song.id, it.song)).values()
}

view SongTrios(song: SongName, board: Board, on.sing: Practice) {
  practices = board.plan.practices.filter(it => it.song.id == song.id)

  <div class="song-trios">
    <h2>
      <a href="/songs/{song.id}">{song.title}</a>
      " "
      <small>{song.region}</small>
    </h2>
    <div class="trio-cards">
      for practice in practices key "{practice.part.singer} {practice.part.voice.name}" {
        <TrioCard
          practice={practice}
          sung_here={board.turns.count(turn => turn.part == practice.part)}
          can_sing={board.rehearsal.timing is not :upcoming}
          on.sing={on.sing(practice)}
        />
      }
    </div>
  </div>
}
