// A rehearsal's trios, song by song, beside the learners who lack support.
import ../../share/voices { Voice }
import ../../src/board { Board }
import ../../src/plan { Practice }
import ../../src/songs { SongName }
import ./shortage_list { ShortageList }

pub view PlanPanel(board: Board) {
  live plan = board.plan

  if board.rehearsal.is_canceled {
    <p class="empty">"This rehearsal has been canceled, so it has no trios."</p>
  } else if @plan.practices.is_empty() and @plan.shortages.is_empty() {
    <p class="empty">
      "Nobody who is coming has asked to learn a voice yet. Trios appear here as the answers come in."
    </p>
  } else {
    <div class="plan">
      <ShortageList shortages={@plan.shortages}/>
      <div class="plan-songs">
        if @plan.practices.is_empty() {
          <p class="empty">"No trio can be made from those who are coming."</p>
        }
        for song in songs_of(@plan.practices) {
          <SongTrios song={song} practices={@plan.practices.filter(it => it.song.id == song.id)}/>
        }
      </div>
    </div>
  }
}

fn songs_of(practices: [Practice]) -> List<SongName> {
  Map.of(practices, it => (it.song.id, it.song)).values()
}

view SongTrios(song: SongName, practices: List<Practice>) {
  <div class="song-trios">
    <h2>
      <a href="/songs/{song.id}">{song.title}</a>
      " "
      <small>{song.region}</small>
    </h2>
    <div class="trio-cards">
      for practice in practices key "{practice.part.singer} {practice.part.voice.name}" {
        <TrioCard practice={practice}/>
      }
    </div>
  </div>
}

view TrioCard(practice: Practice) {
  <article class="card trio-card">
    <dl class="stave">
      for voice in Voice.all {
        <div class.learner={voice == practice.part.voice}>
          <dt>{voice.label}</dt>
          <dd>
            <strong>{practice.suggested.of(voice).name}</strong>
            if voice == practice.part.voice {
              <small>"is learning"</small>
            } else {
              <StandIns practice={practice} voice={voice}/>
            }
          </dd>
        </div>
      }
    </dl>
    <footer>
      <small>{practice.trio_count.with_noun("possible trio", "possible trios")}</small>
    </footer>
  </article>
}

// The others who could take a supporting voice.
view StandIns(practice: Practice, voice: Voice) {
  others = practice.choices.of(voice).filter(it => it.id != practice.suggested.of(voice).id)

  if not others.is_empty() { <small>"or {others.map(it => it.name).join(", ")}"</small> }
}
