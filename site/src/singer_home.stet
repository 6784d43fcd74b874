// A singer's first screen: the next rehearsal, and how they're getting on.
import icons { Icon }
import ../../share/progress { Progress }
import ../../share/voices { Standing, Voice }
import ../../src/access { OwnSlot }
import ../../src/my_rehearsals { MyRehearsal }
import ../../src/songs { SongName, SongRow }
import ../../src/turns { TurnInfo }
import ./my_answer { MyAnswer }
import ./my_slot_list { MySlotList }
import ./rehearsal_parts { DayTile, TimingBadge, day_name, time_and_place }
import ./turn_parts { ProgressLine, TurnList }

pub view SingerHome(
  name: Str,
  rehearsals: List<MyRehearsal>,
  slots: List<OwnSlot>,
  songs: List<SongRow<Standing>>,
  turns: List<TurnInfo>,
) {
  live current = songs.filter(row => not row.song.is_put_away)

  <title>"Hold Your Own Voice"</title>
  <header>
    <hgroup>
      <h1>"Gamarjoba, {name}"</h1>
      <p>
        "Say when you're coming, so that your teacher can find you two steady voices to sing with."
      </p>
    </hgroup>
  </header>
  <NextRehearsal rehearsals={rehearsals} slots={slots}/>
  <div class="columns">
    <section class="wide"><Learning songs={@current} turns={turns}/></section>
    <section><SteadyIn songs={@current}/></section>
  </div>
  <section>
    <h2>"Your turns"</h2>
    <TurnList turns={turns} empty="When you've sung in a trio, you'll see here how it went."/>
  </section>
}

view NextRehearsal(rehearsals: List<MyRehearsal>, slots: List<OwnSlot>) {
  next_at = rehearsals.find_where(it => not it.info.is_canceled) else rehearsals.size

  for canceled in rehearsals[..next_at] key canceled.info.day {
    <p class="alert warning">"The rehearsal on {day_name(canceled.info.day)} has been canceled."</p>
  }
  if rehearsals.get(next_at) is some(next) {
    <div class="card next-rehearsal">
      <DayTile day={next.info.day}/>
      <div class="rehearsal-words">
        <small>"Next rehearsal"</small>
        <h2>"{day_name(next.info.day)} " <TimingBadge rehearsal={next.info}/></h2>
        <p class="muted">{time_and_place(next.info)}</p>
        if not next.info.details.note.is_blank() { <p>{next.info.details.note}</p> }
      </div>
      <MyAnswer rehearsal={next}/>
      <MySlotList day={next.info.day} slots={slots}/>
    </div>
  } else {
    <p class="empty">"No rehearsal is coming up."</p>
  }
}

view Learning(songs: List<SongRow<Standing>>, turns: List<TurnInfo>) {
  <header>
    <h2>"You're learning"</h2>
    <a class="button small" href="/songs"><Icon name={icons.plus}/>"Learn a voice"</a>
  </header>
  if songs.all(row => voices_with(row, :learning).is_empty()) {
    <p class="empty">"Choose a song and a voice, and ask to learn it."</p>
  }
  <div class="learning-cards">
    for row in songs key row.song.id {
      for voice in voices_with(row, :learning) {
        <LearningCard
          song={row.song}
          voice={voice}
          turns={turns.filter(it => it.song.id == row.song.id and it.part.voice == voice)}
        />
      }
    }
  </div>
}

// `turns` are those in this part, newest first.
view LearningCard(song: SongName, voice: Voice, turns: List<TurnInfo>) {
  <article class="card learning-card">
    <h3><a href="/songs/{song.id}">{song.label}</a></h3>
    <span class="standing" data-standing="learning">"{voice.label} · {voice.romanized}"</span>
    <ProgressLine progress={Progress(turns.reversed().map(it => it.outcome))}/>
    if turns.first_where(it => not it.note.is_blank()) is some(noted) {
      <q class="latest-note">{noted.note}</q>
    }
  </article>
}

view SteadyIn(songs: List<SongRow<Standing>>) {
  steady = songs.filter(row => not voices_with(row, :steady).is_empty())

  <h2>"You're steady in"</h2>
  if steady.is_empty() {
    <p class="empty">"Your teacher marks a voice steady once you can hold it."</p>
  }
  <ul class="list steady-in">
    for row in steady key row.song.id {
      <li>
        <div><a href="/songs/{row.song.id}">{row.song.label}</a></div>
        <span class="cover">
          for voice in voices_with(row, :steady) {
            <span class="standing" data-standing="steady">{voice.label}</span>
          }
        </span>
      </li>
    }
  </ul>
}

fn voices_with(row: SongRow<Standing>, standing: Standing) -> List<Voice> {
  Voice.all.filter(voice => row.voices.of(voice) == standing)
}
