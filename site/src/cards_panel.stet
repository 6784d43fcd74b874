// A rehearsal's trio cards, song by song, beside the learners who lack support.
import ../../src/board { Board }
import ../../src/songs { SongName }
import ../../src/trio_cards { Card }
import ./shortage_list { ShortageList }
import ./trio_card { TrioCard }

pub view CardsPanel(board: Board, on.sing: Card) {
  live cards = board.cards

  if board.rehearsal.is_canceled {
    <p class="empty">"This rehearsal has been canceled, so it has no trios."</p>
  } else if @cards.ready.is_empty() and @cards.shortages.is_empty() {
    <p class="empty">
      "Nobody who is coming has asked to learn a voice yet. Trios appear here as the answers come in."
    </p>
  } else {
    if board.rehearsal.timing is :past {
      <p class="alert cards-notice">
        "This rehearsal is over. These trios go by today's standings, in case you have a turn to record late."
      </p>
    } else if board.rehearsal.timing is :upcoming {
      <p class="muted cards-notice">
        "These go by the answers so far. You can record turns on the day."
      </p>
    }
    <div class="cards-panel">
      <ShortageList shortages={@cards.shortages}/>
      <div class="cards-by-song">
        if @cards.ready.is_empty() {
          <p class="empty">"No trio can be made from those who are coming."</p>
        }
        for song in songs_of(@cards.ready) {
          <SongTrios song={song} board={board} on.sing={on.sing(value)}/>
        }
      </div>
    </div>
  }
}

fn songs_of(ready: [Card]) -> List<SongName> { Map.of(ready, it => (it.song.id, it.song)).values() }

view SongTrios(song: SongName, board: Board, on.sing: Card) {
  in_song = board.cards.ready.filter(it => it.song.id == song.id)

  <div class="song-trios">
    <h2>
      <a href="/songs/{song.id}">{song.title}</a>
      " "
      <small>{song.region}</small>
    </h2>
    <div class="trio-cards">
      for card in in_song key "{card.part.singer} {card.part.voice.name}" {
        <TrioCard
          card={card}
          sung_here={board.turns.count(turn => turn.part == card.part)}
          can_sing={board.rehearsal.timing is not :upcoming}
          on.sing={on.sing(card)}
        />
      }
    </div>
  </div>
}
