import server/saved_state
import ../share/attendance { Attendance }
import ../share/voices { Standing }
import ./helpers/sample_rows { Member, learner, state_of, steady_in, today }
import ./state { Song, SongDetails }

// No name here is shared, so nobody needs an account.
fn cards_of(db: State) -> Cards {
  accounts = saved_state.fake_tx("", Moment.epoch(), 0).members
  for_day(db, today, roster.roll(db, accounts, today))
}

fn ids(singers: ByVoice<Person>) -> Text {
  "{singers.top.id} {singers.middle.id} {singers.bass.id}"
}

// As in "top: 2 3", where singers 2 and 3 are steady on top but aren't there.
fn gap_texts(shortage: Shortage) -> List<Text> {
  shortage.gaps.map(gap => "{gap.voice.name}: {gap.absent.map(it => it.person.id).join(" ")}")
}

test "the suggestions share the work among the steady singers" {
  (top, bass) = (steady_in([:top]), steady_in([:bass]))
  cards = cards_of(state_of([learner, learner, learner, top, bass, bass]))
  expect cards.ready.map(it => ids(it.suggested)) == ["3 0 4", "3 1 5", "3 2 4"]
  expect cards.ready.map(it => it.trio_count) == [2, 2, 2]
}

test "someone who is needed on top isn't offered for the bass" {
  cards = cards_of(state_of([learner, steady_in([:top, :bass]), steady_in([:bass])]))
  expect cards.ready[0].choices.bass.map(it => it.id) == ["2"]
}

test "a shortage names just the lacking voice, and those who could fill it" {
  (top, bass) = (steady_in([:top]), steady_in([:bass]))
  absent = [
    Member { ..bass, attendance: :away },
    Member { ..bass, attendance: :unanswered },
    Member { ..bass, attendance: :away, has_left: true },
    Member { ..top, attendance: :away },
  ]
  shortage = copy cards_of(state_of([learner, top] + absent)).shortages[0]
  expect gap_texts(shortage) == ["bass: 2 3"] and shortage.only_supporter is none
}

test "a shortage says when one person is all there is for both voices" {
  away = Member { ..steady_in([:bass]), attendance: :away }
  shortage = copy cards_of(state_of([learner, steady_in([:top, :bass]), away])).shortages[0]
  expect gap_texts(shortage) == ["top: ", "bass: 2"] and shortage.only_supporter?.id == "1"
}

test "a song that's been put away has no trios and no shortages" {
  var db = state_of([learner, steady_in([:top]), steady_in([each(Voice.bass, Voice.top)])])
  db.songs.put("0", Song { details: SongDetails { title: "Song 0" }, is_put_away: true })
  expect cards_of(db) == Cards {}
}

// ## Against a plain model

// The model's trios for a learner, each as the places in the list of its top, middle and bass.
fn model_trios(members: [Member], learner_at: Int, voice: Voice) -> List<List<Int>> {
  var found = List<List<Int>>()
  for top in 0..members.size {
    for middle in 0..members.size {
      for bass in 0..members.size {
        places: List<Int> = [top, middle, bass]
        fits = Voice.all.all(sung => {
          member = members[places[Int(sung)]]
          is_here(member) and (sung == voice or member.songs[0].of(sung) is :steady)
        })

        if fits and Set.of(places).size == 3 and places[Int(voice)] == learner_at {
          found.push(places)
        }
      }
    }
  }

  found
}

fn is_here(member: Member) -> Bool { member.attendance is :coming and not member.has_left }

fn check_part(cards: Cards, members: [Member], learner_at: Int, voice: Voice) {
  part = Part { singer: "{learner_at}", song: "0", voice }
  member = members[learner_at]
  is_listed = is_here(member) and member.songs[0].of(voice) is :learning
  expected = if is_listed { model_trios(members, learner_at, voice) } else { [] }
  expect cards.shortages.count(it => it.part == part)
    == if is_listed and expected.is_empty() { 1 } else { 0 }
  expect cards.ready.count(it => it.part == part) == if expected.is_empty() { 0 } else { 1 }

  card = cards.ready.first_where(it => it.part == part) else return
  expect card.trio_count == expected.size
  expect expected.any(places => "{places[0]} {places[1]} {places[2]}" == ids(card.suggested))
  for sung in Voice.all {
    offered = card.choices.of(sung).map(it => it.id)
    expect Set.of(offered) == Set.of(expected.map(places => "{places[Int(sung)]}"))
  }
}

// Three members always come, since a choir that's all drawn at random seldom has a trio.
test "each learner who is there gets the model's trios, or a shortage if it has none" (
  regulars: [ByVoice<Standing>; 3],
  others: [(ByVoice<Standing>, Attendance, Bool); 4],
) {
  members = regulars.map(voices => Member { songs: [voices] })
    + others.map(((voices, attendance, has_left)) => Member {
      songs: [voices],
      attendance,
      has_left,
    })

  cards = cards_of(state_of(members))
  for learner_at in 0..members.size {
    for voice in Voice.all { check_part(cards, members, learner_at, voice) }
  }
}
