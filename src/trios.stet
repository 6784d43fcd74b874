// Finding the trios that put a learner between two steady singers. The cards and the running order
// both choose from these.
import time { Date }
import ../share/voices { ByVoice, Part, Standing, Trio, Voice, by_voice }
import ./soundness { is_sound }
import ./state { State }

// Every trio in which this learner could practice their part on that day.
pub fn possible(db: State, day: Date, part: Part) -> List<Trio> {
  // Every trio that's listed is sound, and none that's sound is left out.
  claim every trio in result { trio.part() == part and is_sound(db, day, trio) }
  claim every trio: Trio {
    if trio.part() == part and is_sound(db, day, trio) { result.has(trio) }
  }

  // A learner is never left leaning on someone who isn't there or can't hold their voice.
  claim every trio in result {
    (part.voice is :top or can_be_leaned_on(db, day, part, "top", trio.singers.top))
      and (part.voice is :middle or can_be_leaned_on(db, day, part, "middle", trio.singers.middle))
      and (part.voice is :bass or can_be_leaned_on(db, day, part, "bass", trio.singers.bass))
  }

  among(part, by_voice(voice => candidates(db, day, part, voice)))
}

// The trios of three different people that these candidates can make. They're in the candidates'
// order, for the higher voice first.
pub fn among(part: Part, there: ByVoice<List<Text>>) -> List<Trio> {
  claim every trio: Trio { result.has(trio) == is_among(trio, part, there) }

  line_ups(there.top, there.middle, there.bass)
    .filter(it => it.top != it.middle and it.top != it.bass and it.middle != it.bass)
    .map(singers => Trio { song: part.song, learning: part.voice, singers })
}

pub spec fn is_among(trio: Trio, part: Part, there: ByVoice<List<Text>>) -> Bool {
  ByVoice { top, middle, bass } = trio.singers
  trio.song == part.song
    and trio.learning == part.voice
    and there.top.has(top)
    and there.middle.has(middle)
    and there.bass.has(bass)
    and top != middle
    and top != bass
    and middle != bass
}

spec fn can_be_leaned_on(db: State, day: Date, learner: Part, voice: Text, singer: Text) -> Bool {
  singer != learner.singer and db.is_there_as(day, singer, learner.song, voice, :steady)
}

// Every way to choose one singer from each list.
fn line_ups(tops: [Text], middles: [Text], basses: [Text]) -> List<ByVoice<Text>> {
  claim every line_up: ByVoice<Text> {
    result.has(line_up)
      == (tops.has(line_up.top) and middles.has(line_up.middle) and basses.has(line_up.bass))
  }

  tops.flat_map(top => middles.flat_map(middle => basses.map(bass => ByVoice {
    top,
    middle,
    bass,
  })))
}

// Those who are there and could take `voice` in a trio for this learner. In the learner's own
// voice, that can only be the learner.
pub fn candidates(db: State, day: Date, part: Part, voice: Voice) -> List<Text> {
  claim every singer: Text {
    result.has(singer) == is_candidate(db, day, part, voice, singer)
  }

  db.singers.all().keys().filter(singer => is_candidate(db, day, part, voice, singer))
}

pub fn is_candidate(db: State, day: Date, part: Part, voice: Voice, singer: Str) -> Bool {
  is_learner = singer == part.singer
  needed: Standing = if is_learner { :learning } else { :steady }
  is_learner == (voice == part.voice)
    and db.is_present(day, singer)
    and db.standing(Part { singer, song: part.song, voice }) == needed
}

// The trio whose supporters have the least to do so far, so that the work is shared out.
pub fn lightest(possible: [Trio], loads: Map<Text, Int>) -> Trio? {
  claim if result is some(trio) { possible.has(trio) } else { possible.is_empty() }

  possible.min_by(trio => trio.supporters().sum(singer => loads.get(singer) else 0))
}

// The parts of a song that someone is learning, from the top voice down.
pub fn learned_by(db: State, singer: Str, song: Str) -> List<Part> {
  claim result.all_distinct(it => it)
  claim every part: Part {
    result.has(part)
      == (part.singer == singer and part.song == song and db.standing(part) is :learning)
  }

  Voice.all
    .map(voice => Part { singer, song, voice })
    .filter(part => db.standing(part) is :learning)
}
