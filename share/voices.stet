// The three voices of a song, and how well a singer knows one.

// From the highest to the lowest. The regions have their own names for the upper voices, but
// "first" and "second" are understood everywhere.
pub table Voice | label: Str | romanized: Str | georgian: Str {
  top           | "Top"      | "pirveli"      | "პირველი"
  middle        | "Middle"   | "meore"        | "მეორე"
  bass          | "Bass"     | "bani"         | "ბანი"
}

pub fn Voice.others(self) -> List<Voice> { Voice.all.filter(voice => voice != self) }

pub table Standing | label: Str {
  not_started      | "Not started"
  learning         | "Learning"
  steady           | "Steady"
}

// One voice of one song, as one singer has it.
pub data Part { singer: Text, song: Text, voice: Voice }

// One value for each of the three voices.
pub data ByVoice<T> { top: T, middle: T, bass: T }

pub fn by_voice<T: Owned>(value_for: fn(Voice) -> T) -> ByVoice<T> {
  ByVoice { top: value_for(:top), middle: value_for(:middle), bass: value_for(:bass) }
}

pub fn ByVoice.of(self, voice: Voice) -> read T {
  match voice {
    :top => @top
    :middle => @middle
    :bass => @bass
  }
}

// How many singers one voice of a song has.
pub data Cover { steady: Int, learning: Int }

pub fn Cover.new(standings: [Standing]) -> Cover {
  Cover {
    steady: standings.count(it => it is :steady),
    learning: standings.count(it => it is :learning),
  }
}

// Who takes each voice of a song. The one in the voice `learning` is the learner.
pub data Trio { song: Text, learning: Voice, singers: ByVoice<Text> }

// The part that the learner is practicing.
pub fn Trio.part(self) -> Part {
  Part { singer: @singers.of(@learning), song: @song, voice: @learning }
}

// From the higher voice down.
pub fn Trio.supporters(self) -> List<Text> { @learning.others().map(voice => @singers.of(voice)) }

pub fn Trio.has(self, singer: Str) -> Bool {
  @singers.top == singer or @singers.middle == singer or @singers.bass == singer
}
