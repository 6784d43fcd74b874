// The three voices of a song, and how well a singer knows one.

// From the highest to the lowest. The regions have their own names for the upper voices, but
// "first" and "second" are understood everywhere.
pub table Voice | label: Str | romanized: Str | georgian: Str {
  top           | "Top"      | "pirveli"      | "პირველი"
  middle        | "Middle"   | "meore"        | "მეორე"
  bass          | "Bass"     | "bani"         | "ბანი"
}

pub table Standing | label: Str {
  not_started      | "Not started"
  learning         | "Learning"
  steady           | "Steady"
}

// One voice of one song, as one singer has it.
pub data Part { singer: Text, song: Text, voice: Voice }
