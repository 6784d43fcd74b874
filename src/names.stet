// What a singer may be called, how that's shown, and which names count as the same. labels.stet
// tells apart those who share one.
import calls
import unicode

// A name as it was typed. A form shows the message that follows a `where`.
pub type UserName = Text
  where not it.is_blank() and it.char_count() <= 60, "Enter a name of up to 60 characters."

// Refuses a new name in which nothing shows. That isn't part of UserName, since such names that are
// already saved have to go on opening. A `where` can't share its message with code, so
// account.tests checks that the two agree.
pub fn check_shows(name: UserName) {
  if shows_nothing(name) {
    fail calls.invalid("Enter a name of up to 60 characters.", field: "name")
  }
}

// This stands in for a name in which nothing shows, which earlier releases accepted.
pub const no_name = "No name"

// This drops the characters that mislead. Others that don't show are kept, since some shape the
// letters beside them, as a non-joiner does in Persian.
pub fn shown(typed: Str) -> Text {
  if shows_nothing(typed) { no_name } else { unicode.split_where(typed, is_misleading).join("") }
}

// Names are the same if they differ only in capitals, extra spaces or characters that don't show.
pub fn key(typed: Str) -> Text {
  unicode.name_key(unicode.words(visible_part(shown(typed))).join(" "))
}

fn shows_nothing(name: Str) -> Bool { visible_part(name).is_blank() }

fn visible_part(name: Str) -> Text {
  unicode.split_where(name, c => is_misleading(c) or unicode.is_default_ignorable(c)).join("")
}

// These draw nothing, but can make one name look like another.
fn is_misleading(c: Char) -> Bool {
  match c {
    // The marks, embeddings, overrides and isolates that set the direction of text.
    '\u{61c}' | '\u{200e}' | '\u{200f}' | '\u{202a}'..='\u{202e}' | '\u{2066}'..='\u{2069}' => true

    // The blank braille cell and the Hangul fillers, which can pass for a space.
    '\u{2800}' | '\u{115f}' | '\u{1160}' | '\u{3164}' | '\u{ffa0}' => true

    // The marks for annotations and objects, which Unicode doesn't call ignorable.
    '\u{fff9}'..='\u{fffc}' => true
    else => false
  }
}
