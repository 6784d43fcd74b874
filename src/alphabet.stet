// The order in which names and titles are listed.
import unicode
import extra/text_order

// Capitals, and spaces at either end, make no difference.
pub fn sort_key(name: Str) -> Text { text_order.sort_key(unicode.name_key(name)) }
