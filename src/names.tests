// The page loads this file with names.stet, so it can't start the server. The scenes about names
// are in account.tests and labels.tests.
import ./helpers/unseen_characters { unseen }
import ./state

fn are_same(one: UserName, other: UserName) -> Bool {
  state.Singer(one).name_key() == state.Singer(other).name_key()
}

test "capitals, spaces and characters that don't show make no new name, but other letters do" {
  expect are_same("Nino B", each("nino b", " NINO\tB\n", "Nino \u{a0} B", "Ni\u{200b}no B"))
  expect are_same("ნინო", "ᲜᲘᲜᲝ") and are_same("Zo\u{eb}", "Zoe\u{308}")
  expect not are_same("Nino B", each("NinoB", "Niño B", "Nin\u{43e} B"))
}

// Each is a place in a name, and which character goes there.
type Insertions = List<(u8, u8)> where it.size <= 20

test "whatever is hidden in a name, and wherever, it's shown and compared as the plain name" (
  insertions: Insertions,
) {
  plain = each("Nino", "Nino B", "oniN", "ნინო", "Zoë", "نینو")
  var pieces = unicode.graphemes(plain).list().map(it => Text(it))
  for (at, pick) in insertions {
    pieces.insert(Int(at) % (pieces.size + 1), unseen[Int(pick) % unseen.size])
  }

  typed = pieces.join("")
  expect state.Singer(typed).shown_name() == plain and are_same(typed, plain)
}

test "none of those characters is shown, or stands in for a space" {
  typed = "Nino{unseen[each(0..unseen.size)]}B"
  expect state.Singer(typed).shown_name() == "NinoB" and are_same(typed, "NinoB")
}
