// Characters that could disguise a name.

pub const direction_controls: List<Text> = [
  "\u{61c}", "\u{200e}", "\u{200f}", "\u{202a}", "\u{202b}", "\u{202c}", "\u{202d}", "\u{202e}",
  "\u{2066}", "\u{2067}", "\u{2068}", "\u{2069}",
]

// A browser draws nothing for any of these, but would let them change how a name looks.
pub const unseen: List<Text> = direction_controls + [
  "\u{2800}",
  "\u{115f}",
  "\u{1160}",
  "\u{3164}",
  "\u{ffa0}",
  "\u{fff9}",
  "\u{fffa}",
  "\u{fffb}",
  "\u{fffc}",
]
