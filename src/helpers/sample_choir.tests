// A small choir, for the scenes about trios and turns.
import test_tabs { BrowserTab }
import time { Date }
import server/scenarios { TestClient }
import ../../share/progress { Outcome }
import ../../share/voices { ByVoice, Trio }
import ../my_parts
import ../my_rehearsals
import ../my_slots
import ../turns
import ./accounts { id_of, joined, signed_in }
import ./dates { march }
import ./teaching { add_song, mark, schedule_on }

pub data Singer { client: TestClient, id: Text }

pub data Choir {
  tamar: TestClient,
  ana: Singer,
  nino: Singer,
  gio: Singer,
  luka: Singer,
  suliko: Text,
  day: Date,
}

// Tamar teaches. In Suliko, Ana is learning the middle voice, Nino is steady on top, and Gio and
// Luka are steady in the bass. Those four are coming to a rehearsal, which is today by default.
pub fn gather(day: Date = march(1)) -> Choir {
  tamar = signed_in("tamar")
  suliko = add_song(tamar, "Suliko")
  _ = schedule_on(tamar, day)
  (ana, nino, gio, luka) =
    (coming("Ana", day), coming("Nino", day), coming("Gio", day), coming("Luka", day))
  ana.client.send(Server.my_parts.ask(suliko, :middle))
  mark(tamar, nino.id, suliko, :top)
  mark(tamar, gio.id, suliko, :bass)
  mark(tamar, luka.id, suliko, :bass)
  Choir { tamar, ana, nino, gio, luka, suliko, day }
}

pub fn coming(name: Str, day: Date) -> Singer {
  client = joined(name)
  client.send(Server.my_rehearsals.answer(day, :coming))
  Singer { client, id: id_of(client) }
}

// Ana on the middle voice of Suliko, between Nino and Gio.
pub fn anas_trio(choir: Choir) -> Trio {
  singers = ByVoice { top: choir.nino.id, middle: choir.ana.id, bass: choir.gio.id }
  Trio { song: choir.suliko, learning: :middle, singers }
}

pub fn record_turn(choir: Choir, outcome: Outcome = :held, note: Str = "") {
  choir.tamar.send(Server.turns.record(choir.day, anas_trio(choir), outcome, note))
}

pub fn open_board(choir: Choir) -> BrowserTab { choir.tamar.open_tab("/rehearsals/{choir.day}") }

pub fn rounds_of(singer: Singer) -> List<Int> {
  singer.client.send(Server.my_slots.list()).map(it => it.round)
}
