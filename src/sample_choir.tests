// A small choir, for the scenes about trios and turns.
import time { Date }
import server/scenarios { TestClient }
import ./account { joined, signed_in }
import ./my_parts
import ./my_rehearsals
import ./people { id_of }
import ./rehearsals { march, schedule_on }
import ./songs { add_song }
import ./standings { mark }

pub data Singer { client: TestClient, id: Text }

pub data Choir {
  tamar: TestClient,
  ana: Singer,
  nino: Singer,
  gio: Singer,
  luka: Singer,
  suliko: Text,
  day: Date,
}

// Tamar teaches. In Suliko, Ana is learning the middle voice, Nino is steady on top, and Gio and
// Luka are steady in the bass. Those four are coming to a rehearsal, which is today by default.
pub fn gather(day: Date = march(1)) -> Choir {
  tamar = signed_in("tamar")
  suliko = add_song(tamar, "Suliko")
  _ = schedule_on(tamar, day)
  (ana, nino, gio, luka) =
    (coming("Ana", day), coming("Nino", day), coming("Gio", day), coming("Luka", day))
  ana.client.send(Server.my_parts.ask(suliko, :middle))
  mark(tamar, nino.id, suliko, :top)
  mark(tamar, gio.id, suliko, :bass)
  mark(tamar, luka.id, suliko, :bass)
  Choir { tamar, ana, nino, gio, luka, suliko, day }
}

pub fn coming(name: Str, day: Date) -> Singer {
  client = joined(name)
  client.send(Server.my_rehearsals.answer(day, :coming))
  Singer { client, id: id_of(client) }
}
